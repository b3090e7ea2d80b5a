// What releasing a delivery would do. It compares the stored data with a copy in which the
// delivery's issues count.
part preview_proofs

import ./code { Code, as_set }
import ./issue { Issue }
import ./loading
import ./meaning
import ./paper_meaning
import ./register { CurrentSheet, is_set_of, same_set }
import ./state { State, Transmittal }
import ./warnings { Warning }

// A side is none if no revision of the sheet is current.
pub data Change { number: Code, before: CurrentSheet?, after: CurrentSheet? }

pub data Preview { changes: List<Change>, crews: List<Code>, warnings: List<Warning> }

pub fn of_release(state: State, name: Code, listed: Transmittal) -> Preview {
  // `loading.release` claims `is_release`, so this is what a release would really bring about.
  claim every real: State {
    if loading.is_release(state, real, name) {
      are_changes(result.changes, state.issues(), real.issues())
        and are_crews(result.crews, state, real)
    }
  }

  var released = copy state

  // allow(lost-edit): this is a dry run.
  loading.end_waits(edit released, name)
  later = released.register()
  (before, after) = (state.current_set(state.register()), released.current_set(later))
  shift = Shift.between(before, after)
  found = Preview {
    changes: shift.changes(before, after),
    crews: shift.crews(state),
    warnings: warnings.about(state.issues_in(name), listed, later, drawing => {
      state.upload(drawing.id).document?.file.sha256
    }),
  }

  prove every real: State {
    if loading.is_release(state, real, name) {
      are_changes(found.changes, state.issues(), real.issues())
        and are_crews(found.crews, state, real)
    }
  } by {
    if loading.is_release(state, real, name) {
      same_set(released.issues(), real.issues(), after)
      changes_are_real(found.changes, shift, before, after, state.issues(), real.issues())
      crews_are_real(found.crews, shift, before, after, state, real)
    }
  }

  found
}

// A current sheet, and either itself or one of its sketches.
data Entry { sheet: Issue, drawing: Issue }

fn entries_of(set: [CurrentSheet]) -> Set<Entry> {
  claim every entry: Entry { result.has(entry) == lists(set, entry) }

  var entries = Set<Entry>()
  for at, current in set {
    invariant every entry: Entry { entries.has(entry) == lists(set[..at], entry) }

    sheet = current.sheet
    entries.extend(([sheet] + current.sketches).map(drawing => Entry { sheet, drawing }))
  }

  entries
}

// How two sets differ. `remaining` is where the later one still lists a drawing that's in `lost`.
// That's all that a crew is compared with, so many crews cost little more than one.
data Shift { lost: Set<Entry>, gained: Set<Entry>, remaining: Set<Entry> }

fn Shift.between(before: [CurrentSheet], after: [CurrentSheet]) -> Shift {
  claim result.is_between(before, after)

  (earlier, later) = (entries_of(before), entries_of(after))
  lost = earlier.difference(later)
  at_risk = Set.of(lost.map(entry => entry.drawing))
  Shift {
    lost,
    gained: later.difference(earlier),
    remaining: later.filter(entry => at_risk.has(entry.drawing)),
  }
}

fn Shift.changes(self, before: [CurrentSheet], after: [CurrentSheet]) -> List<Change> {
  claim @has_changes(result, before, after)

  numbers = as_set((@lost.keys() + @gained.keys()).map(entry => entry.sheet.number))
  (earlier, later) = (by_number(before), by_number(after))
  numbers.map(number => Change { number, before: earlier.get(number), after: later.get(number) })
}

fn by_number(set: [CurrentSheet]) -> Map<Code, CurrentSheet> {
  claim every number: Code { is_found(result.get(number), set, number) }

  Map.of(set, current => (current.sheet.number, current))
}

fn Shift.crews(self, state: State) -> List<Code> {
  claim @has_crews(result, state)

  state.crews.all()
    .to_list()
    .filter(((name, crew)) => @sets_back(state, name, crew.area))
    .map(((name, _)) => name)
}

// Whether a crew would gain a missing sketch or an obsolete drawing.
fn Shift.sets_back(self, state: State, crew: Code, area: Code) -> Bool {
  claim result == (@opens_a_gap(state, crew) or @ends_a_use(state, crew, area))

  held = state.held_by(crew)
  if @gained.any(entry => held.has(entry.sheet) and not held.has(entry.drawing)) { return true }
  (used, still_used) = (in_use(@lost, area, held), in_use(@remaining, area, held))
  prove every drawing: Issue {
    used.has(drawing) == (held.has(drawing) and serves(@lost, state, crew, area, drawing))
  }

  prove every drawing: Issue {
    still_used.has(drawing)
      == (held.has(drawing) and serves(@remaining, state, crew, area, drawing))
  }

  not still_used.has_all(used)
}

// The drawings in a crew's hands that these entries give it a use for.
fn in_use(entries: Set<Entry>, area: Code, held: Set<Issue>) -> Set<Issue> {
  claim every drawing: Issue {
    result.has(drawing)
      == (held.has(drawing) and any entry in entries {
        entry.drawing == drawing and (meaning.is_in(entry.sheet, area) or held.has(entry.sheet))
      })
  }

  useful = entries.filter(entry => {
    held.has(entry.drawing) and (entry.sheet.is_in(area) or held.has(entry.sheet))
  })

  Set.of(useful.map(entry => entry.drawing))
}
