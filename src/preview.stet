// What releasing a delivery would do. It compares the stored data with a copy in which the
// delivery's issues count.
import ./code { Code, as_set }
import ./issue { Issue }
import ./loading
import ./register { CurrentSheet }
import ./state { State, Transmittal }
import ./warnings { Warning }

// A side is none if no revision of the sheet is current.
pub data Change { number: Code, before: CurrentSheet?, after: CurrentSheet? }

pub data Preview { changes: List<Change>, crews: List<Code>, warnings: List<Warning> }

pub fn of_release(state: State, name: Code, listed: Transmittal) -> Preview {
  var released = copy state

  // allow(lost-edit): this is a dry run.
  loading.end_waits(edit released, name)
  register = released.register()
  (before, after) = (state.register().current_set(), register.current_set())
  shift = Shift.between(before, after)
  Preview {
    changes: shift.changes(before, after),
    crews: shift.crews(state),
    warnings: warnings.about(state.issues_in(name), listed, register),
  }
}

// A current sheet, and either itself or one of its sketches.
data Entry { sheet: Issue, drawing: Issue }

fn entries_of(set: [CurrentSheet]) -> Set<Entry> {
  var entries = Set<Entry>()
  for current in set {
    sheet = current.sheet
    entries.extend(([sheet] + current.sketches).map(drawing => Entry { sheet, drawing }))
  }

  entries
}

// How two sets differ. `remaining` is where the later one still lists a drawing that's in `lost`.
// That's all that a crew is compared with, so many crews cost little more than one.
data Shift { lost: Set<Entry>, gained: Set<Entry>, remaining: Set<Entry> }

fn Shift.between(before: [CurrentSheet], after: [CurrentSheet]) -> Shift {
  (earlier, later) = (entries_of(before), entries_of(after))
  lost = earlier.difference(later)
  at_risk = Set.of(lost.map(entry => entry.drawing))
  Shift {
    lost,
    gained: later.difference(earlier),
    remaining: later.filter(entry => at_risk.has(entry.drawing)),
  }
}

fn Shift.changes(self, before: [CurrentSheet], after: [CurrentSheet]) -> List<Change> {
  numbers = as_set((@lost.keys() + @gained.keys()).map(entry => entry.sheet.number))
  (earlier, later) = (by_number(before), by_number(after))
  numbers.map(number => Change { number, before: earlier.get(number), after: later.get(number) })
}

fn by_number(set: [CurrentSheet]) -> Map<Code, CurrentSheet> {
  Map.of(set, current => (current.sheet.number, current))
}

fn Shift.crews(self, state: State) -> List<Code> {
  state.crews.all()
    .to_list()
    .filter(((name, crew)) => @sets_back(crew.area, state.held_by(name)))
    .map(((name, _)) => name)
}

// Whether a crew would gain a missing sketch or an obsolete drawing.
fn Shift.sets_back(self, area: Code, held: Set<Issue>) -> Bool {
  @gained.any(entry => held.has(entry.sheet) and not held.has(entry.drawing))
    or not in_use(@remaining, area, held).has_all(in_use(@lost, area, held))
}

// The drawings in a crew's hands that these entries give it a use for.
fn in_use(entries: Set<Entry>, area: Code, held: Set<Issue>) -> Set<Issue> {
  useful = entries.filter(entry => {
    held.has(entry.drawing) and (entry.sheet.is_in(area) or held.has(entry.sheet))
  })

  Set.of(useful.map(entry => entry.drawing))
}
