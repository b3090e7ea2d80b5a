// What releasing a delivery would do. It compares the stored data with a copy in which the
// delivery's issues count.
import ./code { Code, as_set }
import ./holdings
import ./issue { Issue }
import ./loading
import ./paper { Review }
import ./register { CurrentSheet }
import ./state { State, Transmittal }
import ./warnings { Warning }

// A side is none if no revision of the sheet is current.
pub data Change { number: Code, before: CurrentSheet?, after: CurrentSheet? }

pub data Preview { changes: List<Change>, crews: List<Code>, warnings: List<Warning> }

pub fn of_release(state: State, name: Code, listed: Transmittal) -> Preview {
  var released = copy state

  // allow(lost-edit): this is a dry run.
  loading.end_waits(edit released, name)
  register = released.register()
  (before, after) = (state.register().current_set(), register.current_set())
  Preview {
    changes: changes(before, after),
    crews: crews_set_back(state, before, released, after),
    warnings: warnings.about(state.issues_in(name), listed, register),
  }
}

fn changes(before: [CurrentSheet], after: [CurrentSheet]) -> List<Change> {
  (earlier, later) = (by_number(before), by_number(after))
  numbers = as_set(unmatched(before, later) + unmatched(after, earlier))
  numbers.map(number => Change { number, before: earlier.get(number), after: later.get(number) })
}

fn by_number(set: [CurrentSheet]) -> Map<Code, CurrentSheet> {
  Map.of(set, current => (current.sheet.number, current))
}

// The numbers of the sheets that `other` doesn't list in just the same way.
fn unmatched(set: [CurrentSheet], other: Map<Code, CurrentSheet>) -> List<Code> {
  set
    .filter(current => other.get(current.sheet.number) != current)
    .map(current => current.sheet.number)
}

fn crews_set_back(
  state: State,
  before: [CurrentSheet],
  released: State,
  after: [CurrentSheet],
) -> List<Code> {
  var names = List<Code>()
  for (name, crew) in state.crews.all().to_list() {
    earlier = holdings.review_against(state, before, name, crew.area)
    later = holdings.review_against(released, after, name, crew.area)
    if gains(earlier, later) { names.push(name) }
  }

  names
}

// Whether `later` has an obsolete drawing or a missing sketch that `earlier` doesn't.
fn gains(earlier: Review, later: Review) -> Bool {
  not Set.of(earlier.obsolete).has_all(Set.of(later.obsolete))
    or not lacking(earlier).has_all(lacking(later))
}

// Each missing sketch, after the sheet that it's missing from.
fn lacking(review: Review) -> Set<(Issue, Issue)> {
  Set.of(review.missing_sketches.flat_map(gap => gap.sketches.map(sketch => (gap.sheet, sketch))))
}
