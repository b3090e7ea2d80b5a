// What crews rely on, proved of the real code for every pile of issues.
import ./code { Code }
import ./issue { Issue }
import ./meaning { same_approved, same_drawings, same_sketches }
import ./register { CurrentSheet, Register }
import ./state { State }

fn set_from(issues: [Issue]) -> List<CurrentSheet> { Register.new(issues).current_set() }

spec fn lists(set: [CurrentSheet], sheet: Issue) -> Bool {
  any current in set { current.sheet == sheet }
}

spec fn lists_with(set: [CurrentSheet], sheet: Issue, sketch: Issue) -> Bool {
  any current in set { current.sheet == sheet and current.sketches.has(sketch) }
}

pub proof fn upload_order_and_pricing_change_nothing(
  a: [Issue],
  b: [Issue],
  sheet: Issue,
  sketch: Issue,
) {
  require same_approved(a, b)
  claim lists(set_from(a), sheet) == lists(set_from(b), sheet)
  claim lists_with(set_from(a), sheet, sketch) == lists_with(set_from(b), sheet, sketch)

  spec in_a = Register.new(a).approved
  spec in_b = Register.new(b).approved
  same_drawings(in_a, in_b, :sheet, sheet)
  same_sketches(in_a, in_b, sketch, sheet.number)
}

pub proof fn nobody_builds_from_a_pricing_issue(issues: [Issue]) {
  claim every current in set_from(issues) {
    current.sheet.is_approved and every sketch in current.sketches { sketch.is_approved }
  }
}

pub proof fn nobody_builds_from_an_older_revision(issues: [Issue], sheet: Issue, newer: Issue) {
  require issues.has(newer), newer.is_approved, newer.content is :sheet(_)
  require newer.number == sheet.number, newer.issued > sheet.issued
  claim not lists(set_from(issues), sheet)
}

pub proof fn two_revisions_are_never_both_current(issues: [Issue], one: Issue, other: Issue) {
  require one.number == other.number, one.issued != other.issued or one.revision != other.revision
  claim not (lists(set_from(issues), one) and lists(set_from(issues), other))
}

// The store holds no ties, so there the same goes for any two uploads, in one area or in two.
pub proof fn one_revision_of_a_sheet_is_on_site(
  state: State,
  area: Code,
  other_area: Code,
  one: Issue,
  other: Issue,
) {
  require state.is_valid(), one.number == other.number
  claim if lists(state.set_of(area), one) and lists(state.set_of(other_area), other) {
    one == other
  }
}

pub proof fn one_revision_of_a_sketch_is_on_site(
  state: State,
  area: Code,
  sheet: Issue,
  one: Issue,
  other: Issue,
) {
  require state.is_valid(), one.number == other.number
  claim if lists_with(state.set_of(area), sheet, one)
      and lists_with(state.set_of(area), sheet, other) {
    one == other
  }
}

// A sketch that names a current sheet is left off it only if some other approved issue has the
// sketch's number, or says that it absorbs the sketch.
pub proof fn no_sketch_is_dropped_without_a_word(issues: [Issue], sheet: Issue, sketch: Issue) {
  require issues.has(sketch), sketch.is_approved, meaning.names(sketch, sheet.number)
  require every other in issues {
    other == sketch
      or not other.is_approved
      or (other.number != sketch.number
        and not (other.content is :sheet(details) and details.absorbs.has(sketch.number)))
  }

  claim lists_with(set_from(issues), sheet, sketch) == lists(set_from(issues), sheet)

  spec approved = Register.new(issues).approved
  prove meaning.stands(approved, :sketch, sketch)
  prove not meaning.has_absorbed(approved, sheet.number, sketch)
}

// When `part` first takes over a sheet that never absorbed its sketch, only `part` or a revision
// that's no older can take the sketch off. What its number absorbed before then doesn't count.
pub proof fn no_sketch_is_lost_in_a_merger(
  issues: [Issue],
  number: Code,
  part: Issue,
  sketch: Issue,
) {
  require meaning.stands(issues, :sketch, sketch), meaning.names(sketch, number)
  require meaning.takes_over(part, number), sketch.issued <= part.issued
  require every other in issues {
    other == part or other.number != part.number or not meaning.takes_over(other, number)
  }

  require every other in issues {
    if other.content is :sheet(details) and details.absorbs.has(sketch.number) {
      other.number != number and (other.number != part.number or other.issued < part.issued)
    }
  }

  claim lists_with(set_from(issues), part, sketch) == lists(set_from(issues), part)

  spec approved = Register.new(issues).approved
  if lists(set_from(issues), part) {
    prove meaning.stands(approved, :sheet, part)
    prove meaning.stands(approved, :sketch, sketch)
    prove meaning.succeeds_to(approved, number, part)
    prove meaning.passes_on(approved, number, sketch, part)
    prove meaning.inherits(approved, sketch, part)
    prove not meaning.has_absorbed_since(approved, part, sketch)
  }
}

// `direct` has the uploads in any order, as if none had been in a delivery.
pub proof fn released_deliveries_are_as_direct_uploads(
  state: State,
  direct: [Issue],
  area: Code,
  sheet: Issue,
  sketch: Issue,
) {
  require state.waits_for_open_deliveries(), every name: Code { not state.is_open(name) }
  require every issue: Issue {
    direct.has(issue) == any id: Text {
      state.uploads.row(id) is some(upload) and not upload.is_void and upload.issue == issue
    }
  }

  require meaning.is_in(sheet, area)
  claim lists(state.set_of(area), sheet) == lists(set_from(direct), sheet)
  claim lists_with(state.set_of(area), sheet, sketch) == lists_with(set_from(direct), sheet, sketch)

  // An issue only waits for an open delivery, and there's none.
  prove every id: Text { not state.waits(id) }

  spec approved = Register.new(direct).approved
  same_drawings(state.issues(), approved, :sheet, sheet)
  same_sketches(state.issues(), approved, sketch, sheet.number)
}

pub proof fn nobody_builds_from_an_issue_that_waits(state: State, area: Code) {
  require state.is_valid()
  claim every current in state.set_of(area) {
    not state.waits(current.sheet.id)
      and every sketch in current.sketches { not state.waits(sketch.id) }
  }
}
