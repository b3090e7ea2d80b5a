// What crews rely on, proved of the real code for every pile of issues.
import ./code { Code }
import ./issue { Issue, Kind }
import ./meaning
import ./register { CurrentSheet, Register }

fn set_from(issues: [Issue]) -> List<CurrentSheet> { Register.new(issues).current_set() }

spec fn lists(set: [CurrentSheet], sheet: Issue) -> Bool {
  any current in set { current.sheet == sheet }
}

spec fn lists_with(set: [CurrentSheet], sheet: Issue, sketch: Issue) -> Bool {
  any current in set { current.sheet == sheet and current.sketches.has(sketch) }
}

// The two have the same approved issues, in any order, among any pricing issues.
spec fn same_approved(a: [Issue], b: [Issue]) -> Bool {
  every issue: Issue {
    if issue.is_approved { a.has(issue) == b.has(issue) }
  }
}

pub proof fn upload_order_and_pricing_change_nothing(
  a: [Issue],
  b: [Issue],
  sheet: Issue,
  sketch: Issue,
) {
  require same_approved(a, b)
  claim lists(set_from(a), sheet) == lists(set_from(b), sheet)
  claim lists_with(set_from(a), sheet, sketch) == lists_with(set_from(b), sheet, sketch)

  spec in_a = Register.new(a).approved
  spec in_b = Register.new(b).approved
  same_drawings(in_a, in_b, :sheet, sheet)
  same_sketches(in_a, in_b, sketch, sheet.number)
}

pub proof fn nobody_builds_from_a_pricing_issue(issues: [Issue]) {
  claim every current in set_from(issues) {
    current.sheet.is_approved and every sketch in current.sketches { sketch.is_approved }
  }
}

pub proof fn nobody_builds_from_an_older_revision(issues: [Issue], sheet: Issue, newer: Issue) {
  require issues.has(newer), newer.is_approved, newer.content is :sheet(_)
  require newer.number == sheet.number, newer.issued > sheet.issued
  claim not lists(set_from(issues), sheet)
}

// The store takes only one approved upload with a given number, date and revision.
pub proof fn two_revisions_are_never_both_current(issues: [Issue], one: Issue, other: Issue) {
  require one.number == other.number, one.issued != other.issued or one.revision != other.revision
  claim not (lists(set_from(issues), one) and lists(set_from(issues), other))
}

// A sketch that names a current sheet is left off it only if some other approved issue has the
// sketch's number, or says that it absorbs the sketch.
pub proof fn no_sketch_is_dropped_without_a_word(issues: [Issue], sheet: Issue, sketch: Issue) {
  require issues.has(sketch), sketch.is_approved, meaning.names(sketch, sheet.number)
  require every other in issues {
    other == sketch
      or not other.is_approved
      or (other.number != sketch.number
        and not (other.content is :sheet(details) and details.absorbs.has(sketch.number)))
  }

  claim lists_with(set_from(issues), sheet, sketch) == lists(set_from(issues), sheet)

  spec approved = Register.new(issues).approved
  prove meaning.stands(approved, :sketch, sketch)
  prove not meaning.has_absorbed(approved, sheet.number, sketch)
}

proof fn same_drawings(a: [Issue], b: [Issue], kind: Kind, drawing: Issue) {
  require same_approved(a, b)
  claim meaning.stands(a, kind, drawing) == meaning.stands(b, kind, drawing)
}

proof fn same_sketches(a: [Issue], b: [Issue], sketch: Issue, number: Code) {
  require same_approved(a, b)
  claim meaning.still_amends(a, sketch, number) == meaning.still_amends(b, sketch, number)

  prove every part in a {
    if meaning.inherits(a, sketch, part) { b.has(part) and meaning.inherits(b, sketch, part) }
  } by {
    same_heirs(a, b, sketch, part)
  }

  prove every part in b {
    if meaning.inherits(b, sketch, part) { a.has(part) and meaning.inherits(a, sketch, part) }
  }
}

proof fn same_heirs(a: [Issue], b: [Issue], sketch: Issue, part: Issue) {
  require same_approved(a, b)
  claim if meaning.inherits(a, sketch, part) {
    part.is_approved and meaning.inherits(b, sketch, part)
  }

  decreases meaning.day_count(part)

  prove every whole in a {
    if meaning.follows(a, sketch, whole, part) and meaning.inherits(a, sketch, whole) {
      b.has(whole)
        and meaning.follows(b, sketch, whole, part)
        and meaning.inherits(b, sketch, whole)
    }
  } by {
    same_heirs(a, b, sketch, whole)
  }
}
