// When two piles of issues mean the same.
part of meaning

// The two have the same approved issues, in any order, among any pricing issues.
pub spec fn same_approved(a: [Issue], b: [Issue]) -> Bool {
  every issue: Issue {
    if issue.is_approved { a.has(issue) == b.has(issue) }
  }
}

pub proof fn same_drawings(a: [Issue], b: [Issue], kind: Kind, drawing: Issue) {
  require same_approved(a, b)
  claim stands(a, kind, drawing) == stands(b, kind, drawing)
}

pub proof fn same_sketches(a: [Issue], b: [Issue], sketch: Issue, number: Code) {
  require same_approved(a, b)
  claim still_amends(a, sketch, number) == still_amends(b, sketch, number)

  prove every part in a {
    if inherits(a, sketch, part) { b.has(part) and inherits(b, sketch, part) }
  } by {
    same_heirs(a, b, sketch, part)
  }

  prove every part in b {
    if inherits(b, sketch, part) { a.has(part) and inherits(a, sketch, part) }
  }
}

proof fn same_heirs(a: [Issue], b: [Issue], sketch: Issue, part: Issue) {
  require same_approved(a, b)
  claim if inherits(a, sketch, part) { part.is_approved and inherits(b, sketch, part) }

  decreases day_count(part)

  prove every whole in a {
    if follows(a, sketch, whole, part) and inherits(a, sketch, whole) {
      b.has(whole) and follows(b, sketch, whole, part) and inherits(b, sketch, whole)
    }
  } by {
    same_heirs(a, b, sketch, whole)
  }
}
