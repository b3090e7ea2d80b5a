// The terms and lemmas that register.stet's proofs use.
part of register

spec fn filed(by_number: Map<Code, List<Issue>>, number: Code, issue: Issue) -> Bool {
  by_number.get(number) is some(issues) and issues.has(issue)
}

pub spec fn mentions(issue: Issue, number: Code) -> Bool {
  issue.number == number or meaning.takes_over(issue, number)
}

spec fn files(by_number: Map<Code, List<Issue>>, issues: [Issue]) -> Bool {
  every number: Code, issue: Issue {
    filed(by_number, number, issue) == (issues.has(issue) and mentions(issue, number))
  }
}

spec fn has_first_heirs(issues: [Issue], sketch: Issue, heirs: [Issue]) -> Bool {
  every part in issues {
    if meaning.inherits_directly(issues, sketch, part) { heirs.has(part) }
  }
}

spec fn has_next_heirs(issues: [Issue], sketch: Issue, heir: Issue, heirs: [Issue]) -> Bool {
  every part in issues {
    if meaning.follows(issues, sketch, heir, part) { heirs.has(part) }
  }
}

proof fn no_heir_is_missed(issues: [Issue], sketch: Issue, heirs: [Issue], part: Issue) {
  require has_first_heirs(issues, sketch, heirs)
  require every heir in heirs { has_next_heirs(issues, sketch, heir, heirs) }
  claim if issues.has(part) and meaning.inherits(issues, sketch, part) { heirs.has(part) }
  decreases meaning.day_count(part)

  prove every whole in issues {
    if meaning.follows(issues, sketch, whole, part) and meaning.inherits(issues, sketch, whole) {
      heirs.has(whole)
    }
  } by {
    no_heir_is_missed(issues, sketch, heirs, whole)
  }
}

pub proof fn same_set(a: [Issue], b: [Issue], set: [CurrentSheet]) {
  require meaning.same_approved(a, b), is_set_of(a, set)
  claim is_set_of(b, set)

  prove every sketch: Issue, number: Code {
    meaning.still_amends(a, sketch, number) == meaning.still_amends(b, sketch, number)
  } by {
    meaning.same_sketches(a, b, sketch, number)
  }
}
