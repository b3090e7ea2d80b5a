// Why the few issues that `State.issues_around` finds decide where a drawing is listed.
part of state

spec fn starts_at(drawing: Issue, number: Code) -> Bool {
  drawing.number == number or meaning.names(drawing, number)
}

// `nearby` has every approved issue that has this number or replaces it.
spec fn covers(issues: [Issue], nearby: [Issue], number: Code) -> Bool {
  every issue in issues {
    if issue.is_approved and mentions(issue, number) { nearby.has(issue) }
  }
}

spec fn surrounds(issues: [Issue], nearby: [Issue], drawing: Issue) -> Bool {
  (every issue in nearby { issues.has(issue) and covers(issues, nearby, issue.number) })
    and every number: Code {
      if starts_at(drawing, number) { covers(issues, nearby, number) }
    }
}

proof fn nearby_issues_decide(issues: [Issue], nearby: [Issue], drawing: Issue) {
  require surrounds(issues, nearby, drawing)
  claim every sheet: Issue {
    meaning.goes_with(nearby, sheet, drawing) == meaning.goes_with(issues, sheet, drawing)
  } by {
    nearby_issues_decide_for(issues, nearby, drawing, sheet)
  }
}

proof fn nearby_issues_decide_for(issues: [Issue], nearby: [Issue], drawing: Issue, sheet: Issue) {
  require surrounds(issues, nearby, drawing)
  claim meaning.goes_with(nearby, sheet, drawing) == meaning.goes_with(issues, sheet, drawing)

  need_is_nearby(issues, nearby, drawing, sheet.number)
}

proof fn need_is_nearby(issues: [Issue], nearby: [Issue], sketch: Issue, number: Code) {
  require surrounds(issues, nearby, sketch)
  claim meaning.needs(nearby, number, sketch) == meaning.needs(issues, number, sketch)
  claim if meaning.needs(nearby, number, sketch) { covers(issues, nearby, number) }

  prove every part in issues {
    meaning.inherits(issues, sketch, part)
      == (nearby.has(part) and meaning.inherits(nearby, sketch, part))
  } by {
    heirs_are_nearby(issues, nearby, sketch, part)
  }
}

proof fn heirs_are_nearby(issues: [Issue], nearby: [Issue], sketch: Issue, part: Issue) {
  require surrounds(issues, nearby, sketch), issues.has(part)
  claim meaning.inherits(issues, sketch, part)
    == (nearby.has(part) and meaning.inherits(nearby, sketch, part))
  decreases meaning.day_count(part)

  prove every number: Code {
    if covers(issues, nearby, number) {
      meaning.succeeds_to(issues, number, part)
          == (nearby.has(part) and meaning.succeeds_to(nearby, number, part))
        and meaning.passes_on(issues, number, sketch, part)
          == (nearby.has(part) and meaning.passes_on(nearby, number, sketch, part))
    }
  }

  prove every whole in issues {
    if whole.issued < part.issued {
      meaning.inherits(issues, sketch, whole)
        == (nearby.has(whole) and meaning.inherits(nearby, sketch, whole))
    }
  } by {
    heirs_are_nearby(issues, nearby, sketch, whole)
  }
}
