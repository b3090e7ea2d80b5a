// Finds the few issues that bear on one drawing, without reading the whole job.
part of state

// For a question about one drawing, which then costs the same however large the job is. It may be
// wrong about any other drawing.
pub fn State.register_around(self, drawing: Issue) -> Register {
  claim every sheet: Issue {
    meaning.goes_with(result.approved, sheet, drawing)
      == meaning.goes_with(@issues(), sheet, drawing)
  }

  nearby = Register.new(@issues_around(drawing))
  proof nearby_issues_decide(@issues(), nearby.approved, drawing)
  nearby
}

// Starts from the drawing's number and those that it amends, and follows every split from there.
fn State.issues_around(self, drawing: Issue) -> List<Issue> {
  claim surrounds(@issues(), result, drawing)

  var to_visit = [drawing.number] + drawing.amends(), seen = Set<Code>(), found = Set<Issue>()
  while to_visit.pop() is some(number) {
    invariant every issue in found { @issues().has(issue) }
    invariant every issue in found { seen.has(issue.number) or to_visit.has(issue.number) }
    invariant every first: Code {
      if starts_at(drawing, first) { seen.has(first) or to_visit.has(first) }
    }

    invariant every done in seen {
      every issue in @issues() {
        if mentions(issue, done) { found.has(issue) }
      }
    }

    if seen.has(number) { continue }
    seen.add(number)
    filed = @filed_under(number)
    to_visit.append(filed.map(issue => issue.number))
    found.extend(filed)
  }

  issues = found.keys()
  prove every issue in issues { seen.has(issue.number) }
  prove every first: Code {
    if starts_at(drawing, first) { seen.has(first) }
  }

  prove every done: Code {
    if seen.has(done) { covers(@issues(), issues, done) }
  }

  issues
}

fn State.filed_under(self, number: Code) -> List<Issue> {
  claim every issue: Issue {
    result.has(issue) == (@issues().has(issue) and mentions(issue, number))
  }

  @uploads
    .all_with_key(it => it.number, number)
    .to_list()
    .filter(((id, upload)) => @is_counted(id, upload))
    .map(((_, upload)) => upload.issue)
}
