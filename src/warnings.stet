// What looks like a mistake in a delivery. None of it stops a release.
import ./code { Code, as_set }
import ./issue { Issue, Kind }
import ./register { Register }
import ./state { Transmittal }

pub type Concern = not_listed | unknown_number | not_current

pub data Warning { code: Concern, id: Text, number: Code }

// `released` is the register as it would be once these issues count.
pub fn about(issues: [Issue], listed: Transmittal, released: Register) -> List<Warning> {
  (sheets, sketches) = (Set.of(listed.sheets), Set.of(listed.sketches))
  var found = List<Warning>()
  for issue in issues {
    (id, number) = (issue.id, issue.number)
    is_listed = if issue.kind() is :sheet { sheets.has(number) } else { sketches.has(number) }
    if not is_listed { found.push(Warning { code: :not_listed, id, number }) }
    if not issue.is_approved { continue }

    for unknown in unknown_numbers(issue, released) {
      found.push(Warning { code: :unknown_number, id, number: unknown })
    }

    if issue.content is not :withdrawal(_) and released.status(issue) is not :current {
      found.push(Warning { code: :not_current, id, number })
    }
  }

  found
}

fn unknown_numbers(issue: Issue, register: Register) -> List<Code> {
  as_set(match issue.content {
    :sheet(sheet) => {
      undrawn(register, :sheet, sheet.replaces) + undrawn(register, :sketch, sheet.absorbs)
    }
    :sketch(sketch) => undrawn(register, :sheet, sketch.amends)
    :withdrawal(kind) => undrawn(register, kind, [issue.number])
  })
}

fn undrawn(register: Register, kind: Kind, numbers: [Code]) -> List<Code> {
  numbers.filter(number => not register.has_drawing(kind, number))
}
