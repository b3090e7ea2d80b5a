// What looks like a mistake in a delivery. None of it stops a release.
import time { Date }
import ./code { Code, as_set }
import ./issue { Issue, Kind }
import ./register { Register }
import ./state { Transmittal }

pub type Concern = not_listed | unknown_number | not_current | redated

pub data Warning { code: Concern, id: Text, number: Code }

// `released` is the register as it would be once these issues count. `file_of` gives a drawing's
// hash.
pub fn about(
  issues: [Issue],
  listed: Transmittal,
  released: Register,
  file_of: fn(Issue) -> Text?,
) -> List<Warning> {
  (sheets, sketches) = (Set.of(listed.sheets), Set.of(listed.sketches))
  dates = dates_of_editions(Set.of(issues.map(issue => issue.number)), released, file_of)
  var found = List<Warning>()
  for issue in issues {
    (id, number) = (issue.id, issue.number)
    is_listed = if issue.kind() is :sheet { sheets.has(number) } else { sketches.has(number) }
    if not is_listed { found.push(Warning { code: :not_listed, id, number }) }
    if not issue.is_approved { continue }

    for unknown in unknown_numbers(issue, released) {
      found.push(Warning { code: :unknown_number, id, number: unknown })
    }

    if issue.content is :withdrawal(_) { continue }
    if released.status(issue) is not :current {
      found.push(Warning { code: :not_current, id, number })
    }

    if dates.get(edition_of(issue, file_of)) is some(days)
        and days.any(day => day != issue.issued) {
      found.push(Warning { code: :redated, id, number })
    }
  }

  found
}

// What makes two uploads the same drawing, whatever their dates. If they have no label, only their
// files can say so.
data Edition { kind: Kind, number: Code, revision: Code?, file: Text? }

fn edition_of(drawing: Issue, file_of: fn(Issue) -> Text?) -> Edition {
  file = if drawing.revision is none { file_of(drawing) } else { none }
  Edition { kind: drawing.kind(), number: drawing.number, revision: drawing.revision, file }
}

// For the approved drawings that have these numbers.
fn dates_of_editions(
  numbers: Set<Code>,
  register: Register,
  file_of: fn(Issue) -> Text?,
) -> Map<Edition, List<Date>> {
  var dates = Map<Edition, List<Date>>()
  for issue in register.approved {
    if issue.content is :withdrawal(_) or not numbers.has(issue.number) { continue }
    dates.get_or_insert(edition_of(issue, file_of), []).push(issue.issued)
  }

  dates
}

fn unknown_numbers(issue: Issue, register: Register) -> List<Code> {
  as_set(match issue.content {
    :sheet(sheet) => {
      undrawn(register, :sheet, sheet.replaces) + undrawn(register, :sketch, sheet.absorbs)
    }
    :sketch(sketch) => undrawn(register, :sheet, sketch.amends)
    :withdrawal(kind) => undrawn(register, kind, [issue.number])
  })
}

fn undrawn(register: Register, kind: Kind, numbers: [Code]) -> List<Code> {
  numbers.filter(number => not register.has_drawing(kind, number))
}
