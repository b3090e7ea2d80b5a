import ./samples { for_pricing, sheet, withdrawal }

fn describe(issues: [Issue]) -> Text {
  Register.new(issues).current_set().map(current => current.sheet.id).join(", ")
}

// Describes the set, having checked that it's the same when the uploads arrive backwards.
fn set_of(issues: [Issue]) -> Text {
  expect describe(issues.reversed()) == describe(issues)
  describe(issues)
}

test "the latest revision by issue date is current, whatever its label" {
  expect set_of([]) == ""
  expect set_of([sheet("E-2/A", 1), sheet("E-1/B", 1), sheet("E-1/A", 2)]) == "E-1/A, E-2/A"
}

test "labels order the revisions of one day" {
  expect set_of([sheet("E-1/9", 1), sheet("E-1/10", 1), sheet("E-1", 1)]) == "E-1/10"
}

test "a pricing issue neither adds, replaces, splits nor withdraws" {
  issue = each(
    sheet("E-2", 2),
    sheet("E-1/B", 2),
    sheet("E-1A", 2, replaces: ["E-1"]),
    withdrawal("E-1", 2),
  )
  expect set_of([sheet("E-1/A", 1), for_pricing(issue)]) == "E-1/A"
}

test "a split ends the old sheet, even once its parts are gone" {
  split = [
    sheet("E-1", 1),
    sheet("E-1A", 2, replaces: ["E-1"]),
    sheet("E-1B", 2, replaces: ["E-1"]),
  ]
  expect set_of(split) == "E-1A, E-1B"
  expect set_of([split[0], split[1], withdrawal("E-1A", 3)]) == ""
}

test "one part of a split may keep the old number" {
  expect set_of([sheet("E-1/A", 1), sheet("E-1/B", 2), sheet("E-2", 2, replaces: ["E-1"])])
    == "E-1/B, E-2"
}

test "a withdrawal ends the revisions up to its day, and not a later one" {
  expect set_of([sheet("E-1/A", 1), sheet("E-1/B", 2), withdrawal("E-1", 2)]) == ""
  expect set_of([sheet("E-1/A", 1), withdrawal("E-1", 2), sheet("E-1/B", 3)]) == "E-1/B"
}
