import ./samples { for_pricing, sheet, sketch, withdrawal }

fn describe(issues: [Issue]) -> Text {
  lines = Register.new(issues).current_set().map(current => {
    ([current.sheet] + current.sketches).map(issue => issue.id).join(" + ")
  })

  lines.join(", ")
}

// Describes the set, having checked that it's the same when the uploads arrive backwards.
fn set_of(issues: [Issue]) -> Text {
  expect describe(issues.reversed()) == describe(issues)
  describe(issues)
}

test "the latest revision by issue date is current, whatever its label" {
  expect set_of([]) == ""
  expect set_of([sheet("E-2/A", 1), sheet("E-1/B", 1), sheet("E-1/A", 2)]) == "E-1/A, E-2/A"
}

test "labels order the revisions of one day" {
  expect set_of([sheet("E-1/9", 1), sheet("E-1/10", 1), sheet("E-1", 1)]) == "E-1/10"
}

test "a pricing issue neither adds, replaces, splits nor withdraws" {
  issue = each(
    sheet("E-2", 2),
    sheet("E-1/B", 2),
    sheet("E-1A", 2, replaces: ["E-1"]),
    withdrawal("E-1", 2),
  )
  expect set_of([sheet("E-1/A", 1), for_pricing(issue)]) == "E-1/A"
}

test "a split ends the old sheet, even once its parts are gone" {
  split = [
    sheet("E-1", 1),
    sheet("E-1A", 2, replaces: ["E-1"]),
    sheet("E-1B", 2, replaces: ["E-1"]),
  ]
  expect set_of(split) == "E-1A, E-1B"
  expect set_of([split[0], split[1], withdrawal("E-1A", 3)]) == ""
}

test "one part of a split may keep the old number" {
  expect set_of([sheet("E-1/A", 1), sheet("E-1/B", 2), sheet("E-2", 2, replaces: ["E-1"])])
    == "E-1/B, E-2"
}

test "a withdrawal ends the revisions up to its day, and not a later one" {
  expect set_of([sheet("E-1/A", 1), sheet("E-1/B", 2), withdrawal("E-1", 2)]) == ""
  expect set_of([sheet("E-1/A", 1), withdrawal("E-1", 2), sheet("E-1/B", 3)]) == "E-1/B"
}

test "a sketch stays through later revisions until one absorbs it" {
  amended = [
    sheet("E-1/A", 1),
    sketch("SK-2", 2, ["E-1"]),
    sketch("SK-1", 3, ["E-1"]),
    sheet("E-1/B", 4),
  ]
  expect set_of(amended) == "E-1/B + SK-2 + SK-1"
  expect set_of(amended + [sheet("E-1/C", 5, absorbs: ["SK-2"]), sheet("E-1/D", 6)])
    == "E-1/D + SK-1"
}

test "each sheet absorbs a sketch for itself" {
  expect set_of([
    sketch("SK-1", 1, ["E-1", "E-2"]),
    sheet("E-1", 1, absorbs: ["SK-1"]),
    sheet("E-2", 1),
  ]) == "E-1, E-2 + SK-1"
}

test "a sketch that's revised after it was absorbed amends the sheet again" {
  absorbed = [sketch("SK-1/A", 1, ["E-1"]), sheet("E-1", 2, absorbs: ["SK-1"])]
  expect set_of(absorbed + [sketch("SK-1/B", 3, ["E-1"])]) == "E-1 + SK-1/B"
}

test "a sketch ends when it's withdrawn, or revised to amend another sheet" {
  amended = [sheet("E-1", 1), sheet("E-2", 1), sketch("SK-1/A", 2, ["E-1"])]
  expect set_of(amended + [withdrawal("SK-1", 3, :sketch)]) == "E-1, E-2"
  expect set_of(amended + [sketch("SK-1/B", 3, ["E-2"])]) == "E-1, E-2 + SK-1/B"
}

test "a pricing issue neither adds a sketch nor takes one away" {
  issue = each(
    sketch("SK-2", 3, ["E-1"]),
    sketch("SK-1/B", 3, ["E-1"]),
    sheet("E-1/B", 3, absorbs: ["SK-1"]),
    withdrawal("SK-1", 3, :sketch),
  )
  expect set_of([sheet("E-1", 1), sketch("SK-1", 2, ["E-1"]), for_pricing(issue)]) == "E-1 + SK-1"
}

test "a sketch and a sheet may share a number" {
  expect set_of([sheet("1/A", 1), sketch("1/B", 2, ["1"])]) == "1/A + 1/B"
  expect set_of([sheet("1/A", 1), withdrawal("1", 2, :sketch)]) == "1/A"
}
