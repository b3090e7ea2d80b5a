import random
import ./clerk { Day, Label, Number, Slip }
import ./samples { code, for_pricing, issue_of, sheet, sketch, withdrawal }

fn describe(issues: [Issue]) -> Text {
  lines = Register.new(issues).current_set().map(current => {
    ([current.sheet] + current.sketches).map(issue => issue.id).join(" + ")
  })

  lines.join(", ")
}

// Describes the set, having checked that it's the same when the uploads arrive backwards.
fn set_of(issues: [Issue]) -> Text {
  expect describe(issues.reversed()) == describe(issues)
  describe(issues)
}

test "the latest revision by issue date is current, whatever its label" {
  expect set_of([]) == ""
  expect set_of([sheet("E-2/A", 1), sheet("E-1/B", 1), sheet("E-1/A", 2)]) == "E-1/A, E-2/A"
}

test "labels order the revisions of one day" {
  expect set_of([sheet("E-1/9", 1), sheet("E-1/10", 1), sheet("E-1", 1)]) == "E-1/10"
}

test "a pricing issue neither adds, replaces, splits nor withdraws" {
  issue = each(
    sheet("E-2", 2),
    sheet("E-1/B", 2),
    sheet("E-1A", 2, replaces: ["E-1"]),
    withdrawal("E-1", 2),
  )
  expect set_of([sheet("E-1/A", 1), for_pricing(issue)]) == "E-1/A"
}

test "a split ends the old sheet, even once its parts are gone" {
  split = [
    sheet("E-1", 1),
    sheet("E-1A", 2, replaces: ["E-1"]),
    sheet("E-1B", 2, replaces: ["E-1"]),
  ]
  expect set_of(split) == "E-1A, E-1B"
  expect set_of([split[0], split[1], withdrawal("E-1A", 3)]) == ""
}

test "one part of a split may keep the old number" {
  expect set_of([sheet("E-1/A", 1), sheet("E-1/B", 2), sheet("E-2", 2, replaces: ["E-1"])])
    == "E-1/B, E-2"
}

test "a withdrawal ends the revisions up to its day, and not a later one" {
  expect set_of([sheet("E-1/A", 1), sheet("E-1/B", 2), withdrawal("E-1", 2)]) == ""
  expect set_of([sheet("E-1/A", 1), withdrawal("E-1", 2), sheet("E-1/B", 3)]) == "E-1/B"
}

test "a sketch stays through later revisions until one absorbs it" {
  amended = [
    sheet("E-1/A", 1),
    sketch("SK-2", 2, ["E-1"]),
    sketch("SK-1", 3, ["E-1"]),
    sheet("E-1/B", 4),
  ]
  expect set_of(amended) == "E-1/B + SK-2 + SK-1"
  expect set_of(amended + [sheet("E-1/C", 5, absorbs: ["SK-2"]), sheet("E-1/D", 6)])
    == "E-1/D + SK-1"
}

test "each sheet absorbs a sketch for itself" {
  expect set_of([
    sketch("SK-1", 1, ["E-1", "E-2"]),
    sheet("E-1", 1, absorbs: ["SK-1"]),
    sheet("E-2", 1),
  ]) == "E-1, E-2 + SK-1"
}

test "a sketch that's revised after it was absorbed amends the sheet again" {
  absorbed = [sketch("SK-1/A", 1, ["E-1"]), sheet("E-1", 2, absorbs: ["SK-1"])]
  expect set_of(absorbed + [sketch("SK-1/B", 3, ["E-1"])]) == "E-1 + SK-1/B"
}

test "a sketch ends when it's withdrawn, or revised to amend another sheet" {
  amended = [sheet("E-1", 1), sheet("E-2", 1), sketch("SK-1/A", 2, ["E-1"])]
  expect set_of(amended + [withdrawal("SK-1", 3, :sketch)]) == "E-1, E-2"
  expect set_of(amended + [sketch("SK-1/B", 3, ["E-2"])]) == "E-1, E-2 + SK-1/B"
}

test "a pricing issue neither adds a sketch nor takes one away" {
  issue = each(
    sketch("SK-2", 3, ["E-1"]),
    sketch("SK-1/B", 3, ["E-1"]),
    sheet("E-1/B", 3, absorbs: ["SK-1"]),
    withdrawal("SK-1", 3, :sketch),
  )
  expect set_of([sheet("E-1", 1), sketch("SK-1", 2, ["E-1"]), for_pricing(issue)]) == "E-1 + SK-1"
}

test "a sketch and a sheet may share a number" {
  expect set_of([sheet("1/A", 1), sketch("1/B", 2, ["1"])]) == "1/A + 1/B"
  expect set_of([sheet("1/A", 1), withdrawal("1", 2, :sketch)]) == "1/A"
}

test "each part of a split takes the old sheet's sketches, unless it absorbs them" {
  split = [
    sheet("E-1", 1),
    sketch("SK-1", 2, ["E-1"]),
    sheet("E-1A", 3, replaces: ["E-1"]),
    sheet("E-1B", 3, replaces: ["E-1"], absorbs: ["SK-1"]),
  ]
  expect set_of(split) == "E-1A + SK-1, E-1B"
  expect set_of(split + [sheet("E-2", 4, replaces: ["E-1A"]), sheet("E-3", 4, replaces: ["E-1B"])])
    == "E-2 + SK-1, E-3"
}

test "a sketch that was absorbed before a split doesn't come back" {
  absorbed = [sketch("SK-1", 1, ["E-1"]), sheet("E-1", 2, absorbs: ["SK-1"])]
  expect set_of(absorbed + [sheet("E-2", 3, replaces: ["E-1"])]) == "E-2"
  expect set_of(absorbed + [sheet("E-2", 2, replaces: ["E-1"])]) == "E-1, E-2 + SK-1"
}

test "a late sketch that names a split sheet goes to its parts, unless one kept the number" {
  late = [sheet("E-1/A", 1), sheet("E-2", 2, replaces: ["E-1"]), sketch("SK-1", 3, ["E-1"])]
  expect set_of(late) == "E-2 + SK-1"
  expect set_of(late + [sheet("E-1/B", 2)]) == "E-1/B + SK-1, E-2"
}

test "a sheet that's renumbered and then renumbered back keeps its sketch" {
  expect set_of([
    sketch("SK-1", 1, ["E-1"]),
    sheet("E-2", 2, replaces: ["E-1"]),
    sheet("E-1", 3, replaces: ["E-2"]),
  ]) == "E-1 + SK-1"
}

test "a sheet that absorbed a sketch gets it again from a sheet that it takes over" {
  half_absorbed: List<Issue> = [
    sheet("E-2", 1),
    sketch("SK-1", 2, ["E-1", "E-2"]),
    sheet("E-1/B", 3, absorbs: ["SK-1"]),
  ]
  merged = half_absorbed + [sheet("E-1/C", each(3, 4), replaces: ["E-2"])]
  expect set_of(merged) == "E-1/C + SK-1"
  expect set_of(merged + [sheet("E-3", 5, replaces: ["E-1"])]) == "E-3 + SK-1"
  expect set_of(merged + [sheet("E-1/D", 5, absorbs: ["SK-1"])]) == "E-1/D"
}

test "a part that repeats its `replaces` gets a sketch again only if the old number was reissued" {
  split: List<Issue> = [
    sketch("SK-1", 1, ["E-1"]),
    sheet("E-2/A", 2, replaces: ["E-1"], absorbs: ["SK-1"]),
  ]
  expect set_of(split + [sheet("E-2/B", each(2, 3), replaces: ["E-1"])]) == "E-2/B"
  expect set_of(split + [sheet("E-1/B", 2), sheet("E-2/B", 3, replaces: ["E-1"])]) == "E-2/B + SK-1"
}

fn statuses(issues: [Issue]) -> List<Status> {
  register = Register.new(issues)
  issues.map(issue => register.status(issue))
}

test "a sheet's status is the last thing that happened to it" {
  revised = [sheet("E-1/A", 1), sheet("E-1/B", 2)]
  expect statuses(revised + [for_pricing(sheet("E-1/C", 3))])
    == [:superseded, :current, :pricing_only]
  expect statuses(revised + [sheet("E-2", 3, replaces: ["E-1"])])
    == [:replaced, :replaced, :current]
  expect statuses(revised + [withdrawal("E-1", 2)]) == [:withdrawn, :withdrawn, :notice]
}

test "within one day, withdrawn wins over replaced, and that over superseded" {
  (first, revision) = (sheet("E-1/A", 1), sheet("E-1/B", 2))
  (part, notice) = (sheet("E-2", 2, replaces: ["E-1"]), withdrawal("E-1", 2))
  expect statuses([first, revision, part])[0] == :replaced
  expect statuses([first, part, revision])[0] == :replaced
  expect statuses([first, part, notice])[0] == :withdrawn
  expect statuses([first, notice, part])[0] == :withdrawn
}

test "a sketch that isn't listed says why" {
  note = sketch("SK-1", 1, ["E-1"])
  expect statuses([note]) == [:no_sheet]
  expect statuses([note, sheet("E-1", 1), withdrawal("E-1", 2)])[0] == :no_sheet
  expect statuses([note, sheet("E-2", 2, replaces: ["E-1"], absorbs: ["SK-1"])])[0] == :absorbed
  expect statuses([sketch("SK-1", 1, ["E-1", "E-2"]), sheet("E-1", 2, absorbs: ["SK-1"])])[0]
    == :no_sheet
}

// ## Against the model in clerk.tests

// Leaves out what the server would refuse: a second upload in one place, and a sheet that lists
// itself in `replaces`.
fn accepted(slips: [Slip]) -> List<Slip> {
  var kept = List<Slip>(), places = Set<(Number, Day, Label, Bool, Bool)>()
  for slip in slips {
    if slip.act is :draw_sheet(_, replaces, _) and replaces.has(slip.number) { continue }
    place =
      (slip.number, slip.day, slip.label, slip.is_approved(), slip.act is :draw_sheet(_, _, _))
    if places.has(place) { continue }
    places.add(place)
    kept.push(slip)
  }

  kept
}

fn clerks_set(slips: [Slip]) -> Text {
  lines = clerk.set_of(slips).map(listing => {
    ([listing.sheet] + listing.sketches).map(slip => issue_of(slip).id).join(" + ")
  })

  lines.join(", ")
}

test "the set agrees with the clerk's, in any order of upload" (sent: List<Slip>, seed: u64) {
  slips = accepted(sent)
  var issues = slips.map(slip => issue_of(slip)), rng = random.new(seed)
  rng.shuffle(edit issues)
  expect set_of(issues) == clerks_set(slips)
}

test "an issue's status is current just when it's in the set" (sent: List<Slip>) {
  issues = accepted(sent).map(slip => issue_of(slip))
  register = Register.new(issues)
  listed = register.current_set().flat_map(current => [current.sheet] + current.sketches)
  for issue in issues {
    expect (register.status(issue) == :current) == listed.has(issue)
  }
}

// ## One more revision, after any history

// Issues a revision of `number` after all the others, and returns the sketches that it's listed
// with.
fn sketches_once_revised(issues: [Issue], number: Code, replaces: [Code]) -> Set<Issue> {
  texts = replaces.map(replaced => Text(replaced))
  revision = sheet(Text(number), 9, replaces: texts.map(text => text[..]))
  set = Register.new(issues + [revision]).current_set()
  listed = set.first_where(current => current.sheet == revision) else panic("it's the latest")
  Set.of(listed.sketches)
}

test "merging or renumbering sheets neither loses a sketch nor adds one" (sent: List<Slip>) {
  issues = accepted(sent).map(slip => issue_of(slip))
  set = Register.new(issues).current_set()
  for kept in set {
    number = kept.sheet.number
    expect sketches_once_revised(issues, code("NEW"), [number]) == Set.of(kept.sketches)
    for merged in set.filter(other => other != kept) {
      expect sketches_once_revised(issues, number, [merged.sheet.number])
        == Set.of(kept.sketches + merged.sketches)
    }
  }
}

test "saying again what a sheet replaced brings no sketch back" (sent: List<Slip>) {
  issues = accepted(sent).map(slip => issue_of(slip))
  for current in Register.new(issues).current_set() {
    part = current.sheet
    gone = numbers_of(part).filter(number => {
      not issues.any(other => other.number == number and other.issued >= part.issued)
    })

    expect sketches_once_revised(issues, part.number, gone) == Set.of(current.sketches)
  }
}
