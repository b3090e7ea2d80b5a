import ./register { Register }
import ./samples { code, for_pricing, sheet, sketch, withdrawal }

// Reviews a crew in L1.
fn review_of(issues: [Issue], held: [Issue]) -> Review {
  review(Register.new(issues).current_set(), code("L1"), Set.of(held))
}

test "a crew with no paper has nothing outdated" {
  issues = [sheet("E-1", 1), sketch("SK-1", 2, ["E-1"]), sheet("E-2", 1, area: "L2")]
  found = review_of(issues, [])
  expect not found.is_outdated() and found.to_download == issues[..2]
}

test "a sheet is obsolete once it's revised, split or withdrawn, but not by a pricing issue" {
  held = sheet("E-1/A", 1)
  later = each(
    sheet("E-1/B", 2),
    sheet("E-1/B", 2, area: "L2"),
    sheet("E-2", 2, replaces: ["E-1"]),
    withdrawal("E-1", 2),
  )
  expect review_of([held, later], [held]).obsolete == [held]
  expect review_of([held, later], [held]).is_outdated()
  expect not review_of([held, for_pricing(later)], [held]).is_outdated()
}

test "a sheet is outdated without its sketch, even one that was kept from another area" {
  (held, note) = (sheet("E-1", 1, area: each("L1", "L2")), sketch("SK-1", 2, ["E-1"]))
  found = review_of([held, note], [held])
  expect found.missing_sketches == [Gap { sheet: held, sketches: [note] }]
  expect found.is_outdated() and found.obsolete.is_empty() and found.to_download == [note]
  expect not review_of([held, note], [held, note]).is_outdated()
}

test "a sketch is obsolete for a crew whose sheet absorbed it, though another area still needs it" {
  (absorbing, note) = (sheet("E-1", 3, absorbs: ["SK-1"]), sketch("SK-1", 2, ["E-1", "E-2"]))
  expect review_of([absorbing, note, sheet("E-2", 1, area: "L2")], [absorbing, note]).obsolete
    == [note]
  expect not review_of([absorbing, note, sheet("E-2", 1)], [absorbing, note]).is_outdated()
}

test "only the sketches that a crew lacks are missing, and only under the sheets that it holds" {
  (first, second, unheld) = (sheet("E-1", 1), sheet("E-2", 1), sheet("E-3", 1))
  (common, own) = (sketch("SK-1", 2, ["E-1", "E-2", "E-3"]), sketch("SK-2", 3, ["E-2"]))
  taken = sketch("SK-3", 4, ["E-1", "E-2"])
  found = review_of([first, second, unheld, common, own, taken], [first, second, taken])
  expect found.missing_sketches
    == [Gap { sheet: first, sketches: [common] }, Gap { sheet: second, sketches: [common, own] }]
}
