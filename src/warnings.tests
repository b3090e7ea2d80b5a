import ./samples { code, for_pricing, sheet, sketch, withdrawal }

// For a delivery that lists sheet E-1 and sketch SK-1. Drawings share a file if they share an id.
fn warnings_of(delivered: [Issue], on_file: [Issue] = []) -> List<Text> {
  listed = Transmittal { sheets: [code("E-1")], sketches: [code("SK-1")] }
  about(delivered, listed, Register.new(on_file + delivered), drawing => drawing.id)
    .map(warning => "{warning.id} {warning.code} {warning.number}")
}

test "a number has to be on the list for its own kind, even for pricing" {
  expect warnings_of([sheet("E-1", 1), sketch("SK-1", 2, ["E-1"])]).is_empty()
  expect warnings_of([sheet("SK-1", 1), for_pricing(sketch("E-1", 2, ["E-9"]))])
    == ["SK-1 not_listed SK-1", "E-1 not_listed E-1"]
}

test "a number is known once it has an approved drawing of its kind, even one that has ended" {
  part = sheet("E-1", 5, replaces: ["X"])
  expect warnings_of([part], [sheet("X", 1), withdrawal("X", 2)]).is_empty()

  other = each(
    for_pricing(sheet("X", 1)),
    sketch("X", 1, ["E-1"]),
    withdrawal("X", 1),
    sheet("Y", 1, replaces: ["X"]),
  )
  expect warnings_of([part], [other]) == ["E-1 unknown_number X"]
}

test "each unknown number gets one warning" {
  expect warnings_of([sheet("E-1", 1, replaces: ["B", "C"], absorbs: ["A", "C", "E-1"])])
    == ["A", "B", "C", "E-1"].map(number => "E-1 unknown_number {number}")
  expect warnings_of([withdrawal("SK-1", 2, :sketch)], [sheet("SK-1", 1)])
    == ["SK-1 unknown_number SK-1"]
}

test "a drawing that wouldn't be current gets a warning, after its others" {
  expect warnings_of([sheet("E-1/B", 2), sheet("E-1/A", 1)]) == ["E-1/A not_current E-1"]
  expect warnings_of([sketch("SK-2", 1, ["E1"])])
    == ["SK-2 not_listed SK-2", "SK-2 unknown_number E1", "SK-2 not_current SK-2"]
}

test "a drawing that has other dates gets one warning, after its others" {
  expect warnings_of([sheet("E-1/A", 3)], [sheet("E-1/A", 1), sheet("E-1/A", 2)])
    == ["E-1/A redated E-1"]
  expect warnings_of([sheet("E-1/A", 1), sheet("E-1/A", 2)])
    == ["E-1/A not_current E-1", "E-1/A redated E-1", "E-1/A redated E-1"]
}

test "another kind, number, label or purpose isn't the same drawing" {
  other = each(
    sketch("E-1/A", 1, ["E-1"]),
    sheet("E-2/A", 1, replaces: ["E-1"]),
    sheet("E-1/B", 1),
    Issue { ..sheet("E-1", 1), id: "E-1/A" },
    for_pricing(sheet("E-1/A", 1)),
  )
  expect warnings_of([sheet("E-1/A", 2)], [other]).is_empty()
  expect warnings_of([for_pricing(sheet("E-1/A", 2))], [sheet("E-1/A", 1)]).is_empty()
}

test "drawings with no label are the same only if their files are, and a withdrawal is no drawing" {
  expect warnings_of([sheet("E-1", 3)], [sheet("E-1", 1)]) == ["E-1 redated E-1"]
  another_file = Issue { ..sheet("E-1", 1), id: "another file" }
  expect warnings_of([sheet("E-1", 3)], [another_file, withdrawal("E-1", 2)]).is_empty()
  expect warnings_of([withdrawal("E-1", 3)], [sheet("E-1", 1), withdrawal("E-1", 2)]).is_empty()
}
