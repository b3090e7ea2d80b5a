import ./samples { code }

test "revision labels go in a drawing office's order" {
  labels = [
    "A", "A1", "A2", "A-1", "A10", "A1B", "B", "C2", "C10", "Z", "Z9", "AA", "AA1", "AB", "0", "1",
    "01", "1A", "1B", "1.9", "1A1", "1.10", "2", "09", "10",
  ]
  expect label_order(none) < label_order(code("A"))
  for at in 1..labels.size {
    expect label_order(code(labels[at - 1])) < label_order(code(labels[at]))
  }
}

test "a label's number may be too large for an Int, or be padded with zeros" {
  expect is_later_label(code("1" + "0".repeat(39)), code("9".repeat(39)))
  expect is_later_label(code("2"), code("0".repeat(39) + "1"))
}
