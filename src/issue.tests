import ./samples { code }

test "revision labels go in a drawing office's order" {
  labels = ["A", "B", "Z", "AA", "C2", "C10", "0", "1", "01", "1A", "1.9", "1.10", "2", "09", "10"]
  expect label_order(none) < label_order(code("A"))
  for at in 1..labels.size {
    expect label_order(code(labels[at - 1])) < label_order(code(labels[at]))
  }
}
