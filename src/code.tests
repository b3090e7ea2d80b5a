test "a code is read in either case" {
  expect Code.read("e-101.a") is some(code) and code == "E-101.A"
}

test "a code is safe in a path, and can't be a list" {
  expect Code.read(each("", "..", "-1", "E 101", "E/101", "E-1,E-2", "É1")) is none
  expect Code.read("E".repeat(40)) is not none and Code.read("E".repeat(41)) is none
}
