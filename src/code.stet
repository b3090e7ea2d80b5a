// The short names that people type: sheet and sketch numbers, revision labels, areas, crews and
// deliveries.

// A code has one spelling, in capitals, so that e-101 can't stay current beside E-101.
pub type Code = distinct Text where is_code(it)

fn is_code(text: Str) -> Bool {
  1 <= text.size <= 40
    and text[0] is 'A'..='Z' | '0'..='9'
    and text.bytes.all(byte => byte is 'A'..='Z' | '0'..='9' | '-' | '.' | '_')
}

pub Code is Shown {
  fn text(self) -> Text { Text(self) }
}

pub Code is FromText {
  misfit = "must be 1 to 40 letters, digits, hyphens, dots or underscores, such as E-101"
  fn read(text: Str) -> Code? { Code.of(text.upper_ascii()) }
}

// Sorted and without repeats, so that two lists of the same numbers compare equal.
pub fn as_set(numbers: [Code]) -> List<Code> {
  claim every number: Code { result.has(number) == numbers.has(number) }

  var sorted = numbers.sorted()
  sorted.dedup()
  sorted
}
