// Why `label_order` can compare numbers of any size by their digits, without working them out.
part of issue

spec fn are_digits(text: [u8]) -> Bool {
  every byte in text { '0' <= byte <= '9' }
}

spec fn is_trimmed_number(text: [u8]) -> Bool {
  are_digits(text) and (text.size == 0 or text[0] != '0')
}

spec fn digits_of(label: [u8]) -> [u8] { label[..label.skip(0, digit_bytes)] }

spec fn trimmed(digits: [u8]) -> [u8] { digits[digits.skip(0, "0")..] }

proof fn numbers_compare(a: [u8], b: [u8]) {
  spec x = trimmed(digits_of(a))
  spec y = trimmed(digits_of(b))
  claim (meaning.leading_number(a) < 0) == (digits_of(a).size == 0)
  claim (meaning.leading_number(b) < 0) == (digits_of(b).size == 0)
  claim if digits_of(a).size > 0 and digits_of(b).size > 0 {
    (meaning.leading_number(a) == meaning.leading_number(b)) == (x == y)
      and (meaning.leading_number(a) < meaning.leading_number(b))
        == (x.size < y.size or (x.size == y.size and x.less(y)))
  }

  trimming_keeps_the_number(a)
  trimming_keeps_the_number(b)
  if x.size < y.size { longer_is_greater(x, y) }
  if y.size < x.size { longer_is_greater(y, x) }
  if x.size == y.size { same_length_goes_by_digits(x, y) }
}

proof fn trimming_keeps_the_number(label: [u8]) {
  claim is_trimmed_number(trimmed(digits_of(label)))
  claim meaning.leading_number(label)
    == if digits_of(label).size == 0 { -1 } else { value_of_digits(trimmed(digits_of(label)), 10) }

  zeros_add_nothing(digits_of(label), digits_of(label).skip(0, "0"))
}

proof fn zeros_add_nothing(digits: [u8], zeros: Int) {
  require 0 <= zeros <= digits.size, every at in 0..zeros { digits[at] == '0' }
  claim value_of_digits(digits[zeros..], 10) == value_of_digits(digits, 10)
  decreases digits.size

  if digits.size > 0 {
    zeros_add_nothing(digits[..digits.size - 1], min(zeros, digits.size - 1))
  }
}

proof fn longer_is_greater(a: [u8], b: [u8]) {
  require are_digits(a), is_trimmed_number(b), a.size < b.size
  claim value_of_digits(a, 10) < value_of_digits(b, 10)
  decreases a.size

  if a.size > 0 { longer_is_greater(a[..a.size - 1], b[..b.size - 1]) } else { valued_on(b, 10, 1) }
}

proof fn same_length_goes_by_digits(a: [u8], b: [u8]) {
  require are_digits(a), are_digits(b), a.size == b.size
  claim (value_of_digits(a, 10) < value_of_digits(b, 10)) == a.less(b)
  claim (value_of_digits(a, 10) == value_of_digits(b, 10)) == (a == b)
  decreases a.size

  if a.size > 0 {
    last = a.size - 1
    same_length_goes_by_digits(a[..last], b[..last])
    if a[..last] == b[..last] { less_past(a, b, last) } else { less_before(a, b, last) }
  }
}
