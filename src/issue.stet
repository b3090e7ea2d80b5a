// One thing that the designers issued, and where it falls in issue order.
part issue_proofs

import time { Date }
import ./code { Code }
import ./meaning

// `replaces` lists the other sheets that this one takes over from, as a part of a split does.
// `absorbs` lists the sketches that have been drawn into it.
pub data Sheet { area: Code, replaces: List<Code>, absorbs: List<Code> }

pub data Sketch { amends: List<Code> }

// Sheets and sketches are numbered apart, so a sketch can't supersede a sheet by sharing its
// number.
pub type Kind = sheet | sketch

// An issue is copied once for each sheet that it names, so the copies share its lists.
pub type Content = sheet(Frozen<Sheet>) | sketch(Frozen<Sketch>) | withdrawal(Kind)

// An issue that isn't approved for construction is for pricing only.
pub data Issue {
  id: Text,
  number: Code,
  revision: Code?,
  issued: Date,
  is_approved: Bool,
  content: Content,
}

pub fn Issue.kind(self) -> Kind {
  match @content {
    :sheet(_) => :sheet
    :sketch(_) => :sketch
    :withdrawal(kind) => kind
  }
}

pub fn Issue.is_in(self, area: Code) -> Bool { @content is :sheet(sheet) and sheet.area == area }

pub fn Issue.replaces(self, number: Code) -> Bool {
  @content is :sheet(sheet) and sheet.replaces.has(number)
}

pub fn Issue.amends(self) -> [Code] {
  if @content is :sketch(sketch) { sketch.amends } else { [] }
}

// A revision can't have absorbed a sketch that was issued after it, whatever it lists.
pub fn Issue.absorbs(self, sketch: Issue) -> Bool {
  @content is :sheet(sheet) and sheet.absorbs.has(sketch.number) and @issued >= sketch.issued
}

// Whether this absorbs a sketch that `heir` inherited from another sheet.
pub fn Issue.absorbs_since(self, heir: Issue, sketch: Issue) -> Bool {
  claim if @is_approved { result == meaning.draws_in_since(self, heir, sketch) }

  @number == heir.number and @absorbs(sketch) and not heir.comes_after(self)
}

// For two issues of one number.
pub fn Issue.comes_after(self, other: Issue) -> Bool {
  if @issued != other.issued { return @issued > other.issued }
  @content is :withdrawal(_) or is_later_label(@revision, other.revision)
}

// Whether this issue, if it's approved, puts an end to `drawing`.
pub fn Issue.ends(self, drawing: Issue) -> Bool {
  if @kind() != drawing.kind() { return false }

  // A sheet that's reissued on the day of its split is one of the parts, and stays.
  if @replaces(drawing.number) and @issued > drawing.issued { return true }
  @number == drawing.number and @comes_after(drawing)
}

fn is_later_label(revision: Code?, other: Code?) -> Bool {
  claim result == meaning.label_comes_after(revision, other)

  proof if revision is some(label) and other is some(earlier) {
    numbers_compare(Text(label), Text(earlier))
  }

  label_order(revision) > label_order(other)
}

// Orders revision labels as drawing offices do: none, A, A1, B, Z, AA, 0, 1, 1A, 2, 10. The key
// ends with the label itself, so two labels never tie.
pub fn label_order(revision: Code?) -> (Int, Int, Text, Int, Text) {
  label = Text(revision else return (0, 0, "", 0, ""))
  digits = label[..label.skip(0, digit_bytes)]
  if digits.is_empty() {
    letters = label[..label.skip(0, letter_bytes)]
    return (1, letters.size, letters, label.size, label)
  }

  number = digits[digits.skip(0, "0")..]
  (2, number.size, number, label.size, label)
}

const digit_bytes = ascii_set("0123456789")
const letter_bytes = ascii_set("ABCDEFGHIJKLMNOPQRSTUVWXYZ")
