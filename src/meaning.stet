// What the current set is, in terms of the whole pile of issues. register.stet is proved to match
// it. It deliberately calls none of the code, so that a slip there can't change both.
part meaning_proofs

import time { Date }
import ./code { Code }
import ./issue { Issue, Kind }

pub spec fn is_about(issue: Issue, kind: Kind, number: Code) -> Bool {
  issue.number == number and match issue.content {
    :sheet(_) => kind is :sheet
    :sketch(_) => kind is :sketch
    :withdrawal(withdrawn) => kind == withdrawn
  }
}

pub spec fn is_in(sheet: Issue, area: Code) -> Bool {
  sheet.content is :sheet(details) and details.area == area
}

pub spec fn takes_over(part: Issue, number: Code) -> Bool {
  part.content is :sheet(sheet) and sheet.replaces.has(number)
}

// The number that a label starts with, or -1 if it starts with a letter.
pub spec fn leading_number(label: [u8]) -> Int {
  digits = label[..label.find_where(byte => byte is not '0'..='9') else label.size]
  if digits.size == 0 { -1 } else { value_of_digits(digits, 10) }
}

pub spec fn leading_letters(label: [u8]) -> [u8] {
  label[..label.find_where(byte => byte is not 'A'..='Z') else label.size]
}

// The longer is the later, and the alphabet decides between two of one length.
spec fn is_spelled_later(text: [u8], earlier: [u8]) -> Bool {
  if text.size != earlier.size { text.size > earlier.size } else { earlier.less(text) }
}

// No label comes first, then those that start with letters, by those letters, and then those that
// start with a number, by its value. Two that start alike go by the whole label.
pub spec fn label_comes_after(revision: Code?, other: Code?) -> Bool {
  code = revision else return false
  other_code = other else return true
  (label, earlier) = (Text(code), Text(other_code))
  if leading_number(label) != leading_number(earlier) {
    return leading_number(label) > leading_number(earlier)
  }

  if leading_letters(label) != leading_letters(earlier) {
    return is_spelled_later(leading_letters(label), leading_letters(earlier))
  }

  is_spelled_later(label, earlier)
}

// Within a day, revisions go by their labels, and a withdrawal comes last.
pub spec fn comes_after(other: Issue, drawing: Issue) -> Bool {
  other.issued > drawing.issued
    or (other.issued == drawing.issued
      and (other.content is :withdrawal(_) or label_comes_after(other.revision, drawing.revision)))
}

// Issue order can't say which of these two is the later.
pub spec fn ties(one: Issue, other: Issue) -> Bool {
  one.number == other.number
    and one.issued == other.issued
    and one.is_approved == other.is_approved
    and match (one.content, other.content) {
      (:sheet(_), :sheet(_)) | (:sketch(_), :sketch(_)) => one.revision == other.revision
      (:withdrawal(kind), :withdrawal(other_kind)) => kind == other_kind
      else => false
    }
}

// The drawing was approved, and no approved issue has since revised, withdrawn or replaced it.
pub spec fn stands(issues: [Issue], kind: Kind, drawing: Issue) -> Bool {
  issues.has(drawing)
    and drawing.is_approved
    and is_about(drawing, kind, drawing.number)
    and drawing.content is not :withdrawal(_)
    and not any other in issues { other.is_approved and puts_an_end_to(other, kind, drawing) }
}

pub spec fn puts_an_end_to(other: Issue, kind: Kind, drawing: Issue) -> Bool {
  (is_about(other, kind, drawing.number) and comes_after(other, drawing))
    or (kind is :sheet and takes_over(other, drawing.number) and other.issued > drawing.issued)
}

pub spec fn draws_in(revision: Issue, number: Code, sketch: Issue) -> Bool {
  revision.is_approved
    and revision.number == number
    and revision.issued >= sketch.issued
    and revision.content is :sheet(sheet)
    and sheet.absorbs.has(sketch.number)
}

pub spec fn has_absorbed(issues: [Issue], number: Code, sketch: Issue) -> Bool {
  any revision in issues { draws_in(revision, number, sketch) }
}

// A revision from before `heir` can't have drawn the sketch into the lines that `heir` took over.
pub spec fn draws_in_since(revision: Issue, heir: Issue, sketch: Issue) -> Bool {
  draws_in(revision, heir.number, sketch) and not comes_after(heir, revision)
}

pub spec fn has_absorbed_since(issues: [Issue], heir: Issue, sketch: Issue) -> Bool {
  any revision in issues { draws_in_since(revision, heir, sketch) }
}

pub spec fn names(sketch: Issue, number: Code) -> Bool {
  sketch.content is :sketch(details) and details.amends.has(number)
}

// The sheet `number` was issued afresh on the day `from` or later, and before the day `until`.
pub spec fn is_reissued(issues: [Issue], number: Code, from: Date, until: Date) -> Bool {
  any revision in issues {
    revision.is_approved
      and revision.number == number
      and revision.content is :sheet(_)
      and from <= revision.issued < until
  }
}

// An earlier revision of `part` had already taken over all that there was of the sheet `number`.
pub spec fn is_repeat(issues: [Issue], number: Code, part: Issue) -> Bool {
  any earlier in issues {
    earlier.is_approved
      and earlier.number == part.number
      and takes_over(earlier, number)
      and comes_after(part, earlier)
      and not is_reissued(issues, number, earlier.issued, part.issued)
  }
}

pub spec fn succeeds_to(issues: [Issue], number: Code, part: Issue) -> Bool {
  part.is_approved and takes_over(part, number) and not is_repeat(issues, number, part)
}

// `part` replaces the sheet `number`, which hadn't absorbed the sketch on an earlier day. If that
// number was reissued before the sketch, the sketch means the new sheet.
pub spec fn passes_on(issues: [Issue], number: Code, sketch: Issue, part: Issue) -> Bool {
  succeeds_to(issues, number, part)
    and not is_reissued(issues, number, part.issued, sketch.issued)
    and not any revision in issues {
      draws_in(revision, number, sketch) and revision.issued < part.issued
    }
}

pub spec fn inherits_directly(issues: [Issue], sketch: Issue, part: Issue) -> Bool {
  sketch.content is :sketch(details)
    and any number in details.amends { passes_on(issues, number, sketch, part) }
}

// `part` replaces the sheet of `whole`, which hadn't absorbed the sketch in between.
pub spec fn follows(issues: [Issue], sketch: Issue, whole: Issue, part: Issue) -> Bool {
  whole.issued < part.issued
    and succeeds_to(issues, whole.number, part)
    and not any revision in issues {
      draws_in_since(revision, whole, sketch) and revision.issued < part.issued
    }
}

// This grows with the issue date, which shows that a chain of splits has a start.
pub spec fn day_count(issue: Issue) -> Int {
  issue.issued.year * 372 + issue.issued.month * 31 + issue.issued.day
}

// `part` replaces a sheet that the sketch names, or one that had itself inherited the sketch.
pub spec fn inherits(issues: [Issue], sketch: Issue, part: Issue) -> Bool {
  decreases day_count(part)

  inherits_directly(issues, sketch, part) or any whole in issues {
    follows(issues, sketch, whole, part) and inherits(issues, sketch, whole)
  }
}

// The sketch names this sheet or has passed to it, and hasn't been absorbed since.
pub spec fn needs(issues: [Issue], number: Code, sketch: Issue) -> Bool {
  (names(sketch, number) and not has_absorbed(issues, number, sketch)) or any heir in issues {
    heir.number == number
      and inherits(issues, sketch, heir)
      and not has_absorbed_since(issues, heir, sketch)
  }
}

pub spec fn still_amends(issues: [Issue], sketch: Issue, number: Code) -> Bool {
  stands(issues, :sketch, sketch) and needs(issues, number, sketch)
}

// `drawing` is this current sheet, or one of the sketches that it's listed with.
pub spec fn goes_with(issues: [Issue], sheet: Issue, drawing: Issue) -> Bool {
  stands(issues, :sheet, sheet)
    and (sheet == drawing or still_amends(issues, drawing, sheet.number))
}
