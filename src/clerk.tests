// A model of the current set: a clerk who takes the issues a day at a time. It deliberately shares
// nothing with the code or with meaning.stet.

// There are few values, so that the issues often tie and refer to each other.
pub type Number = Int where 1 <= it <= 3
pub type Day = Int where 1 <= it <= 5
pub type Label = Int where 0 <= it <= 5    // A position in `labels`.
pub type Purpose = Int where 0 <= it <= 4  // Only 4 is for pricing.
pub type Area = upstairs | downstairs

// From the earliest to the latest. The first is for a drawing that has none.
pub const labels: List<Text> = ["", "A10", "B", "AA", "9", "10"]

pub type Act =
  | draw_sheet(area: Area, replaces: List<Number>, absorbs: List<Number>)
  | draw_sketch(amends: List<Number>)
  | withdraw_sheet
  | withdraw_sketch

pub data Slip { number: Number, day: Day, label: Label, purpose: Purpose, act: Act }

pub fn Slip.revision(self) -> Text { labels[@label] }

pub fn Slip.name(self) -> Text {
  if @label == 0 { "{@number}" } else { "{@number}/{@revision()}" }
}

pub fn Slip.is_approved(self) -> Bool { @purpose != 4 }

pub fn Slip.is_withdrawal(self) -> Bool { @act is :withdraw_sheet | :withdraw_sketch }

pub fn Slip.is_of_a_sheet(self) -> Bool { @act is :draw_sheet(_, _, _) | :withdraw_sheet }

fn Slip.draws(self, number: Number) -> Bool { @act is :draw_sheet(_, _, _) and @number == number }

fn Slip.replaces(self, number: Number) -> Bool {
  @act is :draw_sheet(_, replaces, _) and replaces.has(number)
}

// The sheets that a sketch is pinned to at the end, and those that it reached and was drawn into.
data Trail { pinned: Set<Number>, drawn_into: Set<Number> }

// Follows one sketch through the days.
fn trail_of(slips: [Slip], note: Slip) -> Trail {
  :draw_sketch(amends) = note.act else panic("that isn't a sketch")

  // A sheet that absorbs the sketch leaves `named` and `inherited`, but may inherit it afterward.
  var named = Set.of(amends), inherited = Set<Number>()
  var reached = Set.of(amends), absorbed = Set<Number>()
  var taken_over = Set<(Number, Number)>()  // Each whole and its part, until the whole is redrawn.
  for day in 1..=5 {
    (was_named, had_inherited) = (copy named, copy inherited)
    today = slips.filter(slip => slip.day == day).sorted_by(slip => slip.label)
    for slip in today {
      :draw_sheet(_, replaces, absorbs) = slip.act else continue
      for whole in replaces {
        if taken_over.has((whole, slip.number)) { continue }
        taken_over.add((whole, slip.number))
        means_new_sheet = slips.any(other => other.draws(whole) and day <= other.day < note.day)
        if had_inherited.has(whole) or (was_named.has(whole) and not means_new_sheet) {
          inherited.add(slip.number)
          reached.add(slip.number)
        }
      }

      if absorbs.has(note.number) and day >= note.day {
        absorbed.add(slip.number)
        named.retain(number => number != slip.number)
        inherited.retain(number => number != slip.number)
      }
    }

    taken_over.retain(((whole, _)) => not today.any(slip => slip.draws(whole)))
  }

  Trail { pinned: named.union(inherited), drawn_into: reached.intersection(absorbed) }
}

pub data Listing { sheet: Slip, sketches: List<Slip> }

pub fn set_of(sent: [Slip]) -> List<Listing> {
  slips = sent.filter(slip => slip.is_approved()).sorted_by(slip => slip.label)
  var sheets = Map<Number, Slip>(), sketches = Map<Number, Slip>()
  for day in 1..=5 {
    today = slips.filter(slip => slip.day == day)
    for slip in today {
      if slip.act is :draw_sheet(_, replaces, _) {
        sheets.retain((number, _) => not replaces.has(number))
      }
    }

    for slip in today {
      if slip.act is :draw_sheet(_, _, _) { sheets[slip.number] = slip }
      if slip.act is :draw_sketch(_) { sketches[slip.number] = slip }
    }

    for slip in today {
      if slip.act is :withdraw_sheet { _ = sheets.swap_remove(slip.number) }
      if slip.act is :withdraw_sketch { _ = sketches.swap_remove(slip.number) }
    }
  }

  notes = sketches.values().sorted_by(note => (note.day, note.number))
  sheets.values().sorted_by(sheet => sheet.number).map(sheet => {
    pinned = notes.filter(note => trail_of(slips, note).pinned.has(sheet.number))
    Listing { sheet, sketches: pinned }
  })
}

// The last thing that was done to a drawing, if anything was.
fn fate_of(slips: [Slip], drawing: Slip) -> Text? {
  var fate: Text? = none
  for day in drawing.day..=5 {
    today =
      slips.filter(slip => slip.day == day and slip.is_of_a_sheet() == drawing.is_of_a_sheet())
    own = today.filter(slip => slip.number == drawing.number)
    is_later = day > drawing.day
    if own.any(slip => is_later or slip.label > drawing.label) { fate = "superseded" }
    if is_later and today.any(slip => slip.replaces(drawing.number)) { fate = "replaced" }
    if own.any(slip => slip.is_withdrawal()) { fate = "withdrawn" }
  }

  fate
}

pub fn status_of(sent: [Slip], slip: Slip) -> Text {
  if not slip.is_approved() { return "pricing_only" }
  if slip.is_withdrawal() { return "notice" }
  if set_of(sent).any(listing => listing.sheet == slip or listing.sketches.has(slip)) {
    return "current"
  }

  slips = sent.filter(other => other.is_approved())
  if fate_of(slips, slip) is some(fate) { return fate }

  trail = trail_of(slips, slip)
  has_heard_of_all = trail.pinned.all(number => {
    slips.any(other => other.replaces(number) or (other.is_of_a_sheet() and other.number == number))
  })

  if has_heard_of_all and not trail.drawn_into.is_empty() { "absorbed" } else { "no_sheet" }
}
