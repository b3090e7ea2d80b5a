// How an issue comes to wait for a delivery, and how its wait ends.
import error
import ./code { Code }
import ./issue { Issue }
import ./state { Delivery, Enclosure, State, Transmittal, Upload, Wait }

fn check_is_open(delivery: Delivery) {
  if delivery.released_at is not none {
    fail error.conflict("that delivery has already been released", code: "released")
  }
}

fn find_open(state: State, name: Code) -> Delivery {
  delivery = error.found(state.deliveries.get(name))
  check_is_open(delivery)
  delivery
}

// Opens a delivery, or corrects an open one's lists. A list that's none stays as it was.
pub fn open_or_correct(
  edit state: State,
  name: Code,
  sheets: List<Code>?,
  sketches: List<Code>?,
) -> Delivery {
  claim succeeds == ((old state).deliveries.row(name) is none or (old state).is_open(name))
  claim if succeeds { state.deliveries.row(name) == result } else { identical(state, old state) }
  claim if succeeds and (old state).deliveries.row(name) is some(earlier) {
    result.listed.sheets == (sheets else earlier.listed.sheets)
      and result.listed.sketches == (sketches else earlier.listed.sketches)
      and result.released_at == earlier.released_at
  }

  claim identical(state, State { ..old state, deliveries: state.deliveries })
  claim every other: Code {
    other == name or state.deliveries.row(other) == (old state).deliveries.row(other)
  }

  var delivery = state.deliveries.get(name)
    else Delivery { listed: Transmittal { sheets: [], sketches: [] } }
  check_is_open(delivery)
  if sheets is some(given) { delivery.listed.sheets = given }
  if sketches is some(given) { delivery.listed.sketches = given }
  state.deliveries.put(name, delivery)
  delivery
}

pub fn unknown_delivery() -> error.Error {
  error.bad_request("there's no such delivery", code: "unknown_delivery")
}

// `delivery` is the one that an upload or a withdrawal names, if any.
pub fn check_can_add(state: State, delivery: Code?) {
  name = delivery else return
  check_is_open(state.deliveries.get(name) else fail unknown_delivery())
}

// Every set, report, download and status is worked out from the issues that count.
spec fn same_issues_count(before: State, after: State) -> Bool {
  every id: Text, issue: Issue { after.counts(id, issue) == before.counts(id, issue) }
}

pub fn add_new(edit state: State, upload: Upload, delivery: Code?) {
  claim if delivery is not none { same_issues_count(old state, state) }

  id = upload.issue.id
  state.uploads.insert(id, upload)
  if delivery is some(name) {
    state.enclosures.put((name, id), Enclosure {})
    state.waiting.put(id, Wait {})
  }
}

// A repeat joins the delivery that it names. If it names none, the issue counts from now on.
pub fn add_repeat(edit state: State, id: Str, delivery: Code?) {
  claim if delivery is not none { same_issues_count(old state, state) }

  if delivery is some(name) {
    state.enclosures.put((name, id), Enclosure {})
  } else {
    state.waiting.remove(id)
  }
}

// The listed numbers for which the delivery has no issue. A withdrawal or a pricing issue will do.
pub fn missing(state: State, name: Code, listed: Transmittal) -> Transmittal {
  arrived = Set.of(state.issues_in(name).map(issue => (issue.kind(), issue.number)))
  Transmittal {
    sheets: listed.sheets.filter(number => not arrived.has((:sheet, number))),
    sketches: listed.sketches.filter(number => not arrived.has((:sketch, number))),
  }
}

// The delivery's issues have stopped waiting, and nothing else that a crew depends on has changed.
pub spec fn is_release(before: State, after: State, name: Code) -> Bool {
  identical(after.uploads, before.uploads)
    and identical(after.crews, before.crews)
    and identical(after.downloads, before.downloads)
    and every id: Text {
      after.waits(id) == (before.waits(id) and not before.encloses(name, id))
    }
}

pub fn release(edit state: State, name: Code, now: Moment) -> Delivery {
  claim if succeeds { is_release(old state, state, name) } else { identical(state, old state) }

  delivery = find_open(state, name)
  absent = missing(state, name, delivery.listed)
  if not absent.sheets.is_empty() or not absent.sketches.is_empty() {
    fail error.conflict("some of the listed numbers haven't been uploaded", code: "incomplete")
  }

  end_waits(edit state, name)
  released = Delivery { ..delivery, released_at: now }
  state.deliveries.put(name, released)
  released
}

// Makes all of the delivery's issues count.
pub fn end_waits(edit state: State, name: Code) {
  claim is_release(old state, state, name)
  claim identical(state, State { ..old state, waiting: state.waiting })

  keys = state.enclosures.all().under(name).keys()
  for at, (_, id) in keys {
    invariant every other: Text {
      state.waits(other) == ((old state).waits(other) and not keys[..at].has((name, other)))
    }

    state.waiting.remove(id)
  }
}

// Voids the issues that wait for this delivery alone, and frees its name.
pub fn cancel(edit state: State, name: Code) {
  claim same_issues_count(old state, state)
  claim succeeds == (old state).is_open(name)
  claim if (old state).waits_for_open_deliveries() { state.waits_for_open_deliveries() }

  _ = find_open(state, name)
  keys = state.enclosures.all().under(name).keys()
  for at, (_, id) in keys {
    invariant if (old state).waits_for_open_deliveries() { state.waits_for_open_deliveries() }
    invariant every other: Text {
      state.encloses(name, other)
        == ((old state).encloses(name, other) and not keys[..at].has((name, other)))
    }

    take_out(edit state, name, id)
  }

  state.deliveries.remove(name)
}

fn take_out(edit state: State, name: Code, id: Text) {
  claim if (old state).waits_for_open_deliveries() { state.waits_for_open_deliveries() }

  state.enclosures.remove((name, id))
  is_in_another = not state.enclosures.all_with_key(it => it.upload, id).keys().is_empty()
  if is_in_another or not state.waiting.has(id) { return }
  state.uploads.put(id, Upload { ..state.upload(id), is_void: true })
  state.waiting.remove(id)
}
