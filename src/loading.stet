// How an issue comes to wait for a delivery, and how its wait ends.
import error
import ./code { Code }
import ./state { Delivery, Enclosure, State, Upload, Wait }

pub fn check_is_open(delivery: Delivery) {
  if delivery.released_at is not none {
    fail error.conflict("that delivery has already been released", code: "released")
  }
}

pub fn unknown_delivery() -> error.Error {
  error.bad_request("there's no such delivery", code: "unknown_delivery")
}

// `delivery` is the one that an upload or a withdrawal names, if any.
pub fn check_can_add(state: State, delivery: Code?) {
  name = delivery else return
  check_is_open(state.deliveries.get(name) else fail unknown_delivery())
}

pub fn add_new(edit state: State, upload: Upload, delivery: Code?) {
  id = upload.issue.id
  state.uploads.insert(id, upload)
  if delivery is some(name) {
    state.enclosures.put((name, id), Enclosure {})
    state.waiting.put(id, Wait {})
  }
}

// A repeat joins the delivery that it names. If it names none, the issue counts from now on.
pub fn add_repeat(edit state: State, id: Str, delivery: Code?) {
  if delivery is some(name) {
    state.enclosures.put((name, id), Enclosure {})
  } else {
    state.waiting.remove(id)
  }
}
