// These tests break each rule in `State.rules` on purpose. The routes never do, so nothing else
// would notice if a rule were weakened or removed.
import ../samples { code, sheet }

fn add_upload(edit state: State, name: Str) {
  upload = Upload { issue: sheet(name, 1), title: "", document: none, uploaded_at: Moment.epoch() }
  state.uploads.put(name, upload)
}

// Whether the rules let this person make the edit. Fay's crew, RED, starts out holding E-1, which
// was released in D0. E-3 is waiting for D1.
fn is_allowed(person_id: Str, role: Role, make_edit: fn(edit State)) -> Bool {
  var before = State {}
  before.areas.put(code("L1"), Area { name: "Level 1" })
  add_upload(edit before, "E-1")
  before.crews.put(code("RED"), Crew { area: code("L1"), foreman_id: "fay" })
  before.downloads.put((code("RED"), "E-1"), Download { at: Moment.epoch() })
  before.deliveries.put(code("D0"), Delivery { ..empty_delivery, released_at: Moment.epoch() })
  before.enclosures.put((code("D0"), "E-1"), Enclosure {})
  before.deliveries.put(code("D1"), empty_delivery)
  add_upload(edit before, "E-3")
  before.enclosures.put((code("D1"), "E-3"), Enclosure {})
  before.waiting.put("E-3", Wait {})

  var after = copy before, tx = saved_state.fake_tx(person_id, Moment.epoch(), role: role.rank)
  make_edit(edit after)
  saved_state.run_rules(before, after, edit tx)
  tx.broken_rule is none
}

test "only the office changes areas and drawings" {
  role = each(Role.all)
  is_office = role is :office | :admin
  expect is_allowed("x", role, state => state.areas.put(code("L2"), Area { name: "2" }))
    == is_office
  expect is_allowed("x", role, state => add_upload(edit state, "E-2")) == is_office
  expect is_allowed("x", role, state => {
    _ = state.uploads.update("E-1", upload => { upload.is_void = true })
  }) == is_office
}

const empty_delivery = Delivery { listed: Transmittal { sheets: [], sketches: [] } }

test "only the office changes deliveries" {
  role = each(Role.all)
  is_office = role is :office | :admin
  expect is_allowed("x", role, state => state.deliveries.put(code("D2"), empty_delivery))
    == is_office
  expect is_allowed("x", role, state => state.enclosures.put((code("D1"), "E-1"), Enclosure {}))
    == is_office
  expect is_allowed("x", role, state => state.waiting.remove("E-3")) == is_office
}

test "nobody makes an issue wait once it counts" {
  expect not is_allowed("x", :admin, state => state.waiting.put("E-1", Wait {}))
}

test "nobody changes a delivery that has been released" {
  released = code("D0")
  expect not is_allowed("x", :admin, state => state.deliveries.put(released, empty_delivery))
  expect not is_allowed("x", :admin, state => state.deliveries.remove(released))
  expect not is_allowed("x", :admin, state => state.enclosures.put((released, "E-3"), Enclosure {}))
  expect not is_allowed("x", :admin, state => state.enclosures.remove((released, "E-1")))
}

test "nobody removes an area, or alters or removes an upload" {
  expect not is_allowed("x", :admin, state => state.areas.remove(code("L1")))
  expect not is_allowed("x", :admin, state => state.uploads.remove("E-1"))
  expect not is_allowed("x", :admin, state => {
    _ = state.uploads.update("E-1", upload => {
      upload.issue.is_approved = false
      upload.is_void = true
    })
  })
}

test "nobody brings a voided upload back" {
  var before = State {}
  add_upload(edit before, "E-1")
  var after = copy before, tx = saved_state.fake_tx("x", Moment.epoch(), role: Role.admin.rank)
  _ = before.uploads.update("E-1", upload => { upload.is_void = true })
  saved_state.run_rules(before, after, edit tx)
  expect tx.broken_rule is not none
}

test "a foreman changes only their own crew's paper, and not the crew" {
  held = (code("RED"), "E-1")
  expect is_allowed("fay", :foreman, state => state.downloads.remove(held))
  expect is_allowed("sam", :supervisor, state => state.downloads.remove(held))
  expect not is_allowed("gus", :foreman, state => state.downloads.remove(held))

  moved = Crew { area: code("L2"), foreman_id: "fay" }
  expect is_allowed("sam", :supervisor, state => state.crews.put(code("RED"), moved))
  expect not is_allowed("fay", :foreman, state => state.crews.put(code("RED"), moved))
}

test "paper is never left without its crew or its upload" {
  expect not is_allowed("x", :admin, state => state.crews.remove(code("RED")))
  expect not is_allowed("x", :admin, state => {
    state.downloads.put((code("RED"), "E-9"), Download { at: Moment.epoch() })
  })
}
