// These tests run the real server on a simulated network, disk and clock. The date is 2027-03-01.
import tasks
import server/scenarios { Reply, TestClient, kill, start }
import ./code { Code }
import ./job
import ./scenes/replies {
  changes_of, describe_set, is_refusal, new_id, outdated_crews, reasons_at, stack_of, statuses_at,
  warnings_of,
}
import ./scenes/steps {
  add_crew, download, hire, jan, nov, open_job, pdf, put_crew, put_delivery, release, send_query,
  send_sheet, send_sketch, withdraw,
}

pub fn with_server(scene: fn()) {
  scenarios.run(main, settings: ["ADMIN_NAME=admin", "ADMIN_PASSWORD=admin password"], scene)
}

// ## Deliveries

test "the office opens a delivery and corrects its lists" with scenarios {
  with_server(() => {
    office = open_job()
    expect put_delivery(office, "d2", ["E-9"], ["SK-9"]).status() == 201
    expect put_delivery(office, "D2", ["e-2", "E-10", "E-2"]).status() == 200
    expect office.put("/deliveries/D1", `{"sketches":["SK-1"]}`).status() == 201
    expect office.get("/deliveries").json_at("deliveries")
      == `[{"name":"D1","released_at":null},{"name":"D2","released_at":null}]`

    corrected = office.get("/deliveries/d2")
    expect corrected.json_at("sheets") == `["E-10","E-2"]` and corrected.json_at("sketches") == "[]"
    expect corrected.json_at("released_at") == "null"
    expect office.get("/deliveries/D3").status() == 404
  })
}

test "a transmittal lists up to 2,000 numbers of each kind" with scenarios {
  with_server(() => {
    office = open_job()
    numbers = List.filled_by(2_001, at => at.zero_pad(40))
    expect put_delivery(office, "D1", numbers).status() == 400
    expect put_delivery(office, "D1", [], numbers).status() == 400
    expect put_delivery(office, "D1", ["E 1"]).status() == 400
    expect office.put("/deliveries/D1", `{"sheet":["E-1"]}`).status() == 400
    expect put_delivery(office, "D1", numbers[1..], numbers[1..]).status() == 201
  })
}

test "an issue that's waiting reaches no crew, and changes no other issue's status" with scenarios {
  with_server(() => {
    office = open_job()
    fay = add_crew(office, "RED", "L1", "fay")
    held = [
      new_id(send_sheet(office, "E-1/A", jan(2))),
      new_id(send_sheet(office, "E-2/A", jan(2))),
    ]
    expect put_delivery(office, "D1", []).status() == 201
    waiting = [
      new_id(send_sheet(office, "E-1/B", jan(5), delivery: "d1")),
      new_id(send_sketch(office, "SK-1/0", jan(5), amends: ["E-2"], delivery: "D1")),
      withdraw(office, "/sheets/E-2", jan(6), delivery: "D1").text_at("id"),
    ]

    for id in held { expect download(fay, "RED", id).status() == 200 }
    for id in waiting {
      expect is_refusal(download(fay, "RED", id), 409, "not_current")
    }

    expect describe_set(fay.get("/crews/RED/set")) == "E-1/A, E-2/A"
    expect outdated_crews(office).is_empty()
    expect statuses_at(office, "/sheets/E-1") == ["current", "waiting"]

    expect office.delete("/issues/{waiting[1]}").status() == 204
    expect statuses_at(office, "/deliveries/D1") == ["waiting", "void", "waiting"]
  })
}

test "an issue that names an unknown or a blank delivery isn't recorded" with scenarios {
  with_server(() => {
    office = open_job()
    sheet = "/sheets/E-1?revision=A&issued=2027-01-02&area=L1&approved=true"
    sketch = "/sketches/SK-1?issued=2027-01-02&approved=true&amends=E-1"
    for target in [sheet, sketch] {
      for named in ["delivery=D1", "delivery=", "delivery"] {
        expect is_refusal(send_query(office, "{target}&{named}"), 400, "unknown_delivery")
      }
    }

    for named in [some("D1"), none, some("")] {
      expect is_refusal(
        withdraw(office, "/sheets/E-1", jan(2), delivery: some(named)),
        400,
        "unknown_delivery",
      )
    }

    expect office.get("/issues").int_at("issues.size") == 0
  })
}

test "whatever is in an issue's `delivery`, every route has it wait or refuses it alike" (
  drawn: List<Text?>,
) with scenarios {
  with_server(() => {
    office = open_job()
    expect put_delivery(office, "D1", []).status() == 201
    likely: List<Text?> = [none, "", " ", "null", "d1", "D1 "]
    for at, named in likely + drawn {
      name = named else ""
      for reply in [
        send_sheet(office, "N{at}", delivery: name),
        send_sketch(office, "N{at}", jan(2), amends: ["E-1"], delivery: name),
        withdraw(office, "/sheets/N{at}", jan(2), delivery: some(named)),
        withdraw(office, "/sketches/N{at}", jan(2), delivery: some(named)),
      ] {
        if name is "D1" | "d1" {
          expect reply.status() == 201
        } else if name.is_empty() or Code.read(name) is not none {
          expect is_refusal(reply, 400, "unknown_delivery")
        } else {
          expect is_refusal(reply, 400, "bad_request") and reply.text_at("field") == "delivery"
        }
      }
    }

    expect statuses_at(office, "/issues").all(status => status == "waiting")
  })
}

test "a repeat joins its delivery, or counts at once if it names none" with scenarios {
  with_server(() => {
    office = open_job()
    for name in ["D1", "D2", "D3"] { expect put_delivery(office, name, []).status() == 201 }
    first = send_sheet(office, "E-1/A", delivery: "D1")
    expect first.status() == 201 and first.text_at("status") == "waiting"
    again = send_sheet(office, "E-1/A", delivery: "D2")
    expect again.status() == 200 and again.body == first.body
    expect statuses_at(office, "/deliveries/D2") == ["waiting"]

    for delivery in [none, some("D3")] {
      differing = send_sheet(office, "E-1/A", delivery: delivery, file: pdf("other lines"))
      expect is_refusal(differing, 409, "revision_taken")
    }

    expect statuses_at(office, "/issues") == ["waiting"]
    expect statuses_at(office, "/deliveries/D3").is_empty()

    expect send_sheet(office, "E-1/A").status() == 200
    expect send_sheet(office, "E-1/A", delivery: "D3").status() == 200
    expect statuses_at(office, "/deliveries/D3") == ["current"]
  })
}

test "a delivery is released only once each listed number has an issue of its kind" with scenarios {
  with_server(() => {
    office = open_job()
    expect put_delivery(office, "D1", ["E-1", "E-2"], ["E-1"]).status() == 201
    _ = new_id(send_sheet(office, "E-2/A", jan(2)))
    mistake = new_id(send_sheet(office, "E-2/B", jan(3), delivery: "D1"))
    expect office.delete("/issues/{mistake}").status() == 204
    _ = new_id(send_sheet(office, "E-1/A", jan(2), delivery: "D1"))
    expect office.get("/deliveries/D1").json_at("missing")
      == `{"sheets":["E-2"],"sketches":["E-1"]}`
    expect is_refusal(release(office, "D1"), 409, "incomplete")

    expect withdraw(office, "/sheets/E-2", jan(5), delivery: "D1").status() == 201
    expect is_refusal(release(office, "D1"), 409, "incomplete")
    expect describe_set(office.get("/areas/L1/set")) == "E-2/A"

    pricing = send_sketch(office, "E-1", jan(5), amends: ["E-1"], approved: false, delivery: "D1")
    expect pricing.status() == 201
    released = release(office, "D1")
    expect released.status() == 200 and released.body == office.get("/deliveries/D1").body
    expect not released.contains("missing")
    expect released.text_at("released_at").starts_with("2027-03-01T09:")
    expect statuses_at(office, "/deliveries/D1") == ["void", "current", "notice", "pricing_only"]
    expect describe_set(office.get("/areas/L1/set")) == "E-1/A"
    expect release(office, "D2").status() == 404
  })
}

test "correcting a delivery's sketches doesn't let half of a split be released" with scenarios {
  with_server(() => {
    office = open_job()
    _ = new_id(send_sheet(office, "P-2/A", jan(2)))
    expect put_delivery(office, "D1", ["P-2A", "P-2B"], ["SK-9"]).status() == 201
    _ = new_id(send_sheet(office, "P-2A/0", jan(16), replaces: ["P-2"], delivery: "D1"))
    expect office.put("/deliveries/D1", `{"sketches":[]}`).status() == 200

    // A null isn't taken for an empty list, or for one that's left out.
    expect office.put("/deliveries/D1", `{"sheets":null}`).status() == 400
    expect is_refusal(release(office, "D1"), 409, "incomplete")
    expect describe_set(office.get("/areas/L1/set")) == "P-2/A"
  })
}

test "a released delivery can't be changed, but its issues can be voided" with scenarios {
  with_server(() => {
    office = open_job()
    expect put_delivery(office, "D1", ["E-1"]).status() == 201
    id = send_sheet(office, "E-1/A", jan(2), delivery: "D1").text_at("id")
    expect release(office, "D1").status() == 200
    expect is_refusal(send_sheet(office, "E-1/A", jan(2), delivery: "D1"), 409, "released")
    expect office.delete("/issues/{id}").status() == 204

    for reply in [
      release(office, "D1"),
      put_delivery(office, "D1", []),
      office.delete("/deliveries/D1"),
      send_sheet(office, "E-1/A", jan(2), delivery: "D1"),
      withdraw(office, "/sheets/E-1", jan(5), delivery: "D1"),
    ] {
      expect is_refusal(reply, 409, "released")
    }

    expect statuses_at(office, "/issues") == ["void"]
  })
}

test "cancelling a delivery voids only what waits for it alone, and frees its name" with scenarios {
  with_server(() => {
    office = open_job()
    for name in ["D1", "D10", "D2"] { expect put_delivery(office, name, []).status() == 201 }
    for at, other in [some("D1"), some("D10"), some("D2"), none] {
      expect send_sheet(office, "E-{at}", delivery: "D1").status() == 201
      expect send_sheet(office, "E-{at}", delivery: other).status() == 200
    }

    expect release(office, "D2").status() == 200
    expect office.delete("/deliveries/D1").status() == 204
    expect statuses_at(office, "/issues") == ["void", "waiting", "current", "current"]
    expect office.delete("/deliveries/D1").status() == 404

    expect put_delivery(office, "D1", []).status() == 201
    expect statuses_at(office, "/deliveries/D1").is_empty()
    expect office.delete("/deliveries/D10").status() == 204
    expect statuses_at(office, "/issues") == ["void", "void", "current", "current"]
  })
}

test "a delivery shows what it alone would change, in every area" with scenarios {
  with_server(() => {
    office = open_job()
    for number in ["E-1", "E-2", "E-3"] { _ = new_id(send_sheet(office, "{number}/A", jan(2))) }
    for name in ["D1", "D2"] { expect put_delivery(office, name, []).status() == 201 }
    expect send_sheet(office, "E-2/B", jan(5), area: "L2", delivery: "D1").status() == 201
    _ = new_id(send_sheet(office, "E-10/A", jan(5), delivery: "D1"))
    _ = new_id(send_sketch(office, "SK-1/0", jan(5), amends: ["E-1"], delivery: "D1"))
    _ = new_id(send_sheet(office, "E-3/B", jan(5), delivery: "D2"))

    checked = office.get("/deliveries/D1")
    expect changes_of(checked)
      == ["E-1: E-1/A to E-1/A + SK-1/0", "E-10: null to E-10/A", "E-2: E-2/A to E-2/B"]
    expect describe_set(office.get("/areas/L1/set")) == "E-1/A, E-2/A, E-3/A"

    expect release(office, "D1").status() == 200
    expect checked.json_at("changes.0.after") == office.get("/areas/L1/set").json_at("sheets.0")
  })
}

test "a delivery names a crew that's already outdated only if it would gain something"
    with scenarios {
  with_server(() => {
    office = open_job()
    fay = add_crew(office, "RED", "L1", "fay")
    for crew in ["BLUE", "GREEN", "IDLE"] {
      expect put_crew(office, crew, "L1", "fay").status() == 200
    }

    (first, second) =
      (new_id(send_sheet(office, "E-1/A", jan(2))), new_id(send_sheet(office, "E-2/A", jan(2))))
    for crew in ["RED", "BLUE", "GREEN"] { expect download(fay, crew, first).status() == 200 }
    expect download(fay, "RED", second).status() == 200
    expect download(fay, "BLUE", new_id(send_sheet(office, "E-3/A", jan(2)))).status() == 200
    _ = new_id(send_sheet(office, "E-1/B", jan(3)))

    expect put_delivery(office, "D1", []).status() == 201
    _ = new_id(send_sheet(office, "E-1/C", jan(5), delivery: "D1"))
    expect office.get("/deliveries/D1").json_at("crews") == "[]"
    _ = new_id(send_sketch(office, "SK-1/0", jan(5), amends: ["E-2"], delivery: "D1"))
    expect office.get("/deliveries/D1").json_at("crews") == `["RED"]`
    _ = new_id(send_sheet(office, "E-3/B", jan(5), delivery: "D1"))
    expect office.get("/deliveries/D1").json_at("crews") == `["BLUE","RED"]`
  })
}

test "a check warns of an old revision that's sent again under a new date" with scenarios {
  with_server(() => {
    office = open_job()
    _ = new_id(send_sheet(office, "E-1/A", jan(2)))
    _ = new_id(send_sheet(office, "E-1/B", jan(16)))
    expect put_delivery(office, "D1", ["E-1"]).status() == 201
    repeat = new_id(send_sheet(office, "E-1/A", jan(23), delivery: "D1"))
    expect warnings_of(office.get("/deliveries/D1")) == ["redated {repeat} E-1"]

    // It may be a real return to A, so the dates still decide.
    expect release(office, "D1").status() == 200
    expect describe_set(office.get("/areas/L1/set")) == "E-1/A"
  })
}

// ## A month of deliveries
// These are the owner's cases. Each starts from what the one before it left.

fn id_of(office: TestClient, number: Str) -> Text {
  office.get("/sheets/{number}").text_at("issues.0.id")
}

const nothing_missing = `{"sheets":[],"sketches":[]}`

fn load_half_a_split(office: TestClient, fay: TestClient) {
  expect put_delivery(office, "D1", ["E-1A", "E-1B"]).status() == 201
  part = new_id(
    send_sheet(office, "E-1A/0", nov(16), replaces: ["E-1"], absorbs: ["SK-1"], delivery: "D1")
  )
  expect statuses_at(office, "/sheets/E-1A") == ["waiting"]
  expect describe_set(fay.get("/crews/RED/set")) == "E-1/A + SK-1/0"
  expect statuses_at(office, "/sheets/E-1") == ["current"] and outdated_crews(office).is_empty()
  expect is_refusal(download(fay, "RED", part), 409, "not_current")
  expect office.get("/deliveries/D1").json_at("missing") == `{"sheets":["E-1B"],"sketches":[]}`
  expect is_refusal(release(office, "D1"), 409, "incomplete")
}

fn release_the_split(office: TestClient, fay: TestClient) {
  _ = new_id(send_sheet(office, "E-1B/0", nov(16), replaces: ["E-1"], delivery: "D1"))
  kill()
  start([])
  checked = office.get("/deliveries/D1")
  expect changes_of(checked)
    == ["E-1: E-1/A + SK-1/0 to null", "E-1A: null to E-1A/0", "E-1B: null to E-1B/0 + SK-1/0"]
  expect checked.json_at("crews") == `["RED"]` and warnings_of(checked).is_empty()

  expect release(office, "D1").status() == 200
  expect describe_set(fay.get("/crews/RED/set")) == "E-1A/0, E-1B/0 + SK-1/0"
  expect reasons_at(office.get("/outdated"), "crews.0.obsolete") == ["E-1/A replaced"]
  for reply in [
    release(office, "D1"),
    put_delivery(office, "D1", ["E-1A"]),
    office.delete("/deliveries/D1"),
    send_sheet(office, "E-1C/0", nov(16), delivery: "D1"),
  ] {
    expect is_refusal(reply, 409, "released")
  }
}

fn catch_two_mistakes(office: TestClient, fay: TestClient) {
  expect fay.delete("/crews/RED/paper/{id_of(office, "E-1")}").status() == 204
  for number in ["E-1A", "E-1B"] {
    expect download(fay, "RED", id_of(office, number)).status() == 200
  }

  expect put_delivery(office, "D2", ["E-1A"], ["SK-2"]).status() == 201
  misdated = new_id(send_sheet(office, "E-1A/1", "2025-11-23", delivery: "D2"))
  note = new_id(send_sketch(office, "SK-2/0", nov(23), amends: ["E-1B", "E1A"], delivery: "D2"))
  checked = office.get("/deliveries/D2")
  expect warnings_of(checked) == ["not_current {misdated} E-1A", "unknown_number {note} E1A"]
  expect changes_of(checked) == ["E-1B: E-1B/0 + SK-1/0 to E-1B/0 + SK-1/0 + SK-2/0"]
  expect checked.json_at("crews") == `["RED"]`

  expect office.delete("/issues/{misdated}").status() == 204
  again = office.get("/deliveries/D2")
  expect warnings_of(again) == ["unknown_number {note} E1A"]
  expect again.json_at("missing") == `{"sheets":["E-1A"],"sketches":[]}`
}

fn cancel_the_mistakes(office: TestClient) {
  expect office.delete("/deliveries/D2").status() == 204
  expect statuses_at(office, "/sketches/SK-2") == ["void"] and outdated_crews(office).is_empty()
  expect describe_set(office.get("/areas/L1/set")) == "E-1A/0, E-1B/0 + SK-1/0"
  expect office.get("/deliveries/D2").status() == 404
  refused = send_sheet(office, "E-1A/1", nov(23), delivery: "D2")
  expect is_refusal(refused, 400, "unknown_delivery")
  expect put_delivery(office, "d2", []).status() == 201
  expect statuses_at(office, "/deliveries/d2").is_empty()
}

fn overlap_two_deliveries(office: TestClient) {
  for name in ["D3", "D4"] { expect put_delivery(office, name, ["E-2"]).status() == 201 }
  id = new_id(send_sheet(office, "E-2/A", nov(23), delivery: "D3"))
  again = send_sheet(office, "E-2/A", nov(23), delivery: "D4")
  expect again.status() == 200 and again.text_at("id") == id
  differing = send_sheet(office, "E-2/A", nov(23), file: pdf("other lines"))
  expect is_refusal(differing, 409, "revision_taken")

  expect office.delete("/deliveries/D3").status() == 204
  expect statuses_at(office, "/sheets/E-2") == ["waiting"]
  expect release(office, "D4").status() == 200
  expect statuses_at(office, "/sheets/E-2") == ["current"]
}

fn send_one_ahead(office: TestClient) {
  expect put_delivery(office, "D5", ["E-3"]).status() == 201
  _ = new_id(send_sheet(office, "E-3/A", nov(23), delivery: "D5"))
  expect send_sheet(office, "E-3/A", nov(23)).status() == 200
  expect describe_set(office.get("/areas/L1/set")) == "E-1A/0, E-1B/0 + SK-1/0, E-2/A, E-3/A"
  checked = office.get("/deliveries/D5")
  expect changes_of(checked).is_empty() and checked.json_at("missing") == nothing_missing
  expect office.delete("/deliveries/D5").status() == 204
  expect statuses_at(office, "/sheets/E-3") == ["current"]
}

fn price_and_withdraw(office: TestClient) {
  expect put_delivery(office, "D6", ["E-1B"]).status() == 201
  _ = new_id(send_sheet(office, "E-1B/1", nov(30), approved: false, delivery: "D6"))
  notice = new_id(withdraw(office, "/sheets/E-2", nov(30), delivery: "D6"))
  checked = office.get("/deliveries/D6")
  expect checked.json_at("missing") == nothing_missing and checked.json_at("crews") == "[]"
  expect changes_of(checked) == ["E-2: E-2/A to null"]
  expect warnings_of(checked) == ["not_listed {notice} E-2"]
  expect release(office, "D6").status() == 200
  expect describe_set(office.get("/areas/L1/set")) == "E-1A/0, E-1B/0 + SK-1/0, E-3/A"
}

fn keep_to_the_roles(sam: TestClient, fay: TestClient) {
  for path in ["/deliveries", "/deliveries/D2"] {
    expect sam.get(path).status() == 200 and fay.get(path).status() == 403
  }

  for by in [sam, fay] {
    for name in ["D2", "D7"] { expect put_delivery(by, name, []).status() == 403 }
    expect release(by, "D2").status() == 403 and by.delete("/deliveries/D2").status() == 403
  }
}

test "the office loads, checks, releases and cancels a month of deliveries" with scenarios {
  with_server(() => {
    office = open_job()
    fay = add_crew(office, "RED", "L1", "fay")
    for reply in [
      send_sheet(office, "E-1/A", nov(2)),
      send_sketch(office, "SK-1/0", nov(9), amends: ["E-1"]),
    ] {
      expect download(fay, "RED", new_id(reply)).status() == 200
    }

    load_half_a_split(office, fay)
    release_the_split(office, fay)
    catch_two_mistakes(office, fay)
    cancel_the_mistakes(office)
    overlap_two_deliveries(office)
    send_one_ahead(office)
    price_and_withdraw(office)
    keep_to_the_roles(hire("sam", "supervisor"), fay)
  })
}

// ## Slips in the office
// These are the owner's cases. Each starts from what the one before it left.

fn repeat_an_old_revision(office: TestClient, fay: TestClient) {
  first = new_id(send_sheet(office, "E-1/A", nov(2)))
  _ = new_id(send_sketch(office, "SK-1", nov(9), amends: ["E-1"]))
  revised = new_id(send_sheet(office, "E-1/B", nov(16), absorbs: ["SK-1"]))
  expect download(fay, "RED", revised).status() == 200

  expect put_delivery(office, "D1", ["E-1"]).status() == 201
  slip = new_id(send_sheet(office, "E-1/A", nov(23), delivery: "D1", file: pdf("scanned again")))
  checked = office.get("/deliveries/D1")
  expect checked.json_at("crews") == `["RED"]` and warnings_of(checked) == ["redated {slip} E-1"]

  expect office.delete("/issues/{slip}").status() == 204
  expect send_sheet(office, "E-1/A", nov(2), delivery: "D1").status() == 200
  expect warnings_of(office.get("/deliveries/D1")) == ["not_current {first} E-1"]
}

fn repeat_a_sheet_with_no_label(office: TestClient) {
  _ = new_id(send_sheet(office, "E-2", nov(2), file: pdf("the first E-2")))
  note = new_id(send_sketch(office, "SK-2/A", nov(9), amends: ["E-2"]))
  expect put_delivery(office, "D2", ["E-2"]).status() == 201
  second = new_id(send_sheet(office, "E-2", nov(16), delivery: "D2", file: pdf("the second E-2")))
  early = new_id(
    send_sketch(office, "SK-2/A", nov(5), amends: ["E-2"], delivery: "D2", file: pdf("another"))
  )
  of_sketch = ["not_listed", "not_current", "redated"].map(code => "{code} {early} SK-2")
  expect warnings_of(office.get("/deliveries/D2")) == of_sketch

  third = new_id(send_sheet(office, "E-2", nov(23), delivery: "D2", file: pdf("the first E-2")))
  expect warnings_of(office.get("/deliveries/D2"))
    == ["not_current {second} E-2"] + of_sketch + ["redated {third} E-2"]
  expect release(office, "D2").status() == 200
  expect stack_of(office, "E-2") == [third, note]
}

fn approve_a_priced_sheet(office: TestClient) {
  _ = new_id(send_sheet(office, "E-3/A", nov(2), approved: false, file: pdf("E-3")))
  expect put_delivery(office, "D3", ["E-3"]).status() == 201
  _ = new_id(send_sheet(office, "E-3/A", nov(16), delivery: "D3", file: pdf("E-3")))
  expect warnings_of(office.get("/deliveries/D3")).is_empty()
}

fn has_lists(reply: Reply, status: Int, sheets: Str, sketches: Str) -> Bool {
  reply.status() == status
    and reply.json_at("sheets") == sheets
    and reply.json_at("sketches") == sketches
}

fn correct_one_list(office: TestClient) {
  whole = new_id(send_sheet(office, "P-2", nov(2)))
  expect put_delivery(office, "D4", ["P-2A", "P-2B"], ["SK-9"]).status() == 201
  _ = new_id(send_sheet(office, "P-2A", nov(16), replaces: ["P-2"], delivery: "D4"))
  for body in [`{"sketches":[]}`, `{}`] {
    expect has_lists(office.put("/deliveries/D4", body), 200, `["P-2A","P-2B"]`, "[]")
  }

  expect is_refusal(release(office, "D4"), 409, "incomplete") and stack_of(office, "P-2") == [whole]
  expect has_lists(office.put("/deliveries/D4", `{"sheets":[]}`), 200, "[]", "[]")
  expect has_lists(office.put("/deliveries/D5", `{"sketches":["SK-9"]}`), 201, "[]", `["SK-9"]`)
}

fn withdraw_with_a_blank_delivery(office: TestClient) {
  earlier = office.get("/issues").body
  for (named, target) in [
    (none, "/sheets/P-2"),
    (some(""), "/sheets/P-2"),
    (none, "/sketches/SK-2"),
  ] {
    expect is_refusal(
      withdraw(office, target, nov(23), delivery: some(named)),
      400,
      "unknown_delivery",
    )
  }

  expect office.get("/issues").body == earlier
  _ = new_id(withdraw(office, "/sheets/P-2", nov(23)))
  expect stack_of(office, "P-2").is_empty()
}

test "the office makes a month of slips, and each is caught" with scenarios {
  with_server(() => {
    office = open_job()
    fay = add_crew(office, "RED", "L1", "fay")
    repeat_an_old_revision(office, fay)
    repeat_a_sheet_with_no_label(office)
    approve_a_priced_sheet(office)
    correct_one_list(office)
    withdraw_with_a_blank_delivery(office)
  })
}

// ## Races, failures and generated requests

// Loads D1, which splits E-1 in two.
fn load_split(office: TestClient) {
  _ = new_id(send_sheet(office, "E-1/A", jan(2)))
  expect put_delivery(office, "D1", ["E-1A", "E-1B"]).status() == 201
  for number in ["E-1A", "E-1B"] {
    _ = new_id(send_sheet(office, "{number}/0", jan(5), replaces: ["E-1"], delivery: "D1"))
  }
}

test "a release is whole to a reader, and an upload that races with it is in it or refused"
    with scenarios {
  with_server(() => {
    office = open_job()
    load_split(office)
    replies = simulate(only: [], () => tasks.map_index(4, i => match i {
      0 => send_sheet(office, "E-2/0", jan(5), area: "L2", delivery: "D1")
      1 => office.get("/areas/L1/set")
      else => release(office, "D1")
    }))

    expect describe_set(replies[1]) is "E-1/A" | "E-1A/0, E-1B/0"
    expect [replies[2].status(), replies[3].status()].sorted() == [200, 409]
    is_in = describe_set(office.get("/areas/L2/set")) == "E-2/0"
    expect replies[0].status() == if is_in { 201 } else { 409 }
    expect not statuses_at(office, "/issues").has("waiting")
  })
}

test "when clerks correct a delivery's two lists at once, both corrections stand" with scenarios {
  with_server(() => {
    office = open_job()
    expect put_delivery(office, "D1", ["E-1"], ["SK-1"]).status() == 201
    bodies = [`{"sheets":["E-2"]}`, `{"sketches":["SK-2"]}`]
    statuses = simulate(only: [], () => {
      tasks.map_index(2, i => office.put("/deliveries/D1", bodies[i]).status())
    })

    expect statuses == [200, 200]
    expect office.get("/deliveries/D1").json_at("missing")
      == `{"sheets":["E-2"],"sketches":["SK-2"]}`
  })
}

test "of a release and a cancellation that race, just one takes effect" with scenarios {
  with_server(() => {
    office = open_job()
    load_split(office)
    statuses = simulate(only: [], () => tasks.map_index(2, i => {
      if i == 0 { release(office, "D1").status() } else { office.delete("/deliveries/D1").status() }
    }))

    is_released = statuses[0] == 200
    expect statuses == if is_released { [200, 409] } else { [404, 204] }
    expect statuses_at(office, "/issues").join(" ")
      == if is_released { "replaced current current" } else { "current void void" }
  })
}

test "whatever fails, a release takes effect whole or not at all" with scenarios {
  set_time_limit(5m)
  with_server(() => {
    office = open_job()
    load_split(office)
    reply = simulate(() => release(office, "D1"))
    is_released = office.get("/deliveries").json_at("deliveries.0.released_at") != "null"
    if reply.end is :status(200) { expect is_released }
    expect describe_set(office.get("/areas/L1/set"))
      == if is_released { "E-1A/0, E-1B/0" } else { "E-1/A" }
  })
}

test "every reply in a drawn job agrees with the clerk" (seed: u64) with scenarios {
  set_time_limit(5m)
  with_server(() => {
    job.play(hire("olga", "office"), hire("fay", "foreman"), seed)
  })
}

test "every reply in a drawn job with deliveries agrees with the clerk" (seed: u64) with scenarios {
  set_time_limit(5m)
  with_server(() => {
    job.play_with_deliveries(hire("olga", "office"), hire("fay", "foreman"), seed)
  })
}
