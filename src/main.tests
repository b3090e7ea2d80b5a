// These tests run the real server on a simulated network, disk and clock. The date is 2027-03-01.
import tasks
import server/scenarios { Reply, TestClient, kill, start, wait }
import ./code { Code }
import ./job
import ./scenes/replies {
  changes_of, describe_set, describe_sheet, held_by, is_refusal, name_at, names_at, new_id,
  outdated_crews, reasons_at, stack_of, statuses_at, warnings_of,
}
import ./scenes/steps {
  add_crew, download, hand_over, handed_over, hire, jan, nov, open_job, pdf, put_crew, put_delivery,
  release, send_query, send_sheet, send_sketch, withdraw,
}

pub fn with_server(scene: fn()) {
  scenarios.run(main, settings: ["ADMIN_NAME=admin", "ADMIN_PASSWORD=admin password"], scene)
}

test "a crew is outdated from a new revision until it discards the old one" with scenarios {
  with_server(() => {
    (office, sam) = (open_job(), hire("sam", "supervisor"))
    (fay, gus) = (add_crew(office, "RED", "L1", "fay"), add_crew(office, "BLUE", "L1", "gus"))
    first = new_id(send_sheet(office, "E-1/A", jan(2)))
    expect download(fay, "RED", first).body == pdf("E-1/A")
    expect outdated_crews(sam).is_empty()

    second = new_id(send_sheet(office, "E-1/B", jan(5)))
    expect download(gus, "BLUE", second).body == pdf("E-1/B")
    expect outdated_crews(sam) == ["RED"]
    report = fay.get("/crews/RED/paper")
    expect report.json_at("outdated") == "true" and report.text_at("foreman") == "fay"
    expect name_at(report, "obsolete.0.drawing") == "E-1/A"
    expect report.text_at("obsolete.0.reason") == "superseded"
    expect names_at(report, "to_download") == ["E-1/B"] and names_at(report, "holds") == ["E-1/A"]

    expect download(fay, "RED", second).status() == 200
    expect outdated_crews(sam) == ["RED"]
    expect fay.delete("/crews/RED/paper/{first}").status() == 204
    expect outdated_crews(sam).is_empty()

    // An older revision that arrives late changes nothing.
    _ = new_id(send_sheet(office, "E-1/A1", jan(3)))
    expect outdated_crews(sam).is_empty()
  })
}

test "a crew is outdated while it lacks a sketch, and again once that's absorbed" with scenarios {
  with_server(() => {
    office = open_job()
    fay = add_crew(office, "RED", "L1", "fay")
    expect download(fay, "RED", new_id(send_sheet(office, "E-1/A", jan(2)))).status() == 200
    note = new_id(send_sketch(office, "SK-1/0", jan(3), amends: ["E-1"]))
    expect names_at(office.get("/outdated"), "crews.0.missing_sketches.0.sketches") == ["SK-1/0"]
    expect download(fay, "RED", note).body == pdf("SK-1/0")
    expect outdated_crews(office).is_empty()

    _ = new_id(send_sheet(office, "E-1/B", jan(5), absorbs: ["SK-1"]))
    expect office.get("/outdated").text_at("crews.0.obsolete.1.reason") == "absorbed"
  })
}

test "a voided upload is obsolete paper, even once it's been uploaded again correctly"
    with scenarios {
  with_server(() => {
    office = open_job()
    fay = add_crew(office, "RED", "L1", "fay")
    mistake = new_id(send_sheet(office, "E-1/A"))
    expect download(fay, "RED", mistake).status() == 200
    expect office.delete("/issues/{mistake}").status() == 204
    _ = new_id(send_sheet(office, "E-1/A"))
    expect fay.get("/crews/RED/paper").text_at("obsolete.0.reason") == "void"
    expect download(fay, "RED", mistake).status() == 409
  })
}

test "a foreman gets only current drawings, and only for their own crew" with scenarios {
  with_server(() => {
    office = open_job()
    (fay, gus) = (add_crew(office, "RED", "L1", "fay"), add_crew(office, "BLUE", "L2", "gus"))
    (first, second) =
      (new_id(send_sheet(office, "E-1/A", jan(2))), new_id(send_sheet(office, "E-1/B", jan(5))))
    pricing = send_sheet(office, "E-2", jan(20), approved: false).text_at("id")
    expect download(fay, "RED", first).status() == 409
    expect download(fay, "RED", pricing).status() == 409
    expect download(fay, "RED", "nothing").status() == 404
    expect download(gus, "BLUE", second).status() == 409
    expect download(gus, "RED", second).status() == 404
    expect fay.get("/crews/RED/paper").int_at("holds.size") == 0

    expect download(fay, "RED", second).status() == 200
    expect gus.delete("/crews/RED/paper/{second}").status() == 404
    expect gus.get("/crews/RED/paper").status() == 404 and gus.get("/outdated").status() == 403
  })
}

test "a report says why each drawing is obsolete" with scenarios {
  with_server(() => {
    office = open_job()
    fay = add_crew(office, "RED", "L1", "fay")
    expect send_sheet(office, "E-9", jan(2), area: "L2").status() == 201
    for id in [
      new_id(send_sheet(office, "E-1/A", jan(2))),
      new_id(send_sheet(office, "E-2/A", jan(2))),
      new_id(send_sheet(office, "E-3/A", jan(2))),
      new_id(send_sheet(office, "E-4/A", jan(2))),
      new_id(send_sketch(office, "SK-1/0", jan(3), amends: ["E-2"])),
      new_id(send_sketch(office, "SK-2/0", jan(3), amends: ["E-3", "E-9"])),
      new_id(send_sketch(office, "SK-3/0", jan(3), amends: ["E-4"])),
      new_id(send_sketch(office, "SK-4/0", jan(3), amends: ["E-1"])),
    ] {
      expect download(fay, "RED", id).status() == 200
    }

    _ = new_id(send_sheet(office, "E-1A/A", jan(5), replaces: ["E-1"]))
    _ = new_id(send_sheet(office, "E-3/B", jan(5), absorbs: ["SK-2"]))
    _ = new_id(withdraw(office, "/sheets/E-2", jan(5)))
    _ = new_id(withdraw(office, "/sketches/SK-3", jan(5)))

    // E-4 stands, and SK-4 has passed to E-1A.
    expected: List<Text> = [
      "E-1/A replaced",
      "E-2/A withdrawn",
      "E-3/A superseded",
      "SK-1/0 no_sheet",
      "SK-2/0 for_other_sheets",
      "SK-3/0 withdrawn",
    ]
    expect reasons_at(fay.get("/crews/RED/paper"), "obsolete") == expected
    expect reasons_at(office.get("/outdated"), "crews.0.obsolete") == expected
  })
}

test "a sketch that came down through splits can be downloaded, until a void breaks the chain"
    with scenarios {
  with_server(() => {
    office = open_job()
    (fay, gus) = (add_crew(office, "RED", "L1", "fay"), add_crew(office, "BLUE", "L2", "gus"))
    _ = new_id(send_sheet(office, "E-1/A", jan(2)))
    note = new_id(send_sketch(office, "SK-1/0", jan(3), amends: ["E-1"]))
    link = new_id(send_sheet(office, "E-2/A", jan(4), replaces: ["E-1"]))
    expect send_sheet(office, "E-3/A", jan(5), area: "L2", replaces: ["E-2"]).status() == 201
    expect describe_set(gus.get("/crews/BLUE/set")) == "E-3/A + SK-1/0"
    expect download(gus, "BLUE", note).body == pdf("SK-1/0")
    expect download(fay, "RED", note).status() == 409

    expect office.delete("/issues/{link}").status() == 204
    expect describe_set(gus.get("/crews/BLUE/set")) == "E-3/A"
    expect download(gus, "BLUE", note).status() == 409
    expect download(fay, "RED", note).body == pdf("SK-1/0")
  })
}

test "a crew keeps a sketch when its sheet is renumbered to one that had absorbed it"
    with scenarios {
  with_server(() => {
    office = open_job()
    fay = add_crew(office, "RED", "L1", "fay")
    _ = new_id(send_sheet(office, "E-1/A", jan(2)))
    note = new_id(send_sketch(office, "SK-1/0", jan(3), amends: ["E-1", "E-2"]))
    _ = new_id(send_sheet(office, "E-2/B", jan(4), absorbs: ["SK-1"]))
    expect download(fay, "RED", note).status() == 200

    // Both sheets move up by one.
    _ = new_id(send_sheet(office, "E-2/C", jan(5), replaces: ["E-1"]))
    _ = new_id(send_sheet(office, "E-3/C", jan(5), replaces: ["E-2"]))
    expect describe_set(fay.get("/crews/RED/set")) == "E-2/C + SK-1/0, E-3/C"
    expect outdated_crews(office).is_empty()
    expect office.get("/sketches/SK-1").text_at("issues.0.status") == "current"
    expect download(fay, "RED", note).status() == 200
  })
}

// ## Deliveries

test "the office opens a delivery and corrects its lists" with scenarios {
  with_server(() => {
    office = open_job()
    expect put_delivery(office, "d2", ["E-9"], ["SK-9"]).status() == 201
    expect put_delivery(office, "D2", ["e-2", "E-10", "E-2"]).status() == 200
    expect office.put("/deliveries/D1", `{"sketches":["SK-1"]}`).status() == 201
    expect office.get("/deliveries").json_at("deliveries")
      == `[{"name":"D1","released_at":null},{"name":"D2","released_at":null}]`

    corrected = office.get("/deliveries/d2")
    expect corrected.json_at("sheets") == `["E-10","E-2"]` and corrected.json_at("sketches") == "[]"
    expect corrected.json_at("released_at") == "null"
    expect office.get("/deliveries/D3").status() == 404
  })
}

test "a transmittal lists up to 2,000 numbers of each kind" with scenarios {
  with_server(() => {
    office = open_job()
    numbers = List.filled_by(2_001, at => at.zero_pad(40))
    expect put_delivery(office, "D1", numbers).status() == 400
    expect put_delivery(office, "D1", [], numbers).status() == 400
    expect put_delivery(office, "D1", ["E 1"]).status() == 400
    expect office.put("/deliveries/D1", `{"sheet":["E-1"]}`).status() == 400
    expect put_delivery(office, "D1", numbers[1..], numbers[1..]).status() == 201
  })
}

test "an issue that's waiting reaches no crew, and changes no other issue's status" with scenarios {
  with_server(() => {
    office = open_job()
    fay = add_crew(office, "RED", "L1", "fay")
    held = [
      new_id(send_sheet(office, "E-1/A", jan(2))),
      new_id(send_sheet(office, "E-2/A", jan(2))),
    ]
    expect put_delivery(office, "D1", []).status() == 201
    waiting = [
      new_id(send_sheet(office, "E-1/B", jan(5), delivery: "d1")),
      new_id(send_sketch(office, "SK-1/0", jan(5), amends: ["E-2"], delivery: "D1")),
      withdraw(office, "/sheets/E-2", jan(6), delivery: "D1").text_at("id"),
    ]

    for id in held { expect download(fay, "RED", id).status() == 200 }
    for id in waiting {
      expect is_refusal(download(fay, "RED", id), 409, "not_current")
    }

    expect describe_set(fay.get("/crews/RED/set")) == "E-1/A, E-2/A"
    expect outdated_crews(office).is_empty()
    expect statuses_at(office, "/sheets/E-1") == ["current", "waiting"]

    expect office.delete("/issues/{waiting[1]}").status() == 204
    expect statuses_at(office, "/deliveries/D1") == ["waiting", "void", "waiting"]
  })
}

test "an issue that names an unknown or a blank delivery isn't recorded" with scenarios {
  with_server(() => {
    office = open_job()
    sheet = "/sheets/E-1?revision=A&issued=2027-01-02&area=L1&approved=true"
    sketch = "/sketches/SK-1?issued=2027-01-02&approved=true&amends=E-1"
    for target in [sheet, sketch] {
      for named in ["delivery=D1", "delivery=", "delivery"] {
        expect is_refusal(send_query(office, "{target}&{named}"), 400, "unknown_delivery")
      }
    }

    for named in [some("D1"), none, some("")] {
      expect is_refusal(
        withdraw(office, "/sheets/E-1", jan(2), delivery: some(named)),
        400,
        "unknown_delivery",
      )
    }

    expect office.get("/issues").int_at("issues.size") == 0
  })
}

test "whatever is in an issue's `delivery`, every route has it wait or refuses it alike" (
  drawn: List<Text?>,
) with scenarios {
  with_server(() => {
    office = open_job()
    expect put_delivery(office, "D1", []).status() == 201
    likely: List<Text?> = [none, "", " ", "null", "d1", "D1 "]
    for at, named in likely + drawn {
      name = named else ""
      for reply in [
        send_sheet(office, "N{at}", delivery: name),
        send_sketch(office, "N{at}", jan(2), amends: ["E-1"], delivery: name),
        withdraw(office, "/sheets/N{at}", jan(2), delivery: some(named)),
        withdraw(office, "/sketches/N{at}", jan(2), delivery: some(named)),
      ] {
        if name is "D1" | "d1" {
          expect reply.status() == 201
        } else if name.is_empty() or Code.read(name) is not none {
          expect is_refusal(reply, 400, "unknown_delivery")
        } else {
          expect is_refusal(reply, 400, "bad_request") and reply.text_at("field") == "delivery"
        }
      }
    }

    expect statuses_at(office, "/issues").all(status => status == "waiting")
  })
}

test "a repeat joins its delivery, or counts at once if it names none" with scenarios {
  with_server(() => {
    office = open_job()
    for name in ["D1", "D2", "D3"] { expect put_delivery(office, name, []).status() == 201 }
    first = send_sheet(office, "E-1/A", delivery: "D1")
    expect first.status() == 201 and first.text_at("status") == "waiting"
    again = send_sheet(office, "E-1/A", delivery: "D2")
    expect again.status() == 200 and again.body == first.body
    expect statuses_at(office, "/deliveries/D2") == ["waiting"]

    for delivery in [none, some("D3")] {
      differing = send_sheet(office, "E-1/A", delivery: delivery, file: pdf("other lines"))
      expect is_refusal(differing, 409, "revision_taken")
    }

    expect statuses_at(office, "/issues") == ["waiting"]
    expect statuses_at(office, "/deliveries/D3").is_empty()

    expect send_sheet(office, "E-1/A").status() == 200
    expect send_sheet(office, "E-1/A", delivery: "D3").status() == 200
    expect statuses_at(office, "/deliveries/D3") == ["current"]
  })
}

test "a delivery is released only once each listed number has an issue of its kind" with scenarios {
  with_server(() => {
    office = open_job()
    expect put_delivery(office, "D1", ["E-1", "E-2"], ["E-1"]).status() == 201
    _ = new_id(send_sheet(office, "E-2/A", jan(2)))
    mistake = new_id(send_sheet(office, "E-2/B", jan(3), delivery: "D1"))
    expect office.delete("/issues/{mistake}").status() == 204
    _ = new_id(send_sheet(office, "E-1/A", jan(2), delivery: "D1"))
    expect office.get("/deliveries/D1").json_at("missing")
      == `{"sheets":["E-2"],"sketches":["E-1"]}`
    expect is_refusal(release(office, "D1"), 409, "incomplete")

    expect withdraw(office, "/sheets/E-2", jan(5), delivery: "D1").status() == 201
    expect is_refusal(release(office, "D1"), 409, "incomplete")
    expect describe_set(office.get("/areas/L1/set")) == "E-2/A"

    pricing = send_sketch(office, "E-1", jan(5), amends: ["E-1"], approved: false, delivery: "D1")
    expect pricing.status() == 201
    released = release(office, "D1")
    expect released.status() == 200 and released.body == office.get("/deliveries/D1").body
    expect not released.contains("missing")
    expect released.text_at("released_at").starts_with("2027-03-01T09:")
    expect statuses_at(office, "/deliveries/D1") == ["void", "current", "notice", "pricing_only"]
    expect describe_set(office.get("/areas/L1/set")) == "E-1/A"
    expect release(office, "D2").status() == 404
  })
}

test "correcting a delivery's sketches doesn't let half of a split be released" with scenarios {
  with_server(() => {
    office = open_job()
    _ = new_id(send_sheet(office, "P-2/A", jan(2)))
    expect put_delivery(office, "D1", ["P-2A", "P-2B"], ["SK-9"]).status() == 201
    _ = new_id(send_sheet(office, "P-2A/0", jan(16), replaces: ["P-2"], delivery: "D1"))
    expect office.put("/deliveries/D1", `{"sketches":[]}`).status() == 200

    // A null isn't taken for an empty list, or for one that's left out.
    expect office.put("/deliveries/D1", `{"sheets":null}`).status() == 400
    expect is_refusal(release(office, "D1"), 409, "incomplete")
    expect describe_set(office.get("/areas/L1/set")) == "P-2/A"
  })
}

test "a released delivery can't be changed, but its issues can be voided" with scenarios {
  with_server(() => {
    office = open_job()
    expect put_delivery(office, "D1", ["E-1"]).status() == 201
    id = send_sheet(office, "E-1/A", jan(2), delivery: "D1").text_at("id")
    expect release(office, "D1").status() == 200
    expect is_refusal(send_sheet(office, "E-1/A", jan(2), delivery: "D1"), 409, "released")
    expect office.delete("/issues/{id}").status() == 204

    for reply in [
      release(office, "D1"),
      put_delivery(office, "D1", []),
      office.delete("/deliveries/D1"),
      send_sheet(office, "E-1/A", jan(2), delivery: "D1"),
      withdraw(office, "/sheets/E-1", jan(5), delivery: "D1"),
    ] {
      expect is_refusal(reply, 409, "released")
    }

    expect statuses_at(office, "/issues") == ["void"]
  })
}

test "cancelling a delivery voids only what waits for it alone, and frees its name" with scenarios {
  with_server(() => {
    office = open_job()
    for name in ["D1", "D10", "D2"] { expect put_delivery(office, name, []).status() == 201 }
    for at, other in [some("D1"), some("D10"), some("D2"), none] {
      expect send_sheet(office, "E-{at}", delivery: "D1").status() == 201
      expect send_sheet(office, "E-{at}", delivery: other).status() == 200
    }

    expect release(office, "D2").status() == 200
    expect office.delete("/deliveries/D1").status() == 204
    expect statuses_at(office, "/issues") == ["void", "waiting", "current", "current"]
    expect office.delete("/deliveries/D1").status() == 404

    expect put_delivery(office, "D1", []).status() == 201
    expect statuses_at(office, "/deliveries/D1").is_empty()
    expect office.delete("/deliveries/D10").status() == 204
    expect statuses_at(office, "/issues") == ["void", "void", "current", "current"]
  })
}

test "a delivery shows what it alone would change, in every area" with scenarios {
  with_server(() => {
    office = open_job()
    for number in ["E-1", "E-2", "E-3"] { _ = new_id(send_sheet(office, "{number}/A", jan(2))) }
    for name in ["D1", "D2"] { expect put_delivery(office, name, []).status() == 201 }
    expect send_sheet(office, "E-2/B", jan(5), area: "L2", delivery: "D1").status() == 201
    _ = new_id(send_sheet(office, "E-10/A", jan(5), delivery: "D1"))
    _ = new_id(send_sketch(office, "SK-1/0", jan(5), amends: ["E-1"], delivery: "D1"))
    _ = new_id(send_sheet(office, "E-3/B", jan(5), delivery: "D2"))

    checked = office.get("/deliveries/D1")
    expect changes_of(checked)
      == ["E-1: E-1/A to E-1/A + SK-1/0", "E-10: null to E-10/A", "E-2: E-2/A to E-2/B"]
    expect describe_set(office.get("/areas/L1/set")) == "E-1/A, E-2/A, E-3/A"

    expect release(office, "D1").status() == 200
    expect checked.json_at("changes.0.after") == office.get("/areas/L1/set").json_at("sheets.0")
  })
}

test "a delivery names a crew that's already outdated only if it would gain something"
    with scenarios {
  with_server(() => {
    office = open_job()
    fay = add_crew(office, "RED", "L1", "fay")
    for crew in ["BLUE", "GREEN", "IDLE"] {
      expect put_crew(office, crew, "L1", "fay").status() == 200
    }

    (first, second) =
      (new_id(send_sheet(office, "E-1/A", jan(2))), new_id(send_sheet(office, "E-2/A", jan(2))))
    for crew in ["RED", "BLUE", "GREEN"] { expect download(fay, crew, first).status() == 200 }
    expect download(fay, "RED", second).status() == 200
    expect download(fay, "BLUE", new_id(send_sheet(office, "E-3/A", jan(2)))).status() == 200
    _ = new_id(send_sheet(office, "E-1/B", jan(3)))

    expect put_delivery(office, "D1", []).status() == 201
    _ = new_id(send_sheet(office, "E-1/C", jan(5), delivery: "D1"))
    expect office.get("/deliveries/D1").json_at("crews") == "[]"
    _ = new_id(send_sketch(office, "SK-1/0", jan(5), amends: ["E-2"], delivery: "D1"))
    expect office.get("/deliveries/D1").json_at("crews") == `["RED"]`
    _ = new_id(send_sheet(office, "E-3/B", jan(5), delivery: "D1"))
    expect office.get("/deliveries/D1").json_at("crews") == `["BLUE","RED"]`
  })
}

test "a check warns of an old revision that's sent again under a new date" with scenarios {
  with_server(() => {
    office = open_job()
    _ = new_id(send_sheet(office, "E-1/A", jan(2)))
    _ = new_id(send_sheet(office, "E-1/B", jan(16)))
    expect put_delivery(office, "D1", ["E-1"]).status() == 201
    repeat = new_id(send_sheet(office, "E-1/A", jan(23), delivery: "D1"))
    expect warnings_of(office.get("/deliveries/D1")) == ["redated {repeat} E-1"]

    // It may be a real return to A, so the dates still decide.
    expect release(office, "D1").status() == 200
    expect describe_set(office.get("/areas/L1/set")) == "E-1/A"
  })
}

// ## A month of deliveries
// These are the owner's cases. Each starts from what the one before it left.

fn id_of(office: TestClient, number: Str) -> Text {
  office.get("/sheets/{number}").text_at("issues.0.id")
}

const nothing_missing = `{"sheets":[],"sketches":[]}`

fn load_half_a_split(office: TestClient, fay: TestClient) {
  expect put_delivery(office, "D1", ["E-1A", "E-1B"]).status() == 201
  part = new_id(
    send_sheet(office, "E-1A/0", nov(16), replaces: ["E-1"], absorbs: ["SK-1"], delivery: "D1")
  )
  expect statuses_at(office, "/sheets/E-1A") == ["waiting"]
  expect describe_set(fay.get("/crews/RED/set")) == "E-1/A + SK-1/0"
  expect statuses_at(office, "/sheets/E-1") == ["current"] and outdated_crews(office).is_empty()
  expect is_refusal(download(fay, "RED", part), 409, "not_current")
  expect office.get("/deliveries/D1").json_at("missing") == `{"sheets":["E-1B"],"sketches":[]}`
  expect is_refusal(release(office, "D1"), 409, "incomplete")
}

fn release_the_split(office: TestClient, fay: TestClient) {
  _ = new_id(send_sheet(office, "E-1B/0", nov(16), replaces: ["E-1"], delivery: "D1"))
  kill()
  start([])
  checked = office.get("/deliveries/D1")
  expect changes_of(checked)
    == ["E-1: E-1/A + SK-1/0 to null", "E-1A: null to E-1A/0", "E-1B: null to E-1B/0 + SK-1/0"]
  expect checked.json_at("crews") == `["RED"]` and warnings_of(checked).is_empty()

  expect release(office, "D1").status() == 200
  expect describe_set(fay.get("/crews/RED/set")) == "E-1A/0, E-1B/0 + SK-1/0"
  expect reasons_at(office.get("/outdated"), "crews.0.obsolete") == ["E-1/A replaced"]
  for reply in [
    release(office, "D1"),
    put_delivery(office, "D1", ["E-1A"]),
    office.delete("/deliveries/D1"),
    send_sheet(office, "E-1C/0", nov(16), delivery: "D1"),
  ] {
    expect is_refusal(reply, 409, "released")
  }
}

fn catch_two_mistakes(office: TestClient, fay: TestClient) {
  expect fay.delete("/crews/RED/paper/{id_of(office, "E-1")}").status() == 204
  for number in ["E-1A", "E-1B"] {
    expect download(fay, "RED", id_of(office, number)).status() == 200
  }

  expect put_delivery(office, "D2", ["E-1A"], ["SK-2"]).status() == 201
  misdated = new_id(send_sheet(office, "E-1A/1", "2025-11-23", delivery: "D2"))
  note = new_id(send_sketch(office, "SK-2/0", nov(23), amends: ["E-1B", "E1A"], delivery: "D2"))
  checked = office.get("/deliveries/D2")
  expect warnings_of(checked) == ["not_current {misdated} E-1A", "unknown_number {note} E1A"]
  expect changes_of(checked) == ["E-1B: E-1B/0 + SK-1/0 to E-1B/0 + SK-1/0 + SK-2/0"]
  expect checked.json_at("crews") == `["RED"]`

  expect office.delete("/issues/{misdated}").status() == 204
  again = office.get("/deliveries/D2")
  expect warnings_of(again) == ["unknown_number {note} E1A"]
  expect again.json_at("missing") == `{"sheets":["E-1A"],"sketches":[]}`
}

fn cancel_the_mistakes(office: TestClient) {
  expect office.delete("/deliveries/D2").status() == 204
  expect statuses_at(office, "/sketches/SK-2") == ["void"] and outdated_crews(office).is_empty()
  expect describe_set(office.get("/areas/L1/set")) == "E-1A/0, E-1B/0 + SK-1/0"
  expect office.get("/deliveries/D2").status() == 404
  refused = send_sheet(office, "E-1A/1", nov(23), delivery: "D2")
  expect is_refusal(refused, 400, "unknown_delivery")
  expect put_delivery(office, "d2", []).status() == 201
  expect statuses_at(office, "/deliveries/d2").is_empty()
}

fn overlap_two_deliveries(office: TestClient) {
  for name in ["D3", "D4"] { expect put_delivery(office, name, ["E-2"]).status() == 201 }
  id = new_id(send_sheet(office, "E-2/A", nov(23), delivery: "D3"))
  again = send_sheet(office, "E-2/A", nov(23), delivery: "D4")
  expect again.status() == 200 and again.text_at("id") == id
  differing = send_sheet(office, "E-2/A", nov(23), file: pdf("other lines"))
  expect is_refusal(differing, 409, "revision_taken")

  expect office.delete("/deliveries/D3").status() == 204
  expect statuses_at(office, "/sheets/E-2") == ["waiting"]
  expect release(office, "D4").status() == 200
  expect statuses_at(office, "/sheets/E-2") == ["current"]
}

fn send_one_ahead(office: TestClient) {
  expect put_delivery(office, "D5", ["E-3"]).status() == 201
  _ = new_id(send_sheet(office, "E-3/A", nov(23), delivery: "D5"))
  expect send_sheet(office, "E-3/A", nov(23)).status() == 200
  expect describe_set(office.get("/areas/L1/set")) == "E-1A/0, E-1B/0 + SK-1/0, E-2/A, E-3/A"
  checked = office.get("/deliveries/D5")
  expect changes_of(checked).is_empty() and checked.json_at("missing") == nothing_missing
  expect office.delete("/deliveries/D5").status() == 204
  expect statuses_at(office, "/sheets/E-3") == ["current"]
}

fn price_and_withdraw(office: TestClient) {
  expect put_delivery(office, "D6", ["E-1B"]).status() == 201
  _ = new_id(send_sheet(office, "E-1B/1", nov(30), approved: false, delivery: "D6"))
  notice = new_id(withdraw(office, "/sheets/E-2", nov(30), delivery: "D6"))
  checked = office.get("/deliveries/D6")
  expect checked.json_at("missing") == nothing_missing and checked.json_at("crews") == "[]"
  expect changes_of(checked) == ["E-2: E-2/A to null"]
  expect warnings_of(checked) == ["not_listed {notice} E-2"]
  expect release(office, "D6").status() == 200
  expect describe_set(office.get("/areas/L1/set")) == "E-1A/0, E-1B/0 + SK-1/0, E-3/A"
}

fn keep_to_the_roles(sam: TestClient, fay: TestClient) {
  for path in ["/deliveries", "/deliveries/D2"] {
    expect sam.get(path).status() == 200 and fay.get(path).status() == 403
  }

  for by in [sam, fay] {
    for name in ["D2", "D7"] { expect put_delivery(by, name, []).status() == 403 }
    expect release(by, "D2").status() == 403 and by.delete("/deliveries/D2").status() == 403
  }
}

test "the office loads, checks, releases and cancels a month of deliveries" with scenarios {
  with_server(() => {
    office = open_job()
    fay = add_crew(office, "RED", "L1", "fay")
    for reply in [
      send_sheet(office, "E-1/A", nov(2)),
      send_sketch(office, "SK-1/0", nov(9), amends: ["E-1"]),
    ] {
      expect download(fay, "RED", new_id(reply)).status() == 200
    }

    load_half_a_split(office, fay)
    release_the_split(office, fay)
    catch_two_mistakes(office, fay)
    cancel_the_mistakes(office)
    overlap_two_deliveries(office)
    send_one_ahead(office)
    price_and_withdraw(office)
    keep_to_the_roles(hire("sam", "supervisor"), fay)
  })
}

// ## Slips in the office
// These are the owner's cases. Each starts from what the one before it left.

fn repeat_an_old_revision(office: TestClient, fay: TestClient) {
  first = new_id(send_sheet(office, "E-1/A", nov(2)))
  _ = new_id(send_sketch(office, "SK-1", nov(9), amends: ["E-1"]))
  revised = new_id(send_sheet(office, "E-1/B", nov(16), absorbs: ["SK-1"]))
  expect download(fay, "RED", revised).status() == 200

  expect put_delivery(office, "D1", ["E-1"]).status() == 201
  slip = new_id(send_sheet(office, "E-1/A", nov(23), delivery: "D1", file: pdf("scanned again")))
  checked = office.get("/deliveries/D1")
  expect checked.json_at("crews") == `["RED"]` and warnings_of(checked) == ["redated {slip} E-1"]

  expect office.delete("/issues/{slip}").status() == 204
  expect send_sheet(office, "E-1/A", nov(2), delivery: "D1").status() == 200
  expect warnings_of(office.get("/deliveries/D1")) == ["not_current {first} E-1"]
}

fn repeat_a_sheet_with_no_label(office: TestClient) {
  _ = new_id(send_sheet(office, "E-2", nov(2), file: pdf("the first E-2")))
  note = new_id(send_sketch(office, "SK-2/A", nov(9), amends: ["E-2"]))
  expect put_delivery(office, "D2", ["E-2"]).status() == 201
  second = new_id(send_sheet(office, "E-2", nov(16), delivery: "D2", file: pdf("the second E-2")))
  early = new_id(
    send_sketch(office, "SK-2/A", nov(5), amends: ["E-2"], delivery: "D2", file: pdf("another"))
  )
  of_sketch = ["not_listed", "not_current", "redated"].map(code => "{code} {early} SK-2")
  expect warnings_of(office.get("/deliveries/D2")) == of_sketch

  third = new_id(send_sheet(office, "E-2", nov(23), delivery: "D2", file: pdf("the first E-2")))
  expect warnings_of(office.get("/deliveries/D2"))
    == ["not_current {second} E-2"] + of_sketch + ["redated {third} E-2"]
  expect release(office, "D2").status() == 200
  expect stack_of(office, "E-2") == [third, note]
}

fn approve_a_priced_sheet(office: TestClient) {
  _ = new_id(send_sheet(office, "E-3/A", nov(2), approved: false, file: pdf("E-3")))
  expect put_delivery(office, "D3", ["E-3"]).status() == 201
  _ = new_id(send_sheet(office, "E-3/A", nov(16), delivery: "D3", file: pdf("E-3")))
  expect warnings_of(office.get("/deliveries/D3")).is_empty()
}

fn has_lists(reply: Reply, status: Int, sheets: Str, sketches: Str) -> Bool {
  reply.status() == status
    and reply.json_at("sheets") == sheets
    and reply.json_at("sketches") == sketches
}

fn correct_one_list(office: TestClient) {
  whole = new_id(send_sheet(office, "P-2", nov(2)))
  expect put_delivery(office, "D4", ["P-2A", "P-2B"], ["SK-9"]).status() == 201
  _ = new_id(send_sheet(office, "P-2A", nov(16), replaces: ["P-2"], delivery: "D4"))
  for body in [`{"sketches":[]}`, `{}`] {
    expect has_lists(office.put("/deliveries/D4", body), 200, `["P-2A","P-2B"]`, "[]")
  }

  expect is_refusal(release(office, "D4"), 409, "incomplete") and stack_of(office, "P-2") == [whole]
  expect has_lists(office.put("/deliveries/D4", `{"sheets":[]}`), 200, "[]", "[]")
  expect has_lists(office.put("/deliveries/D5", `{"sketches":["SK-9"]}`), 201, "[]", `["SK-9"]`)
}

fn withdraw_with_a_blank_delivery(office: TestClient) {
  earlier = office.get("/issues").body
  for (named, target) in [
    (none, "/sheets/P-2"),
    (some(""), "/sheets/P-2"),
    (none, "/sketches/SK-2"),
  ] {
    expect is_refusal(
      withdraw(office, target, nov(23), delivery: some(named)),
      400,
      "unknown_delivery",
    )
  }

  expect office.get("/issues").body == earlier
  _ = new_id(withdraw(office, "/sheets/P-2", nov(23)))
  expect stack_of(office, "P-2").is_empty()
}

test "the office makes a month of slips, and each is caught" with scenarios {
  with_server(() => {
    office = open_job()
    fay = add_crew(office, "RED", "L1", "fay")
    repeat_an_old_revision(office, fay)
    repeat_a_sheet_with_no_label(office)
    approve_a_priced_sheet(office)
    correct_one_list(office)
    withdraw_with_a_blank_delivery(office)
  })
}

// ## Handovers

test "a handover lists paper as a report does, and a crew keeps its own time for what it held"
    with scenarios {
  with_server(() => {
    office = open_job()
    fay = add_crew(office, "RED", "L1", "fay")
    expect put_crew(office, "BLUE", "L1", "fay").status() == 200
    ids = [
      new_id(send_sketch(office, "SK-1/0", jan(3), amends: ["E-1"])),
      new_id(send_sheet(office, "E-2/A", jan(2))),
      new_id(send_sheet(office, "E-1/A", jan(2))),
    ]
    expect download(fay, "BLUE", ids[0]).status() == 200
    wait(1h)
    for id in ids.reversed() { expect download(fay, "RED", id).status() == 200 }
    wait(1h)
    expect download(fay, "BLUE", ids[1]).status() == 200
    wait(1h)

    holds = fay.get("/crews/RED/paper").json_at("holds")
    reply = hand_over(office, "RED", "BLUE")
    expect reply.status() == 200 and reply.body == "\{\"handed_over\":{holds}}"
    expect names_at(reply, "handed_over") == ["SK-1/0", "E-2/A", "E-1/A"]
    expect fay.get("/crews/BLUE/paper").json_at("holds") == holds and held_by(fay, "RED").is_empty()
    expect download(fay, "RED", ids[0]).status() == 200

    for id in ids { expect office.delete("/issues/{id}").status() == 204 }
    report = fay.get("/crews/BLUE/paper")
    for at, hour in ["09", "11", "10"] {
      expect report.text_at("obsolete.{at}.downloaded_at").starts_with("2027-03-01T{hour}:")
    }
  })
}

test "obsolete paper stays with the first crew, unless the second holds it too" with scenarios {
  with_server(() => {
    office = open_job()
    fay = add_crew(office, "RED", "L1", "fay")
    expect put_crew(office, "BLUE", "L1", "fay").status() == 200
    ids = ["E-1", "E-2", "E-3", "E-4"].map(
      number => new_id(send_sheet(office, "{number}/A", jan(2)))
    )
    for id in ids { expect download(fay, "RED", id).status() == 200 }
    expect download(fay, "BLUE", ids[1]).status() == 200
    for number in ["E-1", "E-2"] { _ = new_id(send_sheet(office, "{number}/B", jan(5))) }
    expect office.delete("/issues/{ids[2]}").status() == 204

    // A revision that's waiting makes nothing obsolete.
    expect put_delivery(office, "D1", []).status() == 201
    _ = new_id(send_sheet(office, "E-4/B", jan(5), delivery: "D1"))

    reply = hand_over(office, "RED", "BLUE")
    expect names_at(reply, "handed_over") == ["E-2/A", "E-4/A"]
    expect names_at(reply, "left_behind") == ["E-1/A", "E-3/A"]
    expect held_by(fay, "BLUE") == ["E-2/A", "E-4/A"]
    expect reasons_at(office.get("/outdated"), "crews.1.obsolete")
      == ["E-1/A superseded", "E-3/A void"]
    expect is_refusal(office.delete("/crews/RED"), 409, "holds_paper")
  })
}

test "a crew is handed another area's paper only for a sheet that it holds, or once it moves there"
    with scenarios {
  with_server(() => {
    office = open_job()
    fay = add_crew(office, "RED", "L1", "fay")
    kept = new_id(send_sheet(office, "E-1/A", jan(2)))
    expect put_crew(office, "BLUE", "L1", "fay").status() == 200
    expect download(fay, "BLUE", kept).status() == 200
    expect put_crew(office, "BLUE", "L2", "fay").status() == 200
    for id in [
      new_id(send_sketch(office, "SK-1/0", jan(3), amends: ["E-1"])),
      new_id(send_sheet(office, "E-2/A", jan(2))),
      new_id(send_sketch(office, "SK-2/0", jan(3), amends: ["E-2"])),
    ] {
      expect download(fay, "RED", id).status() == 200
    }

    reply = hand_over(office, "RED", "BLUE")
    expect names_at(reply, "handed_over") == ["SK-1/0"]
    expect names_at(reply, "left_behind") == ["E-2/A", "SK-2/0"]

    expect put_crew(office, "BLUE", "L1", "fay").status() == 200
    expect names_at(hand_over(office, "RED", "BLUE"), "handed_over") == ["E-2/A", "SK-2/0"]
  })
}

test "a handover that's refused changes nothing" with scenarios {
  with_server(() => {
    office = open_job()
    fay = add_crew(office, "RED", "L1", "fay")
    expect put_crew(office, "BLUE", "L1", "fay").status() == 200
    expect download(fay, "RED", new_id(send_sheet(office, "E-1/A"))).status() == 200

    for giver in ["RED", "GOLD"] { expect hand_over(fay, giver, "BLUE").status() == 403 }
    for taker in ["BLUE", "GOLD", "PINK"] {
      expect hand_over(office, "GOLD", taker).status() == 404
    }

    for giver in ["RED", "BLUE"] {
      expect is_refusal(hand_over(office, giver, "GOLD"), 400, "unknown_crew")
      expect is_refusal(hand_over(office, giver, giver.lower_ascii()), 400, "same_crew")
    }

    for body in ["\{}", `{"to":""}`, `{"to":"BLUE","only":"E-2"}`] {
      expect office.post("/crews/RED/handover", body).status() == 400
    }

    expect held_by(fay, "RED") == ["E-1/A"] and held_by(fay, "BLUE").is_empty()
  })
}

// ## One gang box, from crew to crew
// These are the owner's cases. Each starts from what the one before it left.

const first_box: List<Text> = ["E-1/A", "E-2/A", "SK-1/0"]

fn pass_from_red_to_blue(sam: TestClient) {
  expect handed_over(sam, "RED", "blue") == first_box
  kill()
  start([])
  (red, blue) = (sam.get("/crews/RED/paper"), sam.get("/crews/BLUE/paper"))
  expect names_at(blue, "holds") == first_box and names_at(blue, "to_download").is_empty()
  expect names_at(red, "holds").is_empty() and names_at(red, "to_download").sorted() == first_box
  expect held_by(sam, "GREEN") == ["E-1/A", "SK-1/0"] and outdated_crews(sam).is_empty()

  expect handed_over(sam, "RED", "BLUE").is_empty()
  expect sam.delete("/crews/RED").status() == 204
}

fn pass_from_green_and_back(sam: TestClient) {
  expect handed_over(sam, "GREEN", "BLUE") == ["E-1/A", "SK-1/0"]
  expect held_by(sam, "BLUE") == first_box and held_by(sam, "GREEN").is_empty()

  expect put_crew(sam, "BLUE", "L2", "gus").status() == 200
  expect handed_over(sam, "BLUE", "GREEN") == first_box
  expect held_by(sam, "BLUE").is_empty()
  expect sam.get("/crews").json_at("crews")
    == `[{"crew":"BLUE","area":"L2","foreman":"gus"},{"crew":"GREEN","area":"L1","foreman":"fay"}]`
}

fn revise_greens_sheet(office: TestClient, sam: TestClient, fay: TestClient) {
  revised = new_id(send_sheet(office, "E-1/B", nov(16), absorbs: ["SK-1"]))
  expect outdated_crews(sam) == ["GREEN"]
  report = fay.get("/crews/GREEN/paper")
  expect reasons_at(report, "obsolete") == ["E-1/A superseded", "SK-1/0 absorbed"]
  for at in 0..2 {
    // Only RED downloaded anything in that hour.
    expect report.text_at("obsolete.{at}.downloaded_at").starts_with("2027-03-01T10:")
    id = report.text_at("obsolete.{at}.drawing.id")
    expect fay.delete("/crews/GREEN/paper/{id}").status() == 204
  }

  expect download(fay, "GREEN", revised).status() == 200
}

fn pass_to_gold_without_a_sketch(office: TestClient, sam: TestClient, fay: TestClient) {
  note = new_id(send_sketch(office, "SK-2/0", nov(23), amends: ["E-2"]))
  expect put_crew(sam, "GOLD", "L1", "fay").status() == 200
  expect handed_over(sam, "GREEN", "GOLD") == ["E-2/A", "E-1/B"]
  expect outdated_crews(sam) == ["GOLD"]
  report = fay.get("/crews/GOLD/paper")
  expect report.int_at("obsolete.size") == 0 and report.int_at("missing_sketches.size") == 1
  expect describe_sheet(report, "missing_sketches.0") == "E-2/A + SK-2/0"
  expect download(fay, "GOLD", note).status() == 200
  expect outdated_crews(sam).is_empty()
}

fn refuse_four_handovers(sam: TestClient, fay: TestClient) {
  expect hand_over(fay, "GOLD", "GREEN").status() == 403
  expect hand_over(sam, "RED", "GREEN").status() == 404
  expect is_refusal(hand_over(sam, "GOLD", "RED"), 400, "unknown_crew")
  expect is_refusal(hand_over(sam, "GOLD", "gold"), 400, "same_crew")
  expect held_by(sam, "GOLD") == ["E-2/A", "E-1/B", "SK-2/0"]
}

test "a supervisor passes one gang box from crew to crew" with scenarios {
  with_server(() => {
    (office, sam) = (open_job(), hire("sam", "supervisor"))
    (fay, _) = (add_crew(office, "GREEN", "L1", "fay"), add_crew(office, "BLUE", "L1", "gus"))
    expect put_crew(office, "RED", "L1", "fay").status() == 200
    ids = [
      new_id(send_sheet(office, "E-1/A", nov(2))),
      new_id(send_sheet(office, "E-2/A", nov(2))),
      new_id(send_sketch(office, "SK-1/0", nov(9), amends: ["E-1"])),
    ]

    wait(1h)
    for id in ids { expect download(fay, "RED", id).status() == 200 }
    wait(1h)
    for id in [ids[0], ids[2]] { expect download(fay, "GREEN", id).status() == 200 }
    wait(1h)

    pass_from_red_to_blue(sam)
    pass_from_green_and_back(sam)
    revise_greens_sheet(office, sam, fay)
    pass_to_gold_without_a_sketch(office, sam, fay)
    refuse_four_handovers(sam, fay)
  })
}

// ## Races, failures and generated requests

test "a download that races with a withdrawal is refused or reported" with scenarios {
  with_server(() => {
    office = open_job()
    (fay, gus) = (add_crew(office, "RED", "L1", "fay"), add_crew(office, "BLUE", "L1", "gus"))
    first = new_id(send_sheet(office, "E-1/A", jan(2)))
    replies = simulate(only: [], () => tasks.map_index(3, i => match i {
      0 => download(gus, "BLUE", first)
      1 => download(fay, "RED", first)
      else => withdraw(office, "/sheets/E-1", jan(9))
    }))

    expect replies[2].status() == 201
    for i, crew in ["BLUE", "RED"] {
      expect replies[i].status() == if outdated_crews(office).has(crew) { 200 } else { 409 }
    }
  })
}

test "whatever fails, a file that reached a crew is on its record" with scenarios {
  set_time_limit(5m)
  with_server(() => {
    office = open_job()
    fay = add_crew(office, "RED", "L1", "fay")
    first = new_id(send_sheet(office, "E-1/A"))
    reply = simulate(() => download(fay, "RED", first))
    if reply.body.starts_with("%") {
      expect names_at(fay.get("/crews/RED/paper"), "holds") == ["E-1/A"]
    }
  })
}

// Loads D1, which splits E-1 in two.
fn load_split(office: TestClient) {
  _ = new_id(send_sheet(office, "E-1/A", jan(2)))
  expect put_delivery(office, "D1", ["E-1A", "E-1B"]).status() == 201
  for number in ["E-1A", "E-1B"] {
    _ = new_id(send_sheet(office, "{number}/0", jan(5), replaces: ["E-1"], delivery: "D1"))
  }
}

test "a release is whole to a reader, and an upload that races with it is in it or refused"
    with scenarios {
  with_server(() => {
    office = open_job()
    load_split(office)
    replies = simulate(only: [], () => tasks.map_index(4, i => match i {
      0 => send_sheet(office, "E-2/0", jan(5), area: "L2", delivery: "D1")
      1 => office.get("/areas/L1/set")
      else => release(office, "D1")
    }))

    expect describe_set(replies[1]) is "E-1/A" | "E-1A/0, E-1B/0"
    expect [replies[2].status(), replies[3].status()].sorted() == [200, 409]
    is_in = describe_set(office.get("/areas/L2/set")) == "E-2/0"
    expect replies[0].status() == if is_in { 201 } else { 409 }
    expect not statuses_at(office, "/issues").has("waiting")
  })
}

test "when clerks correct a delivery's two lists at once, both corrections stand" with scenarios {
  with_server(() => {
    office = open_job()
    expect put_delivery(office, "D1", ["E-1"], ["SK-1"]).status() == 201
    bodies = [`{"sheets":["E-2"]}`, `{"sketches":["SK-2"]}`]
    statuses = simulate(only: [], () => {
      tasks.map_index(2, i => office.put("/deliveries/D1", bodies[i]).status())
    })

    expect statuses == [200, 200]
    expect office.get("/deliveries/D1").json_at("missing")
      == `{"sheets":["E-2"],"sketches":["SK-2"]}`
  })
}

test "of a release and a cancellation that race, just one takes effect" with scenarios {
  with_server(() => {
    office = open_job()
    load_split(office)
    statuses = simulate(only: [], () => tasks.map_index(2, i => {
      if i == 0 { release(office, "D1").status() } else { office.delete("/deliveries/D1").status() }
    }))

    is_released = statuses[0] == 200
    expect statuses == if is_released { [200, 409] } else { [404, 204] }
    expect statuses_at(office, "/issues").join(" ")
      == if is_released { "replaced current current" } else { "current void void" }
  })
}

test "whatever fails, a release takes effect whole or not at all" with scenarios {
  set_time_limit(5m)
  with_server(() => {
    office = open_job()
    load_split(office)
    reply = simulate(() => release(office, "D1"))
    is_released = office.get("/deliveries").json_at("deliveries.0.released_at") != "null"
    if reply.end is :status(200) { expect is_released }
    expect describe_set(office.get("/areas/L1/set"))
      == if is_released { "E-1A/0, E-1B/0" } else { "E-1/A" }
  })
}

// RED holds E-1 and E-2, and BLUE and GREEN hold nothing. Returns the ids of the two sheets.
fn fill_gang_box(office: TestClient) -> List<Text> {
  for crew in ["RED", "BLUE", "GREEN"] {
    expect put_crew(office, crew, "L1", "olga").status() == 200
  }

  ids: List<Text> = [new_id(send_sheet(office, "E-1/A")), new_id(send_sheet(office, "E-2/A"))]
  for id in ids { expect download(office, "RED", id).status() == 200 }
  ids
}

test "of two handovers of one crew's paper that race, one gets it all" with scenarios {
  with_server(() => {
    office = open_job()
    _ = fill_gang_box(office)
    takers = ["BLUE", "GREEN"]
    lists = simulate(only: [], () => tasks.map_index(2, i => handed_over(office, "RED", takers[i])))
    expect lists.map(names => names.join(" ")).sorted() == ["", "E-1/A E-2/A"]
    expect takers.map(crew => held_by(office, crew)) == lists and held_by(office, "RED").is_empty()
  })
}

test "a handover that races with a discard and its taker's removal loses no paper" with scenarios {
  with_server(() => {
    office = open_job()
    ids = fill_gang_box(office)
    statuses = simulate(only: [], () => tasks.map_index(3, i => match i {
      0 => hand_over(office, "RED", "BLUE").status()
      1 => office.delete("/crews/BLUE").status()
      else => office.delete("/crews/RED/paper/{ids[0]}").status()
    }))

    (is_handed_over, is_discarded) = (statuses[0] == 200, statuses[2] == 204)
    expect statuses[..2] == if is_handed_over { [200, 409] } else { [400, 204] }
    expect is_discarded or (is_handed_over and statuses[2] == 404)
    expect held_by(office, if is_handed_over { "BLUE" } else { "RED" }).join(" ")
      == if is_discarded { "E-2/A" } else { "E-1/A E-2/A" }
  })
}

test "whatever fails, a handover takes effect whole or not at all" with scenarios {
  set_time_limit(5m)
  with_server(() => {
    office = open_job()
    _ = fill_gang_box(office)
    reply = simulate(() => hand_over(office, "RED", "BLUE"))
    (red, blue) = (held_by(office, "RED"), held_by(office, "BLUE"))
    if reply.end is :status(200) { expect red.is_empty() }
    expect red + blue == ["E-1/A", "E-2/A"] and (red.is_empty() or blue.is_empty())
  })
}

test "every reply in a drawn job agrees with the clerk" (seed: u64) with scenarios {
  set_time_limit(5m)
  with_server(() => {
    job.play(hire("olga", "office"), hire("fay", "foreman"), seed)
  })
}

test "every reply in a drawn job with deliveries agrees with the clerk" (seed: u64) with scenarios {
  set_time_limit(5m)
  with_server(() => {
    job.play_with_deliveries(hire("olga", "office"), hire("fay", "foreman"), seed)
  })
}
