// Opening, loading, releasing and cancelling a delivery.
import tasks
import server/scenarios { TestClient }
import ../code { Code }
import ../main { with_server }
import ./replies { describe_set, is_refusal, new_id, outdated_crews, statuses_at }
import ./steps {
  add_crew, download, jan, open_job, pdf, put_delivery, release, send_query, send_sheet,
  send_sketch, withdraw,
}

// ## Opening and correcting

test "the office opens a delivery and corrects its lists" with scenarios {
  with_server(() => {
    office = open_job()
    expect put_delivery(office, "d2", ["E-9"], ["SK-9"]).status() == 201
    expect put_delivery(office, "D2", ["e-2", "E-10", "E-2"]).status() == 200
    expect office.put("/deliveries/D1", `{"sketches":["SK-1"]}`).status() == 201
    expect office.get("/deliveries").json_at("deliveries")
      == `[{"name":"D1","released_at":null},{"name":"D2","released_at":null}]`

    corrected = office.get("/deliveries/d2")
    expect corrected.json_at("sheets") == `["E-10","E-2"]` and corrected.json_at("sketches") == "[]"
    expect corrected.json_at("released_at") == "null"
    expect office.get("/deliveries/D3").status() == 404
  })
}

test "a transmittal lists up to 2,000 numbers of each kind" with scenarios {
  with_server(() => {
    office = open_job()
    numbers = List.filled_by(2_001, at => at.zero_pad(40))
    expect put_delivery(office, "D1", numbers).status() == 400
    expect put_delivery(office, "D1", [], numbers).status() == 400
    expect put_delivery(office, "D1", ["E 1"]).status() == 400
    expect office.put("/deliveries/D1", `{"sheet":["E-1"]}`).status() == 400
    expect put_delivery(office, "D1", numbers[1..], numbers[1..]).status() == 201
  })
}

test "when clerks correct a delivery's two lists at once, both corrections stand" with scenarios {
  with_server(() => {
    office = open_job()
    expect put_delivery(office, "D1", ["E-1"], ["SK-1"]).status() == 201
    bodies = [`{"sheets":["E-2"]}`, `{"sketches":["SK-2"]}`]
    statuses = simulate(only: [], () => {
      tasks.map_index(2, i => office.put("/deliveries/D1", bodies[i]).status())
    })

    expect statuses == [200, 200]
    expect office.get("/deliveries/D1").json_at("missing")
      == `{"sheets":["E-2"],"sketches":["SK-2"]}`
  })
}

// ## Loading

test "an issue that's waiting reaches no crew, and changes no other issue's status" with scenarios {
  with_server(() => {
    office = open_job()
    fay = add_crew(office, "RED", "L1", "fay")
    held = [
      new_id(send_sheet(office, "E-1/A", jan(2))),
      new_id(send_sheet(office, "E-2/A", jan(2))),
    ]
    expect put_delivery(office, "D1", []).status() == 201
    waiting = [
      new_id(send_sheet(office, "E-1/B", jan(5), delivery: "d1")),
      new_id(send_sketch(office, "SK-1/0", jan(5), amends: ["E-2"], delivery: "D1")),
      withdraw(office, "/sheets/E-2", jan(6), delivery: "D1").text_at("id"),
    ]

    for id in held { expect download(fay, "RED", id).status() == 200 }
    for id in waiting {
      expect is_refusal(download(fay, "RED", id), 409, "not_current")
    }

    expect describe_set(fay.get("/crews/RED/set")) == "E-1/A, E-2/A"
    expect outdated_crews(office).is_empty()
    expect statuses_at(office, "/sheets/E-1") == ["current", "waiting"]

    expect office.delete("/issues/{waiting[1]}").status() == 204
    expect statuses_at(office, "/deliveries/D1") == ["waiting", "void", "waiting"]
  })
}

test "an issue that names an unknown or a blank delivery isn't recorded" with scenarios {
  with_server(() => {
    office = open_job()
    sheet = "/sheets/E-1?revision=A&issued=2027-01-02&area=L1&approved=true"
    sketch = "/sketches/SK-1?issued=2027-01-02&approved=true&amends=E-1"
    for target in [sheet, sketch] {
      for named in ["delivery=D1", "delivery=", "delivery"] {
        expect is_refusal(send_query(office, "{target}&{named}"), 400, "unknown_delivery")
      }
    }

    for named in [some("D1"), none, some("")] {
      expect is_refusal(
        withdraw(office, "/sheets/E-1", jan(2), delivery: some(named)),
        400,
        "unknown_delivery",
      )
    }

    expect office.get("/issues").int_at("issues.size") == 0
  })
}

test "whatever is in an issue's `delivery`, every route has it wait or refuses it alike" (
  drawn: List<Text?>,
) with scenarios {
  with_server(() => {
    office = open_job()
    expect put_delivery(office, "D1", []).status() == 201
    likely: List<Text?> = [none, "", " ", "null", "d1", "D1 "]
    for at, named in likely + drawn {
      name = named else ""
      for reply in [
        send_sheet(office, "N{at}", delivery: name),
        send_sketch(office, "N{at}", jan(2), amends: ["E-1"], delivery: name),
        withdraw(office, "/sheets/N{at}", jan(2), delivery: some(named)),
        withdraw(office, "/sketches/N{at}", jan(2), delivery: some(named)),
      ] {
        if name is "D1" | "d1" {
          expect reply.status() == 201
        } else if name.is_empty() or Code.read(name) is not none {
          expect is_refusal(reply, 400, "unknown_delivery")
        } else {
          expect is_refusal(reply, 400, "bad_request") and reply.text_at("field") == "delivery"
        }
      }
    }

    expect statuses_at(office, "/issues").all(status => status == "waiting")
  })
}

test "a repeat joins its delivery, or counts at once if it names none" with scenarios {
  with_server(() => {
    office = open_job()
    for name in ["D1", "D2", "D3"] { expect put_delivery(office, name, []).status() == 201 }
    first = send_sheet(office, "E-1/A", delivery: "D1")
    expect first.status() == 201 and first.text_at("status") == "waiting"
    again = send_sheet(office, "E-1/A", delivery: "D2")
    expect again.status() == 200 and again.body == first.body
    expect statuses_at(office, "/deliveries/D2") == ["waiting"]

    for delivery in [none, some("D3")] {
      differing = send_sheet(office, "E-1/A", delivery: delivery, file: pdf("other lines"))
      expect is_refusal(differing, 409, "revision_taken")
    }

    expect statuses_at(office, "/issues") == ["waiting"]
    expect statuses_at(office, "/deliveries/D3").is_empty()

    expect send_sheet(office, "E-1/A").status() == 200
    expect send_sheet(office, "E-1/A", delivery: "D3").status() == 200
    expect statuses_at(office, "/deliveries/D3") == ["current"]
  })
}

// ## Releasing and cancelling

test "a delivery is released only once each listed number has an issue of its kind" with scenarios {
  with_server(() => {
    office = open_job()
    expect put_delivery(office, "D1", ["E-1", "E-2"], ["E-1"]).status() == 201
    _ = new_id(send_sheet(office, "E-2/A", jan(2)))
    mistake = new_id(send_sheet(office, "E-2/B", jan(3), delivery: "D1"))
    expect office.delete("/issues/{mistake}").status() == 204
    _ = new_id(send_sheet(office, "E-1/A", jan(2), delivery: "D1"))
    expect office.get("/deliveries/D1").json_at("missing")
      == `{"sheets":["E-2"],"sketches":["E-1"]}`
    expect is_refusal(release(office, "D1"), 409, "incomplete")

    expect withdraw(office, "/sheets/E-2", jan(5), delivery: "D1").status() == 201
    expect is_refusal(release(office, "D1"), 409, "incomplete")
    expect describe_set(office.get("/areas/L1/set")) == "E-2/A"

    pricing = send_sketch(office, "E-1", jan(5), amends: ["E-1"], approved: false, delivery: "D1")
    expect pricing.status() == 201
    released = release(office, "D1")
    expect released.status() == 200 and released.body == office.get("/deliveries/D1").body
    expect not released.contains("missing")
    expect released.text_at("released_at").starts_with("2027-03-01T09:")
    expect statuses_at(office, "/deliveries/D1") == ["void", "current", "notice", "pricing_only"]
    expect describe_set(office.get("/areas/L1/set")) == "E-1/A"
    expect release(office, "D2").status() == 404
  })
}

test "correcting a delivery's sketches doesn't let half of a split be released" with scenarios {
  with_server(() => {
    office = open_job()
    _ = new_id(send_sheet(office, "P-2/A", jan(2)))
    expect put_delivery(office, "D1", ["P-2A", "P-2B"], ["SK-9"]).status() == 201
    _ = new_id(send_sheet(office, "P-2A/0", jan(16), replaces: ["P-2"], delivery: "D1"))
    expect office.put("/deliveries/D1", `{"sketches":[]}`).status() == 200

    // A null isn't taken for an empty list, or for one that's left out.
    expect office.put("/deliveries/D1", `{"sheets":null}`).status() == 400
    expect is_refusal(release(office, "D1"), 409, "incomplete")
    expect describe_set(office.get("/areas/L1/set")) == "P-2/A"
  })
}

test "a released delivery can't be changed, but its issues can be voided" with scenarios {
  with_server(() => {
    office = open_job()
    expect put_delivery(office, "D1", ["E-1"]).status() == 201
    id = send_sheet(office, "E-1/A", jan(2), delivery: "D1").text_at("id")
    expect release(office, "D1").status() == 200
    expect is_refusal(send_sheet(office, "E-1/A", jan(2), delivery: "D1"), 409, "released")
    expect office.delete("/issues/{id}").status() == 204

    for reply in [
      release(office, "D1"),
      put_delivery(office, "D1", []),
      office.delete("/deliveries/D1"),
      send_sheet(office, "E-1/A", jan(2), delivery: "D1"),
      withdraw(office, "/sheets/E-1", jan(5), delivery: "D1"),
    ] {
      expect is_refusal(reply, 409, "released")
    }

    expect statuses_at(office, "/issues") == ["void"]
  })
}

test "cancelling a delivery voids only what waits for it alone, and frees its name" with scenarios {
  with_server(() => {
    office = open_job()
    for name in ["D1", "D10", "D2"] { expect put_delivery(office, name, []).status() == 201 }
    for at, other in [some("D1"), some("D10"), some("D2"), none] {
      expect send_sheet(office, "E-{at}", delivery: "D1").status() == 201
      expect send_sheet(office, "E-{at}", delivery: other).status() == 200
    }

    expect release(office, "D2").status() == 200
    expect office.delete("/deliveries/D1").status() == 204
    expect statuses_at(office, "/issues") == ["void", "waiting", "current", "current"]
    expect office.delete("/deliveries/D1").status() == 404

    expect put_delivery(office, "D1", []).status() == 201
    expect statuses_at(office, "/deliveries/D1").is_empty()
    expect office.delete("/deliveries/D10").status() == 204
    expect statuses_at(office, "/issues") == ["void", "void", "current", "current"]
  })
}

// Loads D1, which splits E-1 in two.
fn load_split(office: TestClient) {
  _ = new_id(send_sheet(office, "E-1/A", jan(2)))
  expect put_delivery(office, "D1", ["E-1A", "E-1B"]).status() == 201
  for number in ["E-1A", "E-1B"] {
    _ = new_id(send_sheet(office, "{number}/0", jan(5), replaces: ["E-1"], delivery: "D1"))
  }
}

test "a release is whole to a reader, and an upload that races with it is in it or refused"
    with scenarios {
  with_server(() => {
    office = open_job()
    load_split(office)
    replies = simulate(only: [], () => tasks.map_index(4, i => match i {
      0 => send_sheet(office, "E-2/0", jan(5), area: "L2", delivery: "D1")
      1 => office.get("/areas/L1/set")
      else => release(office, "D1")
    }))

    expect describe_set(replies[1]) is "E-1/A" | "E-1A/0, E-1B/0"
    expect [replies[2].status(), replies[3].status()].sorted() == [200, 409]
    is_in = describe_set(office.get("/areas/L2/set")) == "E-2/0"
    expect replies[0].status() == if is_in { 201 } else { 409 }
    expect not statuses_at(office, "/issues").has("waiting")
  })
}

test "of a release and a cancellation that race, just one takes effect" with scenarios {
  with_server(() => {
    office = open_job()
    load_split(office)
    statuses = simulate(only: [], () => tasks.map_index(2, i => {
      if i == 0 { release(office, "D1").status() } else { office.delete("/deliveries/D1").status() }
    }))

    is_released = statuses[0] == 200
    expect statuses == if is_released { [200, 409] } else { [404, 204] }
    expect statuses_at(office, "/issues").join(" ")
      == if is_released { "replaced current current" } else { "current void void" }
  })
}

test "whatever fails, a release takes effect whole or not at all" with scenarios {
  set_time_limit(5m)
  with_server(() => {
    office = open_job()
    load_split(office)
    reply = simulate(() => release(office, "D1"))
    is_released = office.get("/deliveries").json_at("deliveries.0.released_at") != "null"
    if reply.end is :status(200) { expect is_released }
    expect describe_set(office.get("/areas/L1/set"))
      == if is_released { "E-1A/0, E-1B/0" } else { "E-1/A" }
  })
}
