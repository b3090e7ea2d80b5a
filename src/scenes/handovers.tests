// Passing one crew's paper to another. handovers_gang_box.tests has the owner's cases.
import tasks
import server/scenarios { TestClient, wait }
import ../main { with_server }
import ./replies { held_by, is_refusal, names_at, new_id, reasons_at }
import ./steps {
  add_crew, download, hand_over, handed_over, jan, open_job, put_crew, put_delivery, send_sheet,
  send_sketch,
}

test "a handover lists paper as a report does, and a crew keeps its own time for what it held"
    with scenarios {
  with_server(() => {
    office = open_job()
    fay = add_crew(office, "RED", "L1", "fay")
    expect put_crew(office, "BLUE", "L1", "fay").status() == 200
    ids = [
      new_id(send_sketch(office, "SK-1/0", jan(3), amends: ["E-1"])),
      new_id(send_sheet(office, "E-2/A", jan(2))),
      new_id(send_sheet(office, "E-1/A", jan(2))),
    ]
    expect download(fay, "BLUE", ids[0]).status() == 200
    wait(1h)
    for id in ids.reversed() { expect download(fay, "RED", id).status() == 200 }
    wait(1h)
    expect download(fay, "BLUE", ids[1]).status() == 200
    wait(1h)

    holds = fay.get("/crews/RED/paper").json_at("holds")
    reply = hand_over(office, "RED", "BLUE")
    expect reply.status() == 200 and reply.body == "\{\"handed_over\":{holds}}"
    expect names_at(reply, "handed_over") == ["SK-1/0", "E-2/A", "E-1/A"]
    expect fay.get("/crews/BLUE/paper").json_at("holds") == holds and held_by(fay, "RED").is_empty()
    expect download(fay, "RED", ids[0]).status() == 200

    for id in ids { expect office.delete("/issues/{id}").status() == 204 }
    report = fay.get("/crews/BLUE/paper")
    for at, hour in ["09", "11", "10"] {
      expect report.text_at("obsolete.{at}.downloaded_at").starts_with("2027-03-01T{hour}:")
    }
  })
}

test "obsolete paper stays with the first crew, unless the second holds it too" with scenarios {
  with_server(() => {
    office = open_job()
    fay = add_crew(office, "RED", "L1", "fay")
    expect put_crew(office, "BLUE", "L1", "fay").status() == 200
    ids = ["E-1", "E-2", "E-3", "E-4"].map(
      number => new_id(send_sheet(office, "{number}/A", jan(2)))
    )
    for id in ids { expect download(fay, "RED", id).status() == 200 }
    expect download(fay, "BLUE", ids[1]).status() == 200
    for number in ["E-1", "E-2"] { _ = new_id(send_sheet(office, "{number}/B", jan(5))) }
    expect office.delete("/issues/{ids[2]}").status() == 204

    // A revision that's waiting makes nothing obsolete.
    expect put_delivery(office, "D1", []).status() == 201
    _ = new_id(send_sheet(office, "E-4/B", jan(5), delivery: "D1"))

    reply = hand_over(office, "RED", "BLUE")
    expect names_at(reply, "handed_over") == ["E-2/A", "E-4/A"]
    expect names_at(reply, "left_behind") == ["E-1/A", "E-3/A"]
    expect held_by(fay, "BLUE") == ["E-2/A", "E-4/A"]
    expect reasons_at(office.get("/outdated"), "crews.1.obsolete")
      == ["E-1/A superseded", "E-3/A void"]
    expect is_refusal(office.delete("/crews/RED"), 409, "holds_paper")
  })
}

test "a crew is handed another area's paper only for a sheet that it holds, or once it moves there"
    with scenarios {
  with_server(() => {
    office = open_job()
    fay = add_crew(office, "RED", "L1", "fay")
    kept = new_id(send_sheet(office, "E-1/A", jan(2)))
    expect put_crew(office, "BLUE", "L1", "fay").status() == 200
    expect download(fay, "BLUE", kept).status() == 200
    expect put_crew(office, "BLUE", "L2", "fay").status() == 200
    for id in [
      new_id(send_sketch(office, "SK-1/0", jan(3), amends: ["E-1"])),
      new_id(send_sheet(office, "E-2/A", jan(2))),
      new_id(send_sketch(office, "SK-2/0", jan(3), amends: ["E-2"])),
    ] {
      expect download(fay, "RED", id).status() == 200
    }

    reply = hand_over(office, "RED", "BLUE")
    expect names_at(reply, "handed_over") == ["SK-1/0"]
    expect names_at(reply, "left_behind") == ["E-2/A", "SK-2/0"]

    expect put_crew(office, "BLUE", "L1", "fay").status() == 200
    expect names_at(hand_over(office, "RED", "BLUE"), "handed_over") == ["E-2/A", "SK-2/0"]
  })
}

test "a handover that's refused changes nothing" with scenarios {
  with_server(() => {
    office = open_job()
    fay = add_crew(office, "RED", "L1", "fay")
    expect put_crew(office, "BLUE", "L1", "fay").status() == 200
    expect download(fay, "RED", new_id(send_sheet(office, "E-1/A"))).status() == 200

    for giver in ["RED", "GOLD"] { expect hand_over(fay, giver, "BLUE").status() == 403 }
    for taker in ["BLUE", "GOLD", "PINK"] {
      expect hand_over(office, "GOLD", taker).status() == 404
    }

    for giver in ["RED", "BLUE"] {
      expect is_refusal(hand_over(office, giver, "GOLD"), 400, "unknown_crew")
      expect is_refusal(hand_over(office, giver, giver.lower_ascii()), 400, "same_crew")
    }

    for body in ["\{}", `{"to":""}`, `{"to":"BLUE","only":"E-2"}`] {
      expect office.post("/crews/RED/handover", body).status() == 400
    }

    expect held_by(fay, "RED") == ["E-1/A"] and held_by(fay, "BLUE").is_empty()
  })
}

// ## Races and failures

// RED holds E-1 and E-2, and BLUE and GREEN hold nothing. Returns the ids of the two sheets.
fn fill_gang_box(office: TestClient) -> List<Text> {
  for crew in ["RED", "BLUE", "GREEN"] {
    expect put_crew(office, crew, "L1", "olga").status() == 200
  }

  ids: List<Text> = [new_id(send_sheet(office, "E-1/A")), new_id(send_sheet(office, "E-2/A"))]
  for id in ids { expect download(office, "RED", id).status() == 200 }
  ids
}

test "of two handovers of one crew's paper that race, one gets it all" with scenarios {
  with_server(() => {
    office = open_job()
    _ = fill_gang_box(office)
    takers = ["BLUE", "GREEN"]
    lists = simulate(only: [], () => tasks.map_index(2, i => handed_over(office, "RED", takers[i])))
    expect lists.map(names => names.join(" ")).sorted() == ["", "E-1/A E-2/A"]
    expect takers.map(crew => held_by(office, crew)) == lists and held_by(office, "RED").is_empty()
  })
}

test "a handover that races with a discard and its taker's removal loses no paper" with scenarios {
  with_server(() => {
    office = open_job()
    ids = fill_gang_box(office)
    statuses = simulate(only: [], () => tasks.map_index(3, i => match i {
      0 => hand_over(office, "RED", "BLUE").status()
      1 => office.delete("/crews/BLUE").status()
      else => office.delete("/crews/RED/paper/{ids[0]}").status()
    }))

    (is_handed_over, is_discarded) = (statuses[0] == 200, statuses[2] == 204)
    expect statuses[..2] == if is_handed_over { [200, 409] } else { [400, 204] }
    expect is_discarded or (is_handed_over and statuses[2] == 404)
    expect held_by(office, if is_handed_over { "BLUE" } else { "RED" }).join(" ")
      == if is_discarded { "E-2/A" } else { "E-1/A E-2/A" }
  })
}

test "whatever fails, a handover takes effect whole or not at all" with scenarios {
  set_time_limit(5m)
  with_server(() => {
    office = open_job()
    _ = fill_gang_box(office)
    reply = simulate(() => hand_over(office, "RED", "BLUE"))
    (red, blue) = (held_by(office, "RED"), held_by(office, "BLUE"))
    if reply.end is :status(200) { expect red.is_empty() }
    expect red + blue == ["E-1/A", "E-2/A"] and (red.is_empty() or blue.is_empty())
  })
}
