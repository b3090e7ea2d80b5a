// When a crew is reported as outdated, and why.
import server/scenarios
import ../main { with_server }
import ./replies { describe_set, name_at, names_at, new_id, outdated_crews, reasons_at }
import ./steps { add_crew, download, hire, jan, open_job, pdf, send_sheet, send_sketch, withdraw }

test "a crew is outdated from a new revision until it discards the old one" with scenarios {
  with_server(() => {
    (office, sam) = (open_job(), hire("sam", "supervisor"))
    (fay, gus) = (add_crew(office, "RED", "L1", "fay"), add_crew(office, "BLUE", "L1", "gus"))
    first = new_id(send_sheet(office, "E-1/A", jan(2)))
    expect download(fay, "RED", first).body == pdf("E-1/A")
    expect outdated_crews(sam).is_empty()

    second = new_id(send_sheet(office, "E-1/B", jan(5)))
    expect download(gus, "BLUE", second).body == pdf("E-1/B")
    expect outdated_crews(sam) == ["RED"]
    report = fay.get("/crews/RED/paper")
    expect report.json_at("outdated") == "true" and report.text_at("foreman") == "fay"
    expect name_at(report, "obsolete.0.drawing") == "E-1/A"
    expect report.text_at("obsolete.0.reason") == "superseded"
    expect names_at(report, "to_download") == ["E-1/B"] and names_at(report, "holds") == ["E-1/A"]

    expect download(fay, "RED", second).status() == 200
    expect outdated_crews(sam) == ["RED"]
    expect fay.delete("/crews/RED/paper/{first}").status() == 204
    expect outdated_crews(sam).is_empty()

    // An older revision that arrives late changes nothing.
    _ = new_id(send_sheet(office, "E-1/A1", jan(3)))
    expect outdated_crews(sam).is_empty()
  })
}

test "a crew is outdated while it lacks a sketch, and again once that's absorbed" with scenarios {
  with_server(() => {
    office = open_job()
    fay = add_crew(office, "RED", "L1", "fay")
    expect download(fay, "RED", new_id(send_sheet(office, "E-1/A", jan(2)))).status() == 200
    note = new_id(send_sketch(office, "SK-1/0", jan(3), amends: ["E-1"]))
    expect names_at(office.get("/outdated"), "crews.0.missing_sketches.0.sketches") == ["SK-1/0"]
    expect download(fay, "RED", note).body == pdf("SK-1/0")
    expect outdated_crews(office).is_empty()

    _ = new_id(send_sheet(office, "E-1/B", jan(5), absorbs: ["SK-1"]))
    expect office.get("/outdated").text_at("crews.0.obsolete.1.reason") == "absorbed"
  })
}

test "a voided upload is obsolete paper, even once it's been uploaded again correctly"
    with scenarios {
  with_server(() => {
    office = open_job()
    fay = add_crew(office, "RED", "L1", "fay")
    mistake = new_id(send_sheet(office, "E-1/A"))
    expect download(fay, "RED", mistake).status() == 200
    expect office.delete("/issues/{mistake}").status() == 204
    _ = new_id(send_sheet(office, "E-1/A"))
    expect fay.get("/crews/RED/paper").text_at("obsolete.0.reason") == "void"
    expect download(fay, "RED", mistake).status() == 409
  })
}

test "a report says why each drawing is obsolete" with scenarios {
  with_server(() => {
    office = open_job()
    fay = add_crew(office, "RED", "L1", "fay")
    expect send_sheet(office, "E-9", jan(2), area: "L2").status() == 201
    for id in [
      new_id(send_sheet(office, "E-1/A", jan(2))),
      new_id(send_sheet(office, "E-2/A", jan(2))),
      new_id(send_sheet(office, "E-3/A", jan(2))),
      new_id(send_sheet(office, "E-4/A", jan(2))),
      new_id(send_sketch(office, "SK-1/0", jan(3), amends: ["E-2"])),
      new_id(send_sketch(office, "SK-2/0", jan(3), amends: ["E-3", "E-9"])),
      new_id(send_sketch(office, "SK-3/0", jan(3), amends: ["E-4"])),
      new_id(send_sketch(office, "SK-4/0", jan(3), amends: ["E-1"])),
    ] {
      expect download(fay, "RED", id).status() == 200
    }

    _ = new_id(send_sheet(office, "E-1A/A", jan(5), replaces: ["E-1"]))
    _ = new_id(send_sheet(office, "E-3/B", jan(5), absorbs: ["SK-2"]))
    _ = new_id(withdraw(office, "/sheets/E-2", jan(5)))
    _ = new_id(withdraw(office, "/sketches/SK-3", jan(5)))

    // E-4 stands, and SK-4 has passed to E-1A.
    expected: List<Text> = [
      "E-1/A replaced",
      "E-2/A withdrawn",
      "E-3/A superseded",
      "SK-1/0 no_sheet",
      "SK-2/0 for_other_sheets",
      "SK-3/0 withdrawn",
    ]
    expect reasons_at(fay.get("/crews/RED/paper"), "obsolete") == expected
    expect reasons_at(office.get("/outdated"), "crews.0.obsolete") == expected
  })
}

test "a crew keeps a sketch when its sheet is renumbered to one that had absorbed it"
    with scenarios {
  with_server(() => {
    office = open_job()
    fay = add_crew(office, "RED", "L1", "fay")
    _ = new_id(send_sheet(office, "E-1/A", jan(2)))
    note = new_id(send_sketch(office, "SK-1/0", jan(3), amends: ["E-1", "E-2"]))
    _ = new_id(send_sheet(office, "E-2/B", jan(4), absorbs: ["SK-1"]))
    expect download(fay, "RED", note).status() == 200

    // Both sheets move up by one.
    _ = new_id(send_sheet(office, "E-2/C", jan(5), replaces: ["E-1"]))
    _ = new_id(send_sheet(office, "E-3/C", jan(5), replaces: ["E-2"]))
    expect describe_set(fay.get("/crews/RED/set")) == "E-2/C + SK-1/0, E-3/C"
    expect outdated_crews(office).is_empty()
    expect office.get("/sketches/SK-1").text_at("issues.0.status") == "current"
    expect download(fay, "RED", note).status() == 200
  })
}
