// What reading an open delivery says that its release would do. src/warnings.tests has the finer
// points of its warnings.
import server/scenarios
import ../main { with_server }
import ./replies { changes_of, describe_set, new_id, warnings_of }
import ./steps {
  add_crew, download, jan, open_job, put_crew, put_delivery, release, send_sheet, send_sketch,
}

test "a delivery shows what it alone would change, in every area" with scenarios {
  with_server(() => {
    office = open_job()
    for number in ["E-1", "E-2", "E-3"] { _ = new_id(send_sheet(office, "{number}/A", jan(2))) }
    for name in ["D1", "D2"] { expect put_delivery(office, name, []).status() == 201 }
    expect send_sheet(office, "E-2/B", jan(5), area: "L2", delivery: "D1").status() == 201
    _ = new_id(send_sheet(office, "E-10/A", jan(5), delivery: "D1"))
    _ = new_id(send_sketch(office, "SK-1/0", jan(5), amends: ["E-1"], delivery: "D1"))
    _ = new_id(send_sheet(office, "E-3/B", jan(5), delivery: "D2"))

    checked = office.get("/deliveries/D1")
    expect changes_of(checked)
      == ["E-1: E-1/A to E-1/A + SK-1/0", "E-10: null to E-10/A", "E-2: E-2/A to E-2/B"]
    expect describe_set(office.get("/areas/L1/set")) == "E-1/A, E-2/A, E-3/A"

    expect release(office, "D1").status() == 200
    expect checked.json_at("changes.0.after") == office.get("/areas/L1/set").json_at("sheets.0")
  })
}

test "a delivery names a crew that's already outdated only if it would gain something"
    with scenarios {
  with_server(() => {
    office = open_job()
    fay = add_crew(office, "RED", "L1", "fay")
    for crew in ["BLUE", "GREEN", "IDLE"] {
      expect put_crew(office, crew, "L1", "fay").status() == 200
    }

    (first, second) =
      (new_id(send_sheet(office, "E-1/A", jan(2))), new_id(send_sheet(office, "E-2/A", jan(2))))
    for crew in ["RED", "BLUE", "GREEN"] { expect download(fay, crew, first).status() == 200 }
    expect download(fay, "RED", second).status() == 200
    expect download(fay, "BLUE", new_id(send_sheet(office, "E-3/A", jan(2)))).status() == 200
    _ = new_id(send_sheet(office, "E-1/B", jan(3)))

    expect put_delivery(office, "D1", []).status() == 201
    _ = new_id(send_sheet(office, "E-1/C", jan(5), delivery: "D1"))
    expect office.get("/deliveries/D1").json_at("crews") == "[]"
    _ = new_id(send_sketch(office, "SK-1/0", jan(5), amends: ["E-2"], delivery: "D1"))
    expect office.get("/deliveries/D1").json_at("crews") == `["RED"]`
    _ = new_id(send_sheet(office, "E-3/B", jan(5), delivery: "D1"))
    expect office.get("/deliveries/D1").json_at("crews") == `["BLUE","RED"]`
  })
}

test "a check warns of an old revision that's sent again under a new date" with scenarios {
  with_server(() => {
    office = open_job()
    _ = new_id(send_sheet(office, "E-1/A", jan(2)))
    _ = new_id(send_sheet(office, "E-1/B", jan(16)))
    expect put_delivery(office, "D1", ["E-1"]).status() == 201
    repeat = new_id(send_sheet(office, "E-1/A", jan(23), delivery: "D1"))
    expect warnings_of(office.get("/deliveries/D1")) == ["redated {repeat} E-1"]

    // It may be a real return to A, so the dates still decide.
    expect release(office, "D1").status() == 200
    expect describe_set(office.get("/areas/L1/set")) == "E-1/A"
  })
}
