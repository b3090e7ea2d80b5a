// How labels order the revisions of one day.
import server/scenarios
import ../main { with_server }
import ./replies { describe_set, is_refusal, names_at, new_id, stack_of }
import ./steps { add_crew, download, jan, nov, open_job, send_sheet, send_sketch, withdraw }

test "a day's history goes by label, and ends with its withdrawal" with scenarios {
  with_server(() => {
    office = open_job()
    _ = new_id(withdraw(office, "/sheets/E-1", jan(2)))
    for label in ["10", "AA", "9", "B"] { _ = new_id(send_sheet(office, "E-1/{label}", jan(2))) }
    history = office.get("/sheets/E-1")
    for at, label in ["B", "AA", "9", "10"] {
      expect history.text_at("issues.{at}.revision") == label
    }

    expect history.text_at("issues.4.status") == "notice"
  })
}

test "of revisions A, A1 and B with one date, B is current" with scenarios {
  with_server(() => {
    office = open_job()
    for label in ["A", "B", "A1"] { _ = new_id(send_sheet(office, "E-1/{label}")) }
    expect describe_set(office.get("/areas/L1/set")) == "E-1/B"
    expect names_at(office.get("/sheets/E-1"), "issues") == ["E-1/A", "E-1/A1", "E-1/B"]
  })
}

test "a day's labels go by their leading letters, for sheets and sketches alike" with scenarios {
  with_server(() => {
    office = open_job()
    fay = add_crew(office, "RED", "L1", "fay")
    ids = ["B", "A10", "AA", "A", "Z9", "A2", "A1"].map(label => {
      new_id(send_sheet(office, "E-4/{label}", nov(2)))
    })

    expect names_at(office.get("/sheets/E-4"), "issues")
      == ["A", "A1", "A2", "A10", "B", "Z9", "AA"].map(label => "E-4/{label}")
    notes =
      ["SK-4/B", "SK-4/A1"].map(name => new_id(send_sketch(office, name, nov(9), amends: ["E-4"])))
    expect stack_of(office, "E-4") == [ids[2], notes[0]]
    expect is_refusal(download(fay, "RED", notes[1]), 409, "not_current")
  })
}
