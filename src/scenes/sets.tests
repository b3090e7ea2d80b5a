// What an area's set lists. src/register.tests has the finer points of how it's worked out.
import server/scenarios
import ../main { with_server }
import ./replies { describe_set, new_id }
import ./steps { jan, open_job, send_sheet, send_sketch, withdraw }

test "an area's set follows issue order, and not upload order" with scenarios {
  with_server(() => {
    office = open_job()
    expect withdraw(office, "/sheets/E-3", jan(9)).status() == 201
    _ = new_id(send_sheet(office, "e-1/B", jan(9)))
    _ = new_id(send_sheet(office, "E-2A/A", jan(9), replaces: ["e-2"]))
    for number in ["E-1", "E-2", "E-3", "E-4"] {
      _ = new_id(send_sheet(office, "{number}/A", jan(2)))
    }

    expect send_sheet(office, "E-1/C", jan(20), approved: false).status() == 201
    expect describe_set(office.get("/areas/L1/set")) == "E-1/B, E-2A/A, E-4/A"

    // A revision may move a sheet to another area.
    expect send_sheet(office, "E-4/B", jan(20), area: "L2").status() == 201
    expect describe_set(office.get("/areas/L1/set")) == "E-1/B, E-2A/A"
    expect describe_set(office.get("/areas/L2/set")) == "E-4/B"
    expect office.get("/areas/L3/set").status() == 404
  })
}

test "a sheet is listed with the sketches that it hasn't absorbed" with scenarios {
  with_server(() => {
    office = open_job()
    _ = new_id(send_sketch(office, "SK-1/0", jan(3), amends: ["E-1", "E-2"]))
    _ = new_id(send_sketch(office, "SK-2/0", jan(4), amends: ["E-1"]))
    for number in ["E-1", "E-2"] { _ = new_id(send_sheet(office, "{number}/A", jan(2))) }
    expect describe_set(office.get("/areas/L1/set")) == "E-1/A + SK-1/0 + SK-2/0, E-2/A + SK-1/0"

    _ = new_id(send_sheet(office, "E-1/B", jan(5), absorbs: ["sk-1"]))
    expect describe_set(office.get("/areas/L1/set")) == "E-1/B + SK-2/0, E-2/A + SK-1/0"

    expect withdraw(office, "/sketches/SK-2", jan(9)).status() == 201
    expect describe_set(office.get("/areas/L1/set")) == "E-1/B, E-2/A + SK-1/0"
    expect send_sketch(office, "SK-3", jan(2), amends: []).status() == 400
  })
}
