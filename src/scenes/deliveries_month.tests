// The owner's cases for a month of deliveries. Each starts from what the one before it left.
import server/scenarios { TestClient, kill, start }
import ../main { with_server }
import ./replies {
  changes_of, describe_set, is_refusal, new_id, outdated_crews, reasons_at, statuses_at,
  warnings_of,
}
import ./steps {
  add_crew, download, hire, nov, open_job, pdf, put_delivery, release, send_sheet, send_sketch,
  withdraw,
}

test "the office loads, checks, releases and cancels a month of deliveries" with scenarios {
  with_server(() => {
    office = open_job()
    fay = add_crew(office, "RED", "L1", "fay")
    for reply in [
      send_sheet(office, "E-1/A", nov(2)),
      send_sketch(office, "SK-1/0", nov(9), amends: ["E-1"]),
    ] {
      expect download(fay, "RED", new_id(reply)).status() == 200
    }

    load_half_a_split(office, fay)
    release_the_split(office, fay)
    catch_two_mistakes(office, fay)
    cancel_the_mistakes(office)
    overlap_two_deliveries(office)
    send_one_ahead(office)
    price_and_withdraw(office)
    keep_to_the_roles(hire("sam", "supervisor"), fay)
  })
}

fn id_of(office: TestClient, number: Str) -> Text {
  office.get("/sheets/{number}").text_at("issues.0.id")
}

const nothing_missing = `{"sheets":[],"sketches":[]}`

fn load_half_a_split(office: TestClient, fay: TestClient) {
  expect put_delivery(office, "D1", ["E-1A", "E-1B"]).status() == 201
  part = new_id(
    send_sheet(office, "E-1A/0", nov(16), replaces: ["E-1"], absorbs: ["SK-1"], delivery: "D1")
  )
  expect statuses_at(office, "/sheets/E-1A") == ["waiting"]
  expect describe_set(fay.get("/crews/RED/set")) == "E-1/A + SK-1/0"
  expect statuses_at(office, "/sheets/E-1") == ["current"] and outdated_crews(office).is_empty()
  expect is_refusal(download(fay, "RED", part), 409, "not_current")
  expect office.get("/deliveries/D1").json_at("missing") == `{"sheets":["E-1B"],"sketches":[]}`
  expect is_refusal(release(office, "D1"), 409, "incomplete")
}

fn release_the_split(office: TestClient, fay: TestClient) {
  _ = new_id(send_sheet(office, "E-1B/0", nov(16), replaces: ["E-1"], delivery: "D1"))
  kill()
  start([])
  checked = office.get("/deliveries/D1")
  expect changes_of(checked)
    == ["E-1: E-1/A + SK-1/0 to null", "E-1A: null to E-1A/0", "E-1B: null to E-1B/0 + SK-1/0"]
  expect checked.json_at("crews") == `["RED"]` and warnings_of(checked).is_empty()

  expect release(office, "D1").status() == 200
  expect describe_set(fay.get("/crews/RED/set")) == "E-1A/0, E-1B/0 + SK-1/0"
  expect reasons_at(office.get("/outdated"), "crews.0.obsolete") == ["E-1/A replaced"]
  for reply in [
    release(office, "D1"),
    put_delivery(office, "D1", ["E-1A"]),
    office.delete("/deliveries/D1"),
    send_sheet(office, "E-1C/0", nov(16), delivery: "D1"),
  ] {
    expect is_refusal(reply, 409, "released")
  }
}

fn catch_two_mistakes(office: TestClient, fay: TestClient) {
  expect fay.delete("/crews/RED/paper/{id_of(office, "E-1")}").status() == 204
  for number in ["E-1A", "E-1B"] {
    expect download(fay, "RED", id_of(office, number)).status() == 200
  }

  expect put_delivery(office, "D2", ["E-1A"], ["SK-2"]).status() == 201
  misdated = new_id(send_sheet(office, "E-1A/1", "2025-11-23", delivery: "D2"))
  note = new_id(send_sketch(office, "SK-2/0", nov(23), amends: ["E-1B", "E1A"], delivery: "D2"))
  checked = office.get("/deliveries/D2")
  expect warnings_of(checked) == ["not_current {misdated} E-1A", "unknown_number {note} E1A"]
  expect changes_of(checked) == ["E-1B: E-1B/0 + SK-1/0 to E-1B/0 + SK-1/0 + SK-2/0"]
  expect checked.json_at("crews") == `["RED"]`

  expect office.delete("/issues/{misdated}").status() == 204
  again = office.get("/deliveries/D2")
  expect warnings_of(again) == ["unknown_number {note} E1A"]
  expect again.json_at("missing") == `{"sheets":["E-1A"],"sketches":[]}`
}

fn cancel_the_mistakes(office: TestClient) {
  expect office.delete("/deliveries/D2").status() == 204
  expect statuses_at(office, "/sketches/SK-2") == ["void"] and outdated_crews(office).is_empty()
  expect describe_set(office.get("/areas/L1/set")) == "E-1A/0, E-1B/0 + SK-1/0"
  expect office.get("/deliveries/D2").status() == 404
  refused = send_sheet(office, "E-1A/1", nov(23), delivery: "D2")
  expect is_refusal(refused, 400, "unknown_delivery")
  expect put_delivery(office, "d2", []).status() == 201
  expect statuses_at(office, "/deliveries/d2").is_empty()
}

fn overlap_two_deliveries(office: TestClient) {
  for name in ["D3", "D4"] { expect put_delivery(office, name, ["E-2"]).status() == 201 }
  id = new_id(send_sheet(office, "E-2/A", nov(23), delivery: "D3"))
  again = send_sheet(office, "E-2/A", nov(23), delivery: "D4")
  expect again.status() == 200 and again.text_at("id") == id
  differing = send_sheet(office, "E-2/A", nov(23), file: pdf("other lines"))
  expect is_refusal(differing, 409, "revision_taken")

  expect office.delete("/deliveries/D3").status() == 204
  expect statuses_at(office, "/sheets/E-2") == ["waiting"]
  expect release(office, "D4").status() == 200
  expect statuses_at(office, "/sheets/E-2") == ["current"]
}

fn send_one_ahead(office: TestClient) {
  expect put_delivery(office, "D5", ["E-3"]).status() == 201
  _ = new_id(send_sheet(office, "E-3/A", nov(23), delivery: "D5"))
  expect send_sheet(office, "E-3/A", nov(23)).status() == 200
  expect describe_set(office.get("/areas/L1/set")) == "E-1A/0, E-1B/0 + SK-1/0, E-2/A, E-3/A"
  checked = office.get("/deliveries/D5")
  expect changes_of(checked).is_empty() and checked.json_at("missing") == nothing_missing
  expect office.delete("/deliveries/D5").status() == 204
  expect statuses_at(office, "/sheets/E-3") == ["current"]
}

fn price_and_withdraw(office: TestClient) {
  expect put_delivery(office, "D6", ["E-1B"]).status() == 201
  _ = new_id(send_sheet(office, "E-1B/1", nov(30), approved: false, delivery: "D6"))
  notice = new_id(withdraw(office, "/sheets/E-2", nov(30), delivery: "D6"))
  checked = office.get("/deliveries/D6")
  expect checked.json_at("missing") == nothing_missing and checked.json_at("crews") == "[]"
  expect changes_of(checked) == ["E-2: E-2/A to null"]
  expect warnings_of(checked) == ["not_listed {notice} E-2"]
  expect release(office, "D6").status() == 200
  expect describe_set(office.get("/areas/L1/set")) == "E-1A/0, E-1B/0 + SK-1/0, E-3/A"
}

fn keep_to_the_roles(sam: TestClient, fay: TestClient) {
  for path in ["/deliveries", "/deliveries/D2"] {
    expect sam.get(path).status() == 200 and fay.get(path).status() == 403
  }

  for by in [sam, fay] {
    for name in ["D2", "D7"] { expect put_delivery(by, name, []).status() == 403 }
    expect release(by, "D2").status() == 403 and by.delete("/deliveries/D2").status() == 403
  }
}
