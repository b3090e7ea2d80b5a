// The owner's cases for the exact replies to a job's first drawings. Each starts from what the one
// before it left.
import codec
import json
import sha256
import server/scenarios { Reply, TestClient, wait }
import ../main { with_server }
import ./replies { is_refusal, new_id, outdated_crews, path_of }
import ./steps {
  add_crew, download, log_in, nov, open_job, send_query, send_sheet, send_sketch, withdraw,
}

test "a first sheet and sketch get exact replies, from their upload until they're obsolete"
    with scenarios {
  with_server(() => {
    office = open_job()
    fay = add_crew(office, "RED", "L1", "fay")
    sheet = send_sheet(office, "E-1", nov(2), title: "Lighting", file: png)
    sketch = send_sketch(office, "SK-1/a", nov(9), amends: ["E-2", "E-1"], file: jpeg)

    download_both(fay, sheet, sketch)
    read_the_replies(office, sheet, sketch)
    repeat_the_sheet(office, sheet)
    withdraw_an_unknown_sheet(office, fay)
    refuse_mistakes_in_order(office)
    reach_the_limits(office)
    void_the_sheet(office, fay, new_id(sheet))
    lose_the_foreman(office, fay)
  })
}

// Each has just enough of its format to be recognized.
const png: List<u8> = [0x89, 'P', 'N', 'G', 0x0D, 0x0A, 0x1A, 0x0A, 1, 2, 3]
const jpeg: List<u8> = [0xFF, 0xD8, 0xFF, 0xE0, 4, 5, 6]

const day_after_tomorrow = "2027-03-03"

fn download_both(fay: TestClient, sheet: Reply, sketch: Reply) {
  for (uploaded, file, media_type, name) in [
    (sheet, png, "image/png", "E-1_2026-11-02.png"),
    (sketch, jpeg, "image/jpeg", "SK-1_A_2026-11-09.jpeg"),
  ] {
    reply = download(fay, "RED", new_id(uploaded))
    expect reply.status() == 200 and reply.bytes() == file
    expect reply.header("content-type") == media_type
    expect reply.header("content-disposition").contains("filename=\"{name}\"")
  }
}

// A JSON object's fields, by name, so that their order doesn't matter.
fn fields_of(object: Str) -> Map<Text, json.RawJson> {
  json.decode<Map<Text, json.RawJson>>(object)
}

// The fields that every issue's reply has, with the values that the server chose.
fn with_id_and_time(reply: Reply) -> json.Writer {
  json.object().put("id", new_id(reply)).put("uploaded_at", reply.text_at("uploaded_at"))
}

fn read_the_replies(office: TestClient, sheet: Reply, sketch: Reply) {
  expected = with_id_and_time(sheet)
    .put("kind", "sheet")
    .put("number", "E-1")
    .put("title", "Lighting")
    .put("issued", "2026-11-02")
    .put("approved", true)
    .put("area", "L1")
    .put("replaces", List<Text>())
    .put("absorbs", List<Text>())
    .put("sha256", codec.hex(sha256.sha256(png)))
  expect fields_of(sheet.body) == fields_of(expected.finish())
  expect sketch.json_at("amends") == `["E-1","E-2"]`

  set = office.get("/areas/L1/set")
  expect set.int_at("sheets.size") == 1 and set.int_at("sheets.0.sketches.size") == 1
  expect set.json_at("sheets.0.sheet") == sheet.body
  expect fields_of(set.json_at("sheets.0.sketches.0"))
    == fields_of(sketch.body).filter((name, _) => name != "amends")
}

fn repeat_the_sheet(office: TestClient, first: Reply) {
  retitled = send_sheet(office, "E-1", nov(2), title: "Power", file: png)
  expect is_refusal(retitled, 409, "revision_taken")
  again = send_sheet(office, "E-1", nov(2), title: "Lighting", file: png)
  expect again.status() == 200 and again.body == first.body
}

fn withdraw_an_unknown_sheet(office: TestClient, fay: TestClient) {
  notice = withdraw(office, "/sheets/E-9", nov(16))
  expected = with_id_and_time(notice)
    .put("kind", "sheet")
    .put("number", "E-9")
    .put("title", "")
    .put("issued", "2026-11-16")
    .put("approved", true)
    .put("withdrawal", true)
  expect fields_of(notice.body) == fields_of(expected.finish())
  expect office.get("/issues/{new_id(notice)}/file").status() == 404
  expect is_refusal(download(fay, "RED", new_id(notice)), 409, "not_current")
  expect is_refusal(withdraw(office, "/sheets/E-9", day_after_tomorrow), 400, "future_date")
}

fn refuse_mistakes_in_order(office: TestClient) {
  earlier = office.get("/issues").body
  good = "issued=2026-11-02&approved=true&area=L1&amends=E-1"
  for (reply, code) in [
    (send_sheet(office, "E-3", day_after_tomorrow, area: "L9", delivery: "D9"), "future_date"),
    (send_sheet(office, "E-3", nov(2), area: "L9", delivery: "D9"), "unknown_area"),
    (send_sheet(office, "E-3", nov(2), delivery: "D9"), "unknown_delivery"),
    (send_query(office, "/sheets/E-3?{good}"), "unknown_name"),
    (send_query(office, "/sketches/SK-3?{good}"), "unknown_name"),
  ] {
    expect is_refusal(reply, 400, code)
  }

  expect office.get("/issues").body == earlier
}

fn reach_the_limits(office: TestClient) {
  texts = List.filled_by(201, at => "X-{at}")
  (numbers, title) = (texts.map(text => text[..]), "é".repeat(200))
  expect send_sheet(office, "E-3", nov(2), title: title + "é").status() == 400
  expect send_sheet(office, "E-3", nov(2), replaces: numbers).status() == 400
  expect send_sheet(office, "E-3", nov(2), replaces: numbers[1..], title: title).status() == 201
  for limit in [0, 1_001] { expect office.get("/issues?limit={limit}").status() == 400 }
  expect office.get("/issues?limit=1000").status() == 200
}

fn void_the_sheet(office: TestClient, fay: TestClient, id: Str) {
  wait(1h)
  expect download(fay, "RED", id).status() == 200
  wait(1h)
  expect office.delete("/issues/{id}").status() == 204

  report = fay.get("/crews/RED/paper")
  expect report.int_at("holds.size") == 2 and report.int_at("obsolete.size") == 2
  for at, (number, reason, hour) in [("E-1", "void", "10"), ("SK-1", "no_sheet", "09")] {
    expect report.text_at("holds.{at}.number") == number
    expect report.text_at("obsolete.{at}.drawing.number") == number
    expect report.text_at("obsolete.{at}.reason") == reason
    expect report.text_at("obsolete.{at}.downloaded_at").starts_with("2027-03-01T{hour}:")
  }
}

fn lose_the_foreman(office: TestClient, fay: TestClient) {
  second = log_in("fay")
  expect fay.post("/logout", "").status() == 204
  expect fay.get("/areas").status() == 401 and second.get("/areas").status() == 200

  expect office.delete(path_of(office, "fay")).status() == 204
  expect office.get("/crews").json_at("crews") == `[{"crew":"RED","area":"L1","foreman":null}]`
  expect outdated_crews(office) == ["RED"]
  expect not fields_of(office.get("/outdated").json_at("crews.0")).has("foreman")
}
