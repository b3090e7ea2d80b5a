// The owner's cases for handovers. Each starts from what the one before it left.
import server/scenarios { TestClient, kill, start, wait }
import ../main { with_server }
import ./replies {
  describe_sheet, held_by, is_refusal, names_at, new_id, outdated_crews, reasons_at,
}
import ./steps {
  add_crew, download, hand_over, handed_over, hire, nov, open_job, put_crew, send_sheet,
  send_sketch,
}

test "a supervisor passes one gang box from crew to crew" with scenarios {
  with_server(() => {
    (office, sam) = (open_job(), hire("sam", "supervisor"))
    (fay, _) = (add_crew(office, "GREEN", "L1", "fay"), add_crew(office, "BLUE", "L1", "gus"))
    expect put_crew(office, "RED", "L1", "fay").status() == 200
    ids = [
      new_id(send_sheet(office, "E-1/A", nov(2))),
      new_id(send_sheet(office, "E-2/A", nov(2))),
      new_id(send_sketch(office, "SK-1/0", nov(9), amends: ["E-1"])),
    ]

    wait(1h)
    for id in ids { expect download(fay, "RED", id).status() == 200 }
    wait(1h)
    for id in [ids[0], ids[2]] { expect download(fay, "GREEN", id).status() == 200 }
    wait(1h)

    pass_from_red_to_blue(sam)
    pass_from_green_and_back(sam)
    revise_greens_sheet(office, sam, fay)
    pass_to_gold_without_a_sketch(office, sam, fay)
    refuse_four_handovers(sam, fay)
  })
}

const first_box: List<Text> = ["E-1/A", "E-2/A", "SK-1/0"]

fn pass_from_red_to_blue(sam: TestClient) {
  expect handed_over(sam, "RED", "blue") == first_box
  kill()
  start([])
  (red, blue) = (sam.get("/crews/RED/paper"), sam.get("/crews/BLUE/paper"))
  expect names_at(blue, "holds") == first_box and names_at(blue, "to_download").is_empty()
  expect names_at(red, "holds").is_empty() and names_at(red, "to_download").sorted() == first_box
  expect held_by(sam, "GREEN") == ["E-1/A", "SK-1/0"] and outdated_crews(sam).is_empty()

  expect handed_over(sam, "RED", "BLUE").is_empty()
  expect sam.delete("/crews/RED").status() == 204
}

fn pass_from_green_and_back(sam: TestClient) {
  expect handed_over(sam, "GREEN", "BLUE") == ["E-1/A", "SK-1/0"]
  expect held_by(sam, "BLUE") == first_box and held_by(sam, "GREEN").is_empty()

  expect put_crew(sam, "BLUE", "L2", "gus").status() == 200
  expect handed_over(sam, "BLUE", "GREEN") == first_box
  expect held_by(sam, "BLUE").is_empty()
  expect sam.get("/crews").json_at("crews")
    == `[{"crew":"BLUE","area":"L2","foreman":"gus"},{"crew":"GREEN","area":"L1","foreman":"fay"}]`
}

fn revise_greens_sheet(office: TestClient, sam: TestClient, fay: TestClient) {
  revised = new_id(send_sheet(office, "E-1/B", nov(16), absorbs: ["SK-1"]))
  expect outdated_crews(sam) == ["GREEN"]
  report = fay.get("/crews/GREEN/paper")
  expect reasons_at(report, "obsolete") == ["E-1/A superseded", "SK-1/0 absorbed"]
  for at in 0..2 {
    // Only RED downloaded anything in that hour.
    expect report.text_at("obsolete.{at}.downloaded_at").starts_with("2027-03-01T10:")
    id = report.text_at("obsolete.{at}.drawing.id")
    expect fay.delete("/crews/GREEN/paper/{id}").status() == 204
  }

  expect download(fay, "GREEN", revised).status() == 200
}

fn pass_to_gold_without_a_sketch(office: TestClient, sam: TestClient, fay: TestClient) {
  note = new_id(send_sketch(office, "SK-2/0", nov(23), amends: ["E-2"]))
  expect put_crew(sam, "GOLD", "L1", "fay").status() == 200
  expect handed_over(sam, "GREEN", "GOLD") == ["E-2/A", "E-1/B"]
  expect outdated_crews(sam) == ["GOLD"]
  report = fay.get("/crews/GOLD/paper")
  expect report.int_at("obsolete.size") == 0 and report.int_at("missing_sketches.size") == 1
  expect describe_sheet(report, "missing_sketches.0") == "E-2/A + SK-2/0"
  expect download(fay, "GOLD", note).status() == 200
  expect outdated_crews(sam).is_empty()
}

fn refuse_four_handovers(sam: TestClient, fay: TestClient) {
  expect hand_over(fay, "GOLD", "GREEN").status() == 403
  expect hand_over(sam, "RED", "GREEN").status() == 404
  expect is_refusal(hand_over(sam, "GOLD", "RED"), 400, "unknown_crew")
  expect is_refusal(hand_over(sam, "GOLD", "gold"), 400, "same_crew")
  expect held_by(sam, "GOLD") == ["E-2/A", "E-1/B", "SK-2/0"]
}
