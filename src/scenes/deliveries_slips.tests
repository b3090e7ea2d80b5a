// The owner's cases for the slips that an office makes in deliveries. Each starts from what the one
// before it left.
import server/scenarios { Reply, TestClient }
import ../main { with_server }
import ./replies { is_refusal, new_id, stack_of, warnings_of }
import ./steps {
  add_crew, download, nov, open_job, pdf, put_delivery, release, send_sheet, send_sketch, withdraw,
}

test "the office makes a month of slips, and each is caught" with scenarios {
  with_server(() => {
    office = open_job()
    fay = add_crew(office, "RED", "L1", "fay")
    repeat_an_old_revision(office, fay)
    repeat_a_sheet_with_no_label(office)
    approve_a_priced_sheet(office)
    correct_one_list(office)
    withdraw_with_a_blank_delivery(office)
  })
}

fn repeat_an_old_revision(office: TestClient, fay: TestClient) {
  first = new_id(send_sheet(office, "E-1/A", nov(2)))
  _ = new_id(send_sketch(office, "SK-1", nov(9), amends: ["E-1"]))
  revised = new_id(send_sheet(office, "E-1/B", nov(16), absorbs: ["SK-1"]))
  expect download(fay, "RED", revised).status() == 200

  expect put_delivery(office, "D1", ["E-1"]).status() == 201
  slip = new_id(send_sheet(office, "E-1/A", nov(23), delivery: "D1", file: pdf("scanned again")))
  checked = office.get("/deliveries/D1")
  expect checked.json_at("crews") == `["RED"]` and warnings_of(checked) == ["redated {slip} E-1"]

  expect office.delete("/issues/{slip}").status() == 204
  expect send_sheet(office, "E-1/A", nov(2), delivery: "D1").status() == 200
  expect warnings_of(office.get("/deliveries/D1")) == ["not_current {first} E-1"]
}

fn repeat_a_sheet_with_no_label(office: TestClient) {
  _ = new_id(send_sheet(office, "E-2", nov(2), file: pdf("the first E-2")))
  note = new_id(send_sketch(office, "SK-2/A", nov(9), amends: ["E-2"]))
  expect put_delivery(office, "D2", ["E-2"]).status() == 201
  second = new_id(send_sheet(office, "E-2", nov(16), delivery: "D2", file: pdf("the second E-2")))
  early = new_id(
    send_sketch(office, "SK-2/A", nov(5), amends: ["E-2"], delivery: "D2", file: pdf("another"))
  )
  of_sketch = ["not_listed", "not_current", "redated"].map(code => "{code} {early} SK-2")
  expect warnings_of(office.get("/deliveries/D2")) == of_sketch

  third = new_id(send_sheet(office, "E-2", nov(23), delivery: "D2", file: pdf("the first E-2")))
  expect warnings_of(office.get("/deliveries/D2"))
    == ["not_current {second} E-2"] + of_sketch + ["redated {third} E-2"]
  expect release(office, "D2").status() == 200
  expect stack_of(office, "E-2") == [third, note]
}

fn approve_a_priced_sheet(office: TestClient) {
  _ = new_id(send_sheet(office, "E-3/A", nov(2), approved: false, file: pdf("E-3")))
  expect put_delivery(office, "D3", ["E-3"]).status() == 201
  _ = new_id(send_sheet(office, "E-3/A", nov(16), delivery: "D3", file: pdf("E-3")))
  expect warnings_of(office.get("/deliveries/D3")).is_empty()
}

fn has_lists(reply: Reply, status: Int, sheets: Str, sketches: Str) -> Bool {
  reply.status() == status
    and reply.json_at("sheets") == sheets
    and reply.json_at("sketches") == sketches
}

fn correct_one_list(office: TestClient) {
  whole = new_id(send_sheet(office, "P-2", nov(2)))
  expect put_delivery(office, "D4", ["P-2A", "P-2B"], ["SK-9"]).status() == 201
  _ = new_id(send_sheet(office, "P-2A", nov(16), replaces: ["P-2"], delivery: "D4"))
  for body in [`{"sketches":[]}`, `{}`] {
    expect has_lists(office.put("/deliveries/D4", body), 200, `["P-2A","P-2B"]`, "[]")
  }

  expect is_refusal(release(office, "D4"), 409, "incomplete") and stack_of(office, "P-2") == [whole]
  expect has_lists(office.put("/deliveries/D4", `{"sheets":[]}`), 200, "[]", "[]")
  expect has_lists(office.put("/deliveries/D5", `{"sketches":["SK-9"]}`), 201, "[]", `["SK-9"]`)
}

fn withdraw_with_a_blank_delivery(office: TestClient) {
  earlier = office.get("/issues").body
  for (named, target) in [
    (none, "/sheets/P-2"),
    (some(""), "/sheets/P-2"),
    (none, "/sketches/SK-2"),
  ] {
    expect is_refusal(
      withdraw(office, target, nov(23), delivery: some(named)),
      400,
      "unknown_delivery",
    )
  }

  expect office.get("/issues").body == earlier
  _ = new_id(withdraw(office, "/sheets/P-2", nov(23)))
  expect stack_of(office, "P-2").is_empty()
}
