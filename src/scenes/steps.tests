// What people do to the server, for the scenes in this folder.
import json { Json }
import server/scenarios { Reply, TestClient, anonymous, as_user }
import ./replies { names_at }

// ## People

pub fn try_log_in(name: Str) -> Reply {
  anonymous().post("/login", "name={name}&password={name}+password", :form)
}

pub fn log_in(name: Str) -> TestClient { as_user(name).with_login(try_log_in(name)) }

pub fn add_person(by: TestClient, name: Str, role: Str) -> Reply {
  body = json.object().put("name", name).put("password", "{name} password").put("role", role)
  by.post("/people", body.finish())
}

pub fn hire(name: Str, role: Str) -> TestClient {
  expect add_person(log_in("admin"), name, role).status() == 201
  log_in(name)
}

// ## Areas and crews

// Returns the office, once it has declared the areas L1 and L2.
pub fn open_job() -> TestClient {
  office = hire("olga", "office")
  for area in ["L1", "L2"] {
    expect office.put("/areas/{area}", `{"name":"A level"}`).status() == 200
  }

  office
}

pub fn put_crew(by: TestClient, crew: Str, area: Str, foreman: Str) -> Reply {
  by.put("/crews/{crew}", json.object().put("area", area).put("foreman", foreman).finish())
}

// Returns the foreman of a new crew.
pub fn add_crew(office: TestClient, crew: Str, area: Str, foreman: Str) -> TestClient {
  client = hire(foreman, "foreman")
  expect put_crew(office, crew, area, foreman).status() == 200
  client
}

// ## Issues

// The owner's cases are dated in November, and the other tests in January.
pub fn nov(day: Int) -> Text { "2026-11-{day.zero_pad(2)}" }
pub fn jan(day: Int) -> Text { "2027-01-{day.zero_pad(2)}" }

pub fn pdf(contents: Str) -> Text { "%PDF-1.7 {contents}" }

// `name` is a number, or a number and a revision, as in "E-1/B". Its file is `pdf(name)` unless
// another is given.
pub fn send_sheet(
  by: TestClient,
  name: Str,
  issued: Str = "2027-01-02",
  area: Str = "L1",
  replaces: [Str] = [],
  absorbs: [Str] = [],
  title: Str? = none,
  approved: Bool = true,
  delivery: Str? = none,
  file: [u8]? = none,
) -> Reply {
  target = drawing_target("sheets", name, issued, approved, delivery)
    + query_pair("area", area)
    + query_pairs("replaces", replaces)
    + query_pairs("absorbs", absorbs)
    + query_pair("title", title)
  by.call_with_bytes("POST", target, file else pdf(name).bytes)
}

// `name` and `file` are as for a sheet.
pub fn send_sketch(
  by: TestClient,
  name: Str,
  issued: Str,
  amends: [Str] = [],
  approved: Bool = true,
  delivery: Str? = none,
  file: [u8]? = none,
) -> Reply {
  target = drawing_target("sketches", name, issued, approved, delivery)
  by.call_with_bytes("POST", target + query_pairs("amends", amends), file else pdf(name).bytes)
}

fn drawing_target(kind: Str, name: Str, issued: Str, approved: Bool, delivery: Str?) -> Text {
  (number, revision) = name.cut('/')
  optional = query_pair("revision", revision) + query_pair("delivery", delivery)
  "/{kind}/{number}?issued={issued}&approved={approved}{optional}"
}

fn query_pairs(name: Str, values: [Str]) -> Text {
  values.map(value => "&{name}={value.percent_encode()}").join("")
}

fn query_pair(name: Str, value: Str?) -> Text { query_pairs(name, [value else return ""]) }

// Uploads a drawing with a query that's written by hand, for a test that's about the query's form.
pub fn send_query(by: TestClient, target: Str) -> Reply {
  by.call_with_bytes("POST", target, pdf("a drawing"))
}

data Withdrawal is Json { issued: Text, approved: Bool, delivery: Text?? }

// `path` is a sheet's or a sketch's, as in "/sheets/E-1". A `delivery` of `some(none)` is sent as
// null.
pub fn withdraw(
  by: TestClient,
  path: Str,
  issued: Str,
  delivery: Str?? = none,
  query: Str = "",
) -> Reply {
  by.post("{path}/withdrawals{query}", json.encode(Withdrawal { issued, approved: true, delivery }))
}

// ## Deliveries

pub fn put_delivery(by: TestClient, name: Str, sheets: [Text], sketches: [Text] = []) -> Reply {
  body = json.object().put("sheets", sheets).put("sketches", sketches)
  by.put("/deliveries/{name}", body.finish())
}

pub fn release(by: TestClient, name: Str) -> Reply { by.post("/deliveries/{name}/release", "") }

// ## Paper

pub fn download(by: TestClient, crew: Str, id: Str) -> Reply {
  by.post("/crews/{crew}/paper/{id}", "")
}

pub fn hand_over(by: TestClient, giver: Str, taker: Str) -> Reply {
  by.post("/crews/{giver}/handover", json.object().put("to", taker).finish())
}

// For a handover that leaves nothing behind. Returns the drawings' names.
pub fn handed_over(by: TestClient, giver: Str, taker: Str) -> List<Text> {
  reply = hand_over(by, giver, taker)
  expect reply.status() == 200 and not reply.contains("left_behind")
  names_at(reply, "handed_over")
}
