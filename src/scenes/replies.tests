// Reads replies, and asks the server questions, for the scenes in this folder. A drawing's name is
// its number and revision, as in "E-1/B".
import server/scenarios { Reply, TestClient }

// ## Reading a reply

pub fn is_refusal(reply: Reply, status: Int, code: Str) -> Bool {
  reply.status() == status and reply.text_at("error") == code
}

// The id of an issue that has just been recorded.
pub fn new_id(reply: Reply) -> Text {
  expect reply.status() == 201
  reply.text_at("id")
}

pub fn name_at(reply: Reply, path: Str) -> Text {
  "{reply.text_at("{path}.number")}/{reply.text_at("{path}.revision")}"
}

pub fn names_at(reply: Reply, path: Str) -> List<Text> {
  List.filled_by(reply.int_at("{path}.size"), at => name_at(reply, "{path}.{at}"))
}

pub fn ids_at(reply: Reply, path: Str) -> List<Text> {
  List.filled_by(reply.int_at("{path}.size"), at => reply.text_at("{path}.{at}.id"))
}

pub fn describe_sheet(reply: Reply, path: Str) -> Text {
  if reply.json_at(path) == "null" { return "null" }
  ([name_at(reply, "{path}.sheet")] + names_at(reply, "{path}.sketches")).join(" + ")
}

// As in "E-1/B + SK-1/0, E-2/A".
pub fn describe_set(set: Reply) -> Text {
  List.filled_by(set.int_at("sheets.size"), at => describe_sheet(set, "sheets.{at}")).join(", ")
}

// The obsolete drawings in the report at `path`, each with its reason.
pub fn reasons_at(reply: Reply, path: Str) -> List<Text> {
  List.filled_by(reply.int_at("{path}.size"), at => {
    "{name_at(reply, "{path}.{at}.drawing")} {reply.text_at("{path}.{at}.reason")}"
  })
}

pub fn changes_of(delivery: Reply) -> List<Text> {
  List.filled_by(delivery.int_at("changes.size"), at => {
    sides = ["before", "after"].map(side => describe_sheet(delivery, "changes.{at}.{side}"))
    "{delivery.text_at("changes.{at}.number")}: {sides.join(" to ")}"
  })
}

pub fn warnings_of(delivery: Reply) -> List<Text> {
  List.filled_by(delivery.int_at("warnings.size"), at => {
    ["code", "id", "number"].map(field => delivery.text_at("warnings.{at}.{field}")).join(" ")
  })
}

// ## Asking the server

// Each person's name and id, in the order that they joined.
pub fn people_of(by: TestClient) -> Map<Text, Text> {
  reply = by.get("/people")
  Map.of_pairs(List.filled_by(reply.int_at("people.size"), at => {
    (reply.text_at("people.{at}.name"), reply.text_at("people.{at}.id"))
  }))
}

pub fn path_of(by: TestClient, name: Str) -> Text {
  "/people/{people_of(by).get(name) else panic("nobody has that name")}"
}

// The ids of a sheet and its sketches in L1's set, or an empty list if it isn't there.
pub fn stack_of(office: TestClient, number: Str) -> List<Text> {
  set = office.get("/areas/L1/set")
  for at in 0..set.int_at("sheets.size") {
    if set.text_at("sheets.{at}.sheet.number") == number {
      return [set.text_at("sheets.{at}.sheet.id")] + ids_at(set, "sheets.{at}.sketches")
    }
  }

  []
}

pub fn statuses_at(by: TestClient, path: Str) -> List<Text> {
  reply = by.get(path)
  List.filled_by(reply.int_at("issues.size"), at => reply.text_at("issues.{at}.status"))
}

pub fn held_by(by: TestClient, crew: Str) -> List<Text> {
  names_at(by.get("/crews/{crew}/paper"), "holds")
}

pub fn outdated_crews(supervisor: TestClient) -> List<Text> {
  reply = supervisor.get("/outdated")
  List.filled_by(reply.int_at("crews.size"), at => reply.text_at("crews.{at}.crew"))
}
