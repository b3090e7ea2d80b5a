// Plays a drawn job through the routes, with voids, two areas and two crews. After each step, it
// compares every set, report and status with the clerk's.
import json { Json }
import random { Rng }
import server/scenarios { TestClient, kill, start }
import ./clerk { Act, Area, Listing, Number, Slip }

data Filed { id: Text, slip: Slip, is_void: Bool = false }
data Crew { name: Text, area: Area, held: Set<Text> = Set() }

// Fay is the foreman of both crews.
type Job { office: TestClient, fay: TestClient, filed: List<Filed> = [], crews: List<Crew> }

pub fn play(office: TestClient, fay: TestClient, seed: u64) {
  for area in Area.all {
    expect office.put("/areas/{area}", `{"name":"A level"}`).status() == 200
  }

  crews: List<Crew> = [
    Crew { name: "BLUE", area: :upstairs },
    Crew { name: "RED", area: :upstairs },
  ]
  var job = Job { office, fay, crews }, rng = random.new(seed)
  for at, area in Area.all { job.move(at, area) }
  for _ in 0..30 {
    crew = rng.below(2)
    match rng.below(20) {
      0..=10 => job.deliver(draw_slip(edit rng))
      11..=14 => job.try_every_download(crew, edit rng)
      15 | 16 => if not job.filed.is_empty() { job.void(rng.below(job.filed.size)) }
      17 => if rng.choice(job.filed) is some(filed) { job.discard(crew, filed.id) }
      18 => job.move(crew, Area.all[rng.below(2)])
      else => {
        kill()
        start([])
      }
    }

    job.check_sets()
    job.check_reports()
    job.check_statuses()
  }
}

fn draw_numbers(edit rng: Rng, count: Size) -> List<Number> {
  numbers: List<Number> = [1, 2, 3]
  rng.sample(numbers, count).sorted()
}

fn draw_slip(edit rng: Rng) -> Slip {
  number = rng.between(1, 3)
  act: Act = match rng.below(12) {
    0..=6 => :draw_sheet(
      Area.all[rng.below(2)],
      draw_numbers(edit rng, rng.below(2)).filter(other => other != number),
      draw_numbers(edit rng, rng.below(2)),
    )
    7..=9 => :draw_sketch(draw_numbers(edit rng, rng.between(1, 2)))
    10 => :withdraw_sheet
    else => :withdraw_sketch
  }

  // A withdrawal has no label, so they all get the same one.
  label = if act is :withdraw_sheet | :withdraw_sketch { 9 } else { rng.between(9, 10) }
  Slip { number, day: rng.between(1, 5), label, purpose: rng.below(5), act }
}

// ## What the clerk expects

fn Job.slips(self) -> List<Slip> {
  @filed.filter(filed => not filed.is_void).map(filed => filed.slip)
}

fn Job.id_of(self, slip: Slip) -> Text {
  @filed.first_where(filed => not filed.is_void and filed.slip == slip)?.id
    else panic("the clerk only lists what's on file")
}

fn Job.ids_in(self, listing: Listing) -> List<Text> {
  ([listing.sheet] + listing.sketches).map(slip => @id_of(slip))
}

fn is_in(listing: Listing, area: Area) -> Bool {
  listing.sheet.act is :draw_sheet(own, _, _) and own == area
}

// Each sheet's id, followed by its sketches'.
fn Job.set_of(self, area: Area) -> List<List<Text>> {
  clerk.set_of(@slips()).filter(listing => is_in(listing, area)).map(listing => @ids_in(listing))
}

fn Job.sheets_in_hand(self, crew: Crew) -> List<List<Text>> {
  clerk.set_of(@slips()).map(listing => @ids_in(listing)).filter(ids => crew.held.has(ids[0]))
}

fn Job.usable_by(self, crew: Crew) -> Set<Text> {
  Set.of((@set_of(crew.area) + @sheets_in_hand(crew)).flat_map(ids => ids))
}

fn Job.status_of(self, filed: Filed) -> Text {
  if filed.is_void { "void" } else { clerk.status_of(@slips(), filed.slip) }
}

// ## Steps

fn file_of(slip: Slip) -> Text { "%PDF-1.7 {slip.name()} of day {slip.day}" }

fn listed(name: Str, numbers: [Number]) -> Text { numbers.map(n => "&{name}={n}").join("") }

fn Job.deliver(edit self, slip: Slip) {
  kind = if slip.is_of_a_sheet() { "sheets" } else { "sketches" }
  (path, issued) = ("/{kind}/{slip.number}", "2027-01-0{slip.day}")
  target = "{path}?revision={slip.label}&issued={issued}&approved={slip.is_approved()}"
  reply = match slip.act {
    :draw_sheet(area, replaces, absorbs) => {
      more = "&area={area}{listed("replaces", replaces)}{listed("absorbs", absorbs)}"
      @office.call_with_bytes("POST", target + more, file_of(slip))
    }
    :draw_sketch(amends) => {
      @office.call_with_bytes("POST", target + listed("amends", amends), file_of(slip))
    }
    :withdraw_sheet | :withdraw_sketch => {
      body = json.object().put("issued", issued).put("approved", slip.is_approved())
      @office.post("{path}/withdrawals", body.finish())
    }
  }

  if @slips().first_where(other => is_same_issue(other, slip)) is some(earlier) {
    expect reply.status() == if earlier.act == slip.act { 200 } else { 409 }
    if earlier.act == slip.act { expect reply.text_at("id") == @id_of(earlier) }
  } else {
    expect reply.status() == 201
    @filed.push(Filed { id: reply.text_at("id"), slip })
  }
}

fn is_same_issue(a: Slip, b: Slip) -> Bool {
  (a.number, a.day, a.label, a.is_approved()) == (b.number, b.day, b.label, b.is_approved())
    and (a.is_of_a_sheet(), a.is_withdrawal()) == (b.is_of_a_sheet(), b.is_withdrawal())
}

fn Job.void(edit self, at: Int) {
  expect @office.delete("/issues/{@filed[at].id}").status() == 204
  @filed[at].is_void = true
}

// The crew throws some of what it gets straight away, so that it has gaps.
fn Job.try_every_download(edit self, crew: Int, edit rng: Rng) {
  for filed in copy @filed {
    reply = @fay.post("/crews/{@crews[crew].name}/paper/{filed.id}", "")
    if @usable_by(@crews[crew]).has(filed.id) {
      expect reply.status() == 200 and reply.body == file_of(filed.slip)
      @crews[crew].held.add(filed.id)
      if rng.below(4) == 0 { @discard(crew, filed.id) }
    } else {
      expect reply.status() == 409
    }
  }
}

fn Job.discard(edit self, crew: Int, id: Str) {
  status = @fay.delete("/crews/{@crews[crew].name}/paper/{id}").status()
  expect status == if @crews[crew].held.has(id) { 204 } else { 404 }
  @crews[crew].held.retain(held => held != id)
}

fn Job.move(edit self, crew: Int, area: Area) {
  body = json.object().put("area", area.name).put("foreman", "fay")
  expect @office.put("/crews/{@crews[crew].name}", body.finish()).status() == 200
  @crews[crew].area = area
}

// ## Checks

data Drawing is Json { id: Text, status: Text = "" }
data Stack is Json { sheet: Drawing, sketches: List<Drawing> }
data Obsolete is Json { drawing: Drawing, reason: Text }
data SetReply is Json { sheets: List<Stack> }
data IssuesReply is Json { issues: List<Drawing> }
data OutdatedReply is Json { crews: List<Report> }

data Report is Json {
  crew: Text,
  outdated: Bool,
  obsolete: List<Obsolete>,
  missing_sketches: List<Stack>,
  to_download: List<Drawing> = [],
  holds: List<Drawing> = [],
}

fn ids_of(drawings: [Drawing]) -> List<Text> { drawings.map(drawing => drawing.id) }

fn stacked_ids(stacks: [Stack]) -> List<List<Text>> {
  stacks.map(stack => ids_of([stack.sheet] + stack.sketches))
}

fn set_at(by: TestClient, path: Str) -> List<List<Text>> {
  stacked_ids(json.decode<SetReply>(by.get(path).body).sheets)
}

fn Job.check_sets(self) {
  for area in Area.all { expect set_at(@office, "/areas/{area}/set") == @set_of(area) }
  for crew in @crews {
    expect set_at(@fay, "/crews/{crew.name}/set") == @set_of(crew.area)
  }
}

fn Job.check_reports(self) {
  var outdated = List<Report>()
  for crew in @crews {
    usable = @usable_by(crew)
    obsolete = @filed.filter(filed => crew.held.has(filed.id) and not usable.has(filed.id))
    reasons = obsolete.map(filed => {
      (filed.id, @status_of(filed).replace("current", "for_other_sheets"))
    })

    missing = @sheets_in_hand(crew)
      .map(ids => [ids[0]] + ids[1..].filter(id => not crew.held.has(id)))
      .filter(ids => ids.size > 1)

    report = json.decode<Report>(@fay.get("/crews/{crew.name}/paper").body)
    expect report.obsolete.map(item => (item.drawing.id, item.reason)) == reasons
    expect stacked_ids(report.missing_sketches) == missing
    expect ids_of(report.holds).sorted() == crew.held.keys().sorted()
    expect ids_of(report.to_download).sorted() == usable.difference(crew.held).keys().sorted()
    expect report.outdated == (reasons.size + missing.size > 0)
    if report.outdated {
      outdated.push(Report { ..report, to_download: [], holds: [] })
    }
  }

  expect json.decode<OutdatedReply>(@office.get("/outdated").body).crews == outdated
}

fn Job.check_statuses(self) {
  expect json.decode<IssuesReply>(@office.get("/issues").body).issues
    == @filed.map(filed => Drawing { id: filed.id, status: @status_of(filed) })
}
