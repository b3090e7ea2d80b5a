// Plays a drawn job through the routes, with voids, two areas and two crews. After each step, it
// compares every set, report, status and delivery with the clerk's.
import json { Json }
import random { Rng }
import server/scenarios { Reply, TestClient, kill, start }
import ./clerk { Act, Area, Label, Listing, Number, Slip }

data Filed { id: Text, slip: Slip, is_void: Bool = false, is_direct: Bool = false }
data Crew { name: Text, area: Area, held: Set<Text> = Set() }
data Lists is Json { sheets: List<Text>, sketches: List<Text> }
data GivenLists is Json { sheets: List<Text>?, sketches: List<Text>? }
data Delivery { listed: Lists, ids: Set<Text> = Set(), is_released: Bool = false }

// Fay is the foreman of both crews. A job uses only two labels, so that its issues often repeat.
type Job {
  office: TestClient,
  fay: TestClient,
  labels: List<Label>,
  filed: List<Filed> = [],
  crews: List<Crew>,
  deliveries: Map<Text, Delivery> = Map(),
}

fn start_job(office: TestClient, fay: TestClient, edit rng: Rng) -> Job {
  for area in Area.all {
    expect office.put("/areas/{area}", `{"name":"A level"}`).status() == 200
  }

  crews: List<Crew> = [
    Crew { name: "BLUE", area: :upstairs },
    Crew { name: "RED", area: :upstairs },
  ]
  labels = rng.sample(List.filled_by(clerk.labels.size, at => Label(at)), 2)
  var job = Job { office, fay, labels, crews }
  for at, area in Area.all { job.move(at, area) }
  job
}

pub fn play(office: TestClient, fay: TestClient, seed: u64) {
  var rng = random.new(seed), job = start_job(office, fay, edit rng)
  for _ in 0..36 {
    crew = rng.below(2)
    match rng.below(24) {
      0..=10 => job.send(job.draw_slip(edit rng))
      11..=14 => job.try_every_download(crew, edit rng)
      15 | 16 => if not job.filed.is_empty() { job.void(rng.below(job.filed.size)) }
      17 => if rng.choice(job.filed) is some(filed) { job.discard(crew, filed.id) }
      18 => job.move(crew, Area.all[rng.below(2)])
      19..=22 => job.hand_over(crew, 1 - crew)
      else => {
        kill()
        start([])
      }
    }

    job.check()
  }
}

// Most issues come in overlapping deliveries, which are all released in the end.
pub fn play_with_deliveries(office: TestClient, fay: TestClient, seed: u64) {
  var rng = random.new(seed), job = start_job(office, fay, edit rng)
  for _ in 0..6 { job.send(job.draw_slip(edit rng)) }
  for crew in 0..2 { job.try_every_download(crew, edit rng) }
  for _ in 0..33 {
    name = job.draw_name(edit rng)
    if not job.deliveries.has(name) and rng.below(5) > 0 {
      job.open_or_correct(name, draw_lists(edit rng))
    }

    repeat = job.filed[rng.below(job.filed.size)].slip
    match rng.below(22) {
      0..=7 => job.send(job.draw_slip(edit rng), name)
      8..=10 => job.send(repeat, name)
      11 => job.send(repeat)
      12 | 13 => job.try_every_download(rng.below(2), edit rng)
      14 => job.void(rng.below(job.filed.size))
      15 => job.open_or_correct(name, draw_lists(edit rng))
      16 => job.cancel(name)
      17 => job.hand_over(0, 1)
      18 => job.hand_over(1, 0)
      else => job.release(name)
    }

    job.check()
  }

  for name in job.deliveries.keys() {
    job.open_or_correct(name, GivenLists { sheets: some([]), sketches: some([]) })
    job.release(name)
  }

  for edit filed in job.filed { filed.is_direct = true }
  job.check()
}

// It's usually one of two that haven't been released.
fn Job.draw_name(self, edit rng: Rng) -> Text {
  names = List.filled_by(40, at => "D{at}")
  unreleased = names.filter(name => @deliveries.get(name)?.is_released != true)
  if rng.below(8) == 0 { names[rng.below(3)] } else { unreleased[rng.below(2)] }
}

fn draw_lists(edit rng: Rng) -> GivenLists {
  GivenLists { sheets: draw_list(edit rng), sketches: draw_list(edit rng) }
}

fn draw_list(edit rng: Rng) -> List<Text>? {
  if rng.below(3) == 0 { return none }
  draw_numbers(edit rng, rng.below(2)).map(number => "{number}")
}

fn draw_numbers(edit rng: Rng, count: Size) -> List<Number> {
  numbers: List<Number> = [1, 2, 3]
  rng.sample(numbers, count).sorted()
}

fn Job.draw_slip(self, edit rng: Rng) -> Slip {
  number = rng.between(1, 3)
  act: Act = match rng.below(12) {
    0..=6 => :draw_sheet(
      Area.all[rng.below(2)],
      draw_numbers(edit rng, rng.below(2)).filter(other => other != number),
      draw_numbers(edit rng, rng.below(2)),
    )
    7..=9 => :draw_sketch(draw_numbers(edit rng, rng.between(1, 2)))
    10 => :withdraw_sheet
    else => :withdraw_sketch
  }

  // A withdrawal has no label.
  label: Label = if act is :withdraw_sheet | :withdraw_sketch { 0 } else { @labels[rng.below(2)] }
  Slip { number, day: rng.between(1, 5), label, purpose: rng.below(5), act }
}

// ## What the clerk expects

fn Job.is_waiting(self, filed: Filed) -> Bool {
  not filed.is_direct
    and not @deliveries.any((_, delivery) => delivery.is_released and delivery.ids.has(filed.id))
}

fn Job.slips(self) -> List<Slip> {
  @filed.filter(filed => not filed.is_void and not @is_waiting(filed)).map(filed => filed.slip)
}

fn Job.id_of(self, slip: Slip) -> Text {
  @filed.first_where(filed => not filed.is_void and filed.slip == slip)?.id
    else panic("the clerk only lists what's on file")
}

fn Job.ids_in(self, listing: Listing) -> List<Text> {
  ([listing.sheet] + listing.sketches).map(slip => @id_of(slip))
}

fn is_in(listing: Listing, area: Area) -> Bool {
  listing.sheet.act is :draw_sheet(own, _, _) and own == area
}

// Each sheet's id, followed by its sketches'.
fn Job.set_of(self, area: Area) -> List<List<Text>> {
  clerk.set_of(@slips()).filter(listing => is_in(listing, area)).map(listing => @ids_in(listing))
}

fn Job.sheets_in_hand(self, crew: Crew) -> List<List<Text>> {
  clerk.set_of(@slips()).map(listing => @ids_in(listing)).filter(ids => crew.held.has(ids[0]))
}

fn Job.usable_by(self, crew: Crew) -> Set<Text> {
  Set.of((@set_of(crew.area) + @sheets_in_hand(crew)).flat_map(ids => ids))
}

fn Job.status_of(self, filed: Filed) -> Text {
  if filed.is_void { return "void" }
  if @is_waiting(filed) { "waiting" } else { clerk.status_of(@slips(), filed.slip) }
}

fn Job.filed_in(self, delivery: Delivery) -> List<Filed> {
  @filed.filter(filed => delivery.ids.has(filed.id))
}

fn Job.missing_from(self, delivery: Delivery) -> Lists {
  var missing = copy delivery.listed
  for filed in @filed_in(delivery).filter(filed => not filed.is_void) {
    edit numbers = if filed.slip.is_of_a_sheet() { missing.sheets } else { missing.sketches }
    numbers.retain(number => number != "{filed.slip.number}")
  }

  missing
}

fn Job.once_released(self, name: Str) -> Job {
  var job = copy self
  if edit job.deliveries.get(name) is some(delivery) { delivery.is_released = true }
  job
}

// The ids of a sheet and its sketches, or an empty list if it isn't in any set.
fn Job.stack_of(self, number: Number) -> List<Text> {
  clerk.set_of(@slips())
    .filter(listing => listing.sheet.number == number)
    .flat_map(listing => @ids_in(listing))
}

fn Job.troubles_of(self, crew: Crew) -> Set<Text> {
  gaps = @sheets_in_hand(crew).flat_map(ids => {
    ids.filter(id => not crew.held.has(id)).map(id => "{ids[0]} lacks {id}")
  })

  crew.held.difference(@usable_by(crew)).union(Set.of(gaps))
}

// For a job in which the delivery has been released.
fn Job.warnings_about(self, filed: Filed, lists: Lists) -> List<Warning> {
  (id, slip, number) = (filed.id, filed.slip, "{filed.slip.number}")
  var found = List<Warning>()
  if not (if slip.is_of_a_sheet() { lists.sheets } else { lists.sketches }).has(number) {
    found.push(Warning { code: "not_listed", id, number })
  }

  for other in 1..=3 {
    drawn =
      @slips().filter(it => it.number == other and it.is_approved() and not it.is_withdrawal())
    no_sheet = not drawn.any(it => it.is_of_a_sheet())
    no_sketch = drawn.all(it => it.is_of_a_sheet())
    is_unknown = match slip.act {
      :draw_sheet(_, replaces, absorbs) => {
        (no_sheet and replaces.has(other)) or (no_sketch and absorbs.has(other))
      }
      :draw_sketch(amends) => no_sheet and amends.has(other)
      :withdraw_sheet => no_sheet and slip.number == other
      :withdraw_sketch => no_sketch and slip.number == other
    }

    if slip.is_approved() and is_unknown {
      found.push(Warning { code: "unknown_number", id, number: "{other}" })
    }
  }

  if @status_of(filed) is not "current" | "notice" | "pricing_only" {
    found.push(Warning { code: "not_current", id, number })
  }

  if @slips().any(other => other.day != slip.day and is_same_drawing(other, slip)) {
    found.push(Warning { code: "redated", id, number })
  }

  found
}

fn is_same_drawing(a: Slip, b: Slip) -> Bool {
  [a, b].all(slip => slip.is_approved() and not slip.is_withdrawal())
    and (a.is_of_a_sheet(), a.number, a.label) == (b.is_of_a_sheet(), b.number, b.label)
    and (a.revision() != "" or file_of(a) == file_of(b))
}

// ## Steps

// A drawing with no label has the same file on day 4 or 5 as on day 1 or 2.
fn file_of(slip: Slip) -> Text {
  day = if slip.revision() == "" { slip.day % 3 } else { slip.day }
  "%PDF-1.7 {slip.name()} of day {day}"
}

fn listed(name: Str, numbers: [Number]) -> Text { numbers.map(n => "&{name}={n}").join("") }

data Withdrawal is Json { issued: Text, approved: Bool, delivery: Text? }

fn Job.send(edit self, slip: Slip, delivery: Str? = none) {
  kind = if slip.is_of_a_sheet() { "sheets" } else { "sketches" }
  (path, issued) = ("/{kind}/{slip.number}", "2027-01-0{slip.day}")
  named = delivery.map(name => "&delivery={name}") else ""
  target = "{path}?revision={slip.revision()}&issued={issued}&approved={slip.is_approved()}{named}"
  reply = match slip.act {
    :draw_sheet(area, replaces, absorbs) => {
      more = "&area={area}{listed("replaces", replaces)}{listed("absorbs", absorbs)}"
      @office.call_with_bytes("POST", target + more, file_of(slip))
    }
    :draw_sketch(amends) => {
      @office.call_with_bytes("POST", target + listed("amends", amends), file_of(slip))
    }
    :withdraw_sheet | :withdraw_sketch => {
      body = Withdrawal { issued, approved: slip.is_approved(), delivery }
      @office.post("{path}/withdrawals", json.encode(body))
    }
  }

  if delivery is some(name) and @refuses(reply, name, if_unknown: 400) { return }
  if @filed.first_where(other => not other.is_void and is_same_issue(other.slip, slip))
      is some(earlier) {
    expect reply.status() == if earlier.slip.act == slip.act { 200 } else { 409 }
    if earlier.slip.act != slip.act { return }
    expect reply.text_at("id") == earlier.id
  } else {
    expect reply.status() == 201
    @filed.push(Filed { id: reply.text_at("id"), slip })
  }

  id = reply.text_at("id")
  if delivery is some(name) {
    if edit @deliveries.get(name) is some(joined) { joined.ids.add(id) }
  } else {
    for edit filed in @filed {
      if filed.id == id { filed.is_direct = true }
    }
  }
}

// Whether the delivery isn't open, in which case the reply has to say so.
fn Job.refuses(self, reply: Reply, name: Str, if_unknown: Int = 404) -> Bool {
  delivery = @deliveries.get(name) else {
    expect reply.status() == if_unknown
    return true
  }

  if delivery.is_released {
    expect reply.status() == 409 and reply.text_at("error") == "released"
  }

  delivery.is_released
}

fn Job.open_or_correct(edit self, name: Str, given: GivenLists) {
  reply = @office.put("/deliveries/{name}", json.encode(given))
  if @deliveries.has(name) and @refuses(reply, name) { return }
  expect reply.status() == if @deliveries.has(name) { 200 } else { 201 }
  edit delivery =
    @deliveries.get_or_insert(name, Delivery { listed: Lists { sheets: [], sketches: [] } })
  if given.sheets is some(sheets) { delivery.listed.sheets = sheets }
  if given.sketches is some(sketches) { delivery.listed.sketches = sketches }
  expect json.decode<Lists>(reply.body) == delivery.listed
}

fn Job.release(edit self, name: Str) {
  reply = @office.post("/deliveries/{name}/release", "")
  if @refuses(reply, name) { return }
  missing = @missing_from(@deliveries.get(name) else panic("it's open"))
  if missing == (Lists { sheets: [], sketches: [] }) {
    expect reply.status() == 200
    self = @once_released(name)
  } else {
    expect reply.status() == 409 and reply.text_at("error") == "incomplete"
  }
}

fn Job.cancel(edit self, name: Str) {
  reply = @office.delete("/deliveries/{name}")
  if @refuses(reply, name) { return }
  expect reply.status() == 204
  @deliveries.retain((other, _) => other != name)
  for edit filed in @filed {
    if not filed.is_direct and not @deliveries.any((_, other) => other.ids.has(filed.id)) {
      filed.is_void = true
    }
  }
}

fn is_same_issue(a: Slip, b: Slip) -> Bool {
  (a.number, a.day, a.label, a.is_approved()) == (b.number, b.day, b.label, b.is_approved())
    and (a.is_of_a_sheet(), a.is_withdrawal()) == (b.is_of_a_sheet(), b.is_withdrawal())
}

fn Job.void(edit self, at: Int) {
  expect @office.delete("/issues/{@filed[at].id}").status() == 204
  @filed[at].is_void = true
}

// The crew throws some of what it gets straight away, so that it has gaps.
fn Job.try_every_download(edit self, crew: Int, edit rng: Rng) {
  for filed in copy @filed {
    reply = @fay.post("/crews/{@crews[crew].name}/paper/{filed.id}", "")
    if @usable_by(@crews[crew]).has(filed.id) {
      expect reply.status() == 200 and reply.body == file_of(filed.slip)
      @crews[crew].held.add(filed.id)
      if rng.below(4) == 0 { @discard(crew, filed.id) }
    } else {
      expect reply.status() == 409
    }
  }
}

fn Job.discard(edit self, crew: Int, id: Str) {
  status = @fay.delete("/crews/{@crews[crew].name}/paper/{id}").status()
  expect status == if @crews[crew].held.has(id) { 204 } else { 404 }
  @crews[crew].held.retain(held => held != id)
}

fn Job.hand_over(edit self, giver: Int, taker: Int) {
  body = json.object().put("to", @crews[taker].name)
  reply = @office.post("/crews/{@crews[giver].name}/handover", body.finish())
  box = @filed.map(filed => filed.id).filter(id => @crews[giver].held.has(id))
  passed = box.filter(id => @crews[taker].held.has(id) or @usable_by(@crews[taker]).has(id))
  left = box.filter(id => not passed.has(id))
  expect reply.status() == 200
  done = json.decode<HandoverReply>(reply.body)
  expect ids_of(done.handed_over) == passed and ids_of(done.left_behind) == left
  @crews[taker].held.extend(passed)
  @crews[giver].held = Set.of(left)
}

fn Job.move(edit self, crew: Int, area: Area) {
  body = json.object().put("area", area.name).put("foreman", "fay")
  expect @office.put("/crews/{@crews[crew].name}", body.finish()).status() == 200
  @crews[crew].area = area
}

// ## Checks

data Drawing is Json { id: Text, status: Text = "" }
data Stack is Json { sheet: Drawing, sketches: List<Drawing> }
data Obsolete is Json { drawing: Drawing, reason: Text }
data SetReply is Json { sheets: List<Stack> }
data IssuesReply is Json { issues: List<Drawing> }
data OutdatedReply is Json { crews: List<Report> }
data HandoverReply is Json { handed_over: List<Drawing>, left_behind: List<Drawing> = [] }

data Report is Json {
  crew: Text,
  outdated: Bool,
  obsolete: List<Obsolete>,
  missing_sketches: List<Stack>,
  to_download: List<Drawing> = [],
  holds: List<Drawing> = [],
}

data Change is Json { number: Text, before: Stack?, after: Stack? }
data Warning is Json { code: Text, id: Text, number: Text }

data DeliveryReply is Json {
  released_at: Text?,
  sheets: List<Text>,
  sketches: List<Text>,
  issues: List<Drawing>,
  missing: Lists?,
  changes: List<Change>?,
  crews: List<Text>?,
  warnings: List<Warning>?,
}

fn ids_of(drawings: [Drawing]) -> List<Text> { drawings.map(drawing => drawing.id) }

fn stacked_ids(stacks: [Stack]) -> List<List<Text>> {
  stacks.map(stack => ids_of([stack.sheet] + stack.sketches))
}

fn set_at(by: TestClient, path: Str) -> List<List<Text>> {
  stacked_ids(json.decode<SetReply>(by.get(path).body).sheets)
}

fn Job.check(self) {
  @check_sets()
  @check_reports()
  @check_statuses()
  expect @office.get("/deliveries").int_at("deliveries.size") == @deliveries.size
  for name, delivery in @deliveries { @check_delivery(name, delivery) }
}

fn Job.check_sets(self) {
  for area in Area.all { expect set_at(@office, "/areas/{area}/set") == @set_of(area) }
  for crew in @crews {
    expect set_at(@fay, "/crews/{crew.name}/set") == @set_of(crew.area)
  }
}

fn Job.check_reports(self) {
  var outdated = List<Report>()
  for crew in @crews {
    usable = @usable_by(crew)
    obsolete = @filed.filter(filed => crew.held.has(filed.id) and not usable.has(filed.id))
    reasons = obsolete.map(filed => {
      (filed.id, @status_of(filed).replace("current", "for_other_sheets"))
    })

    missing = @sheets_in_hand(crew)
      .map(ids => [ids[0]] + ids[1..].filter(id => not crew.held.has(id)))
      .filter(ids => ids.size > 1)

    report = json.decode<Report>(@fay.get("/crews/{crew.name}/paper").body)
    expect report.obsolete.map(item => (item.drawing.id, item.reason)) == reasons
    expect stacked_ids(report.missing_sketches) == missing
    expect ids_of(report.holds).sorted() == crew.held.keys().sorted()
    expect ids_of(report.to_download).sorted() == usable.difference(crew.held).keys().sorted()
    expect report.outdated == (reasons.size + missing.size > 0)
    if report.outdated {
      outdated.push(Report { ..report, to_download: [], holds: [] })
    }
  }

  expect json.decode<OutdatedReply>(@office.get("/outdated").body).crews == outdated
}

fn Job.check_statuses(self) {
  expect json.decode<IssuesReply>(@office.get("/issues").body).issues
    == @filed.map(filed => Drawing { id: filed.id, status: @status_of(filed) })
}

fn side_ids(side: Stack?) -> List<Text> {
  stack = side else return []
  ids_of([stack.sheet] + stack.sketches)
}

fn Job.check_delivery(self, name: Str, delivery: Delivery) {
  reply = json.decode<DeliveryReply>(@office.get("/deliveries/{name}").body)
  issues = @filed_in(delivery)
  expect (reply.released_at is not none) == delivery.is_released
  expect (reply.sheets, reply.sketches) == (delivery.listed.sheets, delivery.listed.sketches)
  expect reply.issues == issues.map(filed => Drawing { id: filed.id, status: @status_of(filed) })
  if delivery.is_released {
    expect (reply.missing, reply.changes, reply.crews, reply.warnings) is (none, none, none, none)
    return
  }

  expect reply.missing == @missing_from(delivery)
  after = @once_released(name)
  numbers: List<Number> = [1, 2, 3]
  changes = reply.changes else panic("an open delivery has `changes`")
  expect changes.map(change => (change.number, side_ids(change.before), side_ids(change.after)))
    == numbers
      .filter(number => @stack_of(number) != after.stack_of(number))
      .map(number => ("{number}", @stack_of(number), after.stack_of(number)))

  expect reply.crews
    == @crews
      .filter(crew => not @troubles_of(crew).has_all(after.troubles_of(crew)))
      .map(crew => crew.name)

  expect reply.warnings == issues
    .filter(filed => not filed.is_void)
    .flat_map(filed => after.warnings_about(filed, delivery.listed))
}
