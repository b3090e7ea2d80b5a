// The stored data, and the rules that every change to it has to follow.
part around_proofs

import time { Date }
import server/attachments
import server/saved_state { Tx }
import server/store
import ./access { Role }
import ./code { Code }
import ./holdings
import ./issue { Issue, Kind }
import ./meaning
import ./register { CurrentSheet, Register, Status, mentions, numbers_of, same_set }

pub type AreaName = Text where 1 <= it.char_count() <= 200

pub data Area { name: AreaName }

pub type Title = Text where it.char_count() <= 200

pub data Document { file: attachments.File, media_type: Text }

// An issue as the office recorded it. A withdrawal has no document. A void upload was a
// mistake, and counts as never having been issued.
pub data Upload {
  issue: Issue,
  title: Title,
  document: Document?,
  uploaded_at: Moment,
  is_void: Bool = false,
}

// An issue's place in issue order. Two uploads in one place would have to be ordered by arrival, so
// each place takes only one.
pub type Place = (Text, Code, Date, Text, Text)

pub fn place_of(issue: Issue) -> Place {
  label = if issue.content is :withdrawal(_) { "(withdrawn)" } else { label_text(issue) }
  purpose = if issue.is_approved { "construction" } else { "pricing" }
  (issue.kind().name, issue.number, issue.issued, label, purpose)
}

// Were this false one way, two revisions could both be current. Were it false the other way, a new
// revision would be refused.
pub proof fn only_ties_share_a_place(one: Issue, other: Issue) {
  claim (place_of(one) == place_of(other)) == meaning.ties(one, other)
}

fn label_text(issue: Issue) -> Text { Text(issue.revision else return "") }

pub data UploadIndexes { place: store.Index<Place>, number: store.Index<Code> }

pub UploadIndexes is store.Indexes<Text, Upload> {
  fn add_keys(edit self, _id: Text, upload: Upload) {
    claim every key: Code {
      @number.has(key) == ((old @number).has(key) or mentions(upload.issue, key))
    }

    claim every key: Place {
      @place.has(key)
        == ((old @place).has(key) or (not upload.is_void and key == place_of(upload.issue)))
    }

    spec var done = 0
    for number in numbers_of(upload.issue) {
      invariant every key: Code {
        @number.has(key) == ((old @number).has(key) or numbers_of(upload.issue)[..done].has(key))
      }

      @number.add(number)
      spec done += 1
    }

    if not upload.is_void { @place.add_unique(place_of(upload.issue)) }
  }
}

pub data Crew { area: Code, foreman_id: Text }

// A drawing that a crew has downloaded, and hasn't discarded.
pub data Download { at: Moment }

// The numbers on a delivery's cover note.
pub data Transmittal { sheets: List<Code>, sketches: List<Code> }

// A delivery is open until it's released.
pub data Delivery { listed: Transmittal, released_at: Moment? = none }

// An upload's place in a delivery. Deliveries overlap, so it may have several.
pub data Enclosure {}

pub data EnclosureIndexes { upload: store.Index<Text> }

pub EnclosureIndexes is store.Indexes<(Code, Text), Enclosure> {
  fn add_keys(edit self, key: (Code, Text), _enclosure: Enclosure) { @upload.add(key.1) }
}

// Marks an upload that has only been sent in deliveries that are still open. It doesn't count yet.
pub data Wait {}

pub type State {
  pub areas: store.Table<Code, Area> = store.Table(),
  pub uploads: store.Table<Text, Upload, store.InMemory, UploadIndexes> = store.Table(),  // by id
  pub crews: store.Table<Code, Crew> = store.Table(),
  pub downloads: store.Table<(Code, Text), Download> = store.Table(),  // by crew and upload
  pub deliveries: store.Table<Code, Delivery> = store.Table(),

  // By delivery and upload.
  pub enclosures: store.Table<(Code, Text), Enclosure, store.InMemory, EnclosureIndexes> =
    store.Table(),

  pub waiting: store.Table<Text, Wait> = store.Table(),  // by upload
}

pub State is store.Tables

pub const database = saved_state.Database<State>.new()

// All that counts as issued, which is every upload that's neither void nor waiting.
pub spec fn State.issues(self) -> [Issue] {
  claim every issue: Issue {
    result.has(issue) == any id: Text { @counts(id, issue) }
  }

  @uploads.entries()
    .filter(((id, upload)) => not upload.is_void and not @waits(id))
    .map(((_, upload)) => upload.issue)
}

pub spec fn State.counts(self, id: Text, issue: Issue) -> Bool {
  @uploads.row(id) is some(upload)
    and not upload.is_void
    and not @waits(id)
    and upload.issue == issue
}

pub spec fn State.waits(self, id: Text) -> Bool { @waiting.row(id) is not none }

pub spec fn State.encloses(self, name: Code, id: Text) -> Bool {
  @enclosures.row((name, id)) is not none
}

pub spec fn State.is_open(self, name: Code) -> Bool {
  @deliveries.row(name) is some(delivery) and delivery.released_at is none
}

// `State.rules` proves that every change keeps this true.
pub spec fn State.is_valid(self) -> Bool { @files_by_id() and @has_no_ties() }

pub spec fn State.files_by_id(self) -> Bool {
  every id: Text {
    if @uploads.row(id) is some(upload) { upload.issue.id == id }
  }
}

pub spec fn State.has_no_ties(self) -> Bool {
  every id: Text, other_id: Text {
    if @uploads.row(id) is some(one) and @uploads.row(other_id) is some(other) {
      id == other_id or one.is_void or other.is_void or not meaning.ties(one.issue, other.issue)
    }
  }
}

// An upload that's waiting is in some delivery, and every delivery that has it is open. So a
// release is whole, and no upload is stranded. `State.rules` proves this of every change too.
pub spec fn State.waits_for_open_deliveries(self) -> Bool {
  (every id: Text {
    if @waits(id) {
      any name: Code { @encloses(name, id) }
    }
  })
    and every name: Code, id: Text {
      if @encloses(name, id) {
        @uploads.row(id) is not none and (@is_open(name) or not @waits(id))
      }
    }
}

pub proof fn new_state_is_valid() {
  claim State {}.is_valid() and State {}.waits_for_open_deliveries()
}

// The set is worked out from the uploads each time that it's wanted, so it can't be stale.
pub fn State.register(self) -> Register {
  claim meaning.same_approved(result.approved, @issues())

  var issues = List<Issue>()
  for row in @uploads.all() {
    invariant every issue in issues { @issues().has(issue) }
    invariant every id: Text {
      if @uploads.row(id) is some(upload) and not upload.is_void and not @waits(id) {
        _rest.rows_left().has(id) or issues.has(upload.issue)
      }
    }

    upload = row.value()
    if not upload.is_void and not @waiting.has(row.key()) { issues.push(upload.issue) }
  }

  Register.new(issues)
}

pub fn State.status(self, register: Register, upload: Upload) -> Status {
  if upload.is_void { return :void }
  if @waiting.has(upload.issue.id) { :waiting } else { register.status(upload.issue) }
}

pub fn State.set_of(self, area: Code) -> List<CurrentSheet> {
  claim every sheet: Issue {
    (any current in result { current.sheet == sheet })
      == (meaning.stands(@issues(), :sheet, sheet) and meaning.is_in(sheet, area))
  }

  claim every current in result {
    every sketch: Issue {
      current.sketches.has(sketch) == meaning.still_amends(@issues(), sketch, current.sheet.number)
    }
  }

  register = @register()
  set = register.current_set()
  proof same_set(register.approved, @issues(), set)
  set.filter(current => current.sheet.is_in(area))
}

// For a question about one drawing, which then costs the same however large the job is. It may be
// wrong about any other drawing.
pub fn State.register_around(self, drawing: Issue) -> Register {
  claim every sheet: Issue {
    meaning.goes_with(result.approved, sheet, drawing)
      == meaning.goes_with(@issues(), sheet, drawing)
  }

  nearby = Register.new(@issues_around(drawing))
  proof nearby_issues_decide(@issues(), nearby.approved, drawing)
  nearby
}

// Starts from the drawing's number and those that it amends, and follows every split from there.
fn State.issues_around(self, drawing: Issue) -> List<Issue> {
  claim surrounds(@issues(), result, drawing)

  var waiting = [drawing.number] + drawing.amends(), seen = Set<Code>(), found = Set<Issue>()
  while waiting.pop() is some(number) {
    invariant every issue in found { @issues().has(issue) }
    invariant every issue in found { seen.has(issue.number) or waiting.has(issue.number) }
    invariant every first: Code {
      if starts_at(drawing, first) { seen.has(first) or waiting.has(first) }
    }

    invariant every done in seen {
      every issue in @issues() {
        if mentions(issue, done) { found.has(issue) }
      }
    }

    if seen.has(number) { continue }
    seen.add(number)
    filed = @filed_under(number)
    waiting.append(filed.map(issue => issue.number))
    found.extend(filed)
  }

  issues = found.keys()
  prove every issue in issues { seen.has(issue.number) }
  prove every first: Code {
    if starts_at(drawing, first) { seen.has(first) }
  }

  prove every done: Code {
    if seen.has(done) { covers(@issues(), issues, done) }
  }

  issues
}

fn State.filed_under(self, number: Code) -> List<Issue> {
  claim every issue: Issue {
    result.has(issue) == (@issues().has(issue) and mentions(issue, number))
  }

  @uploads
    .all_with_key(it => it.number, number)
    .to_list()
    .filter(((id, upload)) => not upload.is_void and not @waiting.has(id))
    .map(((_, upload)) => upload.issue)
}

// For an id that came from this State. Uploads are never removed.
pub fn State.upload(self, id: Str) -> Upload {
  @uploads.get(id) else panic("an upload is never removed")
}

// In upload order.
pub fn State.uploads_in(self, delivery: Code) -> List<Upload> {
  @enclosures.all().under(delivery).keys().map(((_, id)) => @upload(id))
}

// The same, leaving void ones aside.
pub fn State.issues_in(self, delivery: Code) -> List<Issue> {
  @uploads_in(delivery).filter(upload => not upload.is_void).map(upload => upload.issue)
}

pub spec fn State.holds(self, crew: Code, drawing: Issue) -> Bool {
  any id: Text {
    @downloads.row((crew, id)) is not none
      and @uploads.row(id) is some(upload)
      and upload.issue == drawing
  }
}

pub fn State.held_by(self, crew: Code) -> Set<Issue> {
  claim every drawing: Issue { result.has(drawing) == @holds(crew, drawing) }

  var held = Set<Issue>()
  keys = @downloads.all().under(crew).keys()
  prove every (name, id) in keys { name == crew and @downloads.row((crew, id)) is not none }

  for at, (_, id) in keys {
    invariant every key in keys[..at] {
      @uploads.row(key.1) is some(upload) and held.has(upload.issue)
    }

    held.add(@upload(id).issue)
  }

  held
}

pub State is saved_state.Stored {
  keeps_members = true
  keeps_files = true

  fn rules(before: State, after: State, edit tx: Tx) {
    // A new table won't compile until it's listed here.
    State { areas, uploads, crews, downloads, deliveries, enclosures, waiting } = after
    is_office = tx.role >= Role.office.rank

    areas_stay = areas.all_changes(before.areas, (_, _, area) => is_office and area is not none)
    tx.guard_rule("only the office names areas, and none is removed", areas_stay)

    by_office = uploads.all_changes(before.uploads, (_, _, _) => is_office)
    tx.guard_rule("only the office changes the drawings", by_office)

    uploads_stay = uploads.all_changes(before.uploads, (_, earlier, upload) => {
      first = earlier else return true
      upload is some(kept) and kept.is_void and kept == Upload { ..first, is_void: true }
    })

    kept_uploads_stay =
      tx.keeps_rule("an upload may be voided, but never altered or removed", uploads_stay)
    proved require kept_uploads_stay

    loaded_by_office = deliveries.all_changes(before.deliveries, (_, _, _) => is_office)
      and enclosures.all_changes(before.enclosures, (_, _, _) => is_office)
      and waiting.all_changes(before.waiting, (_, _, _) => is_office)
    tx.guard_rule("only the office changes deliveries", loaded_by_office)

    only_new_wait = waiting.all_changes(before.waiting, (id, earlier, _) => {
      earlier is not none or not before.uploads.has(id)
    })

    tx.guard_rule("an issue that counts never waits again", only_new_wait)

    released_stay = deliveries.all_old_rows(
      before.deliveries,
      earlier => earlier.released_at is none,
    )
      and enclosures.all_changes(before.enclosures, ((name, _), _, _) => {
        before.deliveries.get(name)?.released_at is none
      })

    tx.guard_rule("a delivery that has been released never changes", released_stay)

    by_supervisor = crews.all_changes(before.crews, (_, _, _) => tx.role >= Role.supervisor.rank)
    tx.guard_rule("a foreman can't change a crew", by_supervisor)

    by_own_foreman = downloads.all_changes(before.downloads, ((name, id), _, _) => {
      crews.get(name) is some(crew)
        and access.may_act_for(tx.user_id, tx.role, crew)
        and uploads.has(id)
    })

    tx.guard_rule("only its foreman or a supervisor records a crew's paper", by_own_foreman)

    paper_stays = crews.all_changes(before.crews, (name, _, crew) => {
      crew is not none or downloads.count_under(name) == 0
    })

    kept_paper_stays = tx.keeps_rule("a crew that holds paper isn't removed", paper_stays)
    proved require kept_paper_stays

    if not tx.skips_proof {
      proved require if before.files_by_id() { after.files_by_id() }
      proved require if before.has_no_ties() { after.has_no_ties() }
      proved require if before.files_by_id() and before.waits_for_open_deliveries() {
        after.waits_for_open_deliveries()
      }

      proved require holdings.adds_only_current_paper(before, after)
    }
  }
}
