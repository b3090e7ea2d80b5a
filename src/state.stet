// The types that are saved. The parts in state/ read them, and guard every change to them.
part state/around, state/around_proofs, state/lookups, state/rules, state/terms

import time { Date }
import server/attachments
import server/saved_state { Tx }
import server/store
import ./access { Role }
import ./code { Code }
import ./issue { Issue, Kind }
import ./meaning
import ./paper_meaning
import ./register { CurrentSheet, Register, Status, is_set_of, mentions, numbers_of, same_set }

pub type AreaName = Text where 1 <= it.char_count() <= 200

pub data Area { name: AreaName }

pub type Title = Text where it.char_count() <= 200

pub data Document { file: attachments.File, media_type: Text }

// An issue as the office recorded it. A withdrawal has no document. A void upload was a
// mistake, and counts as never having been issued.
pub data Upload {
  issue: Issue,
  title: Title,
  document: Document?,
  uploaded_at: Moment,
  is_void: Bool = false,
}

// An issue's place in issue order. Two uploads in one place would have to be ordered by arrival, so
// each place takes only one.
pub type Place = (Text, Code, Date, Text, Text)

pub fn place_of(issue: Issue) -> Place {
  label = if issue.content is :withdrawal(_) { "(withdrawn)" } else { label_text(issue) }
  purpose = if issue.is_approved { "construction" } else { "pricing" }
  (issue.kind().name, issue.number, issue.issued, label, purpose)
}

// Were this false one way, two revisions could both be current. Were it false the other way, a new
// revision would be refused.
pub proof fn only_ties_share_a_place(one: Issue, other: Issue) {
  claim (place_of(one) == place_of(other)) == meaning.ties(one, other)
}

fn label_text(issue: Issue) -> Text { Text(issue.revision else return "") }

pub data UploadIndexes { place: store.Index<Place>, number: store.Index<Code> }

pub UploadIndexes is store.Indexes<Text, Upload> {
  fn add_keys(edit self, _id: Text, upload: Upload) {
    claim every key: Code {
      @number.has(key) == ((old @number).has(key) or mentions(upload.issue, key))
    }

    claim every key: Place {
      @place.has(key)
        == ((old @place).has(key) or (not upload.is_void and key == place_of(upload.issue)))
    }

    spec var done = 0
    for number in numbers_of(upload.issue) {
      invariant every key: Code {
        @number.has(key) == ((old @number).has(key) or numbers_of(upload.issue)[..done].has(key))
      }

      @number.add(number)
      spec done += 1
    }

    if not upload.is_void { @place.add_unique(place_of(upload.issue)) }
  }
}

pub data Crew { area: Code, foreman_id: Text }

// A drawing that a crew has downloaded, and hasn't discarded.
pub data Download { at: Moment }

// The numbers on a delivery's cover note.
pub data Transmittal { sheets: List<Code>, sketches: List<Code> }

// A delivery is open until it's released.
pub data Delivery { listed: Transmittal, released_at: Moment? = none }

// An upload's place in a delivery. Deliveries overlap, so it may have several.
pub data Enclosure {}

pub data EnclosureIndexes { upload: store.Index<Text> }

pub EnclosureIndexes is store.Indexes<(Code, Text), Enclosure> {
  fn add_keys(edit self, key: (Code, Text), _enclosure: Enclosure) { @upload.add(key.1) }
}

// Marks an upload that has only been sent in deliveries that are still open. It doesn't count yet.
pub data Wait {}

pub type State {
  pub areas: store.Table<Code, Area> = store.Table(),
  pub uploads: store.Table<Text, Upload, store.InMemory, UploadIndexes> = store.Table(),  // by id
  pub crews: store.Table<Code, Crew> = store.Table(),
  pub downloads: store.Table<(Code, Text), Download> = store.Table(),  // by crew and upload
  pub deliveries: store.Table<Code, Delivery> = store.Table(),

  // By delivery and upload.
  pub enclosures: store.Table<(Code, Text), Enclosure, store.InMemory, EnclosureIndexes> =
    store.Table(),

  pub waiting: store.Table<Text, Wait> = store.Table(),  // by upload
}

pub State is store.Tables

pub const database = saved_state.Database<State>.new()
