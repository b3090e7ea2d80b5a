// The words in which claims speak of the stored data. None of this runs.
part of state

// All that counts as issued, which is every upload that's neither void nor waiting.
pub spec fn State.issues(self) -> [Issue] {
  claim every issue: Issue {
    result.has(issue) == any id: Text { @counts(id, issue) }
  }

  @uploads.entries()
    .filter(((id, upload)) => not upload.is_void and not @waits(id))
    .map(((_, upload)) => upload.issue)
}

pub spec fn State.counts(self, id: Text, issue: Issue) -> Bool {
  @uploads.row(id) is some(upload)
    and not upload.is_void
    and not @waits(id)
    and upload.issue == issue
}

pub spec fn State.waits(self, id: Text) -> Bool { @waiting.row(id) is not none }

pub spec fn State.encloses(self, name: Code, id: Text) -> Bool {
  @enclosures.row((name, id)) is not none
}

pub spec fn State.is_open(self, name: Code) -> Bool {
  @deliveries.row(name) is some(delivery) and delivery.released_at is none
}

pub spec fn State.holds(self, crew: Code, drawing: Issue) -> Bool {
  any id: Text {
    @downloads.row((crew, id)) is not none
      and @uploads.row(id) is some(upload)
      and upload.issue == drawing
  }
}

// `State.rules` proves that every change keeps this true.
pub spec fn State.is_valid(self) -> Bool { @files_by_id() and @has_no_ties() }

pub spec fn State.files_by_id(self) -> Bool {
  every id: Text {
    if @uploads.row(id) is some(upload) { upload.issue.id == id }
  }
}

pub spec fn State.has_no_ties(self) -> Bool {
  every id: Text, other_id: Text {
    if @uploads.row(id) is some(one) and @uploads.row(other_id) is some(other) {
      id == other_id or one.is_void or other.is_void or not meaning.ties(one.issue, other.issue)
    }
  }
}

// An upload that's waiting is in some delivery, and every delivery that has it is open. So a
// release is whole, and no upload is stranded. `State.rules` proves this of every change too.
pub spec fn State.waits_for_open_deliveries(self) -> Bool {
  (every id: Text {
    if @waits(id) {
      any name: Code { @encloses(name, id) }
    }
  })
    and every name: Code, id: Text {
      if @encloses(name, id) {
        @uploads.row(id) is not none and (@is_open(name) or not @waits(id))
      }
    }
}

pub proof fn new_state_is_valid() {
  claim State {}.is_valid() and State {}.waits_for_open_deliveries()
}
