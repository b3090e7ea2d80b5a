import ../clerk { Slip }
import ../samples { issue_of }

// The sheets that are listed as `drawing`, or with it.
fn listings(register: Register, drawing: Issue) -> List<Issue> {
  register.current_set()
    .filter(current => current.sheet == drawing or current.sketches.has(drawing))
    .map(current => current.sheet)
}

test "the register around a drawing lists it as the whole one does" (
  slips: List<(Slip, Bool)>,
  waiting: List<u8>,
) {
  var state = State {}
  for at, (slip, is_void) in slips {
    issue = Issue { ..issue_of(slip), id: "{at}" }
    upload = Upload { issue, title: "", document: none, uploaded_at: Moment.epoch(), is_void }
    if not state.uploads.has_conflict(issue.id, upload) { state.uploads.insert(issue.id, upload) }
  }

  for at in waiting { state.waiting.put("{at % 8}", Wait {}) }

  for upload in state.uploads.all().values() {
    drawing = upload.issue
    expect listings(state.register_around(drawing), drawing) == listings(state.register(), drawing)
  }
}
