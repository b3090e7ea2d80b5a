// The routes by which a crew downloads a drawing, and discards it.
import error
import server/http { Request, Response, SignedIn }
import server/saved_state
import server/verbs { Verbs }
import ./access
import ./code { Code }
import ./history
import ./issue { Issue }
import ./meaning
import ./paper_meaning { may_have }
import ./paper_review
import ./state { Download, State, Upload, database }

// The check on a sketch that amends 200 sheets can take more than the usual 250 ms.
const widest_sketch = http.Options { cpu: 2s }

pub fn add_routes(edit router: http.Router<Text>) {
  router.with(widest_sketch, group => {
    group.write_stream("POST /crews/:crew/paper/:id", download)
  })

  router.write("DELETE /crews/:crew/paper/:id", discard)
}

// The download is saved before the file is sent, so that no paper is ever off the record.
fn download(caller: SignedIn<Text>, edit out: http.Stream, request: Request, crew: Code, id: Str) {
  claim before history.send_file(_, sent, _) {
    any saved_state.Database<State>.change<Upload>(_, _) returned saved { saved == sent }
  }

  claim before history.send_file(_, sent, _) {
    any record_download(_, _, name, _, _) returned recorded { name == crew and recorded == sent }
  }

  upload = database.change(caller, (state, tx) => {
    record_download(edit state, caller, crew, id, tx.now)
  })

  history.send_file(request, upload, edit out)
}

// The crew has thrown away every copy of this drawing.
fn discard(caller: SignedIn<Text>, request: Request, crew: Code, id: Str) -> Response {
  database.write(request, caller, (state, _) => {
    _ = access.crew(state, caller, crew)
    if not state.downloads.has((crew, id)) { fail error.not_found() }
    state.downloads.remove((crew, id))
    http.empty(204)
  })
}

// Returns the upload whose file may now be sent.
fn record_download(
  edit state: State,
  caller: SignedIn<Text>,
  name: Code,
  id: Str,
  now: Moment,
) -> Upload {
  claim succeeds
    == ((old state).crews.row(name) is some(crew)
      and access.is_allowed_for(caller, crew)
      and (old state).uploads.row(id) is some(upload)
      and may_have(old state, name, crew.area, upload.issue))

  claim if succeeds {
    state.uploads.row(id) == result and state.holds(name, result.issue)
  }

  // Nobody is handed a mistake, a sheet that's only for pricing, or one that's still waiting.
  claim if succeeds and (old state).is_valid() {
    not result.is_void and result.issue.is_approved and not state.waits(id)
  }

  area = access.crew(state, caller, name).area
  wanted = error.found(state.uploads.get(id))
  if not is_current_for(state, name, area, wanted.issue) {
    fail error.conflict("that drawing isn't in this crew's current set", code: "not_current")
  }

  state.downloads.put((name, id), Download { at: now })
  wanted
}

fn is_current_for(state: State, crew: Code, area: Code, drawing: Issue) -> Bool {
  claim result == may_have(state, crew, area, drawing)

  nearby = state.register_around(drawing)
  (set, held) = (nearby.current_set(), state.held_by(crew))
  prove paper_review.is_usable(set, area, held, drawing) == any sheet: Issue {
    meaning.goes_with(nearby.approved, sheet, drawing)
      and (meaning.is_in(sheet, area) or held.has(sheet))
  }

  paper_review.usable(set, area, held).has(drawing)
}
