// The paper that each crew holds: downloading it, discarding it, handing it over, and reporting
// what's outdated.
import error
import json { Json }
import server/http { Request, Response, SignedIn }
import server/members { Members }
import server/saved_state
import server/verbs { Verbs }
import ./access { Supervisor }
import ./code { Code }
import ./handover
import ./history
import ./holdings
import ./paper { Review }
import ./register { Register, Status }
import ./state { Crew, State, Upload, database }
import ./views { IssueView }

// The check on a sketch that amends 200 sheets can take more than the usual 250 ms.
const widest_sketch = http.Options { cpu: 2s }

// A handover works out the whole building's set, and may take more than the second that a change
// usually gets.
const whole_crew = http.Options { cpu: 10s }

pub fn add_routes(edit router: http.Router<Text>) {
  router.with(widest_sketch, group => {
    group.write_stream("POST /crews/:crew/paper/:id", download)
  })

  router.write("DELETE /crews/:crew/paper/:id", discard)
  router.with(whole_crew, group => { group.write("POST /crews/:crew/handover", hand_over) })
  router.with(views.whole_job, group => {
    group.read("GET /crews/:crew/paper", show_crew)
    group.read("GET /outdated", list_outdated)
  })
}

// The download is saved before the file is sent, so that no paper is ever off the record.
fn download(caller: SignedIn<Text>, edit out: http.Stream, request: Request, crew: Code, id: Str) {
  claim before history.send_file(_, sent, _) {
    any saved_state.Database<State>.change<Upload>(_, _) returned saved { saved == sent }
  }

  claim before history.send_file(_, sent, _) {
    any holdings.record_download(_, _, name, _, _) returned recorded {
      name == crew and recorded == sent
    }
  }

  upload = database.change(caller, (state, tx) => {
    holdings.record_download(edit state, caller, crew, id, tx.now)
  })

  history.send_file(request, upload, edit out)
}

// The crew has thrown away every copy of this drawing.
fn discard(caller: SignedIn<Text>, request: Request, crew: Code, id: Str) -> Response {
  database.write(request, caller, (state, _) => {
    _ = access.crew(state, caller, crew)
    if not state.downloads.has((crew, id)) { fail error.not_found() }
    state.downloads.remove((crew, id))
    http.empty(204)
  })
}

data HandoverForm is Json { to: Code }
data HandoverView is Json { handed_over: List<IssueView>, left_behind: List<IssueView>? }

fn hand_over(supervisor: Supervisor, request: Request, crew: Code, form: HandoverForm) -> Response {
  database.write(request, supervisor.caller, (state, _) => {
    done = handover.hand_over(edit state, crew, form.to)
    left_behind = done.left_behind.map(id => views.of_upload(state.upload(id)))
    http.json_of(200, HandoverView {
      handed_over: done.handed_over.map(id => views.of_upload(state.upload(id))),
      left_behind: if left_behind.is_empty() { none } else { left_behind },
    })
  })
}

data ObsoleteView is Json { drawing: IssueView, reason: Text, downloaded_at: Moment }
data GapView is Json { sheet: IssueView, sketches: List<IssueView> }

data Report is Json {
  crew: Code,
  area: Code,
  foreman: Text?,
  outdated: Bool,
  obsolete: List<ObsoleteView>,
  missing_sketches: List<GapView>,
  to_download: List<IssueView>? = none,
  holds: List<IssueView>? = none,
}

fn show_crew(caller: SignedIn<Text>, request: Request, crew: Code) -> Response {
  people = database.members()
  database.read(request, state => {
    found = access.crew(state, caller, crew)
    register = state.register()
    review = holdings.review(state, state.current_set(register), crew, found.area)
    http.json_of(200, Report {
      ..report(state, register, people, crew, found, review),
      to_download: views.of_issues(state, review.to_download),
      holds: views.of_issues(state, state.held_by(crew).keys()),
    })
  })
}

data Reports is Json { crews: List<Report> }

fn list_outdated(_: Supervisor, request: Request) -> Response {
  people = database.members()
  database.read(request, state => {
    register = state.register()
    crews = holdings.outdated(state, state.current_set(register)).map(found => {
      report(state, register, people, found.name, found.crew, found.review)
    })

    http.json_of(200, Reports { crews })
  })
}

fn report(
  state: State,
  register: Register,
  people: Members,
  name: Code,
  crew: Crew,
  review: Review,
) -> Report {
  obsolete = review.obsolete.map(drawing => {
    upload = state.upload(drawing.id)
    taken =
      state.downloads.get((name, drawing.id)) else panic("obsolete paper is paper that's held")
    ObsoleteView {
      drawing: views.of_upload(upload),
      reason: reason(state.status(register, upload)),
      downloaded_at: taken.at,
    }
  })

  Report {
    crew: name,
    area: crew.area,
    foreman: people.get(crew.foreman_id)?.name,
    outdated: review.is_outdated(),
    obsolete,
    missing_sketches: review.missing_sketches.map(gap => {
      GapView {
        sheet: views.of_issue(state, gap.sheet),
        sketches: views.of_sketches(state, gap.sketches),
      }
    }),
  }
}

// A sketch can be obsolete for this crew, and still be current on another area's sheet.
fn reason(status: Status) -> Text {
  if status is :current { "for_other_sheets" } else { status.name }
}
