// The reports on each crew's paper, and on which crews are outdated.
import json { Json }
import server/http { Request, Response, SignedIn }
import server/members { Members }
import server/verbs { Verbs }
import ./access { Supervisor }
import ./code { Code }
import ./issue { Issue }
import ./paper_meaning { is_obsolete, is_outdated, lacks, may_have }
import ./paper_review { Review }
import ./register { CurrentSheet, Register, Status, is_set_of }
import ./state { Crew, State, database }
import ./views { IssueView }

pub fn add_routes(edit router: http.Router<Text>) {
  router.with(views.whole_job, group => {
    group.read("GET /crews/:crew/paper", show_crew)
    group.read("GET /outdated", list_outdated)
  })
}

data ObsoleteView is Json { drawing: IssueView, reason: Text, downloaded_at: Moment }
data GapView is Json { sheet: IssueView, sketches: List<IssueView> }

data Report is Json {
  crew: Code,
  area: Code,
  foreman: Text?,
  outdated: Bool,
  obsolete: List<ObsoleteView>,
  missing_sketches: List<GapView>,
  to_download: List<IssueView>? = none,
  holds: List<IssueView>? = none,
}

fn show_crew(caller: SignedIn<Text>, request: Request, crew: Code) -> Response {
  people = database.members()
  database.read(request, state => {
    found = access.crew(state, caller, crew)
    register = state.register()
    review = review_of(state, state.current_set(register), crew, found.area)
    http.json_of(200, Report {
      ..report(state, register, people, crew, found, review),
      to_download: views.of_issues(state, review.to_download),
      holds: views.of_issues(state, state.held_by(crew).keys()),
    })
  })
}

data Reports is Json { crews: List<Report> }

fn list_outdated(_: Supervisor, request: Request) -> Response {
  people = database.members()
  database.read(request, state => {
    register = state.register()
    crews = outdated(state, state.current_set(register)).map(found => {
      report(state, register, people, found.name, found.crew, found.review)
    })

    http.json_of(200, Reports { crews })
  })
}

fn report(
  state: State,
  register: Register,
  people: Members,
  name: Code,
  crew: Crew,
  review: Review,
) -> Report {
  obsolete = review.obsolete.map(drawing => {
    upload = state.upload(drawing.id)
    taken =
      state.downloads.get((name, drawing.id)) else panic("obsolete paper is paper that's held")
    ObsoleteView {
      drawing: views.of_upload(upload),
      reason: reason(state.status(register, upload)),
      downloaded_at: taken.at,
    }
  })

  Report {
    crew: name,
    area: crew.area,
    foreman: people.get(crew.foreman_id)?.name,
    outdated: review.is_outdated(),
    obsolete,
    missing_sketches: review.missing_sketches.map(gap => {
      GapView {
        sheet: views.of_issue(state, gap.sheet),
        sketches: views.of_sketches(state, gap.sketches),
      }
    }),
  }
}

// A sketch can be obsolete for this crew, and still be current on another area's sheet.
fn reason(status: Status) -> Text {
  if status is :current { "for_other_sheets" } else { status.name }
}

// ## From the stored rows to the lists that a report is written from

spec fn is_exact(review: Review, state: State, crew: Code, area: Code) -> Bool {
  (every drawing: Issue {
    review.obsolete.has(drawing) == is_obsolete(state, crew, area, drawing)
  })
    and (every drawing: Issue {
      review.to_download.has(drawing)
        == (may_have(state, crew, area, drawing) and not state.holds(crew, drawing))
    })
    and (every sheet: Issue, sketch: Issue {
      paper_review.names(review.missing_sketches, sheet, sketch)
        == lacks(state, crew, sheet, sketch)
    })
    and review.is_outdated() == is_outdated(state, crew, area)
}

fn review_of(state: State, set: [CurrentSheet], crew: Code, area: Code) -> Review {
  proved require is_set_of(state.issues(), set)
  claim is_exact(result, state, crew, area)

  held = state.held_by(crew)
  proof paper_meaning.usable_is_may_have(state, set, crew, area, held)
  prove every sheet: Issue, sketch: Issue {
    paper_review.lacks(set, held, sheet, sketch) == lacks(state, crew, sheet, sketch)
  }

  paper_review.review(set, area, held)
}

data Outdated { name: Code, crew: Crew, review: Review }

fn outdated(state: State, set: [CurrentSheet]) -> List<Outdated> {
  proved require is_set_of(state.issues(), set)
  claim every name: Code {
    (any found in result { found.name == name })
      == (state.crews.row(name) is some(crew) and is_outdated(state, name, crew.area))
  }

  claim every found in result {
    state.crews.row(found.name) == found.crew
      and is_exact(found.review, state, found.name, found.crew.area)
  }

  all_crews = state.crews.all().to_list()
  var crews = List<Outdated>()
  for at, (name, crew) in all_crews {
    invariant every (done, row) in all_crews[..at] {
      if is_outdated(state, done, row.area) {
        any found in crews { found.name == done }
      }
    }

    found = review_of(state, set, name, crew.area)
    if found.is_outdated() { crews.push(Outdated { name, crew, review: found }) }
  }

  crews
}
