// The route by which one crew's paper passes to another.
import error
import json { Json }
import server/http { Request, Response }
import server/verbs { Verbs }
import ./access { Supervisor }
import ./code { Code }
import ./issue { Issue }
import ./paper_meaning { may_have }
import ./paper_review
import ./state { State, database }
import ./views { IssueView }

// A handover works out the whole building's set, and may take more than the second that a change
// usually gets.
const whole_crew = http.Options { cpu: 10s }

pub fn add_routes(edit router: http.Router<Text>) {
  router.with(whole_crew, group => { group.write("POST /crews/:crew/handover", post_handover) })
}

data HandoverForm is Json { to: Code }
data HandoverView is Json { handed_over: List<IssueView>, left_behind: List<IssueView>? }

fn post_handover(
  supervisor: Supervisor,
  request: Request,
  crew: Code,
  form: HandoverForm,
) -> Response {
  database.write(request, supervisor.caller, (state, _) => {
    done = hand_over(edit state, crew, form.to)
    left_behind = done.left_behind.map(id => views.of_upload(state.upload(id)))
    http.json_of(200, HandoverView {
      handed_over: done.handed_over.map(id => views.of_upload(state.upload(id))),
      left_behind: if left_behind.is_empty() { none } else { left_behind },
    })
  })
}

// Each list has the ids of uploads, in upload order.
data Handover { handed_over: List<Text>, left_behind: List<Text> }

spec fn has(state: State, crew: Code, id: Text) -> Bool {
  state.downloads.row((crew, id)) is not none
}

// The crew holds this upload already, or could download it.
spec fn may_take(state: State, name: Code, id: Text) -> Bool {
  has(state, name, id)
    or (state.crews.row(name) is some(crew)
      and state.uploads.row(id) is some(upload)
      and may_have(state, name, crew.area, upload.issue))
}

// Just these uploads have gone from the giver to the taker. Each has kept its time, unless the
// taker had one of its own.
spec fn is_move(before: State, after: State, giver: Code, taker: Code, ids: [Text]) -> Bool {
  every crew: Code, id: Text {
    (was, now) = (before.downloads.row((crew, id)), after.downloads.row((crew, id)))
    if ids.has(id) and crew == giver {
      now is none
    } else if ids.has(id) and crew == taker {
      now == (was else before.downloads.row((giver, id)))
    } else {
      now == was
    }
  }
}

// A crew gets only drawings that are current for it, here as in a download. So any other stays with
// the giver, unless the taker holds it already.
fn hand_over(edit state: State, giver: Code, taker: Code) -> Handover {
  claim succeeds
    == (giver != taker
      and (old state).crews.row(giver) is not none
      and (old state).crews.row(taker) is not none)

  claim if succeeds { is_move(old state, state, giver, taker, result.handed_over) }
  claim if succeeds {
    every id: Text {
      result.handed_over.has(id) == (has(old state, giver, id) and may_take(old state, taker, id))
        and result.left_behind.has(id) == has(state, giver, id)
    }
  }

  // No paper is lost, or comes from nowhere.
  claim every id: Text {
    (has(state, giver, id) or has(state, taker, id))
      == (has(old state, giver, id) or has(old state, taker, id))
  }

  // Nothing changes but those two crews' paper, and not even that if it's refused.
  claim identical(state, State { ..old state, downloads: state.downloads })
  claim every other: Code, id: Text {
    if other != giver and other != taker {
      state.downloads.row((other, id)) == (old state).downloads.row((other, id))
    }
  }

  claim if fails { identical(state, old state) }

  if not state.crews.has(giver) { fail error.not_found() }
  area = state.crews.get(taker)?.area
    else fail error.bad_request("there's no such crew", code: "unknown_crew")
  error.check(giver != taker, "a crew can't hand its paper to itself", code: "same_crew")

  planned = plan(state, giver, taker, area)
  move(edit state, giver, taker, planned.handed_over)
  planned
}

fn plan(state: State, giver: Code, taker: Code, area: Code) -> Handover {
  proved require state.crews.row(taker)?.area == area
  claim every id: Text {
    result.handed_over.has(id) == (has(state, giver, id) and may_take(state, taker, id))
      and result.left_behind.has(id) == (has(state, giver, id) and not may_take(state, taker, id))
  }

  usable = usable_by(state, taker, area)
  keys = state.downloads.all().under(giver).keys()
  prove every id: Text { keys.has((giver, id)) == has(state, giver, id) }
  prove every (name, _) in keys { name == giver }

  var handed_over = List<Text>(), left_behind = List<Text>()
  for at, (_, id) in keys {
    invariant every other: Text {
      handed_over.has(other) == (keys[..at].has((giver, other)) and may_take(state, taker, other))
        and left_behind.has(other)
          == (keys[..at].has((giver, other)) and not may_take(state, taker, other))
    }

    if state.downloads.has((taker, id)) or usable.has(state.upload(id).issue) {
      handed_over.push(id)
    } else {
      left_behind.push(id)
    }
  }

  Handover { handed_over, left_behind }
}

// All that the crew could download.
fn usable_by(state: State, crew: Code, area: Code) -> Set<Issue> {
  claim every drawing: Issue { result.has(drawing) == may_have(state, crew, area, drawing) }

  (set, held) = (state.current_set(state.register()), state.held_by(crew))
  proof paper_meaning.usable_is_may_have(state, set, crew, area, held)
  paper_review.usable(set, area, held)
}

fn move(edit state: State, giver: Code, taker: Code, ids: [Text]) {
  proved require giver != taker
  claim is_move(old state, state, giver, taker, ids)

  for at, id in ids {
    invariant is_move(old state, state, giver, taker, ids[..at])

    download = state.downloads.get((giver, id)) else panic("the giver holds each of them")
    if not state.downloads.has((taker, id)) { state.downloads.put((taker, id), download) }
    state.downloads.remove((giver, id))
  }
}
