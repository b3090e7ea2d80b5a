// How one crew's paper passes to another.
import error
import ./code { Code }
import ./issue { Issue }
import ./paper
import ./state { State }

// Each list is in upload order.
pub data Handover { handed_over: List<Issue>, left_behind: List<Issue> }

// A crew gets only drawings that are current for it, here as in a download. So any other stays with
// the giver, unless the taker holds it already.
pub fn hand_over(edit state: State, giver: Code, taker: Code) -> Handover {
  if not state.crews.has(giver) { fail error.not_found() }
  area = state.crews.get(taker)?.area
    else fail error.bad_request("there's no such crew", code: "unknown_crew")
  error.check(giver != taker, "a crew can't hand its paper to itself", code: "same_crew")

  accepted = accepted_by(state, taker, area)
  var handed_over = List<Issue>(), left_behind = List<Issue>()
  for ((_, id), download) in state.downloads.all().under(giver).to_list() {
    drawing = state.upload(id).issue
    if accepted.has(drawing) {
      if not state.downloads.has((taker, id)) { state.downloads.put((taker, id), download) }
      state.downloads.remove((giver, id))
      handed_over.push(drawing)
    } else {
      left_behind.push(drawing)
    }
  }

  Handover { handed_over, left_behind }
}

// What the crew holds, and what it could download.
fn accepted_by(state: State, crew: Code, area: Code) -> Set<Issue> {
  held = state.held_by(crew)
  paper.usable(state.register().current_set(), area, held).union(held)
}
