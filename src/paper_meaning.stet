// What it means for a crew to be allowed a drawing, to lack a sketch or to be outdated, in terms of
// the stored rows. None of this runs. Downloads, reports and handovers are proved against it.
import ./code { Code }
import ./issue { Issue }
import ./meaning
import ./paper_review
import ./register { CurrentSheet, is_set_of }
import ./state { State }

// The drawing is a current sheet that's in the crew's area or in its hands, or a sketch of one.
pub spec fn may_have(state: State, crew: Code, area: Code, drawing: Issue) -> Bool {
  any sheet: Issue {
    meaning.goes_with(state.issues(), sheet, drawing)
      and (meaning.is_in(sheet, area) or state.holds(crew, sheet))
  }
}

pub spec fn is_obsolete(state: State, crew: Code, area: Code, drawing: Issue) -> Bool {
  state.holds(crew, drawing) and not may_have(state, crew, area, drawing)
}

pub spec fn lacks(state: State, crew: Code, sheet: Issue, sketch: Issue) -> Bool {
  state.holds(crew, sheet)
    and not state.holds(crew, sketch)
    and meaning.goes_with(state.issues(), sheet, sketch)
}

pub spec fn is_outdated(state: State, crew: Code, area: Code) -> Bool {
  (any drawing: Issue { is_obsolete(state, crew, area, drawing) })
    or any sheet: Issue, sketch: Issue { lacks(state, crew, sheet, sketch) }
}

// `State.rules` proves this of every change.
pub spec fn adds_only_current_paper(before: State, after: State) -> Bool {
  every name: Code, id: Text {
    if after.downloads.row((name, id)) is not none and before.downloads.row((name, id)) is none {
      before.crews.row(name) is some(crew)
        and before.uploads.row(id) is some(upload)
        and may_have(before, name, crew.area, upload.issue)
    }
  }
}

pub proof fn usable_is_may_have(
  state: State,
  set: [CurrentSheet],
  crew: Code,
  area: Code,
  held: Set<Issue>,
) {
  require is_set_of(state.issues(), set)
  require every drawing: Issue { held.has(drawing) == state.holds(crew, drawing) }
  claim every drawing: Issue {
    paper_review.is_usable(set, area, held, drawing) == may_have(state, crew, area, drawing)
  }
}
