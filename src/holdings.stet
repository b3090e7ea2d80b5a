// What each crew should do about its paper. The claims here go all the way from the stored rows.
import error
import server/http { SignedIn }
import ./access
import ./code { Code }
import ./issue { Issue }
import ./meaning
import ./paper { Review }
import ./register { CurrentSheet, is_set_of }
import ./state { Crew, Download, State, Upload }

// The drawing is a current sheet that's in the crew's area or in its hands, or a sketch of one.
pub spec fn may_have(state: State, crew: Code, area: Code, drawing: Issue) -> Bool {
  any sheet: Issue {
    meaning.goes_with(state.issues(), sheet, drawing)
      and (meaning.is_in(sheet, area) or state.holds(crew, sheet))
  }
}

pub spec fn is_obsolete(state: State, crew: Code, area: Code, drawing: Issue) -> Bool {
  state.holds(crew, drawing) and not may_have(state, crew, area, drawing)
}

pub spec fn lacks(state: State, crew: Code, sheet: Issue, sketch: Issue) -> Bool {
  state.holds(crew, sheet)
    and not state.holds(crew, sketch)
    and meaning.goes_with(state.issues(), sheet, sketch)
}

pub spec fn is_outdated(state: State, crew: Code, area: Code) -> Bool {
  (any drawing: Issue { is_obsolete(state, crew, area, drawing) })
    or any sheet: Issue, sketch: Issue { lacks(state, crew, sheet, sketch) }
}

// `State.rules` proves this of every change.
pub spec fn adds_only_current_paper(before: State, after: State) -> Bool {
  every name: Code, id: Text {
    if after.downloads.row((name, id)) is not none and before.downloads.row((name, id)) is none {
      before.crews.row(name) is some(crew)
        and before.uploads.row(id) is some(upload)
        and may_have(before, name, crew.area, upload.issue)
    }
  }
}

pub proof fn usable_is_may_have(
  state: State,
  set: [CurrentSheet],
  crew: Code,
  area: Code,
  held: Set<Issue>,
) {
  require is_set_of(state.issues(), set)
  require every drawing: Issue { held.has(drawing) == state.holds(crew, drawing) }
  claim every drawing: Issue {
    paper.is_usable(set, area, held, drawing) == may_have(state, crew, area, drawing)
  }
}

pub spec fn is_exact(review: Review, state: State, crew: Code, area: Code) -> Bool {
  (every drawing: Issue {
    review.obsolete.has(drawing) == is_obsolete(state, crew, area, drawing)
  })
    and (every drawing: Issue {
      review.to_download.has(drawing)
        == (may_have(state, crew, area, drawing) and not state.holds(crew, drawing))
    })
    and (every sheet: Issue, sketch: Issue {
      paper.names(review.missing_sketches, sheet, sketch) == lacks(state, crew, sheet, sketch)
    })
    and review.is_outdated() == is_outdated(state, crew, area)
}

pub fn review(state: State, set: [CurrentSheet], crew: Code, area: Code) -> Review {
  proved require is_set_of(state.issues(), set)
  claim is_exact(result, state, crew, area)

  held = state.held_by(crew)
  proof usable_is_may_have(state, set, crew, area, held)
  prove every sheet: Issue, sketch: Issue {
    paper.lacks(set, held, sheet, sketch) == lacks(state, crew, sheet, sketch)
  }

  paper.review(set, area, held)
}

pub data Outdated { name: Code, crew: Crew, review: Review }

pub fn outdated(state: State, set: [CurrentSheet]) -> List<Outdated> {
  proved require is_set_of(state.issues(), set)
  claim every name: Code {
    (any found in result { found.name == name })
      == (state.crews.row(name) is some(crew) and is_outdated(state, name, crew.area))
  }

  claim every found in result {
    state.crews.row(found.name) == found.crew
      and is_exact(found.review, state, found.name, found.crew.area)
  }

  all_crews = state.crews.all().to_list()
  var crews = List<Outdated>()
  for at, (name, crew) in all_crews {
    invariant every (done, row) in all_crews[..at] {
      if is_outdated(state, done, row.area) {
        any found in crews { found.name == done }
      }
    }

    found = review(state, set, name, crew.area)
    if found.is_outdated() { crews.push(Outdated { name, crew, review: found }) }
  }

  crews
}

fn is_current_for(state: State, crew: Code, area: Code, drawing: Issue) -> Bool {
  claim result == may_have(state, crew, area, drawing)

  nearby = state.register_around(drawing)
  (set, held) = (nearby.current_set(), state.held_by(crew))
  prove paper.is_usable(set, area, held, drawing) == any sheet: Issue {
    meaning.goes_with(nearby.approved, sheet, drawing)
      and (meaning.is_in(sheet, area) or held.has(sheet))
  }

  paper.usable(set, area, held).has(drawing)
}

// Returns the upload whose file may now be sent.
pub fn record_download(
  edit state: State,
  caller: SignedIn<Text>,
  name: Code,
  id: Str,
  now: Moment,
) -> Upload {
  claim succeeds
    == ((old state).crews.row(name) is some(crew)
      and access.is_allowed_for(caller, crew)
      and (old state).uploads.row(id) is some(upload)
      and may_have(old state, name, crew.area, upload.issue))

  claim if succeeds {
    state.uploads.row(id) == result and state.holds(name, result.issue)
  }

  // Nobody is handed a mistake, a sheet that's only for pricing, or one that's still waiting.
  claim if succeeds and (old state).is_valid() {
    not result.is_void and result.issue.is_approved and not state.waits(id)
  }

  area = access.crew(state, caller, name).area
  wanted = error.found(state.uploads.get(id))
  if not is_current_for(state, name, area, wanted.issue) {
    fail error.conflict("that drawing isn't in this crew's current set", code: "not_current")
  }

  state.downloads.put((name, id), Download { at: now })
  wanted
}
