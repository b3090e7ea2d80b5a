// What a preview has to say, and why the difference between two sets is enough to work it out.
part of preview

// There's a change for just those sheets whose current revision or sketches differ.
spec fn are_changes(changes: [Change], before: [Issue], after: [Issue]) -> Bool {
  (every number: Code {
    (any change in changes { change.number == number }) == any sheet: Issue, drawing: Issue {
      sheet.number == number
        and meaning.goes_with(before, sheet, drawing) != meaning.goes_with(after, sheet, drawing)
    }
  })
    and every change in changes {
      is_side(change.before, before, change.number) and is_side(change.after, after, change.number)
    }
}

spec fn is_side(side: CurrentSheet?, issues: [Issue], number: Code) -> Bool {
  current = side else return not any sheet: Issue {
    sheet.number == number and meaning.stands(issues, :sheet, sheet)
  }

  current.sheet.number == number
    and meaning.stands(issues, :sheet, current.sheet)
    and every sketch: Issue {
      current.sketches.has(sketch) == meaning.still_amends(issues, sketch, number)
    }
}

spec fn are_crews(names: [Code], before: State, after: State) -> Bool {
  every name: Code {
    names.has(name)
      == (before.crews.row(name) is some(crew)
        and (gains_obsolete(before, after, name, crew.area) or gains_gap(before, after, name)))
  }
}

spec fn gains_obsolete(before: State, after: State, crew: Code, area: Code) -> Bool {
  any drawing: Issue {
    paper_meaning.is_obsolete(after, crew, area, drawing)
      and not paper_meaning.is_obsolete(before, crew, area, drawing)
  }
}

spec fn gains_gap(before: State, after: State, crew: Code) -> Bool {
  any sheet: Issue, sketch: Issue {
    paper_meaning.lacks(after, crew, sheet, sketch)
      and not paper_meaning.lacks(before, crew, sheet, sketch)
  }
}

// ## What a Shift's methods work out

spec fn lists(set: [CurrentSheet], entry: Entry) -> Bool {
  any current in set {
    current.sheet == entry.sheet
      and (current.sheet == entry.drawing or current.sketches.has(entry.drawing))
  }
}

spec fn Shift.is_between(self, before: [CurrentSheet], after: [CurrentSheet]) -> Bool {
  every entry: Entry {
    @lost.has(entry) == (lists(before, entry) and not lists(after, entry))
      and @gained.has(entry) == (lists(after, entry) and not lists(before, entry))
      and @remaining.has(entry)
        == (lists(after, entry) and any other in @lost { other.drawing == entry.drawing })
  }
}

spec fn is_found(side: CurrentSheet?, set: [CurrentSheet], number: Code) -> Bool {
  found = side else return not any current in set { current.sheet.number == number }
  set.has(found) and found.sheet.number == number
}

spec fn Shift.has_changes(
  self,
  changes: [Change],
  before: [CurrentSheet],
  after: [CurrentSheet],
) -> Bool {
  (every number: Code {
    (any change in changes { change.number == number }) == any entry: Entry {
      entry.sheet.number == number and (@lost.has(entry) or @gained.has(entry))
    }
  })
    and every change in changes {
      is_found(change.before, before, change.number)
        and is_found(change.after, after, change.number)
    }
}

spec fn serves(entries: Set<Entry>, state: State, crew: Code, area: Code, drawing: Issue) -> Bool {
  any entry in entries {
    entry.drawing == drawing
      and (meaning.is_in(entry.sheet, area) or state.holds(crew, entry.sheet))
  }
}

spec fn Shift.opens_a_gap(self, state: State, crew: Code) -> Bool {
  any entry in @gained {
    state.holds(crew, entry.sheet) and not state.holds(crew, entry.drawing)
  }
}

spec fn Shift.ends_a_use(self, state: State, crew: Code, area: Code) -> Bool {
  any drawing: Issue {
    state.holds(crew, drawing)
      and serves(@lost, state, crew, area, drawing)
      and not serves(@remaining, state, crew, area, drawing)
  }
}

spec fn Shift.has_crews(self, names: [Code], state: State) -> Bool {
  every name: Code {
    names.has(name)
      == (state.crews.row(name) is some(crew)
        and (@opens_a_gap(state, name) or @ends_a_use(state, name, crew.area)))
  }
}

// ## From there to the stored rows

proof fn entries_go_with(issues: [Issue], set: [CurrentSheet]) {
  require is_set_of(issues, set)
  claim every entry: Entry {
    lists(set, entry) == meaning.goes_with(issues, entry.sheet, entry.drawing)
  }

  claim every sheet: Issue, drawing: Issue {
    lists(set, Entry { sheet, drawing }) == meaning.goes_with(issues, sheet, drawing)
  }
}

proof fn changes_are_real(
  changes: [Change],
  shift: Shift,
  before: [CurrentSheet],
  after: [CurrentSheet],
  earlier: [Issue],
  later: [Issue],
) {
  require is_set_of(earlier, before), is_set_of(later, after)
  require shift.is_between(before, after), shift.has_changes(changes, before, after)
  claim are_changes(changes, earlier, later)

  entries_go_with(earlier, before)
}

proof fn crews_are_real(
  names: [Code],
  shift: Shift,
  before: [CurrentSheet],
  after: [CurrentSheet],
  state: State,
  real: State,
) {
  require is_set_of(state.issues(), before), is_set_of(real.issues(), after)
  require identical(real.uploads, state.uploads), identical(real.downloads, state.downloads)
  require shift.is_between(before, after), shift.has_crews(names, state)
  claim are_crews(names, state, real)

  entries_go_with(state.issues(), before)
  entries_go_with(real.issues(), after)
  prove every crew: Code, drawing: Issue { real.holds(crew, drawing) == state.holds(crew, drawing) }
  prove every crew: Code {
    shift.opens_a_gap(state, crew) == gains_gap(state, real, crew)
  }

  prove every crew: Code, area: Code, drawing: Issue {
    (serves(shift.lost, state, crew, area, drawing)
        and not serves(shift.remaining, state, crew, area, drawing))
      == (paper_meaning.may_have(state, crew, area, drawing)
        and not paper_meaning.may_have(real, crew, area, drawing))
  } by {
    use_ends(shift, before, after, state, real, crew, area, drawing)
  }

  prove every crew: Code, area: Code {
    shift.ends_a_use(state, crew, area) == gains_obsolete(state, real, crew, area)
  }
}

// A drawing that a crew may no longer have is in a lost entry, so `remaining` has all of its
// others.
proof fn use_ends(
  shift: Shift,
  before: [CurrentSheet],
  after: [CurrentSheet],
  state: State,
  real: State,
  crew: Code,
  area: Code,
  drawing: Issue,
) {
  require is_set_of(state.issues(), before), is_set_of(real.issues(), after)
  require shift.is_between(before, after)
  require every sheet: Issue { real.holds(crew, sheet) == state.holds(crew, sheet) }

  spec was_lost = serves(shift.lost, state, crew, area, drawing)
  spec remains = serves(shift.remaining, state, crew, area, drawing)
  spec had = paper_meaning.may_have(state, crew, area, drawing)
  spec has = paper_meaning.may_have(real, crew, area, drawing)
  claim (was_lost and not remains) == (had and not has)

  entries_go_with(state.issues(), before)
  entries_go_with(real.issues(), after)
  prove if was_lost { had }
  prove if remains { has }
  prove if was_lost and has { remains }
  prove if had and not has { was_lost }
}
