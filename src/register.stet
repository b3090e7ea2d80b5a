// Works out the current set from everything that has been issued. Nothing here depends on the order
// of the issues that it's given.
part register_proofs

import time { Date }
import ./code { Code }
import ./issue { Issue, Kind }
import ./meaning

// The approved issues, filed under each number that they have or replace. Leaving the others out
// here is what keeps a pricing issue from having any effect.
pub type Register { pub readonly approved: List<Issue>, by_number: Map<Code, List<Issue>> }
  claim every issue in @approved { issue.is_approved }
  claim files(@by_number, @approved)

pub fn Register.new(issues: [Issue]) -> Register {
  claim every issue: Issue {
    result.approved.has(issue) == (issues.has(issue) and issue.is_approved)
  }

  approved = issues.filter(issue => issue.is_approved)
  var by_number = Map<Code, List<Issue>>()
  for at, issue in approved {
    invariant files(by_number, approved[..at])

    file_under(edit by_number, numbers_of(issue), issue)
  }

  Register { approved, by_number }
}

fn file_under(edit by_number: Map<Code, List<Issue>>, numbers: [Code], issue: Issue) {
  claim every number: Code, other: Issue {
    filed(by_number, number, other)
      == (filed(old by_number, number, other) or (other == issue and numbers.has(number)))
  }

  for at, next in numbers {
    invariant every number: Code, other: Issue {
      filed(by_number, number, other)
        == (filed(old by_number, number, other) or (other == issue and numbers[..at].has(number)))
    }

    by_number.get_or_insert(next, []).push(issue)
  }
}

pub fn numbers_of(issue: Issue) -> List<Code> {
  claim every number: Code { result.has(number) == mentions(issue, number) }

  if issue.content is :sheet(sheet) { [issue.number] + sheet.replaces } else { [issue.number] }
}

fn Register.history(self, number: Code) -> [Issue] {
  claim every issue: Issue {
    result.has(issue) == (@approved.has(issue) and mentions(issue, number))
  }

  @by_number.get(number) else []
}

// Whether any revision of this sheet or sketch has been approved, even one that has since ended.
pub fn Register.has_drawing(self, kind: Kind, number: Code) -> Bool {
  @history(number).any(issue => {
    issue.number == number and issue.kind() == kind and issue.content is not :withdrawal(_)
  })
}

fn Register.has_ended(self, drawing: Issue) -> Bool {
  claim if drawing.content is not :withdrawal(_) {
    result == any other in @approved { meaning.puts_an_end_to(other, drawing.kind(), drawing) }
  }

  @history(drawing.number).any(other => other.ends(drawing))
}

// Once any revision has absorbed a sketch, the later ones needn't say so again.
fn Register.has_absorbed(self, number: Code, sketch: Issue) -> Bool {
  claim result == meaning.has_absorbed(@approved, number, sketch)

  @history(number).any(revision => revision.number == number and revision.absorbs(sketch))
}

// The same for a sketch that `heir` inherited, which no earlier revision can have absorbed.
fn Register.has_absorbed_since(self, heir: Issue, sketch: Issue) -> Bool {
  claim result == meaning.has_absorbed_since(@approved, heir, sketch)

  @history(heir.number).any(revision => revision.absorbs_since(heir, sketch))
}

fn Register.is_reissued(self, number: Code, from: Date, until: Date) -> Bool {
  claim result == meaning.is_reissued(@approved, number, from, until)

  @history(number).any(revision => {
    revision.number == number and revision.content is :sheet(_) and from <= revision.issued < until
  })
}

// The revisions that take over from the sheet `number`. One that only repeats what an earlier
// revision said takes over nothing, so it doesn't bring back a sketch that has been absorbed.
fn Register.successors(self, number: Code) -> List<Issue> {
  claim every part: Issue {
    result.has(part) == (@approved.has(part) and meaning.succeeds_to(@approved, number, part))
  }

  @history(number).filter(part => part.replaces(number) and not @is_repeat(number, part))
}

fn Register.is_repeat(self, number: Code, part: Issue) -> Bool {
  claim result == meaning.is_repeat(@approved, number, part)

  @history(part.number).any(earlier => {
    earlier.number == part.number
      and earlier.replaces(number)
      and part.comes_after(earlier)
      and not @is_reissued(number, earlier.issued, part.issued)
  })
}

// Whether the sheet `number`, which the sketch names, hands it to its successor `part`. If that
// number was reissued before the sketch, the sketch means the new sheet.
fn Register.passes_on(self, number: Code, sketch: Issue, part: Issue) -> Bool {
  claim if meaning.succeeds_to(@approved, number, part) {
    result == meaning.passes_on(@approved, number, sketch, part)
  }

  not @is_reissued(number, part.issued, sketch.issued) and not @history(number).any(revision => {
    revision.number == number and revision.absorbs(sketch) and revision.issued < part.issued
  })
}

// The revisions that took over this sketch from a sheet that they replaced, through any number of
// splits. Nothing says which part of a split a sketch touches, so each gets it.
fn Register.heirs(self, sketch: Issue) -> List<Issue> {
  claim every part: Issue {
    result.has(part) == (@approved.has(part) and meaning.inherits(@approved, sketch, part))
  }

  var heirs = List<Issue>(), next = 0
  add_new(edit heirs, @first_heirs(sketch))
  while next < heirs.size {
    invariant every part in heirs {
      @approved.has(part) and meaning.inherits(@approved, sketch, part)
    }

    // The search starts from every first heir, and has followed each heir before `next`.
    invariant has_first_heirs(@approved, sketch, heirs)

    // So when it ends, no chain of splits leads out of the list.
    invariant every at in 0..next { has_next_heirs(@approved, sketch, heirs[at], heirs) }

    add_new(edit heirs, @next_heirs(sketch, heirs[next]))
    next += 1
  }

  prove every part in @approved {
    if meaning.inherits(@approved, sketch, part) { heirs.has(part) }
  } by {
    no_heir_is_missed(@approved, sketch, heirs, part)
  }

  heirs
}

fn Register.first_heirs(self, sketch: Issue) -> List<Issue> {
  claim every part: Issue {
    result.has(part) == (@approved.has(part) and meaning.inherits_directly(@approved, sketch, part))
  }

  sketch.amends().flat_map(number => {
    @successors(number).filter(part => @passes_on(number, sketch, part))
  })
}

fn Register.next_heirs(self, sketch: Issue, heir: Issue) -> List<Issue> {
  claim every part: Issue {
    result.has(part) == (@approved.has(part) and meaning.follows(@approved, sketch, heir, part))
  }

  @successors(heir.number).filter(part => @follows(sketch, heir, part))
}

// Whether `heir` still has the sketch to hand to its successor `part`.
fn Register.follows(self, sketch: Issue, heir: Issue, part: Issue) -> Bool {
  claim if meaning.succeeds_to(@approved, heir.number, part) {
    result == meaning.follows(@approved, sketch, heir, part)
  }

  part.issued > heir.issued and not @history(heir.number).any(revision => {
    revision.absorbs_since(heir, sketch) and revision.issued < part.issued
  })
}

fn add_new(edit issues: List<Issue>, more: [Issue]) {
  claim (old issues).is_prefix_of(issues)
  claim every issue: Issue {
    issues.has(issue) == ((old issues).has(issue) or more.has(issue))
  }

  for next in more { issues.push_unique(next) }
}

// The numbers of the sheets that this sketch names or has passed to, and that still need it.
fn Register.amended_by(self, sketch: Issue) -> List<Code> {
  claim every number: Code {
    result.has(number) == meaning.needs(@approved, number, sketch)
  }

  named = sketch.amends().filter(number => not @has_absorbed(number, sketch))
  named + @pending_heirs(sketch).map(heir => heir.number)
}

fn Register.pending_heirs(self, sketch: Issue) -> List<Issue> {
  claim every heir: Issue {
    result.has(heir)
      == (@approved.has(heir)
        and meaning.inherits(@approved, sketch, heir)
        and not meaning.has_absorbed_since(@approved, heir, sketch))
  }

  @heirs(sketch).filter(heir => not @has_absorbed_since(heir, sketch))
}

fn Register.sketches_by_sheet(self) -> Map<Code, List<Issue>> {
  claim every number: Code, sketch: Issue {
    filed(result, number, sketch) == meaning.still_amends(@approved, sketch, number)
  }

  var sketches = Map<Code, List<Issue>>()
  for at, sketch in @approved {
    invariant every number: Code, other: Issue {
      filed(sketches, number, other)
        == (@approved[..at].has(other) and meaning.still_amends(@approved, other, number))
    }

    if sketch.content is not :sketch(_) or @has_ended(sketch) { continue }
    file_under(edit sketches, Set.of(@amended_by(sketch)).keys(), sketch)
  }

  sketches
}

// A sheet, with its sketches from the oldest to the newest.
pub data CurrentSheet { sheet: Issue, sketches: List<Issue> }

// `set` has just the sheets that stand, each with just the sketches that still amend it.
pub spec fn is_set_of(issues: [Issue], set: [CurrentSheet]) -> Bool {
  (every sheet: Issue {
    (any current in set { current.sheet == sheet }) == meaning.stands(issues, :sheet, sheet)
  })
    and every current in set {
      every sketch: Issue {
        current.sketches.has(sketch) == meaning.still_amends(issues, sketch, current.sheet.number)
      }
    }
}

// The whole building's set, by sheet number.
pub fn Register.current_set(self) -> List<CurrentSheet> {
  claim is_set_of(@approved, result)

  sketches_by_sheet = @sketches_by_sheet()
  var sheets = @approved.filter(issue => issue.content is :sheet(_) and not @has_ended(issue))
  sheets.sort_by(sheet => sheet.number)
  prove every sheet: Issue {
    sheets.has(sheet) == meaning.stands(@approved, :sheet, sheet)
  }

  sheets.map(sheet => with_sketches(sheet, sketches_by_sheet))
}

fn with_sketches(sheet: Issue, sketches_by_sheet: Map<Code, List<Issue>>) -> CurrentSheet {
  claim result.sheet == sheet
  claim every sketch: Issue {
    result.sketches.has(sketch) == filed(sketches_by_sheet, sheet.number, sketch)
  }

  sketches = sketches_by_sheet.get(sheet.number) else []
  CurrentSheet { sheet, sketches: sketches.sorted_by(sketch => (sketch.issued, sketch.number)) }
}

// What has become of an issue. A sketch has `no_sheet` if a sheet that it names hasn't arrived, or
// if they've all been withdrawn. A withdrawal is a `notice`.
pub type Status =
  | current
  | superseded
  | replaced
  | withdrawn
  | absorbed
  | no_sheet
  | notice
  | pricing_only
  | waiting
  | void

pub fn Register.status(self, issue: Issue) -> Status {
  if not issue.is_approved { return :pricing_only }
  if issue.content is :withdrawal(_) { return :notice }

  endings = @history(issue.number).filter(other => other.ends(issue))
  if endings.max_by(other => (other.issued, ending(other, issue).precedence)) is some(last) {
    return ending(last, issue).status
  }

  if issue.content is :sheet(_) { :current } else { @sketch_status(issue) }
}

// How one issue ends another. Of several on one day, the highest precedence gives the status.
table Ending  | precedence: Int | status: Status {
  revision    | 0               | :superseded
  replacement | 1               | :replaced
  withdrawal  | 2               | :withdrawn
}

fn ending(other: Issue, drawing: Issue) -> Ending {
  if other.content is :withdrawal(_) { return :withdrawal }
  if other.number == drawing.number { :revision } else { :replacement }
}

// For a sketch that's neither superseded nor withdrawn.
fn Register.sketch_status(self, sketch: Issue) -> Status {
  needing = @amended_by(sketch)
  if needing.any(number => @revisions(number).any(sheet => not @has_ended(sheet))) {
    return :current
  }

  lacks_a_sheet = needing.any(number => @history(number).all(other => other.kind() is :sketch))
  reached = sketch.amends() + @heirs(sketch).map(heir => heir.number)
  is_absorbed = reached.any(number => @has_absorbed(number, sketch))
  if is_absorbed and not lacks_a_sheet { :absorbed } else { :no_sheet }
}

fn Register.revisions(self, number: Code) -> List<Issue> {
  @history(number).filter(issue => issue.number == number and issue.content is :sheet(_))
}
