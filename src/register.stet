// Works out the current set from everything that has been issued. Nothing here depends on the order
// of the issues that it's given.
import ./code { Code }
import ./issue { Issue }

// The approved issues, filed under each number that they have or replace. Leaving the others out
// here is what keeps a pricing issue from having any effect.
pub type Register { approved: List<Issue>, by_number: Map<Code, List<Issue>> }

pub fn Register.new(issues: [Issue]) -> Register {
  approved = issues.filter(issue => issue.is_approved)
  var by_number = Map<Code, List<Issue>>()
  for issue in approved {
    for number in numbers_of(issue) { by_number.get_or_insert(number, []).push(issue) }
  }

  Register { approved, by_number }
}

// A small register that has all that decides whether `drawing` is current, and which sheets list
// it. It may be wrong about any other drawing. `filed_under` returns the issues that `numbers_of`
// files under a number.
pub fn Register.around(drawing: Issue, filed_under: fn(Code) -> List<Issue>) -> Register {
  var waiting = [drawing.number] + drawing.amends(), seen = Set<Code>(), issues = Set<Issue>()
  while waiting.pop() is some(number) {
    if seen.has(number) { continue }
    seen.add(number)
    for issue in filed_under(number) {
      waiting.push(issue.number)
      issues.add(issue)
    }
  }

  Register.new(issues.keys())
}

pub fn numbers_of(issue: Issue) -> List<Code> {
  if issue.content is :sheet(sheet) { [issue.number] + sheet.replaces } else { [issue.number] }
}

fn Register.history(self, number: Code) -> [Issue] { @by_number.get(number) else [] }

fn Register.has_ended(self, drawing: Issue) -> Bool {
  @history(drawing.number).any(other => other.ends(drawing))
}

// Once any revision has absorbed a sketch, the later ones needn't say so again.
fn Register.has_absorbed(self, number: Code, sketch: Issue) -> Bool {
  @history(number).any(revision => revision.number == number and revision.absorbs(sketch))
}

// Whether `part` takes over from the sheet `number` before that has absorbed the sketch.
fn Register.passes_on(self, number: Code, sketch: Issue, part: Issue) -> Bool {
  part.replaces(number) and not @history(number).any(revision => {
    revision.number == number and revision.absorbs(sketch) and revision.issued < part.issued
  })
}

// Whether the sheet `number` was reissued at or after its split, and before the sketch. The sketch
// then means the new sheet of that number, and not the whole that was split.
fn Register.is_reissued_between(self, number: Code, part: Issue, sketch: Issue) -> Bool {
  @history(number).any(revision => {
    revision.number == number
      and revision.content is :sheet(_)
      and part.issued <= revision.issued < sketch.issued
  })
}

// The revisions that took over this sketch from a sheet that they replaced, through any number of
// splits. Nothing says which part of a split a sketch touches, so each gets it.
fn Register.heirs(self, sketch: Issue) -> List<Issue> {
  var heirs = List<Issue>()
  for number in sketch.amends() {
    for part in @history(number) {
      if @passes_on(number, sketch, part) and not @is_reissued_between(number, part, sketch) {
        heirs.push_unique(part)
      }
    }
  }

  var next = 0
  while next < heirs.size {
    heir = heirs[next]
    for part in @history(heir.number) {
      if part.issued > heir.issued and @passes_on(heir.number, sketch, part) {
        heirs.push_unique(part)
      }
    }

    next += 1
  }

  heirs
}

// The numbers of the sheets that this sketch names or has passed to.
fn Register.reach(self, sketch: Issue) -> List<Code> {
  sketch.amends() + @heirs(sketch).map(heir => heir.number)
}

// Those of them that still need it.
fn Register.amended_by(self, sketch: Issue) -> List<Code> {
  @reach(sketch).filter(number => not @has_absorbed(number, sketch))
}

fn Register.sketches_by_sheet(self) -> Map<Code, List<Issue>> {
  var sketches = Map<Code, List<Issue>>()
  for sketch in @approved {
    if sketch.content is not :sketch(_) or @has_ended(sketch) { continue }
    for number in @amended_by(sketch) { sketches.get_or_insert(number, []).push_unique(sketch) }
  }

  sketches
}

// A sheet, with its sketches from the oldest to the newest.
pub data CurrentSheet { sheet: Issue, sketches: List<Issue> }

// The whole building's set, by sheet number.
pub fn Register.current_set(self) -> List<CurrentSheet> {
  sketches_by_sheet = @sketches_by_sheet()
  var sheets = @approved.filter(issue => issue.content is :sheet(_) and not @has_ended(issue))
  sheets.sort_by(sheet => sheet.number)
  sheets.map(sheet => {
    sketches = sketches_by_sheet.get(sheet.number) else []
    CurrentSheet { sheet, sketches: sketches.sorted_by(sketch => (sketch.issued, sketch.number)) }
  })
}

// What has become of an issue. A sketch has `no_sheet` if a sheet that it names hasn't arrived, or
// if they've all been withdrawn. A withdrawal is a `notice`.
pub type Status =
  | current
  | superseded
  | replaced
  | withdrawn
  | absorbed
  | no_sheet
  | notice
  | pricing_only
  | void

pub fn Register.status(self, issue: Issue) -> Status {
  if not issue.is_approved { return :pricing_only }
  if issue.content is :withdrawal(_) { return :notice }

  endings = @history(issue.number).filter(other => other.ends(issue))
  if endings.max_by(other => (other.issued, Int(ending(other, issue)))) is some(last) {
    return ending(last, issue)
  }

  if issue.content is :sheet(_) { :current } else { @sketch_status(issue) }
}

fn ending(other: Issue, drawing: Issue) -> Status {
  if other.content is :withdrawal(_) { return :withdrawn }
  if other.number == drawing.number { :superseded } else { :replaced }
}

// For a sketch that's neither superseded nor withdrawn.
fn Register.sketch_status(self, sketch: Issue) -> Status {
  needing = @amended_by(sketch)
  if needing.any(number => @revisions(number).any(sheet => not @has_ended(sheet))) {
    return :current
  }

  is_waiting = needing.any(number => @history(number).all(other => other.kind() is :sketch))
  is_absorbed = @reach(sketch).any(number => @has_absorbed(number, sketch))
  if is_absorbed and not is_waiting { :absorbed } else { :no_sheet }
}

fn Register.revisions(self, number: Code) -> List<Issue> {
  @history(number).filter(issue => issue.number == number and issue.content is :sheet(_))
}
