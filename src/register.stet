// Works out the current set from everything that has been issued. Nothing here depends on the order
// of the issues that it's given.
import ./code { Code }
import ./issue { Issue, Sketch }

// The approved issues, filed under each number that they have or replace. Leaving the others out
// here is what keeps a pricing issue from having any effect.
pub type Register { approved: List<Issue>, by_number: Map<Code, List<Issue>> }

pub fn Register.new(issues: [Issue]) -> Register {
  approved = issues.filter(issue => issue.is_approved)
  var by_number = Map<Code, List<Issue>>()
  for issue in approved {
    for number in numbers_of(issue) { by_number.get_or_insert(number, []).push(issue) }
  }

  Register { approved, by_number }
}

fn numbers_of(issue: Issue) -> List<Code> {
  if issue.content is :sheet(sheet) { [issue.number] + sheet.replaces } else { [issue.number] }
}

fn Register.history(self, number: Code) -> [Issue] { @by_number.get(number) else [] }

fn Register.has_ended(self, drawing: Issue) -> Bool {
  @history(drawing.number).any(other => other.ends(drawing))
}

// Once any revision has absorbed a sketch, the later ones needn't say so again.
fn Register.has_absorbed(self, number: Code, sketch: Issue) -> Bool {
  @history(number).any(revision => revision.number == number and revision.absorbs(sketch))
}

// The numbers of the sheets that still need this sketch.
fn Register.amended_by(self, sketch: Issue) -> List<Code> {
  :sketch(Sketch { amends }) = sketch.content else return []
  amends.filter(number => not @has_absorbed(number, sketch))
}

fn Register.sketches_by_sheet(self) -> Map<Code, List<Issue>> {
  var sketches = Map<Code, List<Issue>>()
  for sketch in @approved {
    if sketch.content is not :sketch(_) or @has_ended(sketch) { continue }
    for number in @amended_by(sketch) { sketches.get_or_insert(number, []).push_unique(sketch) }
  }

  sketches
}

// A sheet, with its sketches from the oldest to the newest.
pub data CurrentSheet { sheet: Issue, sketches: List<Issue> }

// The whole building's set, by sheet number.
pub fn Register.current_set(self) -> List<CurrentSheet> {
  sketches_by_sheet = @sketches_by_sheet()
  var sheets = @approved.filter(issue => issue.content is :sheet(_) and not @has_ended(issue))
  sheets.sort_by(sheet => sheet.number)
  sheets.map(sheet => {
    sketches = sketches_by_sheet.get(sheet.number) else []
    CurrentSheet { sheet, sketches: sketches.sorted_by(sketch => (sketch.issued, sketch.number)) }
  })
}
