// Works out the current set from everything that has been issued. Nothing here depends on the order
// of the issues that it's given.
import ./code { Code }
import ./issue { Issue }

// The approved issues, filed under each number that they have or replace. Leaving the others out
// here is what keeps a pricing issue from having any effect.
pub type Register { approved: List<Issue>, by_number: Map<Code, List<Issue>> }

pub fn Register.new(issues: [Issue]) -> Register {
  approved = issues.filter(issue => issue.is_approved)
  var by_number = Map<Code, List<Issue>>()
  for issue in approved {
    for number in numbers_of(issue) { by_number.get_or_insert(number, []).push(issue) }
  }

  Register { approved, by_number }
}

fn numbers_of(issue: Issue) -> List<Code> {
  if issue.content is :sheet(sheet) { [issue.number] + sheet.replaces } else { [issue.number] }
}

fn Register.history(self, number: Code) -> [Issue] { @by_number.get(number) else [] }

fn Register.has_ended(self, drawing: Issue) -> Bool {
  @history(drawing.number).any(other => other.ends(drawing))
}

pub data CurrentSheet { sheet: Issue }

// The whole building's set, by sheet number.
pub fn Register.current_set(self) -> List<CurrentSheet> {
  var sheets = @approved.filter(issue => issue.content is :sheet(_) and not @has_ended(issue))
  sheets.sort_by(sheet => sheet.number)
  sheets.map(sheet => CurrentSheet { sheet })
}
