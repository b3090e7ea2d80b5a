// How issues and sets look in responses.
import json { Json }
import time { Date }
import ./code { Code }
import ./issue { Issue }
import ./register { CurrentSheet }
import ./state { State, Upload }

pub data IssueView is Json {
  id: Text,
  number: Code,
  revision: Code?,
  title: Text,
  issued: Date,
  approved: Bool,
  withdrawal: Bool? = none,
  area: Code? = none,
  replaces: List<Code>? = none,
  sha256: Text?,
  uploaded_at: Moment,
}

pub fn of_upload(upload: Upload) -> IssueView {
  issue = upload.issue
  common = IssueView {
    id: issue.id,
    number: issue.number,
    revision: issue.revision,
    title: upload.title,
    issued: issue.issued,
    approved: issue.is_approved,
    sha256: upload.document?.file.sha256,
    uploaded_at: upload.uploaded_at,
  }

  match issue.content {
    :sheet(sheet) => IssueView { ..common, area: sheet.area, replaces: sheet.replaces }
    :withdrawal => IssueView { ..common, withdrawal: true }
  }
}

pub fn of_issue(state: State, issue: Issue) -> IssueView { of_upload(state.upload(issue.id)) }

pub data SheetView is Json { sheet: IssueView }
pub data SetView is Json { area: Code, sheets: List<SheetView> }

pub fn of_set(state: State, area: Code, set: [CurrentSheet]) -> SetView {
  sheets = set
    .filter(current => current.sheet.is_in(area))
    .map(current => { SheetView { sheet: of_issue(state, current.sheet) } })

  SetView { area, sheets }
}
