// How issues and sets look in responses.
import json { Json }
import time { Date }
import server/http
import ./code { Code }
import ./issue { Issue, Kind }
import ./meaning
import ./register { CurrentSheet, Register, Status }
import ./state { State, Upload }

// For the routes that work out the whole building's set. On a job of some 50,000 issues, that can
// pass the usual CPU limit. Only work inside `database.read` may, so they write their JSON there
// too.
pub const whole_job = http.Options { slow: :finish }

pub data IssueView is Json {
  id: Text,
  kind: Kind,
  number: Code,
  revision: Code?,
  title: Text,
  issued: Date,
  approved: Bool,
  withdrawal: Bool? = none,
  area: Code? = none,
  replaces: List<Code>? = none,
  absorbs: List<Code>? = none,
  amends: List<Code>? = none,
  sha256: Text?,
  uploaded_at: Moment,
  status: Status? = none,
}

pub fn of_upload(upload: Upload) -> IssueView {
  issue = upload.issue
  common = IssueView {
    id: issue.id,
    kind: issue.kind(),
    number: issue.number,
    revision: issue.revision,
    title: upload.title,
    issued: issue.issued,
    approved: issue.is_approved,
    sha256: upload.document?.file.sha256,
    uploaded_at: upload.uploaded_at,
  }

  match issue.content {
    :sheet(sheet) => IssueView {
      ..common,
      area: sheet.area,
      replaces: sheet.replaces,
      absorbs: sheet.absorbs,
    }
    :sketch(sketch) => IssueView { ..common, amends: sketch.amends }
    :withdrawal(_) => IssueView { ..common, withdrawal: true }
  }
}

pub fn with_status(state: State, register: Register, upload: Upload) -> IssueView {
  IssueView { ..of_upload(upload), status: state.status(register, upload) }
}

pub fn of_issue(state: State, issue: Issue) -> IssueView { of_upload(state.upload(issue.id)) }

pub fn of_issues(state: State, issues: [Issue]) -> List<IssueView> {
  issues.map(issue => of_issue(state, issue))
}

spec fn has_id(views: [IssueView], id: Text) -> Bool {
  any view in views { view.id == id }
}

// Under a sheet, a sketch leaves out the list of all the sheets that it amends.
pub fn of_sketches(state: State, sketches: [Issue]) -> List<IssueView> {
  claim if state.is_valid() {
    every id: Text {
      has_id(result, id) == any sketch in sketches { sketch.id == id }
    }
  }

  sketches.map(sketch => IssueView { ..of_issue(state, sketch), amends: none })
}

pub data SheetView is Json { sheet: IssueView, sketches: List<IssueView> }
pub data SetView is Json { area: Code, sheets: List<SheetView> }

pub fn of_sheet(state: State, current: CurrentSheet) -> SheetView {
  SheetView {
    sheet: of_issue(state, current.sheet),
    sketches: of_sketches(state, current.sketches),
  }
}

pub fn of_set(state: State, area: Code) -> SetView {
  claim if state.is_valid() {
    every id: Text {
      (any listed in result.sheets { listed.sheet.id == id })
        == (state.uploads.row(id) is some(upload)
          and meaning.stands(state.issues(), :sheet, upload.issue)
          and meaning.is_in(upload.issue, area))
    }
  }

  claim if state.is_valid() {
    every listed in result.sheets {
      every id: Text {
        has_id(listed.sketches, id)
          == (state.uploads.row(id) is some(upload)
            and meaning.still_amends(state.issues(), upload.issue, listed.sheet.number))
      }
    }
  }

  set = state.set_of(area)
  prove if state.is_valid() {
    every issue in state.issues() {
      state.uploads.row(issue.id) is some(upload) and upload.issue == issue
    }
  }

  prove every current in set {
    every sketch in current.sketches { state.issues().has(sketch) }
  }

  sheets = set.map(current => of_sheet(state, current))
  prove if state.is_valid() {
    every at in 0..set.size { sheets[at].sheet.number == set[at].sheet.number }
  }

  SetView { area, sheets }
}
