// Everything that has been uploaded, and what has become of it.
import error
import json { Json }
import server/attachments
import server/http { Request, Response }
import server/verbs { Verbs }
import ./access { Office, Supervisor }
import ./code { Code }
import ./issue { Kind, label_order }
import ./state { State, Upload, database }
import ./views { IssueView }

pub fn add_routes(edit router: http.Router<Text>) {
  router.stream("GET /issues/:id/file", download)
  router.write("DELETE /issues/:id", void)
  router.with(views.whole_job, group => {
    group.read("GET /issues", list)
    group.read("GET /sheets/:number", sheet_history)
    group.read("GET /sketches/:number", sketch_history)
  })
}

type PageSize = Int where 1 <= it <= 1_000
data Wanted is http.Query { from: Text = "", limit: PageSize = 200 }

data IssueList is Json { issues: List<IssueView>, next: Text? = none }

// In upload order.
fn list(_: Supervisor, request: Request, wanted: Wanted) -> Response {
  database.read(request, state => {
    register = state.register()
    page = state.uploads.all()
      .page(wanted.from, wanted.limit, (_, upload) => views.with_status(state, register, upload))

    // The library starts again from a cursor that it can't read, and doesn't say so.
    error.check(
      wanted.from.is_empty()
        or (page.items.first() is some(first) and next_before(state, first.id) == wanted.from),
      "`from` has to be a page's `next`",
    )
    http.json_of(200, IssueList { issues: page.items, next: page.next })
  })
}

// The `next` of a page that ends just before this upload. That never changes, since uploads are
// only added, and only at the end.
fn next_before(state: State, id: Str) -> Text? {
  [previous] = state.uploads.all().before(id).reversed().limit(1).keys() else return none
  state.uploads.all().from(previous).page("", 1, (key, _) => key).next
}

fn sheet_history(_: Supervisor, request: Request, number: Code) -> Response {
  history(request, :sheet, number)
}

fn sketch_history(_: Supervisor, request: Request, number: Code) -> Response {
  history(request, :sketch, number)
}

// In issue order.
fn history(request: Request, kind: Kind, number: Code) -> Response {
  database.read(request, state => {
    var uploads = state.uploads.all_with_key(it => it.number, number).values()
    uploads.retain(upload => upload.issue.kind() == kind and upload.issue.number == number)
    if uploads.is_empty() { fail error.not_found() }
    uploads.sort_by(upload => {
      issue = upload.issue
      (issue.issued, issue.content is :withdrawal(_), label_order(issue.revision))
    })

    register = state.register()
    issues = uploads.map(upload => views.with_status(state, register, upload))
    http.json_of(200, IssueList { issues })
  })
}

// Any file, current or not. It isn't recorded against a crew, so foremen can't use this.
fn download(_: Supervisor, edit out: http.Stream, request: Request, id: Str) {
  upload = database.read(request, state => error.found(state.uploads.get(id)))
  send_file(request, upload, edit out)
}

pub fn send_file(request: Request, upload: Upload, edit out: http.Stream) {
  document = error.found(upload.document)
  issue = upload.issue
  revision = if issue.revision is some(label) { "_{label}" } else { "" }
  extension = document.media_type.cut('/').1 else panic("a media type has a slash")
  name = "{issue.number}{revision}_{issue.issued}.{extension}"
  attachments.send(
    request,
    database.upload_folder(),
    document.file,
    document.media_type,
    name,
    edit out,
  )
}

// Takes back an upload that was a mistake. Its row stays, since a crew may have downloaded it.
fn void(office: Office, request: Request, id: Str) -> Response {
  database.write(request, office, (state, _) => {
    if not state.uploads.update(id, upload => { upload.is_void = true }) { fail error.not_found() }
    http.empty(204)
  })
}
