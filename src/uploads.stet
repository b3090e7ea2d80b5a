// The routes by which the office records what has been issued.
import error
import format
import json { Json }
import time { Date }
import url
import server/attachments
import server/http { Request, Response }
import server/rules
import server/saved_state { Tx }
import server/verbs { Verbs }
import ./access { Office }
import ./code { Code, as_set }
import ./issue { Content, Issue, Kind, Sheet, Sketch }
import ./loading
import ./state { Document, State, Title, Upload, database, place_of }
import ./views { IssueView }

const max_file_bytes = 256 << 20

pub fn add_routes(edit router: http.Router<Text>) {
  with_file = http.Options { max_body: max_file_bytes, stream_body: true, time_limit: 1h }
  router.with(with_file, group => {
    group.write_stream("POST /sheets/:number", upload_sheet)
    group.write_stream("POST /sketches/:number", upload_sketch)
  })

  router.write("POST /sheets/:number/withdrawals", withdraw_sheet)
  router.write("POST /sketches/:number/withdrawals", withdraw_sketch)
}

type Numbers = List<Code> where it.size <= 200

// What a request has for `delivery`.
type DeliveryField = missing | blank | named(Code)

DeliveryField is Shown {
  fn text(self) -> Text {
    if self is :named(name) { Text(name) } else { "" }
  }
}

DeliveryField is FromText {
  misfit = Code.misfit
  fn read(text: Str) -> DeliveryField? {
    if text.is_empty() { :blank } else { :named(try Code.read(text)) }
  }
}

// A blank is refused, since taking it for no delivery would send the issue to the crews.
fn DeliveryField.checked_name(self) -> Code? {
  match self {
    :missing => none
    :blank => fail loading.unknown_delivery()
    :named(name) => name
  }
}

// What an upload's query says of any drawing. It's an input of its own and not a `format.Flat`
// field, which would be read last, and so change which bad field a 400 names.
data DrawingQuery is http.Query { issued: Date, approved: Bool, revision: Code?, title: Title = "" }

fn DrawingQuery.details(
  self,
  number: Code,
  take content: Content,
  delivery: DeliveryField,
) -> Details {
  Details {
    number,
    revision: @revision,
    title: @title,
    issued: @issued,
    is_approved: @approved,
    content,
    delivery: delivery.checked_name(),
  }
}

data SheetQuery is http.Query {
  area: Code,
  replaces: Numbers = [],
  absorbs: Numbers = [],
  delivery: DeliveryField = :missing,
}

fn SheetQuery.content(self, number: Code) -> Content {
  error.check(
    not @replaces.has(number),
    "a sheet replaces its own earlier revisions without saying so",
  )
  :sheet(Frozen.of(Sheet { area: @area, replaces: as_set(@replaces), absorbs: as_set(@absorbs) }))
}

data SketchQuery is http.Query { amends: Numbers = [], delivery: DeliveryField = :missing }

fn SketchQuery.content(self) -> Content {
  error.check(not @amends.is_empty(), "`amends` has to name a sheet")
  :sketch(Frozen.of(Sketch { amends: as_set(@amends) }))
}

fn upload_sheet(
  office: Office,
  edit out: http.Stream,
  request: Request,
  number: Code,
  drawing: DrawingQuery,
  sheet: SheetQuery,
) {
  check_query_names(request, names_in<DrawingQuery> + names_in<SheetQuery>)
  receive(office, request, drawing.details(number, sheet.content(number), sheet.delivery), edit out)
}

fn upload_sketch(
  office: Office,
  edit out: http.Stream,
  request: Request,
  number: Code,
  drawing: DrawingQuery,
  sketch: SketchQuery,
) {
  check_query_names(request, names_in<DrawingQuery> + names_in<SketchQuery>)
  receive(office, request, drawing.details(number, sketch.content(), sketch.delivery), edit out)
}

// `delivery` is none if it was sent as null, which counts as blank.
data Withdrawal is Json { issued: Date, approved: Bool, delivery: DeliveryField? = :missing }

fn withdraw_sheet(office: Office, request: Request, number: Code, form: Withdrawal) -> Response {
  withdraw(office, request, :sheet, number, form)
}

fn withdraw_sketch(office: Office, request: Request, number: Code, form: Withdrawal) -> Response {
  withdraw(office, request, :sketch, number, form)
}

fn withdraw(
  office: Office,
  request: Request,
  kind: Kind,
  number: Code,
  form: Withdrawal,
) -> Response {
  check_query_names(request, [])
  details = Details {
    number,
    issued: form.issued,
    is_approved: form.approved,
    content: :withdrawal(kind),
    delivery: (form.delivery else :blank).checked_name(),
  }

  database.write(request, office, (state, tx) => {
    details.check(state, tx.now)
    record(edit state, edit tx, details, none)
  })
}

// The names of a query's fields.
const names_in<Query: http.Query>: List<Str> = format.names_of<Query, http.InQuery>()

// The library ignores a name that it doesn't know, but a mistyped `replaces` would then leave an
// obsolete sheet in the set, and a withdrawal with a `revision` would end every revision.
fn check_query_names(request: Request, known: [Str]) {
  query = request.target().cut('?').1 else return
  for url.Param { name, .. } in url.parse_query(query) {
    error.check(
      known.has(name),
      "the query has a name that this route doesn't take",
      code: "unknown_name",
    )
  }
}

// What the office says about an issue.
data Details {
  number: Code,
  revision: Code? = none,
  title: Title = "",
  issued: Date,
  is_approved: Bool,
  content: Content,
  delivery: Code?,
}

fn Details.check(self, state: State, now: Moment) {
  // A mistyped year would outrank every real revision. The extra day allows for time zones.
  error.check(
    @issued <= time.date(now + 24h),
    "the issue date is in the future",
    code: "future_date",
  )
  if @content is :sheet(sheet) {
    error.check(state.areas.has(sheet.area), "there's no such area", code: "unknown_area")
  }

  loading.check_can_add(state, @delivery)
}

// Stores the request's body as the drawing's file.
fn receive(office: Office, request: Request, details: Details, edit out: http.Stream) {
  attachments.receive_only(
    [:pdf, :png, :jpeg],
    request,
    rules.staff(office),
    database.upload_folder(),
    max_file_bytes,
    edit out,
    database,
    (state, tx) => {
      details.check(state, tx.now)
      "office"  // All of the files share one quota.
    },
    (state, tx, file, file_type) => {
      // The delivery may have been released or cancelled while the file was arriving.
      loading.check_can_add(state, details.delivery)
      record(edit state, edit tx, details, Document { file, media_type: file_type.media_type })
    },
  )
}

// Deliveries overlap, so an issue that's already on file gets 200, and isn't recorded again.
fn record(edit state: State, edit tx: Tx, details: Details, document: Document?) -> Response {
  Details { number, revision, title, issued, is_approved, content, delivery } = details
  issue = Issue { id: tx.new_id(), number, revision, issued, is_approved, content }
  if state.uploads.find(it => it.place, place_of(issue)) is some((_, earlier)) {
    is_same = earlier.issue.content == content
      and earlier.title == title
      and earlier.document?.file.sha256 == document?.file.sha256
    if is_same {
      loading.add_repeat(edit state, earlier.issue.id, delivery)
      return http.json_of(200, receipt(state, earlier))
    }

    fail error.conflict(
      "a different upload has this number, date and revision, so void that one or change the revision",
      code: "revision_taken",
    )
  }

  upload = Upload { issue, title, document, uploaded_at: tx.now }
  loading.add_new(edit state, upload, delivery)
  http.json_of(201, receipt(state, upload))
}

// Any other status would take the whole job to work out, so it's left out.
fn receipt(state: State, upload: Upload) -> IssueView {
  view = views.of_upload(upload)
  if state.waiting.has(upload.issue.id) { IssueView { ..view, status: :waiting } } else { view }
}
