// The routes by which the office loads a delivery, sees what it will do, and releases it whole.
import error
import json { Json }
import server/http { Request, Response }
import server/verbs { Verbs }
import ./access { Office, Supervisor }
import ./code { Code, as_set }
import ./loading
import ./preview { Change }
import ./state { Delivery, State, Transmittal, database }
import ./views { IssueView, SheetView }
import ./warnings { Warning }

// The longest transmittal takes 172 KB, before any white space.
const max_transmittal_bytes = 1 << 20

// A check works out the whole building twice, and can give 400 warnings for one sheet.
const two_jobs = http.Options { ..views.whole_job, memory: 2 << 30 }

// These can't be done in batches, and may take more than the second that a change usually gets.
const whole_delivery = http.Options { cpu: 10s }

pub fn add_routes(edit router: http.Router<Text>) {
  router.read("GET /deliveries", list)
  router.with(two_jobs, group => { group.read("GET /deliveries/:name", show) })
  router.with(http.Options { max_body: max_transmittal_bytes }, group => {
    group.write("PUT /deliveries/:name", save)
  })

  router.with(whole_delivery, group => {
    group.write("POST /deliveries/:name/release", release)
    group.write("DELETE /deliveries/:name", cancel)
  })
}

data Summary { name: Code, released_at: Moment? }
Summary is Json { writes_null = true }

data Summaries is Json { deliveries: List<Summary> }

fn list(_: Supervisor, request: Request) -> Summaries {
  database.read(request, state => {
    deliveries = state.deliveries.all().map(row => {
      Summary { name: row.key(), released_at: row.value().released_at }
    })

    Summaries { deliveries }
  })
}

data ChangeView { number: Code, before: SheetView?, after: SheetView? }
ChangeView is Json { writes_null = true }

fn of_change(state: State, change: Change) -> ChangeView {
  ChangeView {
    number: change.number,
    before: change.before.map(current => views.of_sheet(state, current)),
    after: change.after.map(current => views.of_sheet(state, current)),
  }
}

// `released_at` is always written, as null while the delivery is open. Only an open one has the
// fields after `issues`.
data DeliveryView is Json {
  name: Code,
  released_at: Moment??,
  sheets: List<Code>,
  sketches: List<Code>,
  issues: List<IssueView>? = none,
  missing: Transmittal? = none,
  changes: List<ChangeView>? = none,
  crews: List<Code>? = none,
  warnings: List<Warning>? = none,
}

fn view(name: Code, delivery: Delivery) -> DeliveryView {
  DeliveryView {
    name,
    released_at: some(delivery.released_at),
    sheets: delivery.listed.sheets,
    sketches: delivery.listed.sketches,
  }
}

fn with_issues(state: State, name: Code, delivery: Delivery) -> DeliveryView {
  register = state.register()
  issues = state.uploads_in(name).map(upload => views.with_status(state, register, upload))
  DeliveryView { ..view(name, delivery), issues }
}

fn with_check(state: State, name: Code, delivery: Delivery) -> DeliveryView {
  common = with_issues(state, name, delivery)
  if delivery.released_at is not none { return common }
  found = preview.of_release(state, name, delivery.listed)
  DeliveryView {
    ..common,
    missing: loading.missing(state, name, delivery.listed),
    changes: found.changes.map(change => of_change(state, change)),
    crews: found.crews,
    warnings: found.warnings,
  }
}

fn show(_: Supervisor, request: Request, name: Code) -> Response {
  database.read(request, state => {
    http.json_of(200, with_check(state, name, error.found(state.deliveries.get(name))))
  })
}

type Listed = List<Code> where it.size <= 2_000
data TransmittalForm { sheets: Listed?, sketches: Listed? }

// A null is refused, since it could mean either an empty list or no change.
TransmittalForm is Json { null_is_none = false }

// Opens a delivery, or corrects its lists.
fn save(office: Office, request: Request, name: Code, form: TransmittalForm) -> Response {
  sheets = form.sheets.map(numbers => as_set(numbers))
  sketches = form.sketches.map(numbers => as_set(numbers))
  database.write(request, office, (state, _) => {
    status: u16 = if state.deliveries.has(name) { 200 } else { 201 }
    http.json_of(status, view(name, loading.open_or_correct(edit state, name, sheets, sketches)))
  })
}

fn release(office: Office, request: Request, name: Code) -> Response {
  database.write(request, office, (state, tx) => {
    delivery = loading.release(edit state, name, tx.now)
    http.json_of(200, with_issues(state, name, delivery))
  })
}

fn cancel(office: Office, request: Request, name: Code) -> Response {
  database.write(request, office, (state, _) => {
    loading.cancel(edit state, name)
    http.empty(204)
  })
}
