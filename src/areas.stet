// The building's areas. The office declares them, so that a mistyped area is refused, and can't
// take a sheet out of a crew's set.
import error
import json { Json }
import server/http { Request, Response, SignedIn }
import server/verbs { Verbs }
import ./access { Office, Supervisor }
import ./code { Code }
import ./state { Area, AreaName, database }
import ./views

pub fn add_routes(edit router: http.Router<Text>) {
  router.read("GET /areas", list)
  router.write("PUT /areas/:area", save)
  router.with(views.whole_job, group => { group.read("GET /areas/:area/set", show_set) })
}

data AreaView is Json { area: Code, name: Text }
data AreaList is Json { areas: List<AreaView> }

fn list(_: SignedIn<Text>, request: Request) -> AreaList {
  database.read(request, state => {
    areas = state.areas.all().map(row => AreaView { area: row.key(), name: row.value().name })
    AreaList { areas }
  })
}

data AreaForm is Json { name: AreaName }

fn save(office: Office, request: Request, area: Code, form: AreaForm) -> Response {
  database.write(request, office, (state, _) => {
    state.areas.put(area, Area { name: form.name })
    http.json_of(200, AreaView { area, name: form.name })
  })
}

fn show_set(_: Supervisor, request: Request, area: Code) -> Response {
  database.read(request, state => {
    _ = error.found(state.areas.get(area))
    http.json_of(200, views.of_set(state, area))
  })
}
