// The crews. Each works in one area, under one foreman.
import error
import json { Json }
import server/http { Request, Response, SignedIn }
import server/members { Members }
import server/verbs { Verbs }
import ./access { Supervisor }
import ./code { Code }
import ./state { Crew, database }
import ./views

pub fn add_routes(edit router: http.Router<Text>) {
  router.read("GET /crews", list)
  router.write("PUT /crews/:crew", save)
  router.write("DELETE /crews/:crew", remove)
  router.with(views.whole_job, group => { group.read("GET /crews/:crew/set", show_set) })
}

// `foreman` is null if their account has been removed.
data CrewView { crew: Code, area: Code, foreman: Text? }
CrewView is Json { writes_null = true }

fn view(people: Members, name: Code, crew: Crew) -> CrewView {
  CrewView { crew: name, area: crew.area, foreman: people.get(crew.foreman_id)?.name }
}

data CrewList is Json { crews: List<CrewView> }

fn list(caller: SignedIn<Text>, request: Request) -> CrewList {
  people = database.members()
  database.read(request, state => {
    crews = state.crews.all()
      .to_list()
      .filter(((_, crew)) => access.may_act_for(caller.id, caller.role, crew))
    CrewList { crews: crews.map(((name, crew)) => view(people, name, crew)) }
  })
}

data CrewForm is Json { area: Code, foreman: Text }

// Adds a crew, or gives one another area or foreman.
fn save(supervisor: Supervisor, request: Request, crew: Code, form: CrewForm) -> Response {
  database.write(request, supervisor.caller, (state, tx) => {
    error.check(state.areas.has(form.area), "there's no such area", code: "unknown_area")
    foreman = tx.members.by_name(form.foreman)
      else fail error.bad_request("nobody has that name", code: "unknown_foreman")
    saved = Crew { area: form.area, foreman_id: foreman.id }
    state.crews.put(crew, saved)
    http.json_of(200, view(tx.members, crew, saved))
  })
}

fn remove(supervisor: Supervisor, request: Request, crew: Code) -> Response {
  database.write(request, supervisor.caller, (state, _) => {
    if not state.crews.has(crew) { fail error.not_found() }
    if state.downloads.count_under(crew) > 0 {
      fail error.conflict("this crew's paper has to be discarded first", code: "holds_paper")
    }

    state.crews.remove(crew)
    http.empty(204)
  })
}

fn show_set(caller: SignedIn<Text>, request: Request, crew: Code) -> Response {
  database.read(request, state => {
    http.json_of(200, views.of_set(state, access.crew(state, caller, crew).area))
  })
}
