// People's accounts. Nobody signs up: the first admin comes from the server's settings, and the
// office adds everyone else.
import json { Json }
import server/account { Password }
import server/http { Anyone, Created, NoLimit, Reply, Request, Response, SignedIn }
import server/members
import server/verbs { Verbs }
import ./access { Office, Role, Supervisor }
import ./state { database }

pub fn add_routes(edit router: http.Router<Text>) {
  router.write("POST /logout", log_out)
  router.read("GET /people", list)
  router.write("DELETE /people/:id", remove)

  // These hash a password, so they get a longer time limit.
  router.with(members.slow, group => {
    group.write("POST /login", log_in)
    group.write("POST /password", change_password)
    group.write("POST /people", add)
  })
}

// server/members limits the rate of logins itself.
fn log_in(_: Anyone<NoLimit>, request: Request) -> Response {
  members.log_in_by_name(request, database)
}

fn log_out(caller: SignedIn<Text>, request: Request) -> Response {
  members.log_out(request, caller, database)
}

data Person is Json { id: Text, name: Text, role: Role }
data People is Json { people: List<Person> }

fn Person.of_member(member: members.Member) -> Person {
  Person { id: member.id, name: member.name, role: Role.of_rank(member.role) }
}

fn list(_: Supervisor) -> People {
  People { people: database.members().list().items.map(member => Person.of_member(member)) }
}

data NewPerson is Json { name: Text, password: Text, role: Role }

// The library refuses a role above the caller's own.
fn add(office: Office, request: Request, new: NewPerson) -> Response {
  password = members.hash_password(new.password, database)
  database.write(request, office, (_, tx) => {
    member = members.add_account(edit tx, new.name, password, database)

    // The office vouches for the name. One that's an email address couldn't be looked up otherwise.
    if member.unconfirmed {
      members.confirm_address(edit tx, member.id, member.name, members.as_staff(office), database)
    }

    members.set_role(edit tx, member.id, new.role.rank, members.as_staff(office), database)
    Created(Person { id: member.id, name: member.name, role: new.role }).respond()
  })
}

fn remove(office: Office, request: Request, id: Str) -> Response {
  database.write(request, office, (_, tx) => {
    members.remove_account(edit tx, id, access.permission_to_remove(tx, office, id), database)
    http.empty(204)
  })
}

data NewPassword is Json { password: Password, new_password: Password }

fn change_password(caller: SignedIn<Text>, request: Request, form: NewPassword) -> Response {
  members.new_password(request, caller, form.password, form.new_password, database, (_, member) => {
    http.json_of(200, Person.of_member(member))
  })
}
