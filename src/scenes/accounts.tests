// Adding and removing people, and their passwords.
import tasks
import server/scenarios { as_user, kill, start }
import ../access { Role }
import ../main { with_server }
import ./replies { is_refusal, path_of, people_of }
import ./steps { add_person, hire, log_in, open_job, put_crew, try_log_in }

test "the office adds and removes people, but can't reach above itself" with scenarios {
  with_server(() => {
    (office, supervisor) = (hire("olga", "office"), hire("sam", "supervisor"))
    expect add_person(supervisor, "fay", "foreman").status() == 403
    expect add_person(office, "boss", "admin").status() == 403
    expect office.delete(path_of(office, "admin")).status() == 403

    id = add_person(office, "fay", "foreman").text_at("id")
    fay = log_in("fay")
    expect supervisor.get("/people").text_at("people.3.role") == "foreman"
    expect fay.get("/people").status() == 403
    expect supervisor.put("/areas/L1", `{"name":"Level 1"}`).status() == 403

    expect office.delete("/people/{id}").status() == 204
    expect fay.get("/areas").status() == 401
  })
}

test "changing a password ends the old session" with scenarios {
  with_server(() => {
    fay = hire("fay", "foreman")
    expect fay.post("/password", `{"password":"a guess","new_password":"her own words"}`).status()
      == 403
    changed = fay.post("/password", `{"password":"fay password","new_password":"her own words"}`)
    expect as_user("fay").with_login(changed).get("/areas").status() == 200
    expect fay.get("/areas").status() == 401
  })
}

// The roles that each role may remove.
table removable_by(role: Role) -> List<Role> {
  :foreman or :supervisor => []
  :office                 => [:foreman, :supervisor]
  :admin                  => [:foreman, :supervisor, :office, :admin]
}

test "whoever leaves can be locked out, by just the roles that may, and nobody removes themselves"
    with scenarios {
  (role, leavers_role) = (each(Role.all), each(Role.all))
  with_server(() => {
    (admin, by) = (log_in("admin"), hire("al", role.name))
    leaver = hire("bo", leavers_role.name)
    expect put_crew(open_job(), "RED", "L1", "bo").status() == 200
    refusal = if role is :office | :admin { "outranked" } else { "forbidden" }
    expect is_refusal(by.delete(path_of(admin, "al")), 403, refusal)

    path = path_of(admin, "bo")
    if removable_by(role).has(leavers_role) {
      expect by.delete(path).status() == 204
      expect leaver.get("/areas").status() == 401 and try_log_in("bo").status() == 401
      expect admin.get("/crews").json_at("crews.0.foreman") == "null"
      expect by.delete(path).status() == 404
      expect add_person(admin, "bo", leavers_role.name).status() == 201
    } else {
      expect is_refusal(by.delete(path), 403, refusal)
      expect leaver.get("/areas").status() == 200
    }

    expect by.get("/areas").status() == 200
  })
}

// ## Admins

test "an admin who is removed stays out after a restart, and their name is free" with scenarios {
  with_server(() => {
    (al, bo, olive) = (hire("al", "admin"), hire("bo", "admin"), hire("olive", "office"))
    path = path_of(bo, "al")
    expect olive.delete(path).status() == 403 and is_refusal(al.delete(path), 403, "outranked")
    expect bo.delete(path).status() == 204
    for _ in 0..2 {
      expect al.get("/areas").status() == 401 and try_log_in("al").status() == 401
      start([])
    }

    expect add_person(log_in("admin"), "al", "admin").status() == 201
  })
}

test "the admin in the server's settings can be removed, and a restart doesn't bring them back"
    with scenarios {
  with_server(() => {
    (first, al) = (log_in("admin"), hire("al", "admin"))
    expect al.delete(path_of(al, "admin")).status() == 204

    kill()
    start([])
    expect first.get("/areas").status() == 401 and try_log_in("admin").status() == 401
    expect people_of(al).keys() == ["al"]

    // If al is lost too, a new name in the settings adds an admin who can remove them.
    start(["ADMIN_NAME=bo", "ADMIN_PASSWORD=bo password"])
    bo = log_in("bo")
    expect bo.delete(path_of(bo, "al")).status() == 204
  })
}

test "when the admins all remove each other at once, just one remains" with scenarios {
  names = ["admin", "al", "bo"].first_items(each(2, 3))
  with_server(() => {
    sam = hire("sam", "supervisor")
    admins = names.map(name => if name == "admin" { log_in(name) } else { hire(name, "admin") })
    paths = names.map(name => path_of(sam, name))
    statuses = simulate(only: [], () => tasks.map_index(names.size * names.size, i => {
      admins[i / names.size].delete(paths[i % names.size]).status()
    }))

    expect statuses.count(status => status == 204) == names.size - 1
    expect people_of(sam).size == 2
    expect admins.count(admin => admin.get("/people").status() == 200) == 1
  })
}
