// These tests run the real server on a simulated network, disk and clock. The date is 2027-03-01.
import json
import server/scenarios { Reply, TestClient, anonymous, as_user, kill, start }

fn with_server(scene: fn()) {
  scenarios.run(main, settings: ["ADMIN_NAME=admin", "ADMIN_PASSWORD=admin password"], scene)
}

fn log_in(name: Str) -> TestClient {
  as_user(name)
    .with_login(anonymous().post("/login", "name={name}&password={name}+password", :form))
}

test "an area has one spelling, and outlasts a crash" with scenarios {
  with_server(() => {
    admin = log_in("admin")
    expect admin.put("/areas/l1", `{"name":"Levle 1"}`).status() == 200
    expect admin.put("/areas/L1", `{"name":"Level 1"}`).status() == 200

    kill()
    start([])
    expect admin.get("/areas").json_at("areas") == `[{"area":"L1","name":"Level 1"}]`
    expect anonymous().get("/areas").status() == 401
  })
}

fn add_person(by: TestClient, name: Str, role: Str) -> Reply {
  body = json.object().put("name", name).put("password", "{name} password").put("role", role)
  by.post("/people", body.finish())
}

fn hire(name: Str, role: Str) -> TestClient {
  expect add_person(log_in("admin"), name, role).status() == 201
  log_in(name)
}

test "the office adds and removes people, but can't reach above itself" with scenarios {
  with_server(() => {
    (office, supervisor) = (hire("olga", "office"), hire("sam", "supervisor"))
    expect add_person(supervisor, "fay", "foreman").status() == 403
    expect add_person(office, "boss", "admin").status() == 403
    expect office.delete("/people/{office.get("/people").text_at("people.0.id")}").status() == 403

    id = add_person(office, "fay", "foreman").text_at("id")
    fay = log_in("fay")
    expect supervisor.get("/people").text_at("people.3.role") == "foreman"
    expect fay.get("/people").status() == 403
    expect supervisor.put("/areas/L1", `{"name":"Level 1"}`).status() == 403

    expect office.delete("/people/{id}").status() == 204
    expect fay.get("/areas").status() == 401
  })
}

test "changing a password ends the old session" with scenarios {
  with_server(() => {
    fay = hire("fay", "foreman")
    expect fay.post("/password", `{"password":"a guess","new_password":"her own words"}`).status()
      == 403
    changed = fay.post("/password", `{"password":"fay password","new_password":"her own words"}`)
    expect as_user("fay").with_login(changed).get("/areas").status() == 200
    expect fay.get("/areas").status() == 401
  })
}
