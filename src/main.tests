// These tests run the real server on a simulated network, disk and clock. The date is 2027-03-01.
import server/scenarios { TestClient, anonymous, as_user, kill, start }

fn with_server(scene: fn()) {
  scenarios.run(main, settings: ["ADMIN_NAME=admin", "ADMIN_PASSWORD=admin password"], scene)
}

fn log_in(name: Str) -> TestClient {
  as_user(name)
    .with_login(anonymous().post("/login", "name={name}&password={name}+password", :form))
}

test "an area has one spelling, and outlasts a crash" with scenarios {
  with_server(() => {
    admin = log_in("admin")
    expect admin.put("/areas/l1", `{"name":"Levle 1"}`).status() == 200
    expect admin.put("/areas/L1", `{"name":"Level 1"}`).status() == 200

    kill()
    start([])
    expect admin.get("/areas").json_at("areas") == `[{"area":"L1","name":"Level 1"}]`
    expect anonymous().get("/areas").status() == 401
  })
}
