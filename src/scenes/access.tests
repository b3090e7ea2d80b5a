// What each role, and a stranger, can reach on every route.
import server/access_test { Customer }
import server/request_search
import server/scenarios { anonymous }
import server/two_worlds
import ../main { with_server }
import ./replies { new_id, path_of }
import ./steps {
  add_crew, add_person, download, hand_over, hire, jan, log_in, open_job, put_crew, put_delivery,
  release, send_sheet, send_sketch,
}

test "a foreman can't tell that another's crew exists, or what it holds" with scenarios {
  set_time_limit(5m)
  two_worlds.run(with_server, worlds => {
    office = open_job()
    (fay, gus) = (hire("fay", "foreman"), add_crew(office, "BLUE", "L1", "gus"))
    (first, second) = (new_id(send_sheet(office, "E-1/A")), new_id(send_sheet(office, "E-2/A")))
    expect download(gus, "BLUE", second).status() == 200
    fays_path = path_of(office, "fay")
    _ = worlds.secretly(owner: fay, outsiders: [gus, anonymous()], () => {
      expect put_crew(office, "RED", "L1", "fay").status() == 200
      download(fay, "RED", first)
    })

    _ = download(gus, "RED", first)
    _ = (hand_over(gus, "RED", "BLUE"), hand_over(gus, "BLUE", "RED"))
    for path in ["/crews/RED/paper/{first}", "/crews/RED", "/issues/{first}", fays_path] {
      _ = gus.delete(path)
    }

    _ = (put_delivery(gus, "D1", ["E-1"]), release(gus, "D1"), gus.delete("/deliveries/D1"))
    _ = gus.post("/password", `{"password":"a guess","new_password":"his own words"}`)
    worlds.also_get(["/crews/RED/set", "/crews/RED/paper"])
  })
}

// Everyone works on one building and shares its drawings, so these "customers" only test the roles.
fn set_up_people(name: Str) -> Customer {
  (office, supervisor) = (hire("{name}-office", "office"), hire("{name}-super", "supervisor"))
  expect office.put("/areas/L1", `{"name":"Level 1"}`).status() == 200
  (foreman, spare) = (add_crew(office, name, "L1", name), hire("{name}-spare", "foreman"))
  expect put_crew(office, "{name}-idle", "L1", name).status() == 200
  first = new_id(send_sheet(office, "E-{name}/A", jan(2)))
  note = new_id(send_sketch(office, "SK-{name}/0", jan(3), amends: ["E-{name}"]))
  for id in [first, note] { expect download(foreman, name, id).status() == 200 }
  expect hand_over(supervisor, name, "{name}-idle").status() == 200
  expect hand_over(supervisor, "{name}-idle", name).status() == 200
  _ = new_id(send_sheet(office, "E-{name}/B", jan(4)))
  expect foreman.delete("/crews/{name}/paper/{note}").status() == 204

  expect put_delivery(office, name, ["E-{name}"], ["SK-{name}"]).status() == 201
  _ = new_id(send_sheet(office, "E-{name}/C", jan(5), delivery: name))
  _ = new_id(send_sketch(office, "SK-{name}/0", jan(6), amends: ["E-{name}"], delivery: name))

  gone_id = add_person(log_in("admin"), "{name}-gone", "office").text_at("id")
  gone = log_in("{name}-gone")
  expect log_in("admin").delete("/people/{gone_id}").status() == 204

  Customer {
    people: [office, supervisor, foreman],
    refused: [
      (supervisor, "POST PUT DELETE /* except /crews/* /login /logout /password"),
      (foreman, "/* except /areas /crews/* /healthz /login /logout /password"),
      (foreman, "PUT DELETE /crews/:crew"),
      (foreman, "POST /crews/:crew/handover"),
      (gone, "/* except /healthz /login"),
    ],
    leavers: [(spare, spare.new_request("POST", "/logout", ""))],
  }
}

test "each role is kept to its own routes" with scenarios {
  set_time_limit(5m)
  access_test.run(with_server, set_up_people, [:shared("/*")])
}

test "no sequence of requests breaks a rule" (seed: request_search.Seed) with scenarios {
  set_time_limit(5m)
  request_search.run(with_server, seed, set_up_people)
}
