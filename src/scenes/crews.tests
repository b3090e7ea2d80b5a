// Setting up areas and crews.
import server/scenarios { anonymous, kill, start }
import ../main { with_server }
import ./replies { describe_set, new_id, outdated_crews, path_of }
import ./steps { add_crew, download, jan, log_in, open_job, put_crew, send_sheet }

test "an area has one spelling, and outlasts a crash" with scenarios {
  with_server(() => {
    admin = log_in("admin")
    expect admin.put("/areas/l1", `{"name":"Levle 1"}`).status() == 200
    expect admin.put("/areas/L1", `{"name":"Level 1"}`).status() == 200

    kill()
    start([])
    expect admin.get("/areas").json_at("areas") == `[{"area":"L1","name":"Level 1"}]`
    expect anonymous().get("/areas").status() == 401
  })
}

test "a foreman sees their own crew and its area's set" with scenarios {
  with_server(() => {
    office = open_job()
    (fay, gus) =
      (add_crew(office, "RED", "L1", "fay"), add_crew(office, "BLUE", "L2", "gus@example.com"))
    _ = new_id(send_sheet(office, "E-1/A"))
    expect fay.get("/crews").json_at("crews") == `[{"crew":"RED","area":"L1","foreman":"fay"}]`
    expect office.get("/crews").int_at("crews.size") == 2
    expect describe_set(fay.get("/crews/red/set")) == "E-1/A"
    expect describe_set(gus.get("/crews/BLUE/set")) == ""
    expect gus.get("/crews/RED/set").status() == 404

    expect put_crew(gus, "RED", "L1", "gus@example.com").status() == 403
    expect put_crew(office, "RED", "L9", "fay").status() == 400
    expect put_crew(office, "RED", "L1", "nobody").status() == 400
    expect put_crew(office, "RED", "L1", "gus@example.com").status() == 200
    expect fay.get("/crews/RED/set").status() == 404
  })
}

test "paper stays with a crew that moves or loses its foreman" with scenarios {
  with_server(() => {
    office = open_job()
    fay = add_crew(office, "RED", "L1", "fay")
    first = new_id(send_sheet(office, "E-1/A", jan(2)))
    expect download(fay, "RED", first).status() == 200
    expect put_crew(office, "RED", "L2", "fay").status() == 200
    expect office.delete(path_of(office, "fay")).status() == 204
    expect office.get("/crews").json_at("crews.0.foreman") == "null"
    expect outdated_crews(office).is_empty()

    _ = new_id(send_sheet(office, "E-1/B", jan(5)))
    expect outdated_crews(office) == ["RED"]
    expect office.delete("/crews/RED").status() == 409
    expect office.delete("/crews/RED/paper/{first}").status() == 204
    expect office.delete("/crews/RED").status() == 204
  })
}
