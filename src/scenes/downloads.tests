// Which drawings a crew may download, and that each goes on its record.
import tasks
import server/scenarios
import ../main { with_server }
import ./replies { describe_set, names_at, new_id, outdated_crews }
import ./steps { add_crew, download, jan, open_job, pdf, send_sheet, send_sketch, withdraw }

test "a foreman gets only current drawings, and only for their own crew" with scenarios {
  with_server(() => {
    office = open_job()
    (fay, gus) = (add_crew(office, "RED", "L1", "fay"), add_crew(office, "BLUE", "L2", "gus"))
    (first, second) =
      (new_id(send_sheet(office, "E-1/A", jan(2))), new_id(send_sheet(office, "E-1/B", jan(5))))
    pricing = send_sheet(office, "E-2", jan(20), approved: false).text_at("id")
    expect download(fay, "RED", first).status() == 409
    expect download(fay, "RED", pricing).status() == 409
    expect download(fay, "RED", "nothing").status() == 404
    expect download(gus, "BLUE", second).status() == 409
    expect download(gus, "RED", second).status() == 404
    expect fay.get("/crews/RED/paper").int_at("holds.size") == 0

    expect download(fay, "RED", second).status() == 200
    expect gus.delete("/crews/RED/paper/{second}").status() == 404
    expect gus.get("/crews/RED/paper").status() == 404 and gus.get("/outdated").status() == 403
  })
}

test "a sketch that came down through splits can be downloaded, until a void breaks the chain"
    with scenarios {
  with_server(() => {
    office = open_job()
    (fay, gus) = (add_crew(office, "RED", "L1", "fay"), add_crew(office, "BLUE", "L2", "gus"))
    _ = new_id(send_sheet(office, "E-1/A", jan(2)))
    note = new_id(send_sketch(office, "SK-1/0", jan(3), amends: ["E-1"]))
    link = new_id(send_sheet(office, "E-2/A", jan(4), replaces: ["E-1"]))
    expect send_sheet(office, "E-3/A", jan(5), area: "L2", replaces: ["E-2"]).status() == 201
    expect describe_set(gus.get("/crews/BLUE/set")) == "E-3/A + SK-1/0"
    expect download(gus, "BLUE", note).body == pdf("SK-1/0")
    expect download(fay, "RED", note).status() == 409

    expect office.delete("/issues/{link}").status() == 204
    expect describe_set(gus.get("/crews/BLUE/set")) == "E-3/A"
    expect download(gus, "BLUE", note).status() == 409
    expect download(fay, "RED", note).body == pdf("SK-1/0")
  })
}

// ## Races and failures

test "a download that races with a withdrawal is refused or reported" with scenarios {
  with_server(() => {
    office = open_job()
    (fay, gus) = (add_crew(office, "RED", "L1", "fay"), add_crew(office, "BLUE", "L1", "gus"))
    first = new_id(send_sheet(office, "E-1/A", jan(2)))
    replies = simulate(only: [], () => tasks.map_index(3, i => match i {
      0 => download(gus, "BLUE", first)
      1 => download(fay, "RED", first)
      else => withdraw(office, "/sheets/E-1", jan(9))
    }))

    expect replies[2].status() == 201
    for i, crew in ["BLUE", "RED"] {
      expect replies[i].status() == if outdated_crews(office).has(crew) { 200 } else { 409 }
    }
  })
}

test "whatever fails, a file that reached a crew is on its record" with scenarios {
  set_time_limit(5m)
  with_server(() => {
    office = open_job()
    fay = add_crew(office, "RED", "L1", "fay")
    first = new_id(send_sheet(office, "E-1/A"))
    reply = simulate(() => download(fay, "RED", first))
    if reply.body.starts_with("%") {
      expect names_at(fay.get("/crews/RED/paper"), "holds") == ["E-1/A"]
    }
  })
}
