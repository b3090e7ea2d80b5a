// Which uploads and withdrawals are recorded, repeated or refused, and that their files are kept.
import tasks
import server/scenarios { anonymous, power_loss, start, wait }
import ../main { with_server }
import ./replies { is_refusal, describe_set, new_id, path_of }
import ./steps { hire, jan, log_in, open_job, pdf, send_query, send_sheet, withdraw }

test "a sheet that's delivered twice is recorded once, and a different one can't take its place"
    with scenarios {
  with_server(() => {
    office = open_job()
    id = new_id(send_sheet(office, "E-1/A", replaces: ["X", "Y"]))
    again = send_sheet(office, "E-1/A", replaces: ["Y", "X"])
    expect again.status() == 200 and again.text_at("id") == id
    differing = send_sheet(office, "E-1/A", replaces: ["Y", "X"], file: pdf("other lines"))
    expect differing.status() == 409
    expect send_sheet(office, "E-1/A").status() == 409
  })
}

test "an upload that looks mistyped is refused" with scenarios {
  with_server(() => {
    office = open_job()
    for query in [
      "issued=2027-01-02&area=L1",
      "issued=2027-01-02&area=L1&approved=",
      "issued=2027-02-30&area=L1&approved=true",
      "issued=2027-03-03&area=L1&approved=true",
      "issued=2027-01-02&area=L9&approved=true",
      "issued=2027-01-02&area=L1&approved=true&replace=E-2",
      "issued=2027-01-02&area=L1&approved=true&replaces=E-2,E-3",
      "issued=2027-01-02&area=L1&approved=true&replaces=E-1",
    ] {
      expect send_query(office, "/sheets/E-1?{query}").status() == 400
    }

    tomorrow = "2027-03-02"
    expect send_sheet(office, "E-1", tomorrow, file: "not a drawing").status() == 415
    expect send_sheet(hire("sam", "supervisor"), "E-1", tomorrow).status() == 403
    expect send_sheet(hire("fay", "foreman"), "E-1", tomorrow).status() == 403
    expect send_sheet(anonymous(), "E-1", tomorrow).status() == 401
    expect office.get("/areas/L1/set").int_at("sheets.size") == 0
    expect send_sheet(office, "E-1", tomorrow).status() == 201
  })
}

test "of several bad fields, a refusal names the first in a fixed order" with scenarios {
  with_server(() => {
    office = open_job()
    fields = [
      ("issued", "2027-01-02"),
      ("approved", "true"),
      ("revision", "A"),
      ("area", "L1"),
      ("replaces", "X-1"),
      ("absorbs", "X-2"),
      ("delivery", "D1"),
    ]
    for at, (first_bad, _) in fields {
      good = fields[..at].map(((name, value)) => "{name}={value}")
      bad = fields[at..].map(((name, _)) => "{name}=a,b")
      reply = send_query(office, "/sheets/E-1?{(good + bad).reversed().join("&")}")
      expect is_refusal(reply, 400, "bad_request") and reply.text_at("field") == first_bad
    }
  })
}

test "asking to withdraw one old revision doesn't withdraw the whole sheet" with scenarios {
  with_server(() => {
    office = open_job()
    _ = new_id(send_sheet(office, "E-1/A", jan(2)))
    _ = new_id(send_sheet(office, "E-1/B", jan(5)))
    reply = withdraw(office, "/sheets/E-1", jan(9), query: "?revision=A")
    expect describe_set(office.get("/areas/L1/set")) == "E-1/B"
    expect reply.status() == 400
  })
}

test "a route that records an issue shows each name in its query, or else records nothing"
    with scenarios {
  with_server(() => {
    office = open_job()
    for at, (name, value) in [
      ("issued", "2027-01-05"),
      ("approved", "false"),
      ("revision", "R7"),
      ("title", "Lighting"),
      ("area", "L2"),
      ("replaces", "X-1"),
      ("absorbs", "X-2"),
      ("amends", "X-3"),
      ("mistyped", "X-4"),
      ("delivery", "X-5"),
    ] {
      (asked, dated) = ("{name}={value}", "issued=2027-01-02&approved=true")
      earlier = office.get("/issues").int_at("issues.size")
      replies = [
        send_query(office, "/sheets/N{at}?{dated}&area=L1&{asked}"),
        send_query(office, "/sketches/N{at}?{dated}&amends=E-1&{asked}"),
        withdraw(office, "/sheets/N{at}", jan(2), query: "?{asked}"),
        withdraw(office, "/sketches/N{at}", jan(2), query: "?{asked}"),
      ]
      recorded = replies.filter(reply => reply.status() != 400)
      for reply in recorded { expect reply.status() == 201 and reply.body.contains(value) }
      expect office.get("/issues").int_at("issues.size") == earlier + recorded.size
    }
  })
}

test "a file outlasts its void, its repeat, its uploader and the store's upkeep" with scenarios {
  with_server(() => {
    office = open_job()
    (kept, mistake) = (new_id(send_sheet(office, "E-1/A")), new_id(send_sheet(office, "E-2/A")))
    expect send_sheet(office, "E-1/A").status() == 200
    expect send_sheet(office, "E-1/A", file: pdf("other lines")).status() == 409
    for _ in 0..2 { expect office.delete("/issues/{mistake}").status() == 204 }
    expect log_in("admin").delete(path_of(office, "olga")).status() == 204

    wait(24h * 60)
    power_loss()
    start([])
    wait(24h)
    admin = log_in("admin")
    expect admin.get("/issues/{kept}/file").body == pdf("E-1/A")
    expect admin.get("/issues/{mistake}/file").body == pdf("E-2/A")
  })
}

// ## Races and failures

test "when clerks upload one revision at once, it's recorded once" with scenarios {
  with_server(() => {
    office = open_job()
    statuses = simulate(only: [], () => {
      tasks.map_index(3, _ => send_sheet(office, "E-1/A").status())
    })

    expect statuses.sorted() == [200, 200, 201]
    expect office.get("/issues").int_at("issues.size") == 1
  })
}

test "whatever fails, an acknowledged upload is kept whole, and a retry doesn't add another"
    with scenarios {
  set_time_limit(5m)
  with_server(() => {
    office = open_job()
    reply = simulate(() => send_sheet(office, "E-1/A"))
    retry = send_sheet(office, "E-1/A")
    if reply.end is :status(201) { expect retry.text_at("id") == reply.text_at("id") }
    expect office.get("/issues").int_at("issues.size") == 1
    expect office.get("/issues/{retry.text_at("id")}/file").body == pdf("E-1/A")
  })
}
