// A sheet's history, voiding a mistake, and the list of all issues.
import server/scenarios { TestClient, start }
import ../main { with_server }
import ./replies { describe_set, ids_at, is_refusal, names_at, new_id, statuses_at }
import ./steps { hire, jan, open_job, pdf, put_delivery, send_sheet, send_sketch, withdraw }

test "the office sees each sheet's history, and can take back a mistake" with scenarios {
  with_server(() => {
    office = open_job()
    mistake = new_id(send_sheet(office, "E-1/B", jan(9), replaces: ["E-2"]))
    for number in ["E-1", "E-2"] { _ = new_id(send_sheet(office, "{number}/A", jan(2))) }
    history = office.get("/sheets/e-1")
    expect names_at(history, "issues") == ["E-1/A", "E-1/B"]
    expect history.text_at("issues.0.status") == "superseded"
    expect office.get("/sketches/E-1").status() == 404

    expect office.delete("/issues/{mistake}").status() == 204
    expect describe_set(office.get("/areas/L1/set")) == "E-1/A, E-2/A"
    _ = new_id(send_sheet(office, "E-1/B", jan(9)))
    expect describe_set(office.get("/areas/L1/set")) == "E-1/B, E-2/A"

    page = office.get("/issues?limit=3")
    expect page.text_at("issues.0.status") == "void"
    expect names_at(office.get("/issues?from={page.text_at("next")}"), "issues") == ["E-1/B"]

    file = office.get("/issues/{mistake}/file")
    expect file.body == pdf("E-1/B") and file.contains("E-1_B_2027-01-09.pdf")
    expect hire("fay", "foreman").get("/issues/{mistake}/file").status() == 403
    expect hire("sam", "supervisor").delete("/issues/{mistake}").status() == 403
  })
}

// ## Pages of issues

// Records 23 issues, among which is every status, and returns their ids.
fn upload_every_status(office: TestClient) -> List<Text> {
  expect put_delivery(office, "D1", []).status() == 201
  ids = List.filled_by(16, at => new_id(send_sheet(office, "E-{at % 4}/{at}"))) + [
    new_id(send_sketch(office, "SK-1", jan(3), amends: ["E-1"])),
    new_id(send_sketch(office, "SK-2", jan(3), amends: ["E-9"])),
    new_id(send_sheet(office, "E-1A", jan(4), replaces: ["E-1"], absorbs: ["SK-1"])),
    new_id(withdraw(office, "/sheets/E-2", jan(4))),
    new_id(send_sheet(office, "E-3", jan(4), approved: false)),
    new_id(send_sheet(office, "E-4", jan(4), delivery: "D1")),
    new_id(send_sheet(office, "E-5", jan(4))),
  ]

  expect office.delete("/issues/{ids[3]}").status() == 204
  expect Set.of(statuses_at(office, "/issues")).size == 10
  ids
}

test "the pages list every issue once, whatever its status, and outlast restarts" with scenarios {
  with_server(() => {
    office = open_job()
    ids = upload_every_status(office)
    for from in ["zzz", "1.5"] { expect office.get("/issues?from={from}").status() == 400 }
    var page = office.get("/issues?from=&limit=2"), read = ids_at(page, "issues")
    expect page.status() == 200 and read == ids[..2]
    while page.contains(`"next"`) {
      start([])
      page = office.get("/issues?from={page.text_at("next")}&limit=2")
      read.append(ids_at(page, "issues"))
    }

    expect read == ids and read == ids_at(office.get("/issues"), "issues")
  })
}

test "a bad place in the list of issues is refused, even while the list is empty" with scenarios {
  with_server(() => {
    office = open_job()
    expect office.get("/issues?from=zzz").status() == 400
    expect office.get("/issues?from=").status() == 200
    _ = new_id(send_sheet(office, "E-1/A"))
    expect office.get("/issues?from=zzz").status() == 400
  })
}

fn start_in(folder: Str) {
  start(["DATA={folder}", "ADMIN_NAME=admin", "ADMIN_PASSWORD=admin password"])
}

// Uploads three sheets, and returns their ids and the `next` of the first two.
fn fill_pages(office: TestClient) -> (List<Text>, List<Text>) {
  ids: List<Text> = ["E-3", "E-1", "E-2"].map(number => new_id(send_sheet(office, "{number}/A")))
  (ids, [1, 2].map(limit => office.get("/issues?limit={limit}").text_at("next")))
}

test "a `from` goes on from the page that gave it, and any other is refused" (
  drawn: List<(u8, Text)>,
) with scenarios {
  with_server(() => {
    start_in("ours")
    office = open_job()
    (ids, nexts) = fill_pages(office)

    // Another job's pages have a `next` of the right form.
    start_in("theirs")
    (_, foreign) = fill_pages(open_job())
    start_in("ours")

    var tried = ids + foreign
    for next in nexts {
      tried.extend([next, next + "=", next + " ", next.lower_ascii()])
      for at in 1..next.size {
        tried.extend([next[..at], next[..at] + "A" + next[at + 1..]])
      }

      for (at, text) in drawn {
        cut = Int(at) % next.size
        tried.extend([text, next[..cut] + text + next[cut..]])
      }
    }

    for from in tried.filter(from => not from.is_empty()) {
      reply = office.get("/issues?from={from.percent_encode()}")
      if nexts.find(from) is some(at) {
        expect ids_at(reply, "issues") == ids[at + 1..]
      } else {
        expect is_refusal(reply, 400, "bad_request")
      }
    }
  })
}
