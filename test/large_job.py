#!/usr/bin/env python3
"""Runs a large job through the built server: many issues in a shuffled order, the largest file,
twenty crews downloading at once, a kill, the longest transmittal and a large handover. SHEETS sets
the size, and the times are printed."""
import hashlib
import http.client
import json
import os
import random
import subprocess
import time
from concurrent.futures import ThreadPoolExecutor

SHEETS = int(os.environ.get("SHEETS", "400"))
AREAS = 20
LARGEST_FILE = 256 << 20
MOST_LISTED = 2000
HANDED_OVER = 2000
PDF = b"%PDF-1.7 "


def start():
    settings = {**os.environ, "ADMIN_NAME": "admin", "ADMIN_PASSWORD": "a long password"}
    with open("server.log", "ab") as log:
        server = subprocess.Popen(
            [os.environ["PROGRAM"]], env=settings, stdout=subprocess.PIPE, stderr=log
        )
    assert server.stdout.readline().startswith(b"ready")
    return server


def call(token, method, path, body=None, status=200):
    headers = {"authorization": f"Bearer {token}"} if token else {}
    if isinstance(body, dict):
        body, headers["content-type"] = json.dumps(body), "application/json"
    connection = http.client.HTTPConnection("127.0.0.1", int(os.environ["PORT"]), timeout=120)
    connection.request(method, path, body, headers)
    reply = connection.getresponse()
    data = reply.read()
    connection.close()
    assert reply.status == status, (method, path, reply.status, data[:300])
    return json.loads(data) if "json" in reply.getheader("content-type", "") else data


def timed(name, work):
    began = time.monotonic()
    result = work()
    print(f"{name}: {time.monotonic() - began:.3f} s", flush=True)
    return result


def at_once(work, items):
    with ThreadPoolExecutor(AREAS) as pool:
        return list(pool.map(work, items))


def sheet(n, number, revision, day, more="", approved="true"):
    query = f"revision={revision}&issued=2020-01-{day:02}&area=L{n % AREAS}&approved={approved}"
    return f"/sheets/{number}?{query}{more}"


def issues_of(n):
    """Ten issues, which leave two sheets and one sketch: E-nA with SK-n-2, and E-nB with none."""
    return [
        *(sheet(n, f"E-{n}", day, day) for day in (1, 2, 3, 4)),
        f"/sketches/SK-{n}-1?issued=2020-01-02&approved=true&amends=E-{n}",
        f"/sketches/SK-{n}-2?issued=2020-01-03&approved=true&amends=E-{n}",
        sheet(n, f"E-{n}", 5, 5, f"&absorbs=SK-{n}-1"),
        sheet(n, f"E-{n}A", 0, 6, f"&replaces=E-{n}"),
        sheet(n, f"E-{n}B", 0, 6, f"&replaces=E-{n}&absorbs=SK-{n}-2"),
        sheet(n, f"E-{n}A", 1, 7, approved="false"),
    ]


def download_set(token, area):
    sheets = call(token, "GET", f"/crews/C{area}/set")["sheets"]
    listed = {s["sheet"]["number"]: [k["number"] for k in s["sketches"]] for s in sheets}
    numbers = range(area, SHEETS, AREAS)
    assert listed == {f"E-{n}A": [f"SK-{n}-2"] for n in numbers} | {f"E-{n}B": [] for n in numbers}
    for drawing in call(token, "GET", f"/crews/C{area}/paper")["to_download"]:
        file = call(token, "POST", f"/crews/C{area}/paper/{drawing['id']}")
        assert hashlib.sha256(file).hexdigest() == drawing["sha256"]


def load_delivery(token, name, day):
    """Revises or adds 2,000 sheets, and amends each with a new sketch."""
    numbers = range(MOST_LISTED)
    listed = {"sheets": [f"E-{n}A" for n in numbers], "sketches": [f"{n:040}" for n in numbers]}
    call(token, "PUT", f"/deliveries/{name}", listed, 201)
    dated = f"issued=2020-01-{day}&approved=true"
    paths = [sheet(n, f"E-{n}A", 2, day) for n in numbers]
    paths += [f"/sketches/{n:040}?{dated}&amends=E-{n}A" for n in numbers]
    at_once(lambda path: call(token, "POST", f"{path}&delivery={name}", PDF, 201), paths)
    return sorted(listed["sheets"])


def read_every_page(token):
    ids, page = [], {"next": ""}
    while "next" in page:
        page = call(token, "GET", f"/issues?limit=1000&from={page['next']}")
        ids += [issue["id"] for issue in page["issues"]]
    return ids


def fill_gang_box(token):
    """Twenty crews download 2,000 sheets, a tenth with the longest lists, and hand them to OLD."""
    call(token, "PUT", "/areas/BOX", {"name": "One gang box"})
    parts = [f"PART{n}" for n in range(AREAS)]
    for crew in ["OLD", "NEW", *parts]:
        call(token, "PUT", f"/crews/{crew}", {"area": "BOX", "foreman": "admin"})
    lists = "".join(f"&replaces=R{n:039}&absorbs=A{n:039}" for n in range(200))

    def add(n):
        path = f"/sheets/B-{n}?issued=2020-01-01&approved=true&area=BOX{'' if n % 10 else lists}"
        drawing = call(token, "POST", path, PDF, 201)
        call(token, "POST", f"/crews/{parts[n % AREAS]}/paper/{drawing['id']}")
        return drawing["id"]

    ids = at_once(add, range(HANDED_OVER))
    at_once(lambda crew: call(token, "POST", f"/crews/{crew}/handover", {"to": "OLD"}), parts)
    return sorted(ids)


server = start()
try:
    token = call("", "POST", "/login", {"name": "admin", "password": "a long password"})["token"]
    for area in range(AREAS):
        call(token, "PUT", f"/areas/L{area}", {"name": f"Level {area}"})
        call(token, "PUT", f"/crews/C{area}", {"area": f"L{area}", "foreman": "admin"})

    targets = [target for n in range(SHEETS) for target in issues_of(n)]
    random.Random(1).shuffle(targets)
    timed(
        f"{len(targets)} uploads",
        lambda: at_once(lambda path: call(token, "POST", path, PDF + path.encode(), 201), targets),
    )
    timed("one set", lambda: call(token, "GET", "/areas/L0/set"))
    timed("the longest page", lambda: call(token, "GET", "/issues?limit=1000"))
    timed(
        f"{3 * SHEETS} downloads",
        lambda: at_once(lambda area: download_set(token, area), range(AREAS)),
    )
    assert timed("the outdated crews", lambda: call(token, "GET", "/outdated")) == {"crews": []}

    largest = PDF.ljust(LARGEST_FILE, b"x")
    revised = timed(
        "the largest file", lambda: call(token, "POST", sheet(3, "E-3B", 1, 8), largest, 201)
    )

    server.kill()
    server.wait()
    server = timed("a restart", start)
    assert call(token, "POST", f"/crews/C3/paper/{revised['id']}") == largest
    [crew] = call(token, "GET", "/outdated")["crews"]
    [obsolete] = crew["obsolete"]
    assert (crew["crew"], obsolete["drawing"]["number"]) == ("C3", "E-3B")

    # The longest lists: each of 200 sketches amends all of 200 sheets, which are then merged.
    call(token, "PUT", "/areas/WIDE", {"name": "The widest case"})
    call(token, "PUT", "/crews/WIDE", {"area": "WIDE", "foreman": "admin"})
    names = [f"N{n:039}" for n in range(200)]
    dated = "issued=2020-01-01&approved=true"
    amends = "".join(f"&amends={name}" for name in names)
    for name in names:
        call(token, "POST", f"/sheets/{name}?{dated}&area=WIDE", PDF, 201)
        call(token, "POST", f"/sketches/{name}?{dated}{amends}", PDF, 201)
    sheets = timed("the widest set", lambda: call(token, "GET", "/crews/WIDE/set"))["sheets"]
    assert [len(listed["sketches"]) for listed in sheets] == [200] * 200
    wanted = timed("its report", lambda: call(token, "GET", "/crews/WIDE/paper"))["to_download"]
    assert len(wanted) == 400
    timed("its sketch", lambda: call(token, "POST", f"/crews/WIDE/paper/{wanted[1]['id']}"))
    lists = "".join(f"&replaces={name}&absorbs={name}" for name in names)
    call(token, "POST", f"/sheets/ALL?issued=2020-01-02&approved=true&area=WIDE{lists}", PDF, 201)
    [merged] = timed("its merger", lambda: call(token, "GET", "/crews/WIDE/set"))["sheets"]
    assert merged["sketches"] == []

    numbers = load_delivery(token, "RIGHT", 10)
    checked = timed("a check", lambda: call(token, "GET", "/deliveries/RIGHT"))
    assert [change["number"] for change in checked["changes"]] == numbers
    assert checked["crews"] == sorted(f"C{area}" for area in range(AREAS))
    assert checked["warnings"] == []
    released = timed("a release", lambda: call(token, "POST", "/deliveries/RIGHT/release"))
    assert [issue["status"] for issue in released["issues"]] == ["current"] * 2 * MOST_LISTED
    sets = [call(token, "GET", f"/areas/L{area}/set")["sheets"] for area in range(AREAS)]
    by_number = {listed["sheet"]["number"]: listed for sheets in sets for listed in sheets}
    assert all(by_number[change["number"]] == change["after"] for change in checked["changes"])

    # The same drawings again, under a new date.
    load_delivery(token, "WRONG", 11)
    checked = timed("a check of repeats", lambda: call(token, "GET", "/deliveries/WRONG"))
    assert [warning["code"] for warning in checked["warnings"]] == ["redated"] * 2 * MOST_LISTED
    corrected = call(token, "PUT", "/deliveries/WRONG", {"sketches": []})
    assert (corrected["sheets"], corrected["sketches"]) == (numbers, [])
    timed("a cancellation", lambda: call(token, "DELETE", "/deliveries/WRONG", status=204))

    ids = timed("every page", lambda: read_every_page(token))
    assert len(ids) == len(targets) + 402 + 4 * MOST_LISTED and ids == sorted(set(ids))

    # The most warnings: each sheet is unlisted, and replaces and absorbs 200 unknown numbers.
    call(token, "PUT", "/deliveries/MISTYPED", {}, 201)
    lists = "".join(f"&replaces=R{n:039}&absorbs=A{n:039}" for n in range(200))
    paths = [sheet(n, f"M-{n}", 0, 12, f"{lists}&delivery=MISTYPED") for n in range(MOST_LISTED)]
    at_once(lambda path: call(token, "POST", path, PDF, 201), paths)
    checked = timed("the most warnings", lambda: call(token, "GET", "/deliveries/MISTYPED"))
    assert len(checked["warnings"]) == 401 * MOST_LISTED
    timed("their cancellation", lambda: call(token, "DELETE", "/deliveries/MISTYPED", status=204))

    ids = fill_gang_box(token)
    handed = timed("a handover", lambda: call(token, "POST", "/crews/OLD/handover", {"to": "NEW"}))
    assert [drawing["id"] for drawing in handed["handed_over"]] == ids
    assert handed == {"handed_over": call(token, "GET", "/crews/NEW/paper")["holds"]}
    call(token, "DELETE", "/crews/OLD", status=204)

    server.terminate()
    assert server.wait(30) == 0
finally:
    server.kill()
