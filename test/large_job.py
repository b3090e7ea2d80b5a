#!/usr/bin/env python3
"""Runs a large job through the built server, in the scenes that `main` lists. SHEETS sets the size,
and the times are printed."""
import hashlib
import http.client
import json
import os
import random
import subprocess
import time
from concurrent.futures import ThreadPoolExecutor

SHEETS = int(os.environ.get("SHEETS", "400"))
AREAS = 20
LARGEST_FILE = 256 << 20
LONGEST_LIST = 200
MOST_LISTED = 2000
HANDED_OVER = 2000
PDF = b"%PDF-1.7 "
ADMIN, PASSWORD = "admin", "a long password"


class Server:
    """The built program, which is called as its admin."""

    def __init__(self):
        self.token = None
        self.uploaded_ids = []

    def start(self):
        settings = {**os.environ, "ADMIN_NAME": ADMIN, "ADMIN_PASSWORD": PASSWORD}
        with open("server.log", "ab") as log:
            self.process = subprocess.Popen(
                [os.environ["PROGRAM"]], env=settings, stdout=subprocess.PIPE, stderr=log
            )
        assert self.process.stdout.readline().startswith(b"ready")

    def kill(self):
        self.process.kill()
        self.process.wait()

    def log_in(self):
        self.token = self.call("POST", "/login", {"name": ADMIN, "password": PASSWORD})["token"]

    def call(self, method, path, body=None, status=200):
        headers = {"authorization": f"Bearer {self.token}"} if self.token else {}
        if isinstance(body, dict):
            body, headers["content-type"] = json.dumps(body), "application/json"
        connection = http.client.HTTPConnection("127.0.0.1", int(os.environ["PORT"]), timeout=120)
        connection.request(method, path, body, headers)
        reply = connection.getresponse()
        data = reply.read()
        connection.close()
        assert reply.status == status, (method, path, reply.status, data[:300])
        return json.loads(data) if "json" in reply.getheader("content-type", "") else data

    def get(self, path):
        return self.call("GET", path)

    def upload(self, path, file=PDF):
        """Returns the new issue's id."""
        issue_id = self.call("POST", path, file, 201)["id"]
        self.uploaded_ids.append(issue_id)
        return issue_id

    def download(self, crew, issue_id):
        return self.call("POST", f"/crews/{crew}/paper/{issue_id}")

    def hand_over(self, giver, taker):
        return self.call("POST", f"/crews/{giver}/handover", {"to": taker})

    def add_area(self, area, crews):
        self.call("PUT", f"/areas/{area}", {"name": f"Area {area}"})
        for crew in crews:
            self.call("PUT", f"/crews/{crew}", {"area": area, "foreman": ADMIN})


def timed(name, work):
    began = time.monotonic()
    result = work()
    print(f"{name}: {time.monotonic() - began:.3f} s", flush=True)
    return result


def at_once(work, items):
    with ThreadPoolExecutor(AREAS) as pool:
        return list(pool.map(work, items))


def sheet(n, number, revision, day, more="", approved="true"):
    query = f"revision={revision}&issued=2020-01-{day:02}&area=L{n % AREAS}&approved={approved}"
    return f"/sheets/{number}?{query}{more}"


def longest_list(prefix):
    """As many numbers as a list may have, each as long as a number may be."""
    return [f"{prefix}{n:039}" for n in range(LONGEST_LIST)]


def query_list(name, numbers):
    return "".join(f"&{name}={number}" for number in numbers)


# The longest query that a sheet can have. No drawing has any of these numbers.
UNKNOWN_LISTS = query_list("replaces", longest_list("R")) + query_list("absorbs", longest_list("A"))


def issues_of(n):
    """Ten issues, which leave two sheets and one sketch: E-nA with SK-n-2, and E-nB with none."""
    return [
        *(sheet(n, f"E-{n}", day, day) for day in (1, 2, 3, 4)),
        f"/sketches/SK-{n}-1?issued=2020-01-02&approved=true&amends=E-{n}",
        f"/sketches/SK-{n}-2?issued=2020-01-03&approved=true&amends=E-{n}",
        sheet(n, f"E-{n}", 5, 5, f"&absorbs=SK-{n}-1"),
        sheet(n, f"E-{n}A", 0, 6, f"&replaces=E-{n}"),
        sheet(n, f"E-{n}B", 0, 6, f"&replaces=E-{n}&absorbs=SK-{n}-2"),
        sheet(n, f"E-{n}A", 1, 7, approved="false"),
    ]


def upload_shuffled_job(server):
    """Adds the areas L0, L1 and so on, their crews C0, C1 and so on, and all of their issues."""
    for area in range(AREAS):
        server.add_area(f"L{area}", [f"C{area}"])
    paths = [path for n in range(SHEETS) for path in issues_of(n)]
    random.Random(1).shuffle(paths)
    timed(
        f"{len(paths)} uploads",
        lambda: at_once(lambda path: server.upload(path, PDF + path.encode()), paths),
    )
    timed("one set", lambda: server.get("/areas/L0/set"))
    timed("the longest page", lambda: server.get("/issues?limit=1000"))


def download_set(server, area):
    sheets = server.get(f"/crews/C{area}/set")["sheets"]
    listed = {s["sheet"]["number"]: [k["number"] for k in s["sketches"]] for s in sheets}
    numbers = range(area, SHEETS, AREAS)
    assert listed == {f"E-{n}A": [f"SK-{n}-2"] for n in numbers} | {f"E-{n}B": [] for n in numbers}
    for drawing in server.get(f"/crews/C{area}/paper")["to_download"]:
        file = server.download(f"C{area}", drawing["id"])
        assert hashlib.sha256(file).hexdigest() == drawing["sha256"]


def download_every_set(server):
    """Needs the shuffled job. All of its crews download their sets at once."""
    timed(
        f"{3 * SHEETS} downloads",
        lambda: at_once(lambda area: download_set(server, area), range(AREAS)),
    )
    assert timed("the outdated crews", lambda: server.get("/outdated")) == {"crews": []}


def keep_largest_file_through_kill(server):
    """Needs every crew to hold its current set. Revises one of C3's sheets."""
    largest = PDF.ljust(LARGEST_FILE, b"x")
    revised = timed("the largest file", lambda: server.upload(sheet(3, "E-3B", 1, 8), largest))

    server.kill()
    timed("a restart", server.start)
    assert server.download("C3", revised) == largest
    [crew] = server.get("/outdated")["crews"]
    [obsolete] = crew["obsolete"]
    assert (crew["crew"], obsolete["drawing"]["number"]) == ("C3", "E-3B")


def merge_widest_set(server):
    """In an area of its own, each of 200 sketches amends all of 200 sheets, which then merge."""
    server.add_area("WIDE", ["WIDE"])
    numbers = longest_list("N")
    dated = "issued=2020-01-01&approved=true"
    for number in numbers:
        server.upload(f"/sheets/{number}?{dated}&area=WIDE")
        server.upload(f"/sketches/{number}?{dated}{query_list('amends', numbers)}")
    sheets = timed("the widest set", lambda: server.get("/crews/WIDE/set"))["sheets"]
    assert [len(listed["sketches"]) for listed in sheets] == [LONGEST_LIST] * LONGEST_LIST
    wanted = timed("its report", lambda: server.get("/crews/WIDE/paper"))["to_download"]
    assert len(wanted) == 2 * LONGEST_LIST
    timed("its sketch", lambda: server.download("WIDE", wanted[1]["id"]))

    merger = query_list("replaces", numbers) + query_list("absorbs", numbers)
    server.upload(f"/sheets/ALL?issued=2020-01-02&approved=true&area=WIDE{merger}")
    [merged] = timed("its merger", lambda: server.get("/crews/WIDE/set"))["sheets"]
    assert merged["sketches"] == []


def load_longest_delivery(server, name, day):
    """Revises or adds 2,000 sheets, and amends each with a sketch. Returns the sheets' numbers."""
    numbers = range(MOST_LISTED)
    listed = {"sheets": [f"E-{n}A" for n in numbers], "sketches": [f"{n:040}" for n in numbers]}
    server.call("PUT", f"/deliveries/{name}", listed, 201)
    dated = f"issued=2020-01-{day}&approved=true"
    paths = [sheet(n, f"E-{n}A", 2, day) for n in numbers]
    paths += [f"/sketches/{n:040}?{dated}&amends=E-{n}A" for n in numbers]
    at_once(lambda path: server.upload(f"{path}&delivery={name}"), paths)
    return sorted(listed["sheets"])


def release_longest_delivery(server):
    """Needs the shuffled job's crews to hold their sets, so that the check names them all."""
    numbers = load_longest_delivery(server, "RIGHT", 10)
    check = timed("a check", lambda: server.get("/deliveries/RIGHT"))
    assert [change["number"] for change in check["changes"]] == numbers
    assert check["crews"] == sorted(f"C{area}" for area in range(AREAS))
    assert check["warnings"] == []

    released = timed("a release", lambda: server.call("POST", "/deliveries/RIGHT/release"))
    assert [issue["status"] for issue in released["issues"]] == ["current"] * 2 * MOST_LISTED
    sets = [server.get(f"/areas/L{area}/set")["sheets"] for area in range(AREAS)]
    by_number = {listed["sheet"]["number"]: listed for sheets in sets for listed in sheets}
    assert all(by_number[change["number"]] == change["after"] for change in check["changes"])


def cancel_redated_delivery(server):
    """Needs the longest delivery to have been released. Sends its drawings under a new date."""
    numbers = load_longest_delivery(server, "WRONG", 11)
    check = timed("a check of repeats", lambda: server.get("/deliveries/WRONG"))
    assert [warning["code"] for warning in check["warnings"]] == ["redated"] * 2 * MOST_LISTED
    corrected = server.call("PUT", "/deliveries/WRONG", {"sketches": []})
    assert (corrected["sheets"], corrected["sketches"]) == (numbers, [])
    timed("a cancellation", lambda: server.call("DELETE", "/deliveries/WRONG", status=204))


def ids_on_every_page(server):
    ids, page = [], {"next": ""}
    while "next" in page:
        page = server.get(f"/issues?limit=1000&from={page['next']}")
        ids += [issue["id"] for issue in page["issues"]]
    return ids


def read_every_page(server):
    """The pages have all that has been uploaded so far, once each and in order."""
    ids = timed("every page", lambda: ids_on_every_page(server))
    assert ids == sorted(server.uploaded_ids) and len(set(ids)) == len(ids)


def check_most_warnings(server):
    """Needs the shuffled job's areas. Each sheet is unlisted, and names only unknown numbers."""
    server.call("PUT", "/deliveries/MISTYPED", {}, 201)
    more = f"{UNKNOWN_LISTS}&delivery=MISTYPED"
    at_once(lambda n: server.upload(sheet(n, f"M-{n}", 0, 12, more)), range(MOST_LISTED))
    check = timed("the most warnings", lambda: server.get("/deliveries/MISTYPED"))
    assert len(check["warnings"]) == (1 + 2 * LONGEST_LIST) * MOST_LISTED
    timed("their cancellation", lambda: server.call("DELETE", "/deliveries/MISTYPED", status=204))


def fill_gang_box(server):
    """Twenty crews download 2,000 sheets, a tenth with the longest lists, and hand them to OLD."""
    parts = [f"PART{n}" for n in range(AREAS)]
    server.add_area("BOX", ["OLD", "NEW", *parts])

    def add(n):
        more = "" if n % 10 else UNKNOWN_LISTS
        issue_id = server.upload(f"/sheets/B-{n}?issued=2020-01-01&approved=true&area=BOX{more}")
        server.download(parts[n % AREAS], issue_id)
        return issue_id

    ids = at_once(add, range(HANDED_OVER))
    at_once(lambda crew: server.hand_over(crew, "OLD"), parts)
    return sorted(ids)


def hand_over_gang_box(server):
    """In an area of its own, OLD hands 2,000 sheets to NEW."""
    ids = fill_gang_box(server)
    handed = timed("a handover", lambda: server.hand_over("OLD", "NEW"))
    assert [drawing["id"] for drawing in handed["handed_over"]] == ids
    assert handed == {"handed_over": server.get("/crews/NEW/paper")["holds"]}
    server.call("DELETE", "/crews/OLD", status=204)


def main():
    server = Server()
    server.start()
    try:
        server.log_in()

        # The scenes share one job. Each says what it needs from those before it.
        upload_shuffled_job(server)
        download_every_set(server)
        keep_largest_file_through_kill(server)
        merge_widest_set(server)
        release_longest_delivery(server)
        cancel_redated_delivery(server)
        read_every_page(server)
        check_most_warnings(server)
        hand_over_gang_box(server)

        server.process.terminate()
        assert server.process.wait(30) == 0
    finally:
        server.kill()


main()
