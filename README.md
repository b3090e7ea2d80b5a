# Current Drawings for Crews

An electrical subcontractor gets a building's drawings a few at a time, and not always in order.
This HTTP service works out which of them are current. The office uploads each drawing as it
arrives, foremen download the current ones for their crews, and supervisors see which crews hold
outdated paper. SPEC.md is the owner's brief, and NOTES.md has the rules that must always hold and
the finer points that this page leaves out.

## The words that it uses
- A **sheet** is a full drawing of one **area** of the building. It has a number, such as E-101.
  Each **revision** of it has a date, and may have a label, such as A or B.
- A **sketch** is a small drawing that **amends** one or more sheets, so a crew needs it along with
  them. It has a number and revisions of its own.
- A revision of a sheet **absorbs** a sketch when the sketch's change has been drawn into it. That
  sheet no longer needs the sketch.
- A sheet may **replace** sheets that have other numbers. In a **split**, several sheets replace
  one, and each is a **part**. In a **merger**, one replaces several.
- A **withdrawal** takes a sheet or a sketch out of use, and puts nothing in its place.
- An **issue** is one thing that the designers sent out: a revision of a sheet or a sketch, or a
  withdrawal. It's either **approved** for construction or for pricing only. The office can **void**
  one that it entered by mistake.
- A **delivery** is a batch of issues that take effect together. They're **waiting** until the
  office **releases** it. Its **transmittal** is the cover note that lists the numbers that it
  should have.
- A **crew** works in one area, under one foreman. Its **paper** is the drawings that it has
  downloaded or been handed, and hasn't discarded or handed on.

## How the current set is worked out
The dates on the issues decide it, and the order of the uploads doesn't matter.

1. Only approved issues are used. Those that are for pricing, void or waiting are left aside.
2. The latest revision of each sheet and sketch is taken. Within one day, revisions go by their
   labels: none, then A, A1, A2, A10, B … Z, AA, and then 0, 1, 1A, 2 … 10.
3. That revision is dropped if it was withdrawn on its day or later, or if another sheet replaced it
   on a later day. The sheets that are left are current, each in the area that its revision names.
4. Each current sheet is listed with the sketches that amend it, and those that it took over from
   the sheets that it replaced. A sketch stays through new revisions until one of them absorbs it.

A crew's drawing is **obsolete** unless it's a current sheet, or a sketch of a current sheet that's
in the crew's area or its hands. A crew is **outdated** if it holds an obsolete drawing, or a
current sheet without one of its sketches.

## Running it
Build the server, and start it with a name and a password for its first admin:

    stet build
    ADMIN_NAME=admin ADMIN_PASSWORD='a long password' tmp/main

It listens on 127.0.0.1:8080 and keeps its data in data/. `HOST`, `PORT` and `DATA` change those.
Then run this in another shell. It needs curl and Python.

```sh
api() { curl -sS -H "Authorization: Bearer $token" "127.0.0.1:8080$@"; echo; }
field() { python3 -c "import json, sys; print(json.load(sys.stdin)['$1'])"; }
echo '%PDF-1.7 a stand-in' > drawing.pdf

# Set up an area and a crew.
token=$(api /login --json '{"name": "admin", "password": "a long password"}' | field token)
api /areas/L1 -X PUT --json '{"name": "Level 1"}'
api /people --json '{"name": "fay", "password": "her long password", "role": "foreman"}'
api /crews/RED -X PUT --json '{"area": "L1", "foreman": "fay"}'

# Upload a sheet, and download it for the crew.
id=$(api '/sheets/E-101?revision=A&issued=2026-11-02&area=L1&approved=true' \
  --data-binary @drawing.pdf | field id)
api /crews/RED/paper/$id -X POST -o E-101.pdf

# A sketch arrives, and then a revision that doesn't absorb it.
api '/sketches/SK-1?issued=2026-11-09&amends=E-101&approved=true' --data-binary @drawing.pdf
api '/sheets/E-101?revision=B&issued=2026-11-16&area=L1&approved=true' --data-binary @drawing.pdf
api /crews/RED/set   # E-101 revision B, with SK-1
api /outdated        # RED, which holds revision A

# The crew throws revision A away.
api /crews/RED/paper/$id -X DELETE
api /outdated        # nobody

# Load a delivery, see what it will do, and release it.
api /deliveries/D1 -X PUT --json '{"sheets": ["E-101"], "sketches": []}'
api '/sheets/E-101?revision=C&issued=2026-11-23&area=L1&approved=true&delivery=D1' \
  --data-binary @drawing.pdf
api /deliveries/D1   # E-101 would go from revision B to C
api /deliveries/D1/release -X POST
```

## Routes
The roles are `foreman`, `supervisor`, `office` and `admin`, and each may do all that the earlier
ones may. A foreman reaches only their own crews.

| Route | Role | What it does |
|-|-|-|
| `POST /login`, `POST /logout` | anyone | Logging in takes `{name, password}`, and returns a bearer `token` |
| `POST /password` | foreman | Changes your own: `{password, new_password}` |
| `GET /areas`, `GET /crews` | foreman | Lists them |
| `GET /crews/:crew/set` | foreman | The current set of the crew's area: each sheet, with its sketches |
| `POST /crews/:crew/paper/:id` | foreman | Downloads a current drawing's file, and records that the crew holds it |
| `DELETE /crews/:crew/paper/:id` | foreman | Records that the crew has discarded it |
| `GET /crews/:crew/paper` | foreman | What the crew `holds`, what's `obsolete` and why, its `missing_sketches`, and what's left `to_download` |
| `POST /crews/:crew/handover` | supervisor | Passes its paper to another crew: `{to}` |
| `GET /outdated` | supervisor | Each crew that holds outdated paper, and which paper |
| `GET /areas/:area/set` | supervisor | Any area's current set |
| `GET /sheets/:number`, `GET /sketches/:number` | supervisor | Its history in issue order, each issue with a `status` |
| `GET /issues?from=&limit=` | supervisor | Every upload, in pages. Pass a page's `next` as `from`, or leave that out or empty for the first. Any other `from` gets 400 |
| `GET /issues/:id/file` | supervisor | Any upload's file, which isn't recorded against a crew |
| `PUT /crews/:crew`, `DELETE /crews/:crew` | supervisor | Adds or changes a crew, with `{area, foreman}`, or removes it |
| `GET /people` | supervisor | Lists the accounts |
| `POST /people`, `DELETE /people/:id` | office | Adds someone, with `{name, password, role}`, or removes them |
| `PUT /areas/:area` | office | Adds or renames an area: `{name}` |
| `POST /sheets/:number?issued=&approved=&area=` | office | Uploads a sheet. It may also have `revision`, `title`, `replaces`, `absorbs` and `delivery` |
| `POST /sketches/:number?issued=&approved=&amends=` | office | Uploads a sketch. It may also have `revision`, `title` and `delivery` |
| `POST /sheets/:number/withdrawals`, `POST /sketches/:number/withdrawals` | office | Withdraws one: `{issued, approved}`, and perhaps a `delivery` |
| `DELETE /issues/:id` | office | Voids an upload or a withdrawal that was a mistake |
| `GET /deliveries` | supervisor | Each one's `name` and `released_at`, which is null while it's open |
| `GET /deliveries/:name` | supervisor | Its `sheets`, `sketches` and `issues`, and an open one's check |
| `PUT /deliveries/:name` | office | Opens one, or corrects its lists: `{sheets, sketches}`, with up to 2,000 numbers in each. A list that a correction leaves out stays as it was, and the reply has both |
| `POST /deliveries/:name/release` | office | Makes all of its issues count, unless something is missing |
| `DELETE /deliveries/:name` | office | Cancels an open one, and voids the issues that wait for it alone |

## Uploading a drawing
An upload's body is a PDF, PNG or JPEG of up to 256 MiB. `issued` is the date on the drawing, and
`approved=false` means for pricing only. To split a sheet, upload each part with `replaces=E-101`.
Repeat `replaces`, `absorbs` or `amends` for each number, up to 200.

A part that keeps the old number takes no `replaces`. It mustn't be dated before the other parts,
and their later revisions mustn't say `replaces` again, or they'd replace it too.

## Loading and checking a delivery
Open a delivery with its transmittal's numbers, and name it as the `delivery` of each upload. Such
an issue is `waiting`, and has no effect, until a delivery that has it is released or it's sent
again without one. From then on it counts.

Reading an open delivery gives its check, which says what releasing it alone would do now:
- `missing` has the listed `sheets` and `sketches` for which it has no issue. These stop a release.
- `changes` has `{number, before, after}` for each sheet whose current revision or sketches would
  differ. Each side is the sheet as a set lists it, or null.
- `crews` has each crew that would gain an obsolete drawing or a missing sketch.
- `warnings` has `{code, id, number}` for an issue that isn't on the transmittal (`not_listed`),
  names a number that would have no approved drawing (`unknown_number`), is an approved drawing that
  wouldn't be current (`not_current`), or is one that also has another date (`redated`). These don't
  stop a release.

`redated` means that another approved drawing of the same kind, number and revision label has a
different date, and would count after the release. If neither has a label, their files have to be
the same too. Dates still decide which is current, so if an old revision was entered under the
transmittal's date, void that upload and send it with its own.

A direct upload gets no warnings, so a mistyped date or number gets a plain 201. To have a drawing
checked, send it in a delivery.

## Handing over a crew's paper
When one crew takes over another's prints, such as those in a shared gang box, a supervisor records
a handover. Its reply lists the drawings that were `handed_over`, in upload order, and sends no
file. Each keeps its `downloaded_at`, unless the second crew already held it and so has its own. An
unknown `to` gets 400 `unknown_crew`, and the first crew's own name gets 400 `same_crew`.

The second crew gains only what it could download. So a drawing that's obsolete, or is for another
area, stays with the first crew unless both hold it. The reply then also has `left_behind`: take
those prints out of the gang box, and discard them. If the second crew is taking over the area, move
it there before the handover.

## Replacing an admin
An admin may remove any other admin, and gets 403 `outranked` for removing themselves. So add the
new one with `POST /people` and the role `admin`, and have them remove the old one with
`DELETE /people/:id`. That ends the old one's sessions and frees their name. Their uploads stay, and
any crew of theirs needs a new foreman.

The same goes for the admin that `ADMIN_NAME` names. The server uses each such name only once, so a
restart doesn't bring them back, and a new `ADMIN_PASSWORD` doesn't reset their password. Take both
out of the settings afterward. If no admin can log in, restart with a new password and an
`ADMIN_NAME` that has never been used, and have that admin remove the others.

## Limits
- Paper that the second crew couldn't download stays with the first in a handover. If those prints
  stay in the gang box anyway, no report shows that the second crew has them.
- A handover can separate a sheet from a sketch that also amends a sheet in the second crew's area.
  The first crew keeps the sheet, and is then outdated for lacking the sketch.
- A download that breaks off or fails still counts as held, so the drawing leaves `to_download`.
  Download it again, or discard it.
- A foreman's download can't be resumed. Its reply says `accept-ranges: bytes`, but asking for a
  range gets the whole file again.
- If a stored file is damaged, uploading it again gets 200 and doesn't mend it.
- `GET /outdated` doesn't come in pages, so it can get 507 `over_memory`, as when twenty crews each
  lack 100 sketches on each of 200 sheets. Each crew's own report still works then.
- When sheets are renumbered in a chain, a sketch also stays on the sheet that takes its sheet's old
  number. The office has to say that this one absorbs it too.
- If E-1 is split into E-1 and E-2, a later revision of E-2 that repeats `replaces=E-1` takes E-1
  out of the set. A new revision of a sketch that names only E-1 leaves E-2 with neither revision.
- A sketch that's revised on the day that it's absorbed is absorbed too.
- A build from before there were deliveries refuses data that has one. Its own data opens in this
  build as it is, and all of it counts.

## What's proved, and what's tested
`stet prove` checks the proofs, which cover every input. `stet test --scripts` runs the tests, which
try examples and drawn cases.

src/meaning.stet defines words such as "later" and "still amends", and calls none of the code that's
proved against it. The proofs take the store library's word for how its tables and indexes work.
They don't rule out a request being stopped, as by its limit on memory or time.

A crew "holds" what's on its record, and that may not be what's in its gang box. A download that
breaks off counts as held, and paper that a handover leaves behind still counts as the first crew's.

### Proved
These are proved of a set, from the stored uploads to the ids in the reply:
- An area's set has exactly its approved sheets that no later approved issue has revised, replaced
  or withdrawn. An upload that's void or waiting counts as never issued.
- Each sheet has exactly the sketches that still amend it, including those that came down to it
  through splits and mergers, and none that it has absorbed since it got them.
- Within a day, revisions go by their labels: none, then by the letters that they start with, and
  then by the value of the number that they start with. Two that start alike go by length and the
  alphabet.
- Neither the order of the issues nor any pricing issue changes which sheets and sketches are
  listed.
- Two revisions of a sheet are never both current, even in different areas, and no sheet is listed
  with two revisions of a sketch.

These are proved of a crew's paper, from the stored rows to the lists that a report is written from:
- A crew is listed as outdated exactly when it holds an obsolete drawing or lacks a held sheet's
  sketch. What's obsolete, which sketches are missing from which sheets, and what's left to download
  are all exact.
- The check on a download passes exactly when the caller may act for the crew, and the drawing is a
  current sheet in its area or its hands, or a sketch of one. So it's never void, waiting or for
  pricing.
- That route sends a file only after the change that records it has succeeded. The only other route
  that calls the library's function for sending a file is `GET /issues/:id/file`.
- The check of who may act for a crew refuses another foreman just as if the crew didn't exist.

These are proved of a handover, from the stored rows to the ids that its reply is written from:
- Once the caller's role has been checked, it succeeds exactly when both crews exist and aren't the
  same. One that's refused changes nothing.
- It moves exactly those of the first crew's drawings that the second already holds or could
  download, which may be none. Those are `handed_over`, and the rest are `left_behind`.
- Each drawing that moves keeps its `downloaded_at`, unless the second crew has its own.
- Between them, the two crews hold the same drawings as before. Nothing changes but their paper.

These are proved of deliveries, from the stored rows to the lists that a check is written from:
- Adding an issue to a delivery, new or repeated, or cancelling a delivery, never changes which
  issues count. So it changes no set, report or download.
- A correction to an open delivery sets the lists that it gives, and changes nothing else.
- A release that succeeds ends the wait of all of its issues and no others. One that's refused
  changes nothing.
- A check's `changes` and `crews` are exactly what releasing the delivery would then bring about.
- Once no delivery is open, each set has the sheets and sketches that it would have if every upload
  that isn't void had been sent directly, in any order.

These are proved of every route, including any that's added later:
- None alters or removes an upload, apart from voiding it, or removes a crew that holds paper.
- None adds a drawing to a crew's record unless the crew could download it.
- None leaves an issue waiting in a released delivery, or waiting in no delivery at all.
- None stores two uploads of a sheet or a sketch with the same date, revision and approval, unless
  one is void. None stores an upload under another's id.

Several of the other proofs rely on those last two. They're proved of a store that starts empty, and
aren't checked when saved data is opened.

### Checked on every change, as the server runs
Only the office changes drawings, areas and deliveries, no area is removed, a foreman can't change a
crew, and a foreman changes only their own crew's paper. A released delivery never changes, and an
issue that counts never waits again.

### Only tested
The proofs don't cover these:
- Turning a request into an upload, and which uploads are accepted, repeated or refused.
- That each handler passes the right caller, crew, area, delivery and drawing to the proved
  functions, and that a download has that drawing's file and leaves other paper on the record.
- Which delivery an issue joins, that one sent directly counts at once, when a release is refused,
  that a release closes its delivery, which issues a cancellation voids, and a check's `missing` and
  `warnings`.
- The rest of each reply: a drawing's details, the order of a list and that it has no repeats, the
  step from a report's, a handover's or a check's lists to its JSON, and each `status` and `reason`.
- Discarding paper, who may read what or hand paper over, and that no reply tells a foreman of
  another's crew.
- Accounts, including who may remove whom and that an admin always remains.
- Which `from` the list of issues takes, and which of a correction's lists a request gives.
- That files are kept, and surviving races and crashes.

The tests in src/scenes/ run the server on a simulated network, disk and clock. src/job.tests plays
drawn jobs through the routes, with voids, deliveries, handovers, two areas and two crews. After
each step it compares every set, report, status, download and check with a separate model, there and
in src/clerk.tests. test/large_job.py runs the built server. With 50,000 issues, a set takes about
0.2 s and the list of outdated crews 0.4 s. A delivery of 2,000 sheets and 2,000 sketches then takes
about a second to check, and 0.2 s to release. Handing over 2,000 drawings takes under a second.
