# Reviews
The owner has since settled every question below. README.md and NOTES.md say what holds today.

## 2027-01-07, at 4e4196d
**No bug was found.** All of this was tried on the built server:
- Blank, repeated, misspelled and badly escaped fields, odd dates, titles and names, and files that
  are empty or cut short.
- A stranger, another crew's foreman, the office reaching above itself, and repeats with and without
  an idempotency key.
- An upload whose delivery is released or cancelled, or whose sender is removed, while it arrives.
- Handovers among four crews from eight callers at once, with five kills. Each of 60 drawings stayed
  with exactly one crew.
- Data saved by the build from before deliveries, and README.md's example.
- 95,000 issues and 150 crews, and then the limit of 100,000 files. Handing over 2,000 drawings took
  0.2 s, checking a delivery of 4,000 issues 1.1 s, and listing the outdated crews 1.6 s.

### For the owner to decide
Each of these could hurt a user, and the worst is first. Every issue is approved.

1. **Should a handover pass on obsolete paper?** RED holds E-1 A and E-2 A, and E-1 B arrives. A
   handover to BLUE moves E-2 and lists E-1 A as `left_behind`. `/outdated` then names RED and not
   BLUE, though the ticket says that the prints stay in the gang box. RED can't be removed until it
   discards E-1 A, and then no report shows that print. This departs from the ticket to keep rule 6,
   and is the open question in NOTES.md.
2. **Should a handover separate a sheet from its sketch?** RED, in L1, holds E-1 and SK-1, which also
   amends a sheet in L2. A handover to BLUE, in L2, moves SK-1 and leaves E-1. Nobody was outdated
   before, and now RED is, for lacking SK-1.
3. **Should a download that fails count as held?** A crew lacks a sketch of 50 MiB, and its download
   breaks off at the start. The crew is no longer outdated, and the sketch leaves `to_download`. A
   download is also recorded when it gets 500 because the stored file has been cut short. Uploading
   that file again gets 200, and doesn't mend it.
4. **Should a direct upload get the warnings that a delivery does?** E-1 B dated 2016 for 2026, and
   a sketch that amends E1 for E-1, each get a plain 201. Neither reaches the set, and the crew that
   holds E-1 A isn't outdated.
5. **Should `/outdated` come in pages?** Twenty crews each hold 200 sheets, and 100 new sketches each
   amend all of them. It gets 507 `over_memory`, and says to ask for less, which it has no way to
   take. With 80 such sketches it works, as it does with 200,000 obsolete prints, and each crew's own
   report still works with 200. Few jobs would come near this.

These were settled earlier, and still work as NOTES.md says. Each can drop a drawing with no warning:
- E-1 is split into E-1 and E-2. A later revision of E-2 that repeats `replaces=E-1` takes E-1 out of
  the set.
- After that split, a new revision of a sketch that names only E-1 leaves E-2 with neither revision.
- A sketch that's revised on the day that it's absorbed is absorbed too.
- Of revisions A1 and B with one date, A1 is current. The owner has asked for B, in a later ticket.

## 2027-01-07, a second review, at 33fdeff
**No bug was found.** This looked where the review above didn't, again on the built server:
- Saved data that's cut short, altered, missing, reached through a link, replaced while in use or
  opened by a second server, and writes that fail for lack of room. The server refused to start,
  answered with an error or logged a warning, and never sent a wrong file.
- A kill and a SIGTERM during an upload. That, and repeated or refused uploads, left no stray file.
- Chunked, compressed and partial uploads, one idempotency key with two files, downloads with ranges
  and conditions, and an upload and a download that each took two minutes.
- Accented and look-alike names, 300 people, a removed foreman's name used again, and sessions after a
  new password, a logout and a restart.
- One delivery of 45,000 issues: checking, releasing and cancelling each took under 2 s. Handing over
  9,000 drawings took 0.2 s. With 200 sheets split into 8 parts, and 25 revisions of each that repeat
  `replaces`, a set took 1.5 s.
- With 50,000 issues: every page of `/issues`, 60 crews downloading at once, 40 handovers at once,
  and a memory limit of 512 MiB. 100 crews asking for their sets at once all got them in about 3 s.
  Of 300 such requests, a tenth got 503.

### For the owner to decide
The questions above still stand. These are new, and the worst is first. Every issue is approved.

1. **Should an old drawing that's sent again under a new date become current?** E-1 B (2026-11-16)
   absorbed SK-1. A later delivery repeats E-1 A, with the same label and the very same file, and the
   office enters the transmittal's date, 2026-11-23. The check shows the change, but has no warning.
   Once it's released, the set has revision A without SK-1, and the crew is told that B is
   `superseded`.
2. **Should an admin be removable?** An admin gets 403 `outranked` for removing another admin or
   themselves, and so does one who's added later by `ADMIN_NAME`. A new `ADMIN_PASSWORD` doesn't reset
   the password. So an admin who leaves, or whose password is stolen and changed, keeps full access.
   NOTES.md's cure for a forgotten password doesn't work for one either.
3. **Should a correction that leaves out a list empty it?** D3 lists the sheets P-2A and P-2B, and
   only P-2A has arrived, so its release gets 409. The office corrects its sketches by sending
   `{"sketches": []}`. That empties `sheets`, and half of the split is then released. NOTES.md says
   that a list that's left out is empty.
4. **Should a withdrawal with `"delivery": null` count at once?** It gets 201, and the sheet leaves
   the set. A client that sends a blank field as null gets around the rule in NOTES.md that a blank
   `delivery` is refused. With `""` a withdrawal is refused, though as `bad_request`, where an upload
   gets `unknown_delivery`.
5. **Should a sketch stay with a number that has passed to another sheet?** SK-2 amends P-2. On one
   day, P-2 is renumbered P-3, which absorbs SK-2, and P-1 is renumbered P-2. The new P-2 is listed
   with SK-2, which was never drawn for it. The office has to say that the new P-2 absorbs it
   too.
6. **Should a foreman be able to resume a download?** Its reply has `accept-ranges: bytes`, but a
   request with `Range` and `If-Range` gets the whole file again, which may be 256 MiB.
