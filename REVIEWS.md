# Reviews

## 2027-01-07, at 4e4196d
**No bug was found.** All of this was tried on the built server:
- Blank, repeated, misspelled and badly escaped fields, odd dates, titles and names, and files that
  are empty or cut short.
- A stranger, another crew's foreman, the office reaching above itself, and repeats with and without
  an idempotency key.
- An upload whose delivery is released or cancelled, or whose sender is removed, while it arrives.
- Handovers among four crews from eight callers at once, with five kills. Each of 60 drawings stayed
  with exactly one crew.
- Data saved by the build from before deliveries, and README.md's example.
- 95,000 issues and 150 crews, and then the limit of 100,000 files. Handing over 2,000 drawings took
  0.2 s, checking a delivery of 4,000 issues 1.1 s, and listing the outdated crews 1.6 s.

### For the owner to decide
Each of these could hurt a user, and the worst is first. Every issue is approved.

1. **Should a handover pass on obsolete paper?** RED holds E-1 A and E-2 A, and E-1 B arrives. A
   handover to BLUE moves E-2 and lists E-1 A as `left_behind`. `/outdated` then names RED and not
   BLUE, though the ticket says that the prints stay in the gang box. RED can't be removed until it
   discards E-1 A, and then no report shows that print. This departs from the ticket to keep rule 6,
   and is the open question in NOTES.md.
2. **Should a handover separate a sheet from its sketch?** RED, in L1, holds E-1 and SK-1, which also
   amends a sheet in L2. A handover to BLUE, in L2, moves SK-1 and leaves E-1. Nobody was outdated
   before, and now RED is, for lacking SK-1.
3. **Should a download that fails count as held?** A crew lacks a sketch of 50 MiB, and its download
   breaks off at the start. The crew is no longer outdated, and the sketch leaves `to_download`. A
   download is also recorded when it gets 500 because the stored file has been cut short. Uploading
   that file again gets 200, and doesn't mend it.
4. **Should a direct upload get the warnings that a delivery does?** E-1 B dated 2016 for 2026, and
   a sketch that amends E1 for E-1, each get a plain 201. Neither reaches the set, and the crew that
   holds E-1 A isn't outdated.
5. **Should `/outdated` come in pages?** Twenty crews each hold 200 sheets, and 100 new sketches each
   amend all of them. It gets 507 `over_memory`, and says to ask for less, which it has no way to
   take. With 80 such sketches it works, as it does with 200,000 obsolete prints, and each crew's own
   report still works with 200. Few jobs would come near this.

These were settled earlier, and still work as NOTES.md says. Each can drop a drawing with no warning:
- E-1 is split into E-1 and E-2. A later revision of E-2 that repeats `replaces=E-1` takes E-1 out of
  the set.
- After that split, a new revision of a sketch that names only E-1 leaves E-2 with neither revision.
- A sketch that's revised on the day that it's absorbed is absorbed too.
- Of revisions A1 and B with one date, A1 is current. The owner has asked for B, in a later ticket.
