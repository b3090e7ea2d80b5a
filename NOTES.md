# Notes

## Open questions for the owner
SPEC.md leaves these open. Each says what the program does today.

1. **Should crews see a sheet that has only ever been issued for pricing?** They don't. A pricing
   issue is kept on file and has no effect on any set, even if it splits, absorbs or withdraws.
2. **Does every later revision absorb a sheet's sketches?** No, only those that the office says it
   absorbs. Listing a sketch for too long seemed safer than dropping one that was never drawn in.
3. **When does a crew stop holding old paper?** When its foreman or a supervisor says that it's been
   discarded. Downloading the new revision doesn't take the old one off the wall.
4. **Which of two revisions with one issue date is later?** The one with the later revision label:
   none, then A, B … Z, AA, and then 0, 1, 1A, 2 … 10. Among labels that start with a letter, the
   longer is the later, so A1 comes after B.
5. **Is there more than one building project?** A server holds one, and a sheet's number means the
   same sheet in all of its areas. Run another server for another project.
6. **Which part of a split sheet gets its sketches?** Every part, until that part absorbs them.
7. **Should a set download as one file?** Today a foreman lists the set and downloads each drawing,
   so the record shows just what was fetched.
8. **Should a split ever end the part that kept the old number?** It does if another part says
   `replaces` on a later day, whether that part is late or is a revision that repeats it. That looks
   just like a merger, so the sheet leaves the set until the upload is voided or the sheet reissued.
9. **Should a sketch's new revision go to every sheet that had the old one?** It goes by its own
   `amends`. If E-1 was split into E-1 and E-2, a later revision that names only E-1 leaves E-2 with
   neither revision.
10. **Should `absorbs` name a sketch's revision?** It names only the number, so a sketch that's
    revised again on the day that it's absorbed counts as absorbed too.
11. **Should a sheet that gets its old number back stay clear of what it absorbed meanwhile?** It
    doesn't. If E-1 became E-2, which absorbed a sketch, and then E-1 again, the sketch is listed
    until a revision of E-1 absorbs it.
12. **Should a very old issue date be refused?** It isn't, so a new revision that's dated 2016 for
    2026 is accepted, and counts as superseded.

## Rules that must always hold
1. The current set is the same whatever order the uploads arrived in.
2. A sheet is in the set until a later approved issue revises, splits or withdraws it, and no longer.
   So it never has two current revisions.
3. Nothing that was issued only for pricing ever changes what a crew builds from.
4. A sheet is listed with every sketch that still amends it, and none that it has absorbed.
5. A crew is reported exactly when it holds an obsolete drawing, or a sheet without one of its
   sketches.
6. A foreman gets only current drawings, only for their own crew, and never off the record.
7. Only the office changes the drawings, and an upload is never altered or lost afterward.

## Other rules
- Numbers, revision labels, areas and crews are 1 to 40 letters, digits, hyphens, dots or
  underscores, and case doesn't matter. E101 and E-101 are different sheets. Sheets and sketches are
  numbered apart.
- An upload is refused if its date is after tomorrow in UTC, its area hasn't been declared, or its
  query has an unknown name. A withdrawal has the same limit on its date, and takes no query.
- A server keeps up to 100,000 files and 1 TiB, counting void ones, and then refuses uploads.
- An upload that repeats another's number, date, revision and approval gets 200 if all else is the
  same too. If not it gets 409, and the first one stands until it's voided.
- An issue may name a sheet or a sketch that hasn't arrived yet, so a mistyped number is accepted.
  A sketch that's on no sheet for that reason has the status `no_sheet`.
- A sheet is in one area, which is that of its current revision.
- A withdrawal ends the revisions dated up to and including its day. A later one brings the sheet
  back, with any sketches that it never absorbed.
- `replaces` ends the other sheet's revisions from earlier days, as soon as any one part is uploaded.
  So a part of a split may keep the old number.
- A revision absorbs only a sketch that's dated on or before its own day, and only for its own sheet.
  A sketch that's revised after that amends the sheet again.
- A sheet that replaces another gets that one's sketches, even one that its own number had absorbed
  earlier, until that revision or a later one absorbs them. Repeating `replaces` on a later revision
  brings none back, unless the replaced number has been reissued in between.
- A sketch that names a sheet which has already been split goes to the parts, unless that number has
  been reissued in between.
- A voided upload counts as never issued, and is obsolete for any crew that holds it. Voiding can't
  be undone, but the drawing can be uploaded again.
- A download is recorded before its file is sent, so one that breaks off still counts as held.
- A foreman who asks for another's crew gets 404, as if it didn't exist.
- A drawing's status, and the reason that it's obsolete, is the last thing that ended it. Within one
  day, `withdrawn` wins over `replaced`, and that over `superseded`.
- A sheet that a crew never downloaded doesn't make it outdated.
- A crew keeps its paper when its area or foreman changes, and may still download the sketches for a
  current sheet that it holds. It can't be removed until all of its paper is discarded.
- A sketch is obsolete for a crew once it amends no current sheet that's in their area or in their
  hands, even if another area still needs it. The reason is then `for_other_sheets`.
- The office chooses each person's first password, and may give roles up to its own and remove those
  below it. Someone who forgets their password is removed, added again and given back their crews.
