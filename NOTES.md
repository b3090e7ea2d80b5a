# Notes

## Open questions for the owner
SPEC.md leaves these open. Each says what the program does today.

1. **Should crews see a sheet that has only ever been issued for pricing?** They don't. A pricing
   issue is kept on file and has no effect on any set, even if it splits, absorbs or withdraws.
2. **Does every later revision absorb a sheet's sketches?** No, only those that the office says it
   absorbs. Listing a sketch for too long seemed safer than dropping one that was never drawn in.
3. **When does a crew stop holding old paper?** When its foreman or a supervisor says that it's been
   discarded. Downloading the new revision doesn't take the old one off the wall.
4. **Which of two revisions with one issue date is later?** The one with the later revision label:
   none, then A, B … Z, AA, and then 0, 1, 1A, 2 … 10.
5. **Is there more than one building project?** A server holds one, and a sheet's number means the
   same sheet in all of its areas. Run another server for another project.

## Rules that must always hold
1. The current set is the same whatever order the uploads arrived in.
2. A sheet is in the set until a later approved issue revises, splits or withdraws it, and no longer.
3. Nothing that was issued only for pricing ever changes what a crew builds from.
4. A sheet is listed with every sketch that still amends it, and none that it has absorbed.
5. A crew is reported exactly when it holds an obsolete drawing, or a sheet without one of its
   sketches.
6. A foreman gets only current drawings, only for their own crew, and never off the record.
7. Only the office changes the drawings, and an upload is never altered or lost afterward.
