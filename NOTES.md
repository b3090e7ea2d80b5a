# Notes

## Rules that must always hold
1. The current set is the same whatever order the uploads arrived in. Once every delivery is
   released, it's just as if each issue had been uploaded directly.
2. A sheet that counts is in the set until a later approved issue that counts revises, splits or
   withdraws it, and no longer. So it never has two current revisions.
3. Nothing that was issued only for pricing ever changes what a crew builds from.
4. A sheet is listed with every sketch that still amends it, and none that it has absorbed.
5. A crew is reported exactly when it holds an obsolete drawing, or a sheet without one of its
   sketches.
6. A foreman gets only current drawings, only for their own crew, and never off the record.
7. Only the office changes the drawings and deliveries, and an upload is never altered or lost
   afterward.
8. No crew is affected by an issue that's waiting, and a release takes effect whole or not at all.
9. A delivery's `changes` and `crews` are exactly what releasing it at that moment would bring
   about.
10. A correction to a delivery changes only the lists that it gives.
11. A handover loses no paper and changes no other crew's record. One that's refused changes
    nothing.
12. An admin always remains, even if two remove each other at the same moment.

## Other rules

### Uploads
- A server holds one building project, and a sheet's number means the same sheet in all of its
  areas.
- Numbers, revision labels, areas, crews and deliveries are 1 to 40 letters, digits, hyphens, dots
  or underscores, and case doesn't matter. E101 and E-101 are different sheets. Sheets and sketches
  are numbered apart.
- An upload is refused if its date is after tomorrow in UTC, its area hasn't been declared, or its
  query has an unknown name. A withdrawal has the same limit on its date, and takes no query.
  No date is too old, so a new revision that's dated 2016 for 2026 counts as superseded.
- A server keeps up to 100,000 files and 1 TiB, counting void ones, and then refuses uploads.
- An upload that repeats another's number, date, revision and approval gets 200 if all else is the
  same too, and joins any delivery that it names. If not it gets 409, even against an issue that's
  waiting, and the first one stands until it's voided.
- An issue may name a sheet or a sketch that hasn't arrived yet. A sketch that's on no sheet for
  that reason has the status `no_sheet`.
- Voiding can't be undone, but the drawing can be uploaded again.

### Sheets and sketches
- A revision after a withdrawal brings the sheet back, with any sketches that it never absorbed.
- `replaces` ends the other sheet as soon as any one part of a split is uploaded.
- A revision absorbs only the sketches that it names, only for its own sheet, and only their
  revisions that are dated on or before its own day. A sketch that's revised after that amends the
  sheet again.
- A sheet that replaces another gets that one's sketches, even one that its own number had absorbed
  earlier, until that revision or a later one absorbs them. Repeating `replaces` on a later revision
  brings none back, unless the replaced number has been reissued in between.
- If E-1 became E-2, which absorbed a sketch, and then E-1 again, the sketch is listed until a
  revision of E-1 absorbs it.
- Each revision of a sketch goes by its own `amends`. If that names a sheet which has already been
  split, the sketch goes to the parts, unless that number has been reissued in between.
- A drawing's status, and the reason that it's obsolete, is the last thing that ended it. Within one
  day, `withdrawn` wins over `replaced`, and that over `superseded`.

### Crews and people
- A crew holds a drawing until its foreman or a supervisor says that it's been discarded, or it's
  handed over. It keeps its paper when it downloads a new revision, or its area or foreman changes.
- A sketch that's obsolete for a crew while another area still needs it has the reason
  `for_other_sheets`.
- A foreman who asks for another's crew gets 404.
- A handover from an unknown crew gets 404, even if `to` is unknown too or is the same name. A `to`
  that couldn't be a crew's name gets the 400 of any malformed field, and not `unknown_crew`.
- The office may give roles up to its own, and remove those below it. Someone who forgets their
  password is removed, added again and given back their crews.

### Deliveries
- A withdrawal or a pricing issue is `waiting` like any other, and an upload's reply says so.
- An empty or null `delivery` is refused as unknown, so that a blank field can't send a drawing or a
  withdrawal to the crews. One that couldn't be a delivery's name gets the 400 of any malformed
  field.
- A new delivery's list that's left out is empty, and a null list gets 400. A list's order and
  repeats don't matter.
- A void issue doesn't keep its number out of `missing`. A change to the job since a delivery was
  checked doesn't stop its release.
- A released delivery's issues can be voided. An upload into it gets 409 `released`, even as a retry
  of one that it already has.
- Cancelling a delivery frees its name.
- A delivery's `crews` has a crew that's already outdated only if it would gain another obsolete
  drawing, or a sketch that's missing from a sheet that it wasn't missing from.
- Warnings cover a delivery's issues that already count, too. One issue's go `not_listed`, then
  `unknown_number` by number, then `not_current`, then `redated`. A number that's unknown both as a
  sheet and as a sketch gets one, and so does a drawing that has several other dates.
