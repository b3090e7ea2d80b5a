# Notes

## Open questions for the owner
There are none. README.md gives the limits that the owner has accepted.

## Rules that must always hold
1. The current set is the same whatever order the uploads arrived in.
2. A sheet that counts is in the set until a later approved issue that counts revises, splits or
   withdraws it, and no longer. So it never has two current revisions.
3. Nothing that was issued only for pricing ever changes what a crew builds from.
4. A sheet is listed with every sketch that still amends it, and none that it has absorbed.
5. A crew is reported exactly when it holds an obsolete drawing, or a sheet without one of its
   sketches.
6. A foreman gets only current drawings, only for their own crew, and never off the record.
7. Only the office changes the drawings and deliveries, and an upload is never altered or lost
   afterward.
8. No crew is affected by an issue that's waiting, and a release takes effect whole or not at all.
9. A delivery's `changes` and `crews` are exactly what releasing it at that moment would bring about.
10. Once every delivery is released, the sets are just as if each issue had been uploaded directly,
    in any order.
11. A handover loses no paper: each drawing that either crew held is still held by one of them.
12. A handover changes no other crew's record, and one that's refused changes nothing.
13. An admin always remains, even if two remove each other at the same moment.
14. A correction to a delivery changes only the lists that it gives.

## Other rules
- A server holds one building project, and a sheet's number means the same sheet in all of its areas.
- Numbers, revision labels, areas, crews and deliveries are 1 to 40 letters, digits, hyphens, dots or
  underscores, and case doesn't matter. E101 and E-101 are different sheets. Sheets and sketches are
  numbered apart.
- Of two revisions with one date, the later has the later label: none, then A, A1, A2, A10, B … Z,
  AA, and then 0, 1, 1A, 2 … 10. Labels with the same leading letters or number go by length and then
  the alphabet. This holds for sketches too, whenever they were uploaded.
- Crews don't see a sheet that has only been issued for pricing.
- An upload is refused if its date is after tomorrow in UTC, its area hasn't been declared, or its
  query has an unknown name. A withdrawal has the same limit on its date, and takes no query.
  No date is too old, so a new revision that's dated 2016 for 2026 counts as superseded.
- A server keeps up to 100,000 files and 1 TiB, counting void ones, and then refuses uploads.
- An upload that repeats another's number, date, revision and approval gets 200 if all else is the
  same too. If not it gets 409, and the first one stands until it's voided.
- An issue may name a sheet or a sketch that hasn't arrived yet, so a mistyped number is accepted.
  A sketch that's on no sheet for that reason has the status `no_sheet`.
- A sheet is in one area, which is that of its current revision.
- A withdrawal ends the revisions dated up to and including its day. A later one brings the sheet
  back, with any sketches that it never absorbed.
- `replaces` ends the other sheet's revisions from earlier days, as soon as any one part is uploaded.
  So a part of a split may keep the old number, until another part says `replaces` on a later day.
- Every part of a split gets the sheet's sketches, until that part absorbs them.
- A revision absorbs only the sketches that it names, only for its own sheet, and only their
  revisions that are dated on or before its own day. A sketch that's revised after that amends the
  sheet again.
- A sketch's new revision goes by its own `amends`. If E-1 was split into E-1 and E-2, one that names
  only E-1 leaves E-2 with neither revision.
- If E-1 became E-2, which absorbed a sketch, and then E-1 again, the sketch is listed until a
  revision of E-1 absorbs it.
- A sheet that replaces another gets that one's sketches, even one that its own number had absorbed
  earlier, until that revision or a later one absorbs them. Repeating `replaces` on a later revision
  brings none back, unless the replaced number has been reissued in between.
- A sketch that names a sheet which has already been split goes to the parts, unless that number has
  been reissued in between.
- A voided upload counts as never issued, and is obsolete for any crew that holds it. Voiding can't
  be undone, but the drawing can be uploaded again.
- A set is downloaded a drawing at a time. A download is recorded before its file is sent, so one
  that breaks off still counts as held.
- A crew holds a drawing until its foreman or a supervisor says that it's been discarded, or it's
  handed over, even once the crew has downloaded a new revision.
- A handover from an unknown crew gets 404, even if `to` is unknown too or is the same name. A `to`
  that couldn't be a crew's name gets the 400 of any malformed field, and not `unknown_crew`.
- A foreman who asks for another's crew gets 404, as if it didn't exist.
- A drawing's status, and the reason that it's obsolete, is the last thing that ended it. Within one
  day, `withdrawn` wins over `replaced`, and that over `superseded`.
- A sheet that a crew never downloaded doesn't make it outdated.
- A crew keeps its paper when its area or foreman changes, and may still download the sketches for a
  current sheet that it holds. It can't be removed while it holds any paper.
- A sketch is obsolete for a crew once it amends no current sheet that's in their area or in their
  hands, even if another area still needs it. The reason is then `for_other_sheets`.
- The office chooses each person's first password, and may give roles up to its own and remove those
  below it. An admin may also remove any other admin. Someone who forgets their password is removed,
  added again and given back their crews.
- An issue counts once any delivery that has it is released, or once it's sent without a delivery.
  Until then it's `waiting`, even if it's a withdrawal or for pricing, and so says its upload's reply.
- An exact repeat joins the delivery that it names. A differing one gets 409 even against an issue
  that's waiting. An issue that counts never waits again.
- An empty or null `delivery` is refused as unknown, so that a blank field can't send a drawing or a
  withdrawal to the crews. One that couldn't be a delivery's name gets the 400 of any malformed field.
- A new delivery's list that's left out is empty, and a null list gets 400. A list's order and
  repeats don't matter.
- A delivery can't be released while a listed number has no issue in it, leaving void ones aside.
  Warnings don't stop it, and nor does a change to the job since it was checked.
- A released delivery never changes, though its issues can be voided. An upload into it gets 409
  `released`, even as a retry of one that it already has.
- Cancelling a delivery voids the issues that wait for it alone, and frees its name.
- A delivery's `crews` has a crew that's already outdated only if it would gain something: another
  obsolete drawing, or a sketch that's missing from a sheet that it wasn't missing from.
- Warnings cover a delivery's issues that already count, too. One issue's go `not_listed`, then
  `unknown_number` by number, then `not_current`, then `redated`. A number that's unknown both as a
  sheet and as a sketch gets one, and so does a drawing that has several other dates.
