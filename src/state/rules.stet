// The rules that every change to the tables has to follow.
part of state

pub State is saved_state.Stored {
  keeps_members = true
  keeps_files = true

  fn rules(before: State, after: State, edit tx: Tx) {
    // A new table won't compile until it's listed here.
    State { areas, uploads, crews, downloads, deliveries, enclosures, waiting } = after
    is_office = tx.role >= Role.office.rank

    areas_stay = areas.all_changes(before.areas, (_, _, area) => is_office and area is not none)
    tx.guard_rule("only the office names areas, and none is removed", areas_stay)

    by_office = uploads.all_changes(before.uploads, (_, _, _) => is_office)
    tx.guard_rule("only the office changes the drawings", by_office)

    uploads_stay = uploads.all_changes(before.uploads, (_, earlier, upload) => {
      first = earlier else return true
      upload is some(kept) and kept.is_void and kept == Upload { ..first, is_void: true }
    })

    kept_uploads_stay =
      tx.keeps_rule("an upload may be voided, but never altered or removed", uploads_stay)
    proved require kept_uploads_stay

    loaded_by_office = deliveries.all_changes(before.deliveries, (_, _, _) => is_office)
      and enclosures.all_changes(before.enclosures, (_, _, _) => is_office)
      and waiting.all_changes(before.waiting, (_, _, _) => is_office)
    tx.guard_rule("only the office changes deliveries", loaded_by_office)

    only_new_wait = waiting.all_changes(before.waiting, (id, earlier, _) => {
      earlier is not none or not before.uploads.has(id)
    })

    tx.guard_rule("an issue that counts never waits again", only_new_wait)

    released_stay = deliveries.all_old_rows(
      before.deliveries,
      earlier => earlier.released_at is none,
    )
      and enclosures.all_changes(before.enclosures, ((name, _), _, _) => {
        before.deliveries.get(name)?.released_at is none
      })

    tx.guard_rule("a delivery that has been released never changes", released_stay)

    by_supervisor = crews.all_changes(before.crews, (_, _, _) => tx.role >= Role.supervisor.rank)
    tx.guard_rule("a foreman can't change a crew", by_supervisor)

    by_own_foreman = downloads.all_changes(before.downloads, ((name, id), _, _) => {
      crews.get(name) is some(crew)
        and access.may_act_for(tx.user_id, tx.role, crew)
        and uploads.has(id)
    })

    tx.guard_rule("only its foreman or a supervisor records a crew's paper", by_own_foreman)

    paper_stays = crews.all_changes(before.crews, (name, _, crew) => {
      crew is not none or downloads.count_under(name) == 0
    })

    kept_paper_stays = tx.keeps_rule("a crew that holds paper isn't removed", paper_stays)
    proved require kept_paper_stays

    if not tx.skips_proof {
      proved require if before.files_by_id() { after.files_by_id() }
      proved require if before.has_no_ties() { after.has_no_ties() }
      proved require if before.files_by_id() and before.waits_for_open_deliveries() {
        after.waits_for_open_deliveries()
      }

      proved require holdings.adds_only_current_paper(before, after)
    }
  }
}
