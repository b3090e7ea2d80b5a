// The rules that every change to the tables has to follow.
part of state

pub State is saved_state.Stored {
  keeps_members = true
  keeps_files = true

  fn rules(before: State, after: State, edit tx: Tx) {
    // A new table won't compile until it's listed here, as a reminder to give it rules.
    State {
      areas: _,
      uploads: _,
      crews: _,
      downloads: _,
      deliveries: _,
      enclosures: _,
      waiting: _,
    } = after

    guard_areas(before, after, edit tx)
    guard_uploads(before, after, edit tx)
    guard_deliveries(before, after, edit tx)
    guard_crews(before, after, edit tx)

    // The rest are proved of every route, which only works for a `proved require` in this function.
    kept_uploads = tx.keeps_rule(
      "an upload may be voided, but never altered or removed",
      uploads_stay(before, after),
    )
    proved require kept_uploads

    kept_paper = tx.keeps_rule("a crew that holds paper isn't removed", paper_stays(before, after))
    proved require kept_paper

    if not tx.skips_proof {
      proved require if before.files_by_id() { after.files_by_id() }
      proved require if before.has_no_ties() { after.has_no_ties() }
      proved require if before.files_by_id() and before.waits_for_open_deliveries() {
        after.waits_for_open_deliveries()
      }

      proved require paper_meaning.adds_only_current_paper(before, after)
    }
  }
}

fn is_office(tx: Tx) -> Bool { tx.role >= Role.office.rank }

fn guard_areas(before: State, after: State, edit tx: Tx) {
  areas_stay =
    after.areas.all_changes(before.areas, (_, _, area) => is_office(tx) and area is not none)
  tx.guard_rule("only the office names areas, and none is removed", areas_stay)
}

fn guard_uploads(before: State, after: State, edit tx: Tx) {
  by_office = after.uploads.all_changes(before.uploads, (_, _, _) => is_office(tx))
  tx.guard_rule("only the office changes the drawings", by_office)
}

fn uploads_stay(before: State, after: State) -> Bool {
  after.uploads.all_changes(before.uploads, (_, earlier, upload) => {
    first = earlier else return true
    upload is some(kept) and kept.is_void and kept == Upload { ..first, is_void: true }
  })
}

fn guard_deliveries(before: State, after: State, edit tx: Tx) {
  State { deliveries, enclosures, waiting, .. } = after
  by_office = deliveries.all_changes(before.deliveries, (_, _, _) => is_office(tx))
    and enclosures.all_changes(before.enclosures, (_, _, _) => is_office(tx))
    and waiting.all_changes(before.waiting, (_, _, _) => is_office(tx))
  tx.guard_rule("only the office changes deliveries", by_office)

  only_new_wait = waiting.all_changes(before.waiting, (id, earlier, _) => {
    earlier is not none or not before.uploads.has(id)
  })

  tx.guard_rule("an issue that counts never waits again", only_new_wait)

  released_stay = deliveries.all_old_rows(before.deliveries, earlier => earlier.released_at is none)
    and enclosures.all_changes(before.enclosures, ((name, _), _, _) => {
      before.deliveries.get(name)?.released_at is none
    })

  tx.guard_rule("a delivery that has been released never changes", released_stay)
}

fn guard_crews(before: State, after: State, edit tx: Tx) {
  State { crews, downloads, uploads, .. } = after
  by_supervisor = crews.all_changes(before.crews, (_, _, _) => tx.role >= Role.supervisor.rank)
  tx.guard_rule("a foreman can't change a crew", by_supervisor)

  by_own_foreman = downloads.all_changes(before.downloads, ((name, id), _, _) => {
    crews.get(name) is some(crew)
      and access.may_act_for(tx.user_id, tx.role, crew)
      and uploads.has(id)
  })

  tx.guard_rule("only its foreman or a supervisor records a crew's paper", by_own_foreman)
}

fn paper_stays(before: State, after: State) -> Bool {
  after.crews.all_changes(before.crews, (name, _, crew) => {
    crew is not none or after.downloads.count_under(name) == 0
  })
}
