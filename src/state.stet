// The stored data, and the rules that every change to it has to follow.
import server/saved_state { Tx }
import server/store
import ./access { Role }
import ./code { Code }

pub type AreaName = Text where 1 <= it.char_count() <= 200

pub data Area { name: AreaName }

pub type State { pub areas: store.Table<Code, Area> = store.Table() }
pub State is store.Tables

pub const database = saved_state.Database<State>.new()

pub State is saved_state.Stored {
  keeps_members = true

  fn rules(before: State, after: State, edit tx: Tx) {
    // A new table won't compile until it's listed here.
    State { areas } = after
    is_office = tx.role >= Role.office.rank

    areas_stay = areas.all_changes(before.areas, (_, _, area) => is_office and area is not none)
    tx.guard_rule("only the office names areas, and none is removed", areas_stay)
  }
}
