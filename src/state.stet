// The stored data, and the rules that every change to it has to pass.
import server/saved_state { Tx }
import server/store
import ./access { Role }

// A tank's name is its key, and goes in paths as it is.
pub type TankName = Text where is_tank_name(it), "must be 1 to 40 of a-z, 0-9 and -"

fn is_tank_name(name: Str) -> Bool {
  1 <= name.size <= 40 and name.bytes.all(byte => byte is 'a'..='z' | '0'..='9' | '-')
}

pub data Tank { added_by: Text, added_at: Moment }

pub type State { pub tanks: store.Table<Text, Tank> = store.Table() }
pub State is store.Tables

pub const database = saved_state.Database<State>.new()

pub State is saved_state.Stored {
  keeps_members = true

  fn rules(before: State, after: State, edit tx: Tx) {
    State { tanks } = after
    is_engineer = tx.role >= Role.engineer.rank

    tx.guard_rule(
      "only an engineer adds a tank, and it stays",
      tanks.all_changes(before.tanks, (_, was, _) => is_engineer and was is none),
    )
  }
}
