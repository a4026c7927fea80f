// The stored ledger, and the rules that every change to it has to follow.
import server/saved_state
import server/store
import ./bath { Bath }

// Baths are numbered from 1, in the order that they're mixed.
pub type State { baths: store.Table<Int, Bath> = store.Table() }
pub State is store.Tables

pub const database = saved_state.Database<State>.new()

pub State is saved_state.Stored {
  keeps_members = true

  fn rules(_before: State, _after: State, edit _tx: saved_state.Tx) {}
}

// The number of the bath that's in the tank or being mixed, or 1 if there hasn't been one yet.
fn State.current_number(self, now: Moment) -> Int {
  for row in @baths.all().reversed() {
    if row.value().mixing.start <= now { return row.key() }
  }

  1
}

// The bath that's in the tank and those that are planned after it, each with its number.
pub fn State.board(self, now: Moment) -> List<(Int, Bath)> {
  @baths.all().from(@current_number(now)).to_list()
}
