// Values that several modules' tests share.
import server/members
import server/saved_state { Tx }
import ./bath { Booking }
import ./chemistry { Count, Film, Minutes, Recipe }
import ./roster { Roster }
import ./state { database }

// A bath takes three rolls, and an hour to mix.
pub const recipe = Recipe {
  capacity: 240,
  base_seconds: 480,
  extra_seconds_per_roll: 20,
  mixing_minutes: 60,
}

pub fn at(minute: Int) -> Moment { Moment.epoch() + minute * 1m }

// Its id is the member's name and the minute that they asked for, as in "ann@120".
pub fn booking(member: Str, minute: Int, rolls: Count, minutes: Minutes = 60) -> Booking {
  film = Film { rolls_35mm: rolls }
  Booking { id: "{member}@{minute}", member_id: member, start: at(minute), minutes, film }
}

// Anyone may book, and Kay is the keeper.
pub fn club() -> Roster { Roster.anyone().with_keepers("kay@example.com") }

// A change that Kay makes. She needs an account, since a keeper is known by her address.
pub fn keepers_tx(now: Moment) -> Tx {
  var joining = saved_state.fake_tx("", at(0))
  kay = members.add_account(edit joining, "kay@example.com", members.no_password(), database).id
  var tx = saved_state.fake_tx(kay, now)
  tx.members = take joining.members
  tx
}
