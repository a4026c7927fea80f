// Values that several modules' tests share.
import server/members
import server/saved_state { Tx }
import ./bath { Booking }
import ./chemistry { Count, Film, Minutes, Recipe }
import ./roster { Roster }
import ./state { database }

// A bath takes three rolls, and an hour to mix.
pub const recipe = Recipe {
  capacity: 240,
  base_seconds: 480,
  extra_seconds_per_roll: 20,
  mixing_minutes: 60,
}

pub fn at(minute: Int) -> Moment { Moment.epoch() + minute * 1m }

// Its id is the member's name and the minute that they asked for, as in "ann@120".
pub fn booking(member: Str, minute: Int, rolls: Count, minutes: Minutes = 60) -> Booking {
  film = Film { rolls_35mm: rolls }
  Booking { id: "{member}@{minute}", member_id: member, start: at(minute), minutes, film }
}

// Anyone may book, and Kay is the keeper.
pub fn club() -> Roster { Roster.anyone().with_keepers("kay@example.com") }

// A caller needs an account wherever they're known by their address.
pub type Accounts { all: members.Members }

pub fn Accounts.new() -> Accounts { Accounts { all: saved_state.fake_tx("", at(0)).members } }

// Returns the new account's id.
pub fn Accounts.join(edit self, address: Str) -> Text {
  var tx = @tx("", at(0))
  id = members.add_account(edit tx, address, members.no_password(), database).id
  @all = take tx.members
  id
}

pub fn Accounts.leave(edit self, id: Str) {
  var tx = @tx(id, at(0))
  members.remove_account(edit tx, id, members.allowed_by_app(), database)
  @all = take tx.members
}

// A change that's made for the account with this id.
pub fn Accounts.tx(self, id: Str, now: Moment) -> Tx {
  var tx = saved_state.fake_tx(id, now)
  tx.members = copy @all
  tx
}

// A change that Kay makes.
pub fn keepers_tx(now: Moment) -> Tx {
  var accounts = Accounts()
  kay = accounts.join("kay@example.com")
  accounts.tx(kay, now)
}
