// Values that several modules' tests share.
import ./bath { Booking }
import ./chemistry { Count, Film, Minutes, Recipe }

// A bath takes three rolls, and an hour to mix.
pub const recipe = Recipe {
  capacity: 240,
  base_seconds: 480,
  extra_seconds_per_roll: 20,
  mixing_minutes: 60,
}

pub fn at(minute: Int) -> Moment { Moment.epoch() + minute * 1m }

// Its id is the member's name and the minute that they asked for, as in "ann@120".
pub fn booking(member: Str, minute: Int, rolls: Count, minutes: Minutes = 60) -> Booking {
  film = Film { rolls_35mm: rolls }
  Booking { id: "{member}@{minute}", member_id: member, start: at(minute), minutes, film }
}
