// The developer's recipe. Areas are in square inches, as data sheets give them.

pub type Capacity = Int where 1 <= it <= 80_000
pub type BaseSeconds = Int where 1 <= it <= 86_400
pub type ExtraSeconds = Int where 4 <= it <= 3_600
pub type Minutes = Int where 1 <= it <= 1_440

pub data Recipe {
  capacity: Capacity,
  base_seconds: BaseSeconds,
  extra_seconds_per_roll: ExtraSeconds,
  mixing_minutes: Minutes,
}
