// How much developer film uses, and how long used developer takes. Areas are in square inches, as
// data sheets give them.
import json { Json }

// A roll of 35mm, a roll of 120 and an 8x10 sheet each count as this much.
pub const roll_area = 80

pub type Count = Int where 0 <= it <= 4_000

// What a member develops in one session. A report may say that there was none.
pub data Film is Json {
  rolls_35mm: Count = 0,
  rolls_120: Count = 0,
  rolls_220: Count = 0,
  sheets_4x5: Count = 0,
  sheets_5x7: Count = 0,
  sheets_8x10: Count = 0,
}

pub type BookedFilm = Film where not it.is_empty(), "needs at least one roll or sheet"

pub fn Film.is_empty(self) -> Bool {
  @rolls_35mm + @rolls_120 + @rolls_220 + @sheets_4x5 + @sheets_5x7 + @sheets_8x10 == 0
}

pub fn Film.area(self) -> Int {
  // No film is developed for free: the least that can be charged is one 4x5 sheet.
  claim if @is_empty() { result == 0 } else { result >= 20 }

  rolls = @rolls_35mm + @rolls_120 + 2 * @rolls_220
  rolls * roll_area + @sheets_4x5 * 4 * 5 + @sheets_5x7 * 5 * 7 + @sheets_8x10 * 8 * 10
}

pub type Area = Int where 0 <= it <= 80_000
pub type BaseSeconds = Int where 1 <= it <= 86_400

// At 4 or more, even a quarter of a roll adds a whole second, so each session's time is longer.
pub type ExtraSeconds = Int where 4 <= it <= 3_600

pub type Minutes = Int where 1 <= it <= 1_440

pub type ShelfDays = Int where 0 <= it <= 366

pub data Recipe {
  capacity: Area,
  base_seconds: BaseSeconds,
  extra_seconds_per_roll: ExtraSeconds,
  mixing_minutes: Minutes,
  shelf_days: ShelfDays = 0,  // 0 means that a bath never expires
}

// The development time in a bath that has already been charged `used`, rounded down to a second.
pub fn Recipe.development_seconds(self, used: Area) -> Int {
  claim if used == 0 { result == @base_seconds }

  @base_seconds + used * @extra_seconds_per_roll / roll_area
}

// The whole minutes that cover the longest quote for `film`, which is when it exactly fills a bath.
pub fn Recipe.fewest_minutes(self, film: Film) -> Int {
  require film.area() <= @capacity

  @development_seconds(@capacity - film.area()).ceil_div(60)
}
