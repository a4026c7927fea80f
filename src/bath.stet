// One tankful of developer, which is one page of the ledger.
import server/store
import ./chemistry { Recipe }

// A stretch of time that includes its start and not its end, so one may start as another ends.
pub data Period { start: Moment, end: Moment } where start <= end

// A bath keeps the recipe that it was mixed by.
pub type Bath { pub readonly recipe: Recipe, pub readonly mixing: Period }
pub Bath is store.Row

pub fn Bath.new(recipe: Recipe, mixing_start: Moment) -> Bath {
  mixing = Period { start: mixing_start, end: mixing_start + recipe.mixing_minutes * 1m }
  Bath { recipe, mixing }
}
