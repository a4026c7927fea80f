// The operator's settings for the recipe. One that isn't set keeps its stored value, so that a
// restart without it doesn't move anyone's booking.
import settings
import server/rules
import ./chemistry { Area, BaseSeconds, ExtraSeconds, Minutes, Recipe, ShelfDays }
import ./state { database }

pub type RecipeSettings {
  capacity: Area?,
  base_seconds: BaseSeconds?,
  extra_seconds_per_roll: ExtraSeconds?,
  mixing_minutes: Minutes?,
  shelf_days: ShelfDays?,
}

pub fn read() -> RecipeSettings {
  RecipeSettings {
    capacity: settings.int("CAPACITY", 20, 80_000),
    base_seconds: settings.int("BASE_SECONDS", 1, 86_400),
    extra_seconds_per_roll: settings.int("EXTRA_SECONDS_PER_ROLL", 4, 3_600),
    mixing_minutes: settings.int("MIXING_MINUTES", 1, 1_440),
    shelf_days: settings.int("SHELF_DAYS", 0, 366),
  }
}

// Call this once the store is open, and before any requests are served.
pub fn RecipeSettings.apply(self) {
  stored = database.state().recipe
  recipe = Recipe {
    capacity: @capacity else stored.capacity,
    base_seconds: @base_seconds else stored.base_seconds,
    extra_seconds_per_roll: @extra_seconds_per_roll else stored.extra_seconds_per_roll,
    mixing_minutes: @mixing_minutes else stored.mixing_minutes,
    shelf_days: @shelf_days else stored.shelf_days,
  }

  if recipe != stored {
    database.change(rules.no_caller(), (state, tx) => state.change_recipe(edit tx, recipe))
  }
}
