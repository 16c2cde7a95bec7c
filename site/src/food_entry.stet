// Which food Record a delivery is for, and in what unit, while others may be changing the foods.
import ../../share/food_names
import ../../share/units { Unit }
import ../../src/foods { ListedFood }

// A food that's new to the pantry has no id.
pub data EnteredFood { id: Text?, name: Text, unit: Unit }

// `settled` is the food that the name meant as it was typed, which may since have been changed or
// removed. `new_unit` is the unit that's chosen for a new food.
pub type FoodEntry {
  pub readonly typed: Text = "",
  pub new_unit: Unit = :kg,
  settled: EnteredFood? = none,
}

pub fn FoodEntry.new(known: [ListedFood], name: Str) -> FoodEntry {
  FoodEntry { typed: name, settled: named(known, name) }
}

pub fn FoodEntry.retype(edit self, known: [ListedFood], name: Str) {
  self = FoodEntry { ..FoodEntry(known, name), new_unit: @new_unit }
}

// For when the server has said what a food is now.
pub fn FoodEntry.settle_on(edit self, food: EnteredFood) { @settled = food }

// A food that someone else has added since the name was typed will only do in the chosen unit.
pub fn FoodEntry.food(self, known: [ListedFood]) -> EnteredFood {
  @settled
    else named(known.filter(it => it.unit == @new_unit), @typed)
    else EnteredFood { id: none, name: @typed, unit: @new_unit }
}

fn named(known: [ListedFood], name: Str) -> EnteredFood? {
  found = known[try food_names.find(known.map(it => Text(it.name)), name)]
  EnteredFood { id: found.id, name: found.name, unit: found.unit }
}
