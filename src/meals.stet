// The meals that the kitchen plans to cook. Only a manager may change them.
import calls { Edit, Seen }
import time { Date }
import server/backend { Tx }
import ../share/food_plan { Timing }
import ../share/units { Quantity, Unit }
import ./access
import ./amounts
import ./rows { Ingredient, Ingredients, Meal }
import ./state { State }

pub type MealName = rows.MealName

// One line of the form. Its `id` only tells it from the others there, and isn't saved.
pub data Line { key id: Text, food_id: Text?, amount: Quantity }
pub type Lines = List<Line> where 1 <= it.size <= 20, "A meal needs from 1 to 20 foods."

// The skips are here so that a change or a removal notices a new one. Only `skip` adds to them.
pub data MealDetails {
  name: MealName,
  date: Date,
  is_weekly: Bool = false,
  lines: Lines,
  skipped: List<Date> = [],
}

pub data PlannedMeal { key id: Text, details: MealDetails }

// `shown_units` has the unit that the form shows for each food, by id. Returns the meal's id.
export mutation add(
  edit db: State,
  edit tx: Tx,
  details: MealDetails,
  shown_units: Map<Text, Unit> = Map(),
) -> Text {
  access.check_manager(tx, "plan a meal")
  MealDetails { name, date, is_weekly, lines, .. } = details
  food_plan.check_in_reach(date, db.today(tx.now), "date")
  ingredients = ingredients_of(db, lines, shown_units)
  meal = Meal { name, timing: Timing { date, is_weekly }, ingredients }
  id = tx.new_id()
  db.meals.insert(id, meal)
  id
}

export mutation update(
  edit db: State,
  edit tx: Tx,
  id: Text,
  change: Edit<MealDetails>,
  shown_units: Map<Text, Unit> = Map(),
) -> MealDetails {
  access.check_manager(tx, "change a meal")
  saved = access.meal(db, id)
  MealDetails { name, date, is_weekly, lines, .. } = change.over(details_of(saved))
  if date != saved.timing.date { food_plan.check_in_reach(date, db.today(tx.now), "date") }
  moved = Timing { date, is_weekly }
  skipped = saved.timing.skipped.filter(it => is_weekly and moved.falls_on(it.day_number()))
  ingredients = ingredients_of(db, lines, shown_units)
  meal = Meal { name, timing: Timing { ..moved, skipped }, ingredients }
  db.meals.put(id, meal)
  details_of(meal)
}

export mutation remove(edit db: State, edit tx: Tx, seen: Seen<PlannedMeal>) {
  access.check_manager(tx, "remove a meal")
  id = seen.value.id
  seen.check_unchanged(PlannedMeal { id, details: details_of(access.meal(db, id)) })
  db.meals.remove(id)
}

export mutation skip(edit db: State, edit tx: Tx, id: Text, date: Date) {
  access.check_manager(tx, "skip a meal")
  var meal = access.meal(db, id)
  if not (meal.timing.is_weekly and meal.timing.falls_on(date.day_number())) {
    fail calls.invalid("{meal.name} isn't a weekly meal on that date.")
  }

  food_plan.check_in_reach(date, db.today(tx.now), "date")
  others = meal.timing.skipped
  meal.timing.skipped = others.filter(it => it < date) + [date] + others.filter(it => it > date)
  db.meals.put(id, meal)
}

export mutation restore(edit db: State, edit tx: Tx, id: Text, date: Date) {
  access.check_manager(tx, "restore a meal")
  var meal = access.meal(db, id)
  meal.timing.skipped = meal.timing.skipped.filter(it => it != date)
  db.meals.put(id, meal)
}

pub fn details_of(meal: Meal) -> MealDetails {
  Timing { date, is_weekly, skipped } = meal.timing
  lines =
    meal.ingredients.map(it => Line { id: it.food_id, food_id: it.food_id, amount: it.amount })
  MealDetails { name: meal.name, date, is_weekly, lines, skipped }
}

fn ingredients_of(db: State, lines: Lines, shown_units: Map<Text, Unit>) -> Ingredients {
  claim if succeeds {
    every it in result { db.foods.row(it.food_id)?.is_removed == false }
  }

  var ingredients = List<Ingredient>()
  for i, line in lines {
    field = "lines[{i}].food_id"
    food_id = line.food_id else fail calls.invalid("Choose a food.", field: field)
    food = db.foods.get(food_id) else fail calls.invalid("Choose a food.", field: field)
    if food.is_removed {
      fail calls.invalid("{food.name} isn't in the pantry any more.", field: field)
    }

    if ingredients.any(it => it.food_id == food_id) {
      fail calls.invalid("This meal already has {food.name}.", field: field)
    }

    amounts.check_unit(db, food_id, shown_units.get(food_id))
    ingredients.push(Ingredient { food_id, amount: line.amount })
  }

  ingredients
}
