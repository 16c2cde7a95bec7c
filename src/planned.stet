// Reads one food's part of the plan from the saved rows, for its forecast.
import time { Date }
import ../share/food_plan { Dates, FoodPlan, MealNeed, MealTake }
import ./rows { Entry, Meal }
import ./state { State }

pub fn for_food(db: State, food_id: Str, today: Date) -> FoodPlan {
  takes = takes_from(db, food_id, today)
  FoodPlan {
    meals: meals_with(db, food_id, today).map(((id, meal)) => need_of(id, meal, food_id, takes)),
    closed: closed_from(db, today),
  }
}

// The meals that name a food, and are weekly, today or later, with their ids.
pub fn meals_with(db: State, food_id: Str, today: Date) -> List<(Text, Meal)> {
  // This reads the whole table, so a meal that the index missed would count.
  spec naming =
    db.meals.entries().filter(row => any it in row.1.ingredients { it.food_id == food_id })
  claim result == naming.filter(row => row.1.timing.is_weekly or today <= row.1.timing.date)

  found = db.meals.all_with_key(it => it.food, food_id).to_list()
  prove every row in found { naming.has(row) }
  prove every row in naming { found.has(row) }
  proof same_members_sorted(found, naming, (a, b) => a.0 < b.0)
  found.filter(row => row.1.is_to_come(today))
}

fn need_of(id: Str, meal: Meal, food_id: Str, takes: [MealTake]) -> MealNeed {
  amount = meal.ingredients.sum(it => if it.food_id == food_id { it.amount } else { 0 })
  MealNeed {
    id,
    name: meal.name,
    timing: meal.timing,
    amount,
    takes: takes.filter(it => it.meal_id == id),
  }
}

// How much of a food has been taken for each meal on each date from `first` on, earliest first.
pub fn takes_from(db: State, food_id: Str, first: Date) -> List<MealTake> {
  add_up(entries_for_meals(db, food_id, first))
}

fn entries_for_meals(db: State, food_id: Str, first: Date) -> List<(Text, Entry)> {
  db.entries
    .all_by(it => it.food_and_meal_date)
    .from((Text(food_id), first))
    .through((Text(food_id), Date { year: 9999, month: 12, day: 31 }))
    .to_list()
    .filter(row => row.1.kind is :taken and row.1.undone_by is none)
}

fn add_up(entries: [(Text, Entry)]) -> List<MealTake> {
  var totals = Map<(Text, Date), Size>()
  for (_, entry) in entries {
    meal = entry.for_meal else continue
    totals.get_or_insert((meal.meal_id, meal.date), 0) += entry.quantity
  }

  totals.map((key, quantity) => MealTake { meal_id: key.0, date: key.1, quantity })
}

fn closed_from(db: State, today: Date) -> Dates {
  claim every date: Date {
    result.has(date) == (today <= date and db.closed_dates.row(date) is not none)
  }

  db.closed_dates.all().to_list().map(row => row.0).filter(date => today <= date)
}
