// Reads one food's part of the plan from the saved rows, for its forecast.
import time { Date }
import ../share/food_plan { Dates, FoodPlan, MealNeed }
import ./rows { Meal }
import ./state { State }

pub fn for_food(db: State, food_id: Str, today: Date) -> FoodPlan {
  FoodPlan {
    meals: meals_with(db, food_id, today).map(meal => need_of(meal, food_id)),
    closed: closed_from(db, today),
  }
}

// The meals that name a food, and are weekly, today or later.
pub fn meals_with(db: State, food_id: Str, today: Date) -> List<Meal> {
  // This reads the whole table, so a meal that the index missed would count.
  spec naming =
    db.meals.entries().filter(row => any it in row.1.ingredients { it.food_id == food_id })
  claim result
    == naming.map(row => row.1).filter(it => it.timing.is_weekly or today <= it.timing.date)

  found = db.meals.all_with_key(it => it.food, food_id).to_list()
  prove every row in found { naming.has(row) }
  prove every row in naming { found.has(row) }
  proof same_members_sorted(found, naming, (a, b) => a.0 < b.0)
  found.map(row => row.1).filter(it => it.is_to_come(today))
}

fn need_of(meal: Meal, food_id: Str) -> MealNeed {
  amount = meal.ingredients.sum(it => if it.food_id == food_id { it.amount } else { 0 })
  MealNeed { name: meal.name, timing: meal.timing, amount }
}

fn closed_from(db: State, today: Date) -> Dates {
  claim every date: Date {
    result.has(date) == (today <= date and db.closed_dates.row(date) is not none)
  }

  db.closed_dates.all().to_list().map(row => row.0).filter(date => today <= date)
}
