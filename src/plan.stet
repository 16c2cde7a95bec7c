// Seven days of the plan, and where they'll run short.
import calls
import time { Date }
import extra/text_order
import server/backend { Now, User }
import ../share/food_plan { MealTotal }
import ../share/forecast
import ../share/units { Unit }
import ./meals { PlannedMeal }
import ./outlook
import ./roles
import ./state { State }
import ./takes

pub data PlanDay { key date: Date, is_closed: Bool }

// A meal whose day had passed may name a removed food, and a new time zone may bring that day back.
// `takes` is here, and not in the meals, so that a take doesn't count as a change to one.
pub data PlanFood { key id: Text, name: Text, unit: Unit, is_removed: Bool, takes: List<MealTotal> }

// `by_day` has what's short on each of the seven days.
pub data ShortFood { food: PlanFood, by_day: List<Int>, total: Int, first_day: Date }

// `meals` has those that fall on any of the days, in the order that they were planned.
pub data PlanWeek {
  today: Date,
  is_manager: Bool,
  days: List<PlanDay>,
  meals: List<PlannedMeal>,
  foods: List<PlanFood>,
  short_foods: List<ShortFood>,
}

// This starts today, unless a later date is wanted.
export query week(user: User, db: State, now: Now, wanted: Date? = none) -> PlanWeek {
  claim if succeeds { lists_every_short_food(db, db.today(now), result) }

  today = db.today(now)
  first = if wanted is some(date) and date > today { date } else { today }
  if first.plus_days(6) is none {
    fail calls.not_found("The calendar ends before that week does.")
  }

  days = List
    .filled_by(7, i => day_after(first, i))
    .map(date => PlanDay { date, is_closed: db.closed_dates.has(date) })
  foods = foods_by_name(db, first)
  PlanWeek {
    today,
    is_manager: roles.is_manager(user.role),
    days,
    meals: meals_on(db, days),
    foods,
    short_foods: foods
      .filter_map(food => short_food(db, food, today, first))
      .sorted_by(it => it.first_day),
  }
}

spec fn lists_every_short_food(db: State, today: Date, shown: PlanWeek) -> Bool {
  first = shown.days.first() else return false
  ahead = first.date.day_number() - today.day_number()
  every id: Text {
    db.foods.row(id)?.is_removed != false
      or outlook.is_first_short_day(db, id, today, ahead, none)
      or any it in shown.short_foods { it.food.id == id }
  }
}

fn day_after(first: Date, days: Int) -> Date { Date.from_day_number(first.day_number() + days) }

fn foods_by_name(db: State, first: Date) -> List<PlanFood> {
  claim every id: Text {
    db.foods.row(id)?.is_removed != false or any it in result { it.id == id and not it.is_removed }
  }

  db.foods.all()
    .to_list()
    .map(((id, food)) => PlanFood {
      id,
      name: food.name,
      unit: food.unit,
      is_removed: food.is_removed,
      takes: takes.for_meals(db, id, first),
    })
    .sorted_by(it => text_order.sort_key(it.name))
}

fn meals_on(db: State, days: [PlanDay]) -> List<PlannedMeal> {
  var found = List<PlannedMeal>()
  for row in db.meals.all() {
    meal = row.value()
    if days.any(day => meal.timing.falls_on(day.date.day_number())) {
      found.push(PlannedMeal { id: row.key(), details: meals.details_of(meal) })
    }
  }

  found
}

// Returns none if the food isn't short on any of the seven days.
fn short_food(db: State, food: PlanFood, today: Date, first: Date) -> ShortFood? {
  spec ahead = first.day_number() - today.day_number()
  claim food.is_removed or outlook.is_first_short_day(db, food.id, today, ahead, result?.first_day)
  claim if result is some(short) {
    short.food == food
      and short.by_day.size == 7
      and short.total == short.by_day.sum()
      and every i in 0..7 {
        short.by_day[i] == outlook.short_on(db, food.id, today, ahead + i)
      }
  }

  if food.is_removed { return none }
  usual = outlook.usual_pace(db, food.id, today)
  outlooks = outlook.of_food(db, food.id, today)
  by_day = forecast.short_in_week(usual, outlooks, time.days_between(today, first))
  first_day = day_after(first, try by_day.find_where(it => it > 0))
  ShortFood { food, by_day, total: by_day.sum(), first_day }
}
