// Feeds the saved rows to the forecast. The claims read those rows for themselves, with none of the
// indexes or methods that the code uses.
import time { Date }
import ../share/food_plan { Dates, FoodPlan, MealDay, MealNeed, MealTotal }
import ../share/forecast { Lot, Outlook }
import ../share/pace { Pace }
import ../share/units { Count }
import ./rows { Meal }
import ./state { State }
import ./takes

// A food's forecast. With `put_back`, it imagines that all that's set aside is free again. It still
// uses none of that after its date.
pub fn of_food(db: State, food_id: Str, today: Date, put_back: Bool = false) -> List<Outlook> {
  // Each delivery that's on the shelf comes once, with just its free units.
  claim result.all_distinct(it => it.lot.id)
  claim every outlook in result { is_lot_of(db, food_id, outlook.lot, put_back) }
  claim forecast.is_played(usual_pace(db, food_id, today), result)
  claim every lot: Lot {
    if is_lot_of(db, food_id, lot, put_back) {
      any outlook in result { outlook.lot == lot }
    }
  }

  forecast.play(usual_pace(db, food_id, today), lots(db, food_id, put_back))
}

pub fn units_used(db: State, food_id: Str, today: Date, put_back: Bool = false) -> Int {
  of_food(db, food_id, today, put_back: put_back).sum(it => it.used)
}

pub spec fn short_on(db: State, food_id: Str, today: Date, day: Int) -> Int {
  forecast.unserved_on(usual_pace(db, food_id, today), of_food(db, food_id, today), day)
}

// Whether `found` is the first short day of the seven from `first_day`, or none if there isn't one.
pub spec fn is_first_short_day(
  db: State,
  food_id: Str,
  today: Date,
  first_day: Int,
  found: Date?,
) -> Bool {
  date = found else return every i in 0..7 { short_on(db, food_id, today, first_day + i) <= 0 }
  place = date.day_number() - today.day_number() - first_day
  0 <= place < 7
    and short_on(db, food_id, today, first_day + place) > 0
    and every i in 0..place { short_on(db, food_id, today, first_day + i) <= 0 }
}

// How much will be left over of each of a food's deliveries, by id.
pub fn left_over(outlooks: [Outlook]) -> Map<Text, Count> {
  proved require outlooks.all_distinct(it => it.lot.id)
  claim every id: Text { is_own_answer(outlooks, id, result.get(id) else 0) }

  Map.of(outlooks, it => (it.lot.id, it.left_over))
}

// A food with no weekly need has none, since nobody has said that only its meals use it.
pub fn surplus(db: State, delivery_id: Str, today: Date) -> Count {
  claim if db.deliveries.row(delivery_id) is none { result == 0 }
  claim if db.deliveries.row(delivery_id) is some(saved) {
    (if db.foods.row(saved.food_id)?.weekly_need is none {
      result == 0
    } else {
      is_own_answer(of_food(db, saved.food_id, today), delivery_id, result)
    })
      and result + saved.taken + saved.set_aside + saved.given_away + saved.thrown_out
        <= saved.received
  }

  delivery = db.deliveries.get(delivery_id) else return 0
  if db.foods.get(delivery.food_id)?.weekly_need is none { return 0 }
  left_over(of_food(db, delivery.food_id, today)).get(delivery_id) else 0
}

// A delivery gets what its own lot has left over, or nothing if it has no lot.
pub spec fn is_own_answer(outlooks: [Outlook], delivery_id: Str, units: Int) -> Bool {
  (every it in outlooks {
    if it.lot.id == delivery_id { units == it.left_over }
  }) and (units == 0 or any it in outlooks { it.lot.id == delivery_id })
}

// With no weekly need, only the food's meals need any.
pub fn usual_pace(db: State, food_id: Str, today: Date) -> Pace {
  claim result.today == today
    and result.weekly_need == (db.foods.row(food_id)?.weekly_need else 0)
    and result.cooking_days == db.schedule.cooking_days
    and result.taken_for_no_meal == takes.logged_takes(db, food_id, today, :for_no_meal)
    and result.plan == plan_of(db, food_id, today)

  weekly_need = db.foods.get(food_id)?.weekly_need else 0
  Pace {
    today,
    weekly_need,
    cooking_days: db.schedule.cooking_days,
    taken_for_no_meal: takes.taken_on(db, food_id, today, :for_no_meal),
    plan: plan_of(db, food_id, today),
  }
}

// A food's deliveries in the order that they were recorded.
fn lots(db: State, food_id: Str, put_back: Bool) -> List<Lot> {
  claim every lot in result { is_lot_of(db, food_id, lot, put_back) }
  claim every lot: Lot {
    if is_lot_of(db, food_id, lot, put_back) { result.has(lot) }
  }

  claim every j in 0..result.size {
    every i in 0..j { result[i].id < result[j].id }
  }

  db.deliveries.all_with_key(it => it.on_shelf, food_id).to_list().map(((id, delivery)) => Lot {
    id,
    use_by: delivery.use_by,
    units: if put_back { delivery.on_shelf() } else { delivery.free() },
  })
}

// Whether this lot is exactly the free units of one of the food's deliveries that isn't all gone.
pub spec fn is_on_shelf(db: State, food_id: Str, lot: Lot) -> Bool {
  is_lot_of(db, food_id, lot, put_back: false)
}

// The same, but with `put_back` the units that are set aside count as free.
pub spec fn is_lot_of(db: State, food_id: Str, lot: Lot, put_back: Bool) -> Bool {
  saved = db.deliveries.row(lot.id) else return false
  gone = saved.taken + saved.given_away + saved.thrown_out
  aside = if put_back { 0 } else { saved.set_aside }
  saved.food_id == food_id
    and gone < saved.received
    and lot.use_by == saved.use_by
    and lot.units + aside + gone == saved.received
}

// ## One food's part of the plan

pub fn plan_of(db: State, food_id: Str, today: Date) -> FoodPlan {
  // A meal gets all that was taken for it on each date and lasts until then, and nothing else.
  claim every meal in result.meals {
    every date: Date {
      date < today
        or food_plan.taken_for(meal.takes, date.day_number())
          == takes.logged_for(db, food_id, MealDay { meal_id: meal.id, date })
    }
  }

  totals = takes.for_meals(db, food_id, today)
  FoodPlan {
    meals: meals_with(db, food_id, today).map(((id, meal)) => need_of(id, meal, food_id, totals)),
    closed: closed_from(db, today),
  }
}

// The meals that name a food, and are weekly, today or later, with their ids.
pub fn meals_with(db: State, food_id: Str, today: Date) -> List<(Text, Meal)> {
  // This reads the whole table, so a meal that the index missed would count.
  spec naming =
    db.meals.entries().filter(row => any it in row.1.ingredients { it.food_id == food_id })
  claim result == naming.filter(row => row.1.timing.is_weekly or today <= row.1.timing.date)

  found = db.meals.all_with_key(it => it.food, food_id).to_list()
  prove every row in found { naming.has(row) }
  prove every row in naming { found.has(row) }
  proof same_members_sorted(found, naming, (a, b) => a.0 < b.0)
  found.filter(row => row.1.is_to_come(today))
}

fn need_of(id: Str, meal: Meal, food_id: Str, totals: [MealTotal]) -> MealNeed {
  amount = meal.ingredients.sum(it => if it.food_id == food_id { it.amount } else { 0 })
  MealNeed {
    id,
    name: meal.name,
    timing: meal.timing,
    amount,
    takes: totals.filter(it => it.meal_id == id),
  }
}

fn closed_from(db: State, today: Date) -> Dates {
  claim every date: Date {
    result.has(date) == (today <= date and db.closed_dates.row(date) is not none)
  }

  db.closed_dates.all().to_list().map(row => row.0).filter(date => today <= date)
}

// ## What must never happen

// However much was taken for a meal, none of it counts if all that was taken is too old by then.
pub proof fn old_food_covers_no_meal(db: State, food_id: Str, today: Date, date: Date) {
  require today <= date and plan_of(db, food_id, today) returns _
  require every row in db.entries.entries() {
    if row.1.food_id == food_id and row.1.for_meal?.date == date {
      db.deliveries.row(row.1.delivery_id) is some(saved) and saved.use_by < date
    }
  }

  claim every meal in plan_of(db, food_id, today).meals {
    food_plan.taken_for(meal.takes, date.day_number()) == 0
  }
}
