// Reads one food's part of the plan from the saved rows, for its forecast.
import time { Date }
import ../share/food_plan { Dates, FoodPlan, MealDay, MealNeed, MealTake }
import ./rows { Entry, Meal }
import ./state { State }

pub fn for_food(db: State, food_id: Str, today: Date) -> FoodPlan {
  // A meal gets all that was taken for it on each date and lasts until then, and nothing else.
  claim every meal in result.meals {
    every date: Date {
      date < today
        or food_plan.taken_for(meal.takes, date.day_number())
          == logged_for(db, food_id, MealDay { meal_id: meal.id, date })
    }
  }

  takes = takes_from(db, food_id, today)
  FoodPlan {
    meals: meals_with(db, food_id, today).map(((id, meal)) => need_of(id, meal, food_id, takes)),
    closed: closed_from(db, today),
  }
}

// The meals that name a food, and are weekly, today or later, with their ids.
pub fn meals_with(db: State, food_id: Str, today: Date) -> List<(Text, Meal)> {
  // This reads the whole table, so a meal that the index missed would count.
  spec naming =
    db.meals.entries().filter(row => any it in row.1.ingredients { it.food_id == food_id })
  claim result == naming.filter(row => row.1.timing.is_weekly or today <= row.1.timing.date)

  found = db.meals.all_with_key(it => it.food, food_id).to_list()
  prove every row in found { naming.has(row) }
  prove every row in naming { found.has(row) }
  proof same_members_sorted(found, naming, (a, b) => a.0 < b.0)
  found.filter(row => row.1.is_to_come(today))
}

fn need_of(id: Str, meal: Meal, food_id: Str, takes: [MealTake]) -> MealNeed {
  amount = meal.ingredients.sum(it => if it.food_id == food_id { it.amount } else { 0 })
  MealNeed {
    id,
    name: meal.name,
    timing: meal.timing,
    amount,
    takes: takes.filter(it => it.meal_id == id),
  }
}

// How much of a food has been taken for each meal on each date from `first` on, earliest first.
pub fn takes_from(db: State, food_id: Str, first: Date) -> List<MealTake> {
  claim every day: MealDay {
    day.date < first or total_for(result, day) == logged_for(db, food_id, day)
  }

  add_up(single_takes(db, food_id, first))
}

// One for each entry. Whole entries would fill a request's memory several times sooner.
fn single_takes(db: State, food_id: Str, first: Date) -> List<MealTake> {
  claim result == logged_from(db, food_id, first).map(row => take_of(db, row.1))
  claim every day: MealDay {
    total_for(result, day) == logged_from(db, food_id, first).sum(row => part_for(db, row.1, day))
  }

  standing_ids(db, food_id, first)
    .map(id => take_of(db, db.entries.get(id) else panic("it was just found")))
}

// This goes by the delivery's date as it is now, which may have been corrected since the take.
fn take_of(db: State, entry: Entry) -> MealTake {
  MealDay { meal_id, date } = entry.for_meal else panic("the index has only takes for meals")
  if db.deliveries.get(entry.delivery_id) is some(delivery) and date <= delivery.use_by {
    MealTake { meal_id, date, quantity: entry.quantity }
  } else {
    MealTake { meal_id, date, quantity: 0, not_lasting: entry.quantity }
  }
}

fn standing_ids(db: State, food_id: Str, first: Date) -> List<Text> {
  spec wanted = logged_from(db, food_id, first).map(row => row.0)
  claim result == wanted

  ids = in_order(indexed_ids(db, food_id, first))
  found = ids.filter(id => db.entries.get(id) is some(entry) and entry.amount_of(:taken) > 0)
  prove every id in wanted { found.has(id) }
  prove every id in found { wanted.has(id) }
  proof same_members_sorted(found, wanted, (a, b) => a < b)
  found
}

fn in_order(take ids: List<Text>) -> List<Text> {
  claim result.strictly_sorted((a, b) => a < b)
  claim every id: Text { result.has(id) == ids.has(id) }

  var sorted = ids
  sorted.sort()
  sorted.dedup()  // No id comes twice, but a proof doesn't know that of a range of an index.
  sorted
}

// These include the takes that were undone.
fn indexed_ids(db: State, food_id: Str, first: Date) -> List<Text> {
  claim every id in result {
    db.entries.row(id) is some(entry)
      and entry.food_id == food_id
      and entry.for_meal is some(day)
      and first <= day.date
  }

  claim every id: Text {
    if db.entries.row(id) is some(entry)
        and entry.food_id == food_id
        and entry.for_meal is some(day)
        and first <= day.date {
      result.has(id)
    }
  }

  db.entries
    .all_by(it => it.food_and_meal_day)
    .under(food_id)
    .from((Text(food_id), first.day_number()))
    .keys()
}

fn add_up(singles: [MealTake]) -> List<MealTake> {
  claim every day: MealDay { total_for(result, day) == total_for(singles, day) }

  var totals = Map<(Text, Date), Size>(), not_lasting = Map<(Text, Date), Size>()
  for done, single in singles {
    invariant every day: MealDay {
      (totals.get((day.meal_id, day.date)) else 0) == total_for(singles[..done], day)
    }

    totals.get_or_insert((single.meal_id, single.date), 0) += single.quantity
    if single.not_lasting > 0 {
      not_lasting.get_or_insert((single.meal_id, single.date), 0) += single.not_lasting
    }
  }

  takes = totals.map((key, quantity) => MealTake {
    meal_id: key.0,
    date: key.1,
    quantity,
    not_lasting: not_lasting.get(key) else 0,
  })

  prove every day: MealDay {
    total_for(takes, day) == (totals.get((day.meal_id, day.date)) else 0)
  }

  takes.sorted_by(it => it.date)
}

fn closed_from(db: State, today: Date) -> Dates {
  claim every date: Date {
    result.has(date) == (today <= date and db.closed_dates.row(date) is not none)
  }

  db.closed_dates.all().to_list().map(row => row.0).filter(date => today <= date)
}

// ## What must never happen

// However much was taken for a meal, none of it counts if all that was taken is too old by then.
pub proof fn old_food_covers_no_meal(db: State, food_id: Str, today: Date, date: Date) {
  require today <= date and for_food(db, food_id, today) returns _
  require every row in db.entries.entries() {
    if row.1.food_id == food_id and row.1.for_meal?.date == date {
      db.deliveries.row(row.1.delivery_id) is some(saved) and saved.use_by < date
    }
  }

  claim every meal in for_food(db, food_id, today).meals {
    food_plan.taken_for(meal.takes, date.day_number()) == 0
  }
}

// ## What the log says was taken for meals
// These read the whole log, so an entry that the index missed would count.

spec fn logged_for(db: State, food_id: Str, day: MealDay) -> Int {
  db.entries.entries()
    .sum(row => if is_standing_take(row.1, food_id) { part_for(db, row.1, day) } else { 0 })
}

spec fn is_good_on(db: State, delivery_id: Str, date: Date) -> Bool {
  db.deliveries.row(delivery_id) is some(saved) and date.day_number() <= saved.use_by.day_number()
}

pub spec fn logged_from(db: State, food_id: Str, first: Date) -> [(Text, Entry)] {
  db.entries.entries().filter(row => {
    is_standing_take(row.1, food_id) and row.1.for_meal is some(day) and first <= day.date
  })
}

spec fn is_standing_take(entry: Entry, food_id: Str) -> Bool {
  entry.kind is :taken and entry.undone_by is none and entry.food_id == food_id
}

spec fn part_for(db: State, entry: Entry, day: MealDay) -> Int {
  counts = entry.for_meal == day and is_good_on(db, entry.delivery_id, day.date)
  if counts { entry.quantity } else { 0 }
}

spec fn total_for(takes: [MealTake], day: MealDay) -> Int {
  takes.sum(it => if it.meal_id == day.meal_id and it.date == day.date { it.quantity } else { 0 })
}
