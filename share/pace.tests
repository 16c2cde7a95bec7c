import ./food_plan { MealNeed, MealTotal, Timing }
import ./units { Quantity }

fn on_wednesday(
  weekly_need: Count,
  cooking_days: CookingDays,
  taken_for_no_meal: Size = 0,
) -> Pace {
  Pace {
    today: Date { year: 2027, month: 3, day: 3 },
    weekly_need,
    cooking_days,
    taken_for_no_meal,
  }
}

fn running_totals(pace: Pace) -> List<Int> { List.filled_by(8, i => pace.need_in(i + 1)) }

const every_day: CookingDays = Weekday.all.map(day => day)

test "a week's need is spread evenly, and its running total is rounded to the nearest unit" {
  expect running_totals(on_wednesday(14, every_day)) == [2, 4, 6, 8, 10, 12, 14, 16]
  expect running_totals(on_wednesday(3, every_day)) == [0, 1, 1, 2, 2, 3, 3, 3]
}

test "nothing is needed on a day when the kitchen doesn't cook" {
  expect running_totals(on_wednesday(9, [:friday, :monday])) == [0, 0, 5, 5, 5, 9, 9, 9]
}

test "a cooking day that's listed twice counts once" {
  expect running_totals(on_wednesday(8, [:monday, :friday, :monday])) == [0, 0, 4, 4, 4, 8, 8, 8]
}

test "what's been taken today counts toward today's share, and no other day's" {
  expect running_totals(on_wednesday(14, every_day, taken_for_no_meal: 1))
    == [1, 3, 5, 7, 9, 11, 13, 15]
  expect running_totals(on_wednesday(14, every_day, taken_for_no_meal: 9))
    == [0, 2, 4, 6, 8, 10, 12, 14]
  expect running_totals(on_wednesday(6, [:thursday], taken_for_no_meal: 9))
    == [0, 6, 6, 6, 6, 6, 6, 6]
}

test "a take covers today's fraction of a unit too, so the next whole one comes later" {
  expect running_totals(on_wednesday(3, every_day, taken_for_no_meal: 1))
    == [0, 0, 1, 1, 2, 2, 3, 3]
}

test "rounding loses nothing over many weeks" {
  expect on_wednesday(10, [:monday, :tuesday, :sunday]).need_in(7 * 5_000) == 50_000
}

// ## With a plan

fn march(day: Int) -> Date { Date.of(2027, 3, day) else panic("March has no such day") }

fn stew(amount: Quantity, timing: Timing) -> MealNeed {
  MealNeed { id: "stew", name: "Stew", timing, amount }
}

test "a meal is needed on top of its day's share, even on a day off, unless it has passed" {
  plan = FoodPlan { meals: [2, 4, 6].map(day => stew(10, Timing { date: march(day) })) }
  expect running_totals(Pace { ..on_wednesday(3, [:thursday]), plan })
    == [0, 13, 13, 23, 23, 23, 23, 23]
}

test "a closed date drops its share and its meals, and no other day makes up for them" {
  plan = FoodPlan { meals: [stew(10, Timing { date: march(4) })], closed: [march(2), march(4)] }
  expect running_totals(Pace { ..on_wednesday(14, every_day), plan }) == [2, 2, 4, 6, 8, 10, 12, 14]
}

test "a date that's both skipped and closed is only dropped once" {
  timing = Timing { date: march(1), is_weekly: true, skipped: [march(1), march(8), march(15)] }
  plan = FoodPlan { meals: [stew(10, timing)], closed: [march(15), march(22)] }
  expect Pace { ..on_wednesday(0, every_day), plan }.need_in(7 * 5_000) == 10 * (5_000 - 3)
}

test "today's takes come off its share and meals together, down to nothing" {
  plan = FoodPlan { meals: [3, 4].map(day => stew(6, Timing { date: march(day) })) }
  (taken, rest) = each((0, 8), (5, 3), (9, 0))
  pace = Pace { ..on_wednesday(14, every_day, taken_for_no_meal: taken), plan }
  expect running_totals(pace)[..2] == [rest, rest + 8]
}

// ## With takes for meals

fn taken_ahead(meal: MealNeed, day: Int, quantity: Size) -> MealNeed {
  MealNeed {
    ..meal,
    takes: meal.takes + [MealTotal { meal_id: "stew", date: march(day), quantity }],
  }
}

test "a take for a meal comes off just that meal on that date, down to nothing" {
  (day, (taken, rest)) = (each(3, 4), each((4, 2), (6, 0), (99, 0)))
  weekly = stew(6, Timing { date: march(day), is_weekly: true })
  plan = FoodPlan { meals: [taken_ahead(weekly, day, taken), stew(5, Timing { date: march(day) })] }
  pace = Pace { ..on_wednesday(14, every_day), plan }
  expect pace.need_in(2) == 4 + 5 + rest and pace.need_in(9) == 18 + 5 + rest + 6
}

test "a take for a date that has passed, is skipped or closed, or has no meal, changes no need" {
  meal = stew(6, Timing { date: march(1), is_weekly: true, skipped: [march(8)] })
  plan = FoodPlan { meals: [taken_ahead(meal, each(1, 4, 8, 15), 5)], closed: [march(15)] }
  expect Pace { ..on_wednesday(7, every_day), plan }.need_in(20) == 19 + 6
}
