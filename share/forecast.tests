import ./food_plan { Dates, FoodPlan, MealNeed, MealTotal, Timing }
import ./pace { CookingDays, Weekday }

const monday = Date { year: 2027, month: 3, day: 1 }

fn date(offset: Int) -> Date { monday.plus_days(offset) else panic("that's a real date") }

fn lot(id: Str, day: Int, units: Count) -> Lot { Lot { id, use_by: date(day), units } }

fn daily(units: Count) -> Pace {
  Pace {
    today: monday,
    weekly_need: units * 7,
    cooking_days: Weekday.all.map(day => day),
    taken_for_no_meal: 0,
  }
}

fn outcomes(pace: Pace, lots: [Lot]) -> List<Text> {
  play(pace, lots).map(it => "{it.lot.id}: {it.used} used, {it.left_over} left")
}

test "the earliest date goes first, and delays the rest" {
  expect outcomes(daily(2), [lot("late", 4, 9), lot("early", 2, 5)])
    == ["early: 5 used, 0 left", "late: 5 used, 4 left"]
}

test "what's left over doesn't delay the next lot" {
  expect outcomes(daily(2), [lot("a", 0, 50), lot("b", 2, 4)])
    == ["a: 2 used, 48 left", "b: 4 used, 0 left"]
}

test "food is used on its date, and not after it" {
  expect outcomes(daily(2), [lot("yesterday", -1, 3), lot("today", 0, 3)])
    == ["yesterday: 0 used, 3 left", "today: 2 used, 1 left"]
}

test "lots with the same date share one need, in the order given" {
  expect outcomes(daily(2), [lot("z", 1, 3), lot("a", 1, 3)])
    == ["z: 3 used, 0 left", "a: 1 used, 2 left"]
}

test "the extremes" {
  expect outcomes(daily(2), []).is_empty()
  expect outcomes(daily(0), [lot("a", 900, 3)]) == ["a: 0 used, 3 left"]
  forever = Lot { id: "a", use_by: Date { year: 9999, month: 12, day: 31 }, units: 100_000 }
  expect outcomes(Pace { ..daily(0), weekly_need: 100_000 }, [forever])
    == ["a: 100000 used, 0 left"]
}

// ## Generated kitchens
// Their numbers are small, so that dates tie and lots run out.

type Few = Int where 0 <= it <= 40
type Day = Int where -2 <= it <= 24
type Week = Int where -1 <= it <= 2  // counted from a meal's first date

data Meal { day: Day, is_weekly: Bool, skipped: List<Day>, amount: Few, takes: List<(Week, Few)> }

data Kitchen {
  today: Weekday,
  weekly_need: Few,
  cooking_days: CookingDays,
  taken_for_no_meal: Few,
  lots: List<(Day, Few)>,
  meals: List<Meal>,
  closed: List<Day>,
}

fn set_up(kitchen: Kitchen) -> (Pace, List<Lot>) {
  Kitchen { today, weekly_need, cooking_days, taken_for_no_meal, lots, meals, closed } = kitchen
  plan = FoodPlan {
    meals: meals.map(it => MealNeed {
      id: "",
      name: "",
      timing: Timing {
        date: date(Int(today) + it.day),
        is_weekly: it.is_weekly,
        skipped: dates(today, it.skipped),
      },
      amount: 1 + it.amount / 4,
      takes: takes_of(today, it),
    }),
    closed: dates(today, closed),
  }

  (
    Pace { today: date(Int(today)), weekly_need, cooking_days, taken_for_no_meal, plan },
    List.filled_by(lots.size, i => lot("{i}", Int(today) + lots[i].0, lots[i].1)),
  )
}

fn takes_of(today: Weekday, meal: Meal) -> List<MealTotal> {
  [-1, 0, 1, 2].filter_map(week => {
    (_, quantity) = try meal.takes.first_where(it => it.0 == week)
    MealTotal { meal_id: "", date: date(Int(today) + meal.day + 7 * week), quantity: quantity / 4 }
  })
}

fn dates(today: Weekday, days: [Day]) -> Dates {
  List
    .filled_by(27, i => i - 2)
    .filter(day => days.any(it => it == day))
    .map(day => date(Int(today) + day))
}

fn is_on_the_menu(timing: Timing, day: Date) -> Bool {
  comes_again = timing.is_weekly and timing.date < day and timing.date.weekday() == day.weekday()
  (timing.date == day or comes_again) and not timing.skipped.has(day)
}

// A cook who goes to the shelf for one unit at a time. Returns what's taken, by lot and day, with
// what couldn't be found under "short".
fn cook_slowly(pace: Pace, edit shelf: List<Lot>) -> Map<(Text, Int), Int> {
  parts_per_unit = Set.of(pace.cooking_days.map(day => day.name)).size
  var taken = Map<(Text, Int), Int>(), parts_wanted = 0
  for day in 0..30 {
    today = pace.today.plus_days(day) else panic("that's a real date")
    if pace.plan.closed.has(today) { continue }
    if pace.cooking_days.has(Weekday.all[today.weekday() - 1]) { parts_wanted += pace.weekly_need }
    for meal in pace.plan.meals {
      ready = meal.takes.first_where(it => it.date == today)?.quantity else 0
      if is_on_the_menu(meal.timing, today) and ready < meal.amount {
        parts_wanted += (meal.amount - ready) * parts_per_unit
      }
    }

    if day == 0 {
      parts_wanted = max(0, parts_wanted - pace.taken_for_no_meal * parts_per_unit)
    }

    // A unit is fetched once half of it is wanted.
    while 2 * parts_wanted >= parts_per_unit {
      parts_wanted -= parts_per_unit
      good = shelf.filter(it => it.units > 0 and it.use_by >= today)
      earliest: Text = good.min_by(it => it.use_by)?.id else "short"
      for edit other in shelf {
        if other.id == earliest { other.units -= 1 }
      }

      taken.get_or_insert((earliest, day), 0) += 1
    }
  }

  taken
}

test "each day matches a cook who takes one unit at a time" (kitchen: Kitchen) {
  (pace, lots) = set_up(kitchen)
  var shelf = copy lots
  taken = cook_slowly(pace, edit shelf)
  for outlook in play(pace, lots) {
    expect shelf.has(Lot { ..outlook.lot, units: outlook.left_over })
    for day in 0..30 {
      expect outlook.used_on(pace, day) == (taken.get((outlook.lot.id, day)) else 0)
    }
  }
}

test "a day is short of just what that cook couldn't find" (kitchen: Kitchen) {
  (pace, lots) = set_up(kitchen)
  var shelf = copy lots
  (taken, outlooks) = (cook_slowly(pace, edit shelf), play(pace, lots))
  for day in 0..30 {
    expect short_on(pace, outlooks, day) == (taken.get(("short", day)) else 0)
  }
}

test "a food is short once it runs out, once its date passes, or if there's none" {
  (lots, short): (List<Lot>, List<Int>) = each(
    ([lot("a", 30, 5)], [0, 0, 1, 2, 2, 2, 2]),
    ([lot("a", 3, 50)], [0, 0, 0, 0, 2, 2, 2]),
    ([], [2, 2, 2, 2, 2, 2, 2]),
  )
  expect short_in_week(daily(2), play(daily(2), lots), 0) == short
}

test "giving away any of the leftovers never leaves the kitchen short" (
  kitchen: Kitchen,
  most: Few,
) {
  (pace, lots) = set_up(kitchen)
  before = play(pace, lots)
  kept = before.map(it => Lot { ..it.lot, units: it.lot.units - min(most, it.left_over) })
  expect play(pace, kept).map(it => it.used) == before.map(it => it.used)
}
