// The meals that need one food, and the dates when the kitchen is closed. A `day` here is a date's
// `day_number()`.
import calls
import time { Date }
import ./units { Quantity }

// No date comes twice, so none is taken off a need twice.
pub type Dates = List<Date> where are_ascending(it)

pub fn are_ascending(dates: [Date]) -> Bool {
  claim result == every j in 0..dates.size {
    every i in 0..j { dates[i].day_number() < dates[j].day_number() }
  }

  for at in 1..dates.size {
    invariant every j in 0..min(at, dates.size) {
      every i in 0..j { dates[i].day_number() < dates[j].day_number() }
    }

    if dates[at] <= dates[at - 1] { return false }
  }

  true
}

// Whether a date can be newly entered in the plan.
pub fn is_in_reach(date: Date, today: Date) -> Bool { 0 <= time.days_between(today, date) <= 365 }

pub fn check_in_reach(date: Date, today: Date, field: Str) {
  if is_in_reach(date, today) { return }
  fail calls.invalid("Choose a date from today to 365 days ahead.", field: field)
}

// Counts the dates from the day `start` until just before `end` whose days pass the test.
pub inline fn count_between(dates: [Date], start: Int, end: Int, counts: fn(Int) -> Bool) -> Int {
  dates.count(it => start <= it.day_number() < end and counts(it.day_number()))
}

// When a meal happens: once, or weekly from its date with no end.
pub data Timing { date: Date, is_weekly: Bool = false, skipped: Dates = [] }

// This is true even if that day is skipped.
pub fn Timing.falls_on(self, day: Int) -> Bool {
  since = day - @date.day_number()
  since == 0 or (@is_weekly and since > 0 and since % 7 == 0)
}

// Weeks are divided out, so a can that keeps for years costs no more than a lettuce.
fn Timing.times_cooked(self, closed: Dates, start: Int, end: Int) -> Int {
  first = @date.day_number()
  if not @is_weekly {
    is_cooked = start <= first < end and not closed.has(@date) and not @skipped.has(@date)
    return if is_cooked { 1 } else { 0 }
  }

  skipped_too = @skipped.count(it => {
    start <= it.day_number() < end and @falls_on(it.day_number()) and not closed.has(it)
  })

  weeks_begun(end - first)
    - weeks_begun(start - first)
    - count_between(closed, start, end, day => @falls_on(day))
    - skipped_too
}

fn weeks_begun(days: Int) -> Int { (max(0, days) + 6) / 7 }

pub data MealNeed { name: Text, timing: Timing, amount: Quantity }
pub data FoodPlan { meals: List<MealNeed> = [], closed: Dates = [] }

// What the meals need from the day `start` until just before `end`.
pub fn FoodPlan.need_between(self, start: Int, end: Int) -> Int {
  @meals.sum(meal => meal.amount * meal.timing.times_cooked(@closed, start, end))
}

// ## What a single day's meals need
// This goes by the calendar, and shares none of the counting above.

pub spec fn is_among(dates: [Date], day: Int) -> Bool {
  any it in dates { it.day_number() == day }
}

spec fn is_cooked_on(timing: Timing, closed: Dates, day: Int) -> Bool {
  first = timing.date.day_number()
  is_due = if timing.is_weekly { day >= first and (day - first) % 7 == 0 } else { day == first }
  is_due and not is_among(timing.skipped, day) and not is_among(closed, day)
}

pub spec fn need_on(plan: FoodPlan, day: Int) -> Int {
  claim result >= 0

  plan.meals.sum(meal => if is_cooked_on(meal.timing, plan.closed, day) { meal.amount } else { 0 })
}

pub proof fn each_day_adds_its_meals(plan: FoodPlan, start: Int, day: Int) {
  require start <= day
  claim plan.need_between(start, start) == 0
  claim plan.need_between(start, day + 1) == plan.need_between(start, day) + need_on(plan, day)
}
