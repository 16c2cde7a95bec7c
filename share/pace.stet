// How fast the kitchen gets through a food.
import time { Date }
import ./food_plan { FoodPlan }
import ./units { Count }

pub type Weekday = monday | tuesday | wednesday | thursday | friday | saturday | sunday
pub type CookingDays = List<Weekday> where 1 <= it.size <= 7, "Choose at least one day."

pub data Pace {
  today: Date,
  weekly_need: Count,
  cooking_days: CookingDays,
  taken_today: Size,
  plan: FoodPlan = FoodPlan {},
}

// How many more units the kitchen needs in the next `days` days, of which today is the first.
pub fn Pace.need_in(self, days: Int) -> Int {
  claim result >= 0
  claim if days <= 0 { result == 0 }

  if days <= 0 { return 0 }

  // Shares are counted in fractions of a unit, so that rounding loses nothing over a week.
  per_week = count_before(@cooking_days, 7)
  already_met = min(@taken_today * per_week, @parts_in(1))
  parts = @parts_in(days) - already_met

  // This is the nearest whole unit, and a half goes up.
  (parts + per_week / 2) / per_week
}

// The shares and the meals of those days, before today's takes come off.
fn Pace.parts_in(self, days: Int) -> Int {
  start = @today.day_number()
  dropped =
    food_plan.count_between(@plan.closed, start, start + days, day => @cooks_on(day - start))
  @weekly_need * (@cooking_days_in(days) - dropped)
    + count_before(@cooking_days, 7) * @plan.need_between(start, start + days)
}

// Whether the kitchen usually cooks on the day that's `offset` days after today.
pub fn Pace.cooks_on(self, offset: Int) -> Bool {
  @cooking_days_in(offset + 1) > @cooking_days_in(offset)
}

fn Pace.cooking_days_in(self, days: Int) -> Int {
  since_monday = @today.weekday() - 1
  count_from_monday(@cooking_days, since_monday + days)
    - count_from_monday(@cooking_days, since_monday)
}

// Whole weeks are multiplied out, so a can that keeps for years costs no more than a lettuce.
fn count_from_monday(cooking_days: CookingDays, days: Int) -> Int {
  days / 7 * count_before(cooking_days, 7) + count_before(cooking_days, days % 7)
}

// Counts the cooking days among the first `days` of a week.
fn count_before(cooking_days: CookingDays, days: Int) -> Int {
  Weekday.all.count(day => Int(day) < days and cooking_days.has(day))
}

pub proof fn need_only_grows(pace: Pace, fewer: Int, more: Int) {
  require fewer <= more
  claim pace.need_in(fewer) <= pace.need_in(more)
}

// Whichever day it is, and whichever days the kitchen cooks.
pub proof fn a_week_needs_the_weekly_need(pace: Pace) {
  require pace.plan == FoodPlan {}
  require pace.taken_today == 0 or not is_cooking_day(pace, 0)
  claim pace.need_in(7) == pace.weekly_need
}

// ## How the need falls on single days
// These go by the calendar, and share none of the counting above.

spec fn is_cooking_day(pace: Pace, offset: Int) -> Bool {
  pace.cooking_days.has(Weekday.all[(pace.today.weekday() - 1 + offset).floor_mod(7)])
}

spec fn days_per_week(pace: Pace) -> Int { Weekday.all.count(day => pace.cooking_days.has(day)) }

spec fn need_on(pace: Pace, day: Size) -> Int { pace.need_in(day + 1) - pace.need_in(day) }

spec fn is_closed(pace: Pace, day: Int) -> Bool {
  food_plan.is_among(pace.plan.closed, pace.today.day_number() + day)
}

spec fn has_share(pace: Pace, day: Int) -> Bool {
  is_cooking_day(pace, day) and not is_closed(pace, day)
}

spec fn meals_on(pace: Pace, day: Int) -> Int {
  food_plan.need_on(pace.plan, pace.today.day_number() + day)
}

// A day's share and meals, in parts of which `days_per_week` make a unit.
spec fn parts_on(pace: Pace, day: Int) -> Int {
  (if has_share(pace, day) { pace.weekly_need } else { 0 })
    + days_per_week(pace) * meals_on(pace, day)
}

pub proof fn a_closed_date_needs_nothing(pace: Pace, day: Size) {
  require is_closed(pace, day)
  claim need_on(pace, day) == 0
}

pub proof fn a_day_off_needs_only_its_meals(pace: Pace, day: Size) {
  spec taken = if day == 0 { pace.taken_today } else { 0 }
  claim if not is_cooking_day(pace, day) {
    need_on(pace, day) == max(0, meals_on(pace, day) - taken)
  }

  claim pace.cooks_on(day) == is_cooking_day(pace, day)
}

// It may be rounded up or down. That holds however far ahead it is, and whatever was taken today.
pub proof fn a_later_cooking_day_needs_its_meals_and_an_even_share(pace: Pace, day: Size) {
  require day > 0 and has_share(pace, day)

  spec share = need_on(pace, day) - meals_on(pace, day)
  claim (share * days_per_week(pace) - pace.weekly_need).abs() < days_per_week(pace)
}

pub proof fn today_needs_the_rest_of_its_share_and_meals(pace: Pace) {
  require has_share(pace, 0)

  spec (need, days) = (pace.weekly_need, days_per_week(pace))
  spec share = need / days + if 2 * (need % days) >= days { 1 } else { 0 }
  claim pace.need_in(1) == max(0, share + meals_on(pace, 0) - pace.taken_today)
}

// It's never half a unit too low, so a unit that's mostly needed isn't left over. Nor is it more
// than half a unit too high.
pub proof fn the_running_total_is_the_nearest_unit(pace: Pace, days: Size) {
  require days > 0

  spec unit = days_per_week(pace)
  spec exact = max(0, parts_on(pace, 0) - pace.taken_today * unit) + later_parts(pace, days)
  claim -unit < 2 * (pace.need_in(days) * unit - exact) <= unit

  parts_add_up(pace, days)
}

spec fn later_parts(pace: Pace, days: Size) -> Int {
  range_list(1, days).sum(day => parts_on(pace, day))
}

proof fn parts_add_up(pace: Pace, days: Size) {
  require days > 0
  claim pace.parts_in(days) == pace.parts_in(1) + later_parts(pace, days)

  if days > 1 { parts_add_up(pace, days - 1) }
}

// So rounding never builds up.
pub proof fn every_later_week_needs_the_weekly_need(pace: Pace, first_day: Size) {
  require first_day > 0 and pace.plan == FoodPlan {}
  claim pace.need_in(first_day + 7) - pace.need_in(first_day) == pace.weekly_need
}

// A claim says nothing of a call that panics. No two dates are this far apart, and no request
// could read this many meals.
pub proof fn every_date_has_a_need(pace: Pace, days: Int) {
  require days <= 10_000_000 and pace.plan.meals.size <= 1_000_000
  claim pace.need_in(days) returns _
}
