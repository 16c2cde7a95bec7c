// How fast the kitchen gets through a food.
import time { Date }
import ./food_plan { Days, FoodPlan }
import ./units { Count }

pub type Weekday = monday | tuesday | wednesday | thursday | friday | saturday | sunday
pub type CookingDays = List<Weekday> where 1 <= it.size <= 7, "Choose at least one day."

// `taken_for_no_meal` is today's. The plan has the takes for meals.
pub data Pace {
  today: Date,
  weekly_need: Count,
  cooking_days: CookingDays,
  taken_for_no_meal: Size,
  plan: FoodPlan = FoodPlan {},
}

// How many more units the kitchen needs in the next `days` days, of which today is the first.
pub fn Pace.need_in(self, days: Int) -> Int {
  claim result == need_before(self, days) and result >= 0
  claim if days <= 0 { result == 0 }

  if days <= 0 { return 0 }

  proof parts_only_grow(self, 1, days)

  // Shares are counted in fractions of a unit, so that rounding loses nothing over a week.
  per_week = @per_week()
  already_met = min(@taken_for_no_meal * per_week, @parts_in(1))
  parts = @parts_in(days) - already_met

  // This is the nearest whole unit, and a half goes up.
  (parts + per_week / 2) / per_week
}

fn Pace.per_week(self) -> Int {
  claim result == days_per_week(self)

  count_before(@cooking_days, 7)
}

// The shares and the meals of those days, before today's takes come off.
fn Pace.parts_in(self, days: Days) -> Int {
  claim result == parts_before(self, days)

  proof shares_add_up(self, days)
  proof parts_add_up(self, days)
  @weekly_need * @shares_in(days) + @per_week() * @plan.need_in(@today, days)
}

fn Pace.shares_in(self, days: Days) -> Int { @cooking_days_in(days) - @dropped_shares_in(days) }

fn Pace.dropped_shares_in(self, days: Days) -> Int {
  food_plan.count_in(@plan.closed, @today, days, it => @cooks_on(time.days_between(@today, it)))
}

// Whether the kitchen usually cooks on the day that's `offset` days after today.
pub fn Pace.cooks_on(self, offset: Int) -> Bool {
  @cooking_days_in(offset + 1) > @cooking_days_in(offset)
}

fn Pace.cooking_days_in(self, days: Int) -> Int {
  since_monday = @today.weekday() - 1
  count_from_monday(@cooking_days, since_monday + days)
    - count_from_monday(@cooking_days, since_monday)
}

// Whole weeks are multiplied out, so a can that keeps for years costs no more than a lettuce.
fn count_from_monday(cooking_days: CookingDays, days: Int) -> Int {
  days / 7 * count_before(cooking_days, 7) + count_before(cooking_days, days % 7)
}

// Counts the cooking days among the first `days` of a week.
fn count_before(cooking_days: CookingDays, days: Int) -> Int {
  Weekday.all.count(day => Int(day) < days and cooking_days.has(day))
}

pub proof fn need_only_grows(pace: Pace, fewer: Int, more: Int) {
  require fewer <= more
  claim 0 <= need_before(pace, fewer) <= need_before(pace, more)
  claim pace.need_in(fewer) <= pace.need_in(more)

  if more > 0 { parts_only_grow(pace, 1, more) }
  if fewer > 0 {
    parts_only_grow(pace, 1, fewer)
    parts_only_grow(pace, fewer, more)
  }
}

// Whichever day it is, and whichever days the kitchen cooks.
pub proof fn a_week_needs_the_weekly_need(pace: Pace) {
  require pace.plan == FoodPlan {}
  require pace.taken_for_no_meal == 0 or not is_cooking_day(pace, 0)
  claim pace.need_in(7) == pace.weekly_need

  each_day_adds_its_parts(pace, 0)
  a_week_has_every_share(pace, 0)
}

// ## How the need falls on single days
// These go by the calendar, and share none of the counting above.

spec fn is_cooking_day(pace: Pace, offset: Int) -> Bool {
  opaque
  pace.cooking_days.has(Weekday.all[(pace.today.weekday() - 1 + offset).floor_mod(7)])
}

spec fn days_per_week(pace: Pace) -> Int {
  opaque

  claim 1 <= result <= 7

  Weekday.all.count(day => pace.cooking_days.has(day))
}

spec fn need_on(pace: Pace, day: Size) -> Int {
  need_before(pace, day + 1) - need_before(pace, day)
}

spec fn is_closed(pace: Pace, day: Int) -> Bool {
  food_plan.is_among(pace.plan.closed, pace.today.day_number() + day)
}

spec fn has_share(pace: Pace, day: Int) -> Bool {
  is_cooking_day(pace, day) and not is_closed(pace, day)
}

spec fn meals_on(pace: Pace, day: Int) -> Int {
  food_plan.need_on(pace.plan, pace.today.day_number() + day)
}

// A day's share and meals, in parts of which `days_per_week` make a unit.
spec fn parts_on(pace: Pace, day: Int) -> Int {
  (if has_share(pace, day) { pace.weekly_need } else { 0 })
    + days_per_week(pace) * meals_on(pace, day)
}

spec fn parts_before(pace: Pace, days: Int) -> Int {
  opaque
  range_list(0, days).sum(day => parts_on(pace, day))
}

pub spec fn need_before(pace: Pace, days: Int) -> Int {
  opaque
  if days <= 0 { return 0 }
  unit = days_per_week(pace)
  (parts_before(pace, days) - min(pace.taken_for_no_meal * unit, parts_before(pace, 1)) + unit / 2)
    / unit
}

pub proof fn a_closed_date_needs_nothing(pace: Pace, day: Size) {
  require is_closed(pace, day)
  claim need_on(pace, day) == 0

  each_day_adds_its_parts(pace, day)
}

pub proof fn a_day_off_needs_only_its_meals(pace: Pace, day: Size) {
  spec taken = if day == 0 { pace.taken_for_no_meal } else { 0 }
  claim if not is_cooking_day(pace, day) {
    need_on(pace, day) == max(0, meals_on(pace, day) - taken)
  }

  claim pace.cooks_on(day) == is_cooking_day(pace, day)

  each_day_adds_its_parts(pace, day)
  cooks_by_the_calendar(pace, day + 1)
  if day > 0 { parts_only_grow(pace, 1, day) }
}

// It may be rounded up or down. That holds however far ahead it is, and whatever was taken today.
pub proof fn a_later_cooking_day_needs_its_meals_and_an_even_share(pace: Pace, day: Size) {
  require day > 0 and has_share(pace, day)

  spec share = need_on(pace, day) - meals_on(pace, day)
  claim (share * days_per_week(pace) - pace.weekly_need).abs() < days_per_week(pace)

  each_day_adds_its_parts(pace, day)
  parts_only_grow(pace, 1, day)
}

pub proof fn today_needs_the_rest_of_its_share_and_meals(pace: Pace) {
  require has_share(pace, 0)

  spec (need, days) = (pace.weekly_need, days_per_week(pace))
  spec share = need / days + if 2 * (need % days) >= days { 1 } else { 0 }
  claim pace.need_in(1) == max(0, share + meals_on(pace, 0) - pace.taken_for_no_meal)

  each_day_adds_its_parts(pace, 0)
}

// It's never half a unit too low, so a unit that's mostly needed isn't left over. Nor is it more
// than half a unit too high.
pub proof fn the_running_total_is_the_nearest_unit(pace: Pace, days: Size) {
  require days > 0

  spec unit = days_per_week(pace)
  spec later = parts_before(pace, days) - parts_on(pace, 0)
  spec exact = max(0, parts_on(pace, 0) - pace.taken_for_no_meal * unit) + later
  claim -unit < 2 * (pace.need_in(days) * unit - exact) <= unit

  each_day_adds_its_parts(pace, 0)
  parts_only_grow(pace, 1, days)
}

// So rounding never builds up.
pub proof fn every_later_week_needs_the_weekly_need(pace: Pace, first_day: Size) {
  require first_day > 0 and pace.plan == FoodPlan {}
  claim pace.need_in(first_day + 7) - pace.need_in(first_day) == pace.weekly_need

  parts_only_grow(pace, 1, first_day)
  a_week_has_every_share(pace, first_day)
}

// A claim says nothing of a call that panics. No two dates are this far apart, and no request
// could read this many meals.
pub proof fn every_date_has_a_need(pace: Pace, days: Int) {
  require days <= 10_000_000 and pace.plan.meals.size <= 1_000_000
  claim pace.need_in(days) returns _

  if days <= 0 { return }
  each_day_adds_its_parts(pace, 0)
  parts_only_grow(pace, 1, days)
  parts_have_a_limit(pace, days)
  parts_fit(pace, 1)
  parts_fit(pace, days)
}

// ## That the counting agrees with the calendar

spec fn shares_before(pace: Pace, days: Int) -> Int {
  range_list(0, days).count(day => has_share(pace, day))
}

proof fn each_day_adds_its_parts(pace: Pace, day: Int) {
  require day >= 0
  claim parts_before(pace, 0) == 0 and parts_on(pace, day) >= 0
  claim parts_before(pace, day + 1) == parts_before(pace, day) + parts_on(pace, day)
}

proof fn parts_only_grow(pace: Pace, fewer: Int, more: Int) {
  require 0 <= fewer <= more
  claim parts_before(pace, fewer) <= parts_before(pace, more)

  if fewer == more { return }
  parts_only_grow(pace, fewer, more - 1)
  each_day_adds_its_parts(pace, more - 1)
}

proof fn parts_add_up(pace: Pace, days: Days) {
  claim parts_before(pace, days)
    == pace.weekly_need * shares_before(pace, days)
      + days_per_week(pace) * food_plan.need_day_by_day(pace.plan, pace.today, days)

  each_day_adds_its_parts(pace, max(0, days - 1))
  if days == 0 { return }
  parts_add_up(pace, days - 1)
  prove food_plan.need_day_by_day(pace.plan, pace.today, days)
    == food_plan.need_day_by_day(pace.plan, pace.today, days - 1) + meals_on(pace, days - 1)
  prove shares_before(pace, days)
    == shares_before(pace, days - 1) + if has_share(pace, days - 1) { 1 } else { 0 }
}

proof fn cooks_by_the_calendar(pace: Pace, days: Days) {
  require days > 0
  claim pace.cooking_days_in(days)
    == pace.cooking_days_in(days - 1) + if is_cooking_day(pace, days - 1) { 1 } else { 0 }
}

proof fn shares_add_up(pace: Pace, days: Days) {
  claim pace.shares_in(days) == shares_before(pace, days)

  if days == 0 { return }
  shares_add_up(pace, days - 1)
  cooks_by_the_calendar(pace, days)
  closing_drops_a_share(pace, days)
}

proof fn closing_drops_a_share(pace: Pace, days: Days) {
  require days > 0

  spec dropped = if is_closed(pace, days - 1) and pace.cooks_on(days - 1) { 1 } else { 0 }
  claim pace.dropped_shares_in(days) == pace.dropped_shares_in(days - 1) + dropped

  food_plan.a_date_counts_once(
    pace.plan.closed,
    pace.today,
    days,
    it => pace.cooks_on(time.days_between(pace.today, it)),
  )
}

proof fn a_week_has_every_share(pace: Pace, first_day: Size) {
  require pace.plan == FoodPlan {}
  claim parts_before(pace, first_day + 7)
    == parts_before(pace, first_day) + pace.weekly_need * days_per_week(pace)

  prove shares_before(pace, first_day + 7)
      == shares_before(pace, first_day) + days_per_week(pace) by {
    shares_add_up(pace, first_day)
    shares_add_up(pace, first_day + 7)
    prove pace.cooking_days_in(first_day + 7) == pace.cooking_days_in(first_day) + pace.per_week()
  }

  prove food_plan.need_day_by_day(pace.plan, pace.today, first_day) == 0
  prove food_plan.need_day_by_day(pace.plan, pace.today, first_day + 7) == 0

  parts_add_up(pace, first_day)
  parts_add_up(pace, first_day + 7)
}

proof fn parts_have_a_limit(pace: Pace, days: Days) {
  require pace.plan.meals.size <= 1_000_000
  claim parts_before(pace, days) <= days * 800_000_000_000

  each_day_adds_its_parts(pace, max(0, days - 1))
  if days > 0 { parts_have_a_limit(pace, days - 1) }
}

proof fn parts_fit(pace: Pace, days: Days) {
  require days <= 10_000_000 and pace.plan.meals.size <= 1_000_000
  claim pace.parts_in(days) returns _

  food_plan.meals_fit(pace.plan, pace.today, days)
  prove pace.shares_in(days) returns _
  shares_add_up(pace, days)
  parts_add_up(pace, days)
  parts_have_a_limit(pace, days)
}
