// The meals that need one food, and the dates when the kitchen is closed. A `day` here is a date's
// `day_number()`.
import calls
import time { Date }
import ./units { Quantity }

pub type Days = Int where it >= 0

// No date comes twice, so none is taken off a need twice.
pub type Dates = List<Date> where are_ascending(it)

pub fn are_ascending(dates: [Date]) -> Bool {
  claim result == every j in 0..dates.size {
    every i in 0..j { dates[i].day_number() < dates[j].day_number() }
  }

  for at in 1..dates.size {
    invariant every j in 0..min(at, dates.size) {
      every i in 0..j { dates[i].day_number() < dates[j].day_number() }
    }

    if dates[at] <= dates[at - 1] { return false }
  }

  true
}

// Whether a date can be newly entered in the plan.
pub fn is_in_reach(date: Date, today: Date) -> Bool { 0 <= time.days_between(today, date) <= 365 }

pub fn check_in_reach(date: Date, today: Date, field: Str) {
  if is_in_reach(date, today) { return }
  fail calls.invalid("Choose a date from today to 365 days ahead.", field: field)
}

// Counts the dates that are among the `days` days from `today`, and pass the test.
pub fn count_in(dates: [Date], today: Date, days: Days, counts: fn(Date) -> Bool) -> Int {
  dates.count(it => 0 <= time.days_between(today, it) < days and counts(it))
}

// When a meal happens: once, or weekly from its date with no end.
pub data Timing { date: Date, is_weekly: Bool = false, skipped: Dates = [] }

// This is true even if that day is skipped.
pub fn Timing.falls_on(self, day: Int) -> Bool {
  since = day - @date.day_number()
  since == 0 or (@is_weekly and since > 0 and since % 7 == 0)
}

// Whether the meal is on that date, and isn't skipped or off.
pub fn Timing.is_on(self, closed: Dates, date: Date) -> Bool {
  claim result == is_cooked_on(self, closed, date.day_number())

  @falls_on(date.day_number()) and not @skipped.has(date) and not closed.has(date)
}

// Weeks are divided out, so a can that keeps for years costs no more than a lettuce.
fn Timing.times_in(self, closed: Dates, today: Date, days: Days) -> Int {
  first = time.days_between(today, @date)
  if not @is_weekly {
    is_cooked = 0 <= first < days and not closed.has(@date) and not @skipped.has(@date)
    return if is_cooked { 1 } else { 0 }
  }

  weeks_begun(days - first)
    - weeks_begun(-first)
    - count_in(closed, today, days, it => @falls_on(it.day_number()))
    - count_in(@skipped, today, days, it => @falls_on(it.day_number()) and not closed.has(it))
}

fn weeks_begun(days: Int) -> Int { (max(0, days) + 6) / 7 }

// One date of one meal, which food can be taken for.
pub data MealDay { meal_id: Text, date: Date }

// Food can be taken for a meal in this many days, of which today is the first.
pub const days_to_take_for = 7

// All of one food that has been taken for one meal on one date. `quantity` is the part that counts
// for it, and `not_lasting` is the rest, whose use-by date comes before the meal.
pub data MealTotal { meal_id: Text, date: Date, quantity: Size, not_lasting: Size = 0 }

// One meal's. No date comes twice, so no more than the meal's amount comes off any.
pub type Takes = List<MealTotal> where are_in_date_order(it)

// `meals_fit` isn't proved if this has a claim, or calls `are_ascending` on a list of the dates.
pub fn are_in_date_order(takes: [MealTotal]) -> Bool {
  for at in 1..takes.size {
    if takes[at].date <= takes[at - 1].date { return false }
  }

  true
}

pub data MealNeed { id: Text, name: Text, timing: Timing, amount: Quantity, takes: Takes = [] }
pub data FoodPlan { meals: List<MealNeed> = [], closed: Dates = [] }

// What the meals still need in the next `days` days, of which today is the first.
pub fn FoodPlan.need_in(self, today: Date, days: Days) -> Int {
  claim result == need_day_by_day(self, today, days) and result >= 0

  proof meals_add_up(self, today, days)
  var need = 0
  for done, meal in @meals {
    invariant need == @meals[..done].sum(it => one_meals_need(it, @closed, today, days))
    invariant need >= 0 and (days > 10_000_000 or need <= done * 1_000_000_000_000)

    need += meal.need_in(@closed, today, days)
  }

  need
}

fn MealNeed.need_in(self, closed: Dates, today: Date, days: Days) -> Int {
  claim result == one_meals_need(self, closed, today, days) and 0 <= result <= 100_000 * days

  proof times_add_up(self, closed, today, days)
  @amount * @timing.times_in(closed, today, days) - @met_in(closed, today, days)
}

// How much of the meal's need in those days has been taken already.
fn MealNeed.met_in(self, closed: Dates, today: Date, days: Days) -> Int {
  claim result == met_within(self, closed, today, days)

  var met = 0
  for done, taken in @takes {
    invariant met == @takes[..done].sum(it => met_by(it, self, closed, today, days))
    invariant 0 <= met <= 100_000 * done

    // Each take has a date of its own, so there can't be enough of them to overflow.
    invariant done == @takes.size
      or done <= @takes[done].date.day_number() - @takes[0].date.day_number()

    if 0 <= time.days_between(today, taken.date) < days and @timing.is_on(closed, taken.date) {
      met += min(taken.quantity, @amount)
    }
  }

  met
}

// A list has at most one total for each meal and date.
pub fn total_for(totals: [MealTotal], meal_id: Str, date: Date) -> MealTotal {
  totals.first_where(it => it.meal_id == meal_id and it.date == date)
    else MealTotal { meal_id, date, quantity: 0 }
}

// A choice in the Take dialog. `needed` is what hasn't been taken for it yet.
pub data OfferedMeal { day: MealDay, name: Text, needed: Int }

// The meals that the food can be taken for, by date and then in the order that they were planned.
pub fn FoodPlan.offered_meals(self, today: Date) -> List<OfferedMeal> {
  List
    .filled_by(days_to_take_for, i => Date.from_day_number(today.day_number() + i))
    .flat_map(date => {
      @meals.filter(it => it.timing.is_on(@closed, date)).map(meal => OfferedMeal {
        day: MealDay { meal_id: meal.id, date },
        name: meal.name,
        needed: max(0, meal.amount - total_for(meal.takes, meal.id, date).quantity),
      })
    })
}

// ## What a single day's meals need
// This goes by the calendar, and shares none of the counting above.

pub spec fn is_among(dates: [Date], day: Int) -> Bool {
  any it in dates { it.day_number() == day }
}

spec fn is_cooked_on(timing: Timing, closed: Dates, day: Int) -> Bool {
  first = timing.date.day_number()
  is_due = if timing.is_weekly { day >= first and (day - first) % 7 == 0 } else { day == first }
  is_due and not is_among(timing.skipped, day) and not is_among(closed, day)
}

pub spec fn taken_for(takes: [MealTotal], day: Int) -> Int {
  takes.sum(it => if it.date.day_number() == day { it.quantity } else { 0 })
}

spec fn amount_on(meal: MealNeed, closed: Dates, day: Int) -> Int {
  if is_cooked_on(meal.timing, closed, day) {
    max(0, meal.amount - taken_for(meal.takes, day))
  } else {
    0
  }
}

pub spec fn need_on(plan: FoodPlan, day: Int) -> Int {
  opaque

  claim 0 <= result <= 100_000 * plan.meals.size
  claim if is_among(plan.closed, day) or plan.meals.is_empty() { result == 0 }

  plan.meals.sum(meal => amount_on(meal, plan.closed, day))
}

pub spec fn need_day_by_day(plan: FoodPlan, today: Date, days: Int) -> Int {
  range_list(0, days).sum(offset => need_on(plan, today.day_number() + offset))
}

spec fn one_meals_need(meal: MealNeed, closed: Dates, today: Date, days: Int) -> Int {
  range_list(0, days).sum(offset => amount_on(meal, closed, today.day_number() + offset))
}

// ## What a take for a meal must never do

spec fn has_take_on(meal: MealNeed, day: Int) -> Bool {
  any it in meal.takes { it.date.day_number() == day }
}

spec fn whole_amount_on(meal: MealNeed, closed: Dates, day: Int) -> Int {
  if is_cooked_on(meal.timing, closed, day) { meal.amount } else { 0 }
}

// However much is taken for other meals or other dates, a meal needs its whole amount. So a day's
// meals never need less than nothing, which would come off its share.
pub proof fn a_take_comes_off_no_other_meal_or_date(plan: FoodPlan, day: Int) {
  claim need_on(plan, day) >= plan.meals.sum(it => if has_take_on(it, day) {
    0
  } else {
    whole_amount_on(it, plan.closed, day)
  })
}

pub proof fn a_day_with_no_takes_needs_its_whole_meals(plan: FoodPlan, day: Int) {
  require every it in plan.meals { not has_take_on(it, day) }
  claim need_on(plan, day) == plan.meals.sum(it => whole_amount_on(it, plan.closed, day))
}

// ## That the counting agrees with the calendar

// How much of a meal's need in those days one of its takes has met.
spec fn met_by(taken: MealTotal, meal: MealNeed, closed: Dates, today: Date, days: Int) -> Int {
  day = taken.date.day_number()
  counts = 0 <= day - today.day_number() < days and is_cooked_on(meal.timing, closed, day)
  if counts { min(taken.quantity, meal.amount) } else { 0 }
}

spec fn met_within(meal: MealNeed, closed: Dates, today: Date, days: Int) -> Int {
  meal.takes.sum(it => met_by(it, meal, closed, today, days))
}

proof fn meals_add_up(plan: FoodPlan, today: Date, days: Days) {
  claim plan.meals.sum(it => one_meals_need(it, plan.closed, today, days))
    == need_day_by_day(plan, today, days)

  if days == 0 { return }
  meals_add_up(plan, today, days - 1)
  prove every it in plan.meals {
    one_meals_need(it, plan.closed, today, days)
      == one_meals_need(it, plan.closed, today, days - 1)
        + amount_on(it, plan.closed, today.day_number() + days - 1)
  }
}

proof fn times_add_up(meal: MealNeed, closed: Dates, today: Date, days: Days) {
  claim meal.amount * meal.timing.times_in(closed, today, days)
      - met_within(meal, closed, today, days)
    == one_meals_need(meal, closed, today, days)
  claim 0 <= meal.timing.times_in(closed, today, days) <= days

  if days == 0 { return }
  times_add_up(meal, closed, today, days - 1)
  each_day_adds_its_time(meal.timing, closed, today, days)
  each_day_adds_its_take(meal, closed, today, days)
}

proof fn each_day_adds_its_take(meal: MealNeed, closed: Dates, today: Date, days: Days) {
  require days > 0

  spec day = today.day_number() + days - 1
  spec met = min(meal.amount, taken_for(meal.takes, day))
  claim met_within(meal, closed, today, days)
    == met_within(meal, closed, today, days - 1)
      + if is_cooked_on(meal.timing, closed, day) { met } else { 0 }

  a_date_has_one_take(meal.takes, day, meal.amount)
}

proof fn a_date_has_one_take(takes: [MealTotal], day: Int, amount: Quantity) {
  require every i in 1..takes.size { takes[i - 1].date.day_number() < takes[i].date.day_number() }
  claim takes.sum(it => if it.date.day_number() == day { min(it.quantity, amount) } else { 0 })
    == min(amount, taken_for(takes, day))
  claim if takes.size > 0 and takes[takes.size - 1].date.day_number() < day {
    taken_for(takes, day) == 0
  }

  if takes.size > 0 { a_date_has_one_take(takes[..takes.size - 1], day, amount) }
}

proof fn each_day_adds_its_time(timing: Timing, closed: Dates, today: Date, days: Days) {
  require days > 0

  spec added = if is_cooked_on(timing, closed, today.day_number() + days - 1) { 1 } else { 0 }
  claim timing.times_in(closed, today, days) == timing.times_in(closed, today, days - 1) + added

  prove every date: Date { closed.has(date) == is_among(closed, date.day_number()) }
  prove timing.skipped.has(timing.date) == is_among(timing.skipped, timing.date.day_number())
  a_date_counts_once(closed, today, days, it => timing.falls_on(it.day_number()))
  a_date_counts_once(
    timing.skipped,
    today,
    days,
    it => timing.falls_on(it.day_number()) and not closed.has(it),
  )
}

pub proof fn a_date_counts_once(dates: [Date], today: Date, days: Days, counts: fn(Date) -> Bool) {
  require are_ascending(dates) and days > 0

  spec is_counted = any it in dates {
    it.day_number() == today.day_number() + days - 1 and counts(it)
  }

  claim count_in(dates, today, days, counts)
    == count_in(dates, today, days - 1, counts) + if is_counted { 1 } else { 0 }

  if dates.size > 0 {
    a_date_counts_once(dates[..dates.size - 1], today, days, counts)
  }
}

pub proof fn meals_fit(plan: FoodPlan, today: Date, days: Days) {
  require days <= 10_000_000 and plan.meals.size <= 1_000_000
  claim plan.need_in(today, days) returns _

  prove bounded_need(plan, today, days) returns _
}

// This is only here for its claim, since `never panics` can't have a condition.
fn bounded_need(plan: FoodPlan, today: Date, days: Days) -> Int {
  require days <= 10_000_000 and plan.meals.size <= 1_000_000
  claim never panics

  plan.need_in(today, days)
}
