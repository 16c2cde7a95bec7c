// What the server saves, and the rules that every change has to follow. Rows are held in memory,
// and each change is synced to the disk before the reply is sent.
import time { Date }
import tzdata
import zone { Zone }
import server/members
import server/saved_state
import server/store { InMemory, Table }
import ../share/units { Unit }
import ./roles { Role }
import ./rows {
  Closing, Delivery, DeliveryIndexes, Entry, EntryIndexes, Food, FoodIndexes, Meal, MealIndexes,
  Schedule, UserName,
}
import ./state_rules

// Everyone in the kitchen may see all of these rows.
pub type State {
  pub schedule: Schedule = Schedule {},
  pub names: Table<Text, UserName> = Table(),  // by user id
  pub foods: Table<Text, Food, InMemory, FoodIndexes> = Table(),
  pub deliveries: Table<Text, Delivery, InMemory, DeliveryIndexes> = Table(),
  pub entries: Table<Text, Entry, InMemory, EntryIndexes> = Table(),
  pub meals: Table<Text, Meal, InMemory, MealIndexes> = Table(),
  pub closed_dates: Table<Date, Closing> = Table(),
}

pub State is store.Tables

pub const database = saved_state.Database<State>.new()

// Users sign in with an email address that they've shown is theirs. Their session is in a cookie.
pub const store_options: saved_state.Options = saved_state.Options {
  members: members.Options {
    token_transport: :cookie,
    names: :confirmed_emails,
    top_role: Role.manager.rank(),  // so that a manager who leaves can be disabled by another
  },
}

pub State is saved_state.Stored {
  keeps_members = true
  keeps_jobs = true
  staff_role = Role.manager.rank()

  fn rules(before: State, after: State, edit tx: saved_state.Tx) {
    // A new table won't compile until it's listed here, as a reminder to give it a rule.
    State {
      schedule: _,
      names: _,
      foods: _,
      deliveries: _,
      entries: _,
      meals: _,
      closed_dates: _,
    } = after

    (is_manager, today) = (roles.is_manager(tx.role), before.today(tx.now))

    kept_gifts = tx.keeps_rule(
      "only a manager can change what's set aside or given away",
      is_manager or state_rules.keeps_gifts(before, after),
    )
    proved require kept_gifts

    kept_week = tx.keeps_rule(
      "only a manager can say what a normal week needs",
      is_manager or state_rules.keeps_the_week(before, after),
    )
    proved require kept_week

    kept_plan = tx.keeps_rule(
      "only a manager changes the plan",
      is_manager or state_rules.keeps_the_plan(before, after),
    )
    proved require kept_plan

    kept_in_reach = tx.keeps_rule(
      "a new date in the plan is from today to 365 days ahead",
      state_rules.plans_within_a_year(before, after, today),
    )
    proved require kept_in_reach

    kept_names = tx.keeps_rule(
      "only a manager can set or change a name",
      is_manager or state_rules.keeps_names(before, after),
    )
    proved require kept_names

    kept_corrections = tx.keeps_rule(
      "a cook only corrects their own, unpromised deliveries",
      is_manager or state_rules.corrects_only_own(before, after, tx.user_id),
    )
    proved require kept_corrections

    kept_expired = tx.keeps_rule(
      "only a manager can change a date that has passed",
      is_manager or state_rules.keeps_passed_dates(before, after, today),
    )
    proved require kept_expired

    kept_entries = tx.keeps_rule(
      "a cook only undoes their own entries",
      is_manager or state_rules.undoes_only_own(before, after, tx.user_id),
    )
    proved require kept_entries

    kept_aside = tx.keeps_rule(
      "nobody takes units that were set aside",
      state_rules.takes_only_free_units(before, after),
    )
    proved require kept_aside

    kept_dates = tx.keeps_rule(
      "nothing is taken, set aside or handed over after its date",
      state_rules.respects_dates(before, after, today),
    )
    proved require kept_dates

    kept_surplus = tx.keeps_rule(
      "only what will be left over is set aside",
      state_rules.sets_aside_only_surplus(before, after, today),
    )
    proved require kept_surplus

    kept_enough = tx.keeps_rule(
      "setting food aside never leaves the forecast short",
      state_rules.leaves_enough(before, after, today),
    )
    proved require kept_enough

    kept_in_sight = tx.keeps_rule(
      "a removed food has nothing on the shelves",
      state_rules.hides_no_stock(before, after),
    )
    proved require kept_in_sight

    kept_foods = tx.keeps_rule(
      "no meal is planned with a removed food",
      state_rules.plans_no_removed_food(before, after, today),
    )
    proved require kept_foods

    kept_meals = tx.keeps_rule(
      "a take is only for a meal that's on offer",
      state_rules.takes_only_for_offered_meals(before, after, today),
    )
    proved require kept_meals

    kept_fresh = tx.keeps_rule(
      "what's taken for a meal lasts until that meal",
      state_rules.takes_only_what_lasts(before, after),
    )
    proved require kept_fresh

    kept_log = tx.keeps_rule(
      "an entry is in its author's name, and is only ever undone",
      state_rules.keeps_the_log(before, after, tx.user_id),
    )
    proved require kept_log

    kept_days = tx.keeps_rule(
      "a new entry is dated now, by the kitchen's clock",
      state_rules.dates_new_entries(before, after, tx.now, today),
    )
    proved require kept_days

    kept_size =
      tx.keeps_rule("no change floods the log", state_rules.adds_few_entries(before, after))
    proved require kept_size
  }

  fn invariants(before: State, after: State, edit checks: saved_state.Checks) {
    kept_counts = checks.keeps_rule(
      "every delivery's counts agree with the log",
      state_rules.counts_agree(before, after),
    )
    proved require kept_counts

    kept_foods = checks.keeps_rule(
      "every entry names its delivery's food",
      state_rules.foods_agree(before, after),
    )
    proved require kept_foods
  }
}

// For the food that a delivery or an entry names, which may have left the pantry.
pub fn State.food_row(self, id: Str) -> Food {
  @foods.get(id) else panic("a food's row is never removed")
}

pub fn State.unit_of(self, delivery: Delivery) -> Unit { @food_row(delivery.food_id).unit }

// Dates go by the kitchen's clock, whatever the server's or a cook's phone says.
pub fn State.today(self, now: Moment) -> Date { date_in(@schedule.time_zone, now) }

// The moment that the kitchen's day starts, `offset` days after `day`.
pub fn State.start_of(self, day: Date, offset: Int = 0) -> Moment {
  start_in(
    @schedule.time_zone,
    day.plus_days(offset) else panic("today is far from the years 0 and 9999"),
  )
}

fn date_in(time_zone: Str, now: Moment) -> Date { saved_zone(time_zone).to_local(now).date }
fn start_in(time_zone: Str, day: Date) -> Moment { saved_zone(time_zone).start_of_day(day) }

fn saved_zone(name: Str) -> Zone {
  tzdata.load(name) else panic("a zone is checked before it's saved")
}
