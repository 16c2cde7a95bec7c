// The tests behind the rules in state.stet. Each compares the State before and after a change. In
// `all_changes`, `was` is none for a new row, and `now` is none for one that's removed.
import time { Date }
import ../share/food_plan { MealDay }
import ./outlook
import ./rows { Delivery, Entry }
import ./shortfall
import ./state { State }

// ## What a cook may change

pub fn keeps_names(before: State, after: State) -> Bool {
  after.names.all_changes(before.names, (_, _, _) => false)
}

pub fn keeps_the_week(before: State, after: State) -> Bool {
  only_adds_foods = after.foods.all_changes(before.foods, (_, was, now) => {
    was is none and now?.weekly_need is none
  })

  only_adds_foods and after.schedule == before.schedule
}

pub fn keeps_the_plan(before: State, after: State) -> Bool {
  after.meals.all_changes(before.meals, (_, _, _) => false)
    and after.closed_dates.all_changes(before.closed_dates, (_, _, _) => false)
}

pub fn keeps_gifts(before: State, after: State) -> Bool {
  after.deliveries.all_changes(before.deliveries, (_, was, now) => {
    (now?.set_aside else 0) == (was?.set_aside else 0)
      and (now?.given_away else 0) == (was?.given_away else 0)
      and (now?.uncollected else 0) == (was?.uncollected else 0)
  })
}

pub fn corrects_only_own(before: State, after: State, user_id: Str) -> Bool {
  after.deliveries.all_changes(before.deliveries, (_, was, now) => {
    saved = now else return false
    previous = was else return saved.recorded_by == user_id
    may_correct = previous.recorded_by == user_id and previous.promised() == 0
    saved.recorded_by == previous.recorded_by and (may_correct or has_same_details(saved, previous))
  })
}

fn has_same_details(a: Delivery, b: Delivery) -> Bool {
  a.food_id == b.food_id
    and a.received == b.received
    and a.use_by == b.use_by
    and a.source == b.source
}

pub fn keeps_passed_dates(before: State, after: State, today: Date) -> Bool {
  after.deliveries.all_changes(before.deliveries, (_, was, now) => {
    previous = was else return true
    today <= previous.use_by or now?.use_by == previous.use_by
  })
}

pub fn undoes_only_own(before: State, after: State, user_id: Str) -> Bool {
  after.entries.all_old_rows(before.entries, entry => entry.author_id == user_id)
}

// ## What nobody may do

// Delivery's own claim would allow a take that made room for itself by lowering `set_aside`.
pub fn takes_only_free_units(before: State, after: State) -> Bool {
  after.deliveries.all_changes(before.deliveries, (_, was, now) => {
    (some(previous), some(saved)) = (was, now) else return true
    saved.taken <= previous.taken
      or saved.taken + saved.thrown_out + previous.set_aside + previous.given_away <= saved.received
  })
}

pub fn respects_dates(before: State, after: State, today: Date) -> Bool {
  after.deliveries.all_changes(before.deliveries, (_, was, now) => {
    saved = now else return true

    // Both dates count, so that a change can't make food good and use it at once.
    if today <= saved.use_by and today <= (was?.use_by else saved.use_by) { return true }
    previous = was else return false
    saved.taken <= previous.taken
      and saved.given_away <= previous.given_away
      and saved.earmarked() <= previous.earmarked()
  })
}

pub fn sets_aside_only_surplus(before: State, after: State, today: Date) -> Bool {
  after.deliveries.all_changes(before.deliveries, (id, was, now) => {
    added = (now?.earmarked() else 0) - (was?.earmarked() else 0)
    added <= 0 or added <= outlook.surplus(before, id, today)
  })
}

// This doesn't ask what the surplus was. It plays the forecast again, on the new rows.
pub fn leaves_enough(before: State, after: State, today: Date) -> Bool {
  after.deliveries.all_changes(before.deliveries, (id, was, now) => {
    (now?.earmarked() else 0) <= (was?.earmarked() else 0)
      or shortfall.between(before, after, id, today) <= 0
  })
}

// A removed food is on no screen, so its units would expire unseen.
pub fn hides_no_stock(before: State, after: State) -> Bool {
  removes_only_empty_foods = after.foods.all_changes(before.foods, (id, _, now) => {
    now?.is_removed == false or after.deliveries.count_by(it => it.on_shelf, id) == 0
  })

  stocks_only_listed_foods = after.deliveries.all_changes(before.deliveries, (_, _, now) => {
    saved = now else return true
    saved.on_shelf() == 0 or after.foods.get(saved.food_id)?.is_removed == false
  })

  removes_only_empty_foods and stocks_only_listed_foods
}

pub fn plans_no_removed_food(before: State, after: State, today: Date) -> Bool {
  removes_only_unplanned_foods = after.foods.all_changes(before.foods, (id, _, now) => {
    now?.is_removed == false
      or after.meals
        .all_with_key(it => it.food, id)
        .to_list()
        .all(((_, meal)) => { not meal.timing.is_weekly and meal.timing.date < today })
  })

  // A skip changes none of these parts, and the test above keeps a weekly meal's foods listed.
  plans_only_listed_foods = after.meals.all_new_values(
    before.meals,
    meal => (meal.name, meal.timing.date, meal.timing.is_weekly, meal.ingredients),
    ((_, _, _, ingredients)) => ingredients.all(
      it => after.foods.get(it.food_id)?.is_removed == false
    ),
  )

  removes_only_unplanned_foods and plans_only_listed_foods
}

pub fn plans_within_a_year(before: State, after: State, today: Date) -> Bool {
  closings_fit = after.closed_dates.all_changes(before.closed_dates, (date, _, now) => {
    now is none or is_within_a_year(date, today)
  })

  meals_fit = after.meals.all_changes(before.meals, (_, was, now) => {
    timing = now?.timing else return true
    (was?.timing.date == timing.date or is_within_a_year(timing.date, today))
      and timing.skipped.all(
        it => is_within_a_year(it, today) or was?.timing.skipped.has(it) == true
      )
  })

  closings_fit and meals_fit
}

fn is_within_a_year(date: Date, today: Date) -> Bool {
  today <= date and date.day_number() <= today.day_number() + 365
}

pub fn takes_only_for_offered_meals(before: State, after: State, today: Date) -> Bool {
  after.entries.all_changes(before.entries, (_, was, now) => {
    (none, some(saved)) = (was, now) else return true
    chosen = saved.for_meal else return true
    saved.kind is :taken and is_on_offer(before, chosen, saved.food_id, today)
  })
}

// A later correction may still make it too old. It then doesn't count, as outlook.stet claims.
pub fn takes_only_what_lasts(before: State, after: State) -> Bool {
  after.entries.all_changes(before.entries, (_, was, now) => {
    (none, some(saved)) = (was, now) else return true
    chosen = saved.for_meal else return true
    after.deliveries.get(saved.delivery_id) is some(delivery) and chosen.date <= delivery.use_by
  })
}

pub fn is_on_offer(db: State, chosen: MealDay, food_id: Str, today: Date) -> Bool {
  (meal, date) = (db.meals.get(chosen.meal_id) else return false, chosen.date)
  since_first = date.day_number() - meal.timing.date.day_number()
  is_due = if meal.timing.is_weekly {
    since_first >= 0 and since_first % 7 == 0
  } else {
    since_first == 0
  }

  is_due
    and today.day_number() <= date.day_number() <= today.day_number() + 6
    and not meal.timing.skipped.has(date)
    and not db.closed_dates.has(date)
    and meal.ingredients.any(it => it.food_id == food_id)
}

pub fn keeps_the_log(before: State, after: State, user_id: Str) -> Bool {
  after.entries.all_changes(before.entries, (_, was, now) => {
    saved = now else return false
    previous = was else return saved.author_id == user_id and saved.undone_by is none
    previous.undone_by is none and saved == Entry { ..previous, undone_by: Text(user_id) }
  })
}

// Entries are never removed, and a month's are read together.
pub const max_new_entries = 50

pub fn adds_few_entries(before: State, after: State) -> Bool {
  after.entries.size() - before.entries.size() <= max_new_entries
}

// The forecast finds what was taken today by an entry's time and food, which these two keep true.
pub fn dates_new_entries(before: State, after: State, moment: Moment, today: Date) -> Bool {
  after.entries.all_changes(before.entries, (_, was, now) => {
    was is not none or (now?.at == moment and now?.day == today)
  })
}

pub fn foods_agree(before: State, after: State) -> Bool {
  entries_match = after.entries.all_new_values(
    before.entries,
    entry => (entry.delivery_id, entry.food_id),
    ((delivery_id, food_id)) => after.deliveries.get(delivery_id)?.food_id == food_id,
  )

  deliveries_keep_their_food = after.deliveries.all_changes(before.deliveries, (_, was, now) => {
    was is none or now?.food_id == was?.food_id
  })

  entries_match and deliveries_keep_their_food
}

pub fn counts_agree(before: State, after: State) -> Bool {
  agrees(before, after, it => it.received, it => it.amount_received())
    and agrees(before, after, it => it.taken, it => it.amount_of(:taken))
    and agrees(before, after, it => it.promised(), it => it.amount_promised())
    and agrees(before, after, it => it.given_away, it => it.amount_of(:given_away))
    and agrees(before, after, it => it.thrown_out, it => it.amount_of(:thrown_out))
    and agrees(before, after, it => it.uncollected, it => it.amount_uncollected())
}

inline fn agrees(
  before: State,
  after: State,
  count: fn(Delivery) -> Int,
  amount: fn(Entry) -> Int,
) -> Bool {
  after.entries.totals_match(
    before.entries,
    key: entry => entry.delivery_id,
    amount: amount,
    totals: after.deliveries,
    totals_before: before.deliveries,
    total: count,
  )
}
