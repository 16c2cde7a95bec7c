// Taking food off the shelves. The cook's screen may be out of date, so the saved counts decide.
import calls
import time { Date }
import server/backend { Tx }
import ../share/food_plan { MealDay, days_to_take_for }
import ../share/units { Count, Quantity, Unit }
import ./access
import ./amounts
import ./deliveries { Note }
import ./new_entries { NewEntry }
import ./rows { Delivery, Meal }
import ./state { State }
import ./state_rules { max_new_entries }

// One line of the form, which may have been left blank.
pub data Pick { delivery_id: Text, quantity: Count? }

// Takes all of the picks or none of them, and returns the ids of their entries in the log.
export mutation take_food(
  edit db: State,
  edit tx: Tx,
  picks: List<Pick>,
  for_meal: MealDay? = none,
  shown_unit: Unit? = none,
) -> List<Text> {
  // So it stops no manager's open form.
  claim identical(db.meals, (old db).meals)

  var entry_ids = List<Text>()
  for i, pick in picks {
    invariant every id: Text {
      db.deliveries.row(id)?.promised() == (old db).deliveries.row(id)?.promised()
        and db.deliveries.row(id)?.uncollected == (old db).deliveries.row(id)?.uncollected
        and db.deliveries.row(id)?.use_by == (old db).deliveries.row(id)?.use_by
    }

    invariant entry_ids.size <= max_new_entries
    invariant db.entries.size() == (old db).entries.size() + entry_ids.size

    quantity = Quantity.of(pick.quantity else 0) else continue
    if entry_ids.size == max_new_entries {
      fail calls.invalid("Take from at most {max_new_entries} deliveries at a time.")
    }

    entry_ids.push(
      take_from(
        edit db,
        edit tx,
        pick.delivery_id,
        quantity,
        for_meal,
        shown_unit,
        "picks[{i}].quantity",
      )
    )
  }

  if entry_ids.is_empty() { fail calls.invalid("Enter how much you're taking.") }
  entry_ids
}

fn take_from(
  edit db: State,
  edit tx: Tx,
  id: Str,
  quantity: Quantity,
  for_meal: MealDay?,
  shown_unit: Unit?,
  field: Str,
) -> Text {
  today = db.today(tx.now)
  var delivery = delivery_to_take(db, id, quantity, shown_unit, today, field)
  note: Text = if for_meal is some(chosen) {
    meal = meal_to_take_for(db, chosen, delivery.food_id, today)
    check_lasts(delivery.use_by, chosen.date, meal.name, field)
    meal.name
  } else {
    ""
  }

  delivery.apply(:taken, quantity)
  entry = NewEntry { kind: :taken, quantity, note, for_meal }
  new_entries.save(edit db, edit tx, id, delivery, entry)
}

fn meal_to_take_for(db: State, chosen: MealDay, food_id: Str, today: Date) -> Meal {
  claim succeeds == state_rules.is_on_offer(db, chosen, food_id, today)
  claim if succeeds { db.meals.row(chosen.meal_id) == result }

  (meal, date) = (access.meal(db, chosen.meal_id), chosen.date)
  if not (0 <= time.days_between(today, date) < days_to_take_for) {
    fail calls.invalid("Food can only be taken for a meal in the seven days from today.")
  }

  if not meal.timing.falls_on(date.day_number()) {
    fail calls.invalid("{meal.name} isn't planned for that date now.")
  }

  if meal.timing.skipped.has(date) { fail calls.invalid("{meal.name} is skipped on that date.") }
  if db.closed_dates.has(date) {
    fail calls.invalid("The kitchen is closed on that date, so {meal.name} is off.")
  }

  if not meal.ingredients.any(it => it.food_id == food_id) {
    fail calls.invalid("{meal.name} doesn't use {db.food_row(food_id).name} now.")
  }

  meal
}

fn check_lasts(use_by: Date, meal_date: Date, meal_name: Str, field: Str) {
  claim succeeds == (meal_date.day_number() <= use_by.day_number())

  if meal_date <= use_by { return }
  date = "{time.month_names[use_by.month - 1]} {use_by.day}"
  fail calls.invalid("That's for use by {date}, so it won't last until {meal_name}.", field: field)
}

fn delivery_to_take(
  db: State,
  id: Str,
  quantity: Quantity,
  shown_unit: Unit?,
  today: Date,
  field: Str,
) -> Delivery {
  spec saved = db.deliveries.row(id)
  claim succeeds
    == (access.is_still_good(db, id, today)
      and quantity <= (saved?.free() else 0)
      and amounts.has_unit(db, id, shown_unit))
  claim if succeeds { saved == result }

  amounts.checked_delivery(db, id, shown_unit, delivery => {
    if delivery.use_by < today {
      fail calls.invalid("That's past its date now, so it can't be used.", field: field)
    }

    check_free(delivery, quantity, db.unit_of(delivery), field)
  })
}

// Food can spoil early, so this doesn't wait for its date.
export mutation throw_out(
  edit db: State,
  edit tx: Tx,
  id: Text,
  quantity: Quantity,
  reason: Note,
  shown_unit: Unit? = none,
) {
  var delivery = amounts.delivery(db, id, shown_unit)
  check_free(delivery, quantity, db.unit_of(delivery), "quantity")
  delivery.apply(:thrown_out, quantity)
  entry = NewEntry { kind: :thrown_out, quantity, note: reason }
  _ = new_entries.save(edit db, edit tx, id, delivery, entry)
}

fn check_free(delivery: Delivery, quantity: Quantity, unit: Unit, field: Str) {
  // The rules would hold if everything were refused, so this says just what is accepted.
  claim succeeds
    == (quantity + delivery.set_aside + delivery.taken + delivery.given_away + delivery.thrown_out
      <= delivery.received)

  if quantity > delivery.free() { fail calls.invalid(shortage(delivery, unit), field: field) }
}

fn shortage(delivery: Delivery, unit: Unit) -> Text {
  match (delivery.free(), delivery.set_aside) {
    (0, 0) => "None of that delivery is left."
    (0, _) => "The manager has set the rest of that aside to give away."
    (free, 0) => "That delivery has only {unit.amount(free)} left."
    (free, aside) => "The manager has set {unit.amount(aside)} aside to give away, which leaves {unit.amount(free)}."
  }
}
