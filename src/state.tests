// These tests break each rule on purpose. The mutations never do, so nothing else would notice if
// one were weakened.
import ../share/entry_kinds { EntryKind }
import ../share/food_plan { MealDay, Timing }
import ./rows { Ingredient }

const monday = Date { year: 2027, month: 3, day: 1 }
const tuesday = Date { year: 2027, month: 3, day: 2 }

// Ann has recorded 10 liters of milk that are good until Monday, and Mo, the manager, has set 2
// aside. Monday needs 3, so 5 more will be left over.
fn sample_state() -> State {
  var db = State {}
  db.foods.put("milk", Food { name: "Milk", unit: :liter, weekly_need: 21 })
  db.deliveries.put("crate", Delivery("milk", monday, "", recorded_by: "ann", received: 0))
  force(edit db, "ann", :delivered, 10)
  force(edit db, "mo", :set_aside, 2)
  db
}

// Logs an entry and changes the counts to match, with none of a mutation's checks.
fn force(edit db: State, author_id: Str, kind: EntryKind, quantity: Int, day: Date = monday) {
  entry = Entry {
    kind,
    delivery_id: "crate",
    food_id: "milk",
    quantity,
    note: "",
    author_id,
    at: day.start_of_day(),
    day,
  }

  db.entries.put("{db.entries.size()}", entry)
  _ = db.deliveries.update("crate", it => it.apply(kind, quantity))
}

// Returns the name of the rule that an edit breaks, or "".
fn broken(
  user_id: Str,
  today: Date = monday,
  before: State = sample_state(),
  make_edit: fn(edit State),
) -> Text {
  role = if user_id == "mo" { Role.manager } else { Role.cook }
  var after = copy before, tx = saved_state.fake_tx(user_id, today.start_of_day(), role.rank())
  make_edit(edit after)
  saved_state.run_rules(before, after, edit tx)
  if tx.broken_rule is some(rule) { "{rule.text()}" } else { "" }
}

test "only a manager can set or change a name" {
  var named = sample_state()
  named.names.put("ann", "Annie")
  (before, cook) = (each(sample_state(), copy named), each("ann", "bo"))
  expect broken("mo", before: before, db => db.names.put("ann", "Ann")) == ""
  expect broken(cook, before: before, db => db.names.put("ann", "Ann")).contains("a name")
  expect broken(cook, before: named, db => db.names.remove("ann")).contains("a name")
}

test "only a manager can say what a normal week needs" {
  rice = Food { name: "Rice", unit: :kg }
  expect broken("ann", db => db.foods.put("rice", rice)) == ""
  expect broken("mo", db => db.foods.put("milk", rice)) == ""
  expect broken("ann", db => db.foods.put("milk", rice)).contains("normal week")
  expect broken("ann", db => db.foods.put("rice", Food { ..rice, weekly_need: 0 }))
    .contains("normal week")
  expect broken("ann", db => { db.schedule.cooking_days = [:friday] }).contains("normal week")
}

test "only a manager can change what's set aside or given away" {
  kind: EntryKind = each(:set_aside, :put_back, :given_away)
  expect broken("mo", db => force(edit db, "mo", kind, 1)) == ""
  expect broken("ann", db => force(edit db, "ann", kind, 1)).contains("what's set aside")
}

test "a cook only corrects their own, unpromised deliveries" {
  var unpromised = sample_state()
  force(edit unpromised, "mo", :put_back, 2)
  expect broken("ann", before: unpromised, db => force(edit db, "ann", :corrected, 1)) == ""
  expect broken("bo", before: unpromised, db => force(edit db, "bo", :corrected, 1))
    .contains("corrects")
  expect broken("ann", db => force(edit db, "ann", :corrected, 1)).contains("corrects")
}

test "only a manager can change a date that has passed" {
  var unpromised = sample_state()
  force(edit unpromised, "mo", :put_back, 2)
  user_id: Str = each("ann", "mo")
  (today, use_by) = (each(monday, tuesday), each(tuesday, Date { year: 2027, month: 2, day: 1 }))
  rule = broken(user_id, today: today, before: unpromised, db => {
    _ = db.deliveries.update("crate", it => { it.use_by = use_by })
  })

  expect if user_id == "ann" and today == tuesday {
    rule.contains("has passed")
  } else {
    rule == ""
  }
}

test "nobody takes units that were set aside" {
  expect broken("ann", db => force(edit db, "ann", :taken, 8)) == ""
  expect broken("mo", db => {
    force(edit db, "mo", :put_back, 1)
    force(edit db, "mo", :taken, 9)
  }).contains("nobody takes")
}

test "nothing is taken, set aside or handed over after its date" {
  kind: EntryKind = each(:taken, :set_aside, :given_away)
  expect broken("mo", today: monday, db => force(edit db, "mo", kind, 1)) == ""
  expect broken("mo", today: tuesday, db => force(edit db, "mo", kind, 1, day: tuesday))
    .contains("its date")
  expect broken("bo", today: tuesday, db => force(edit db, "bo", :thrown_out, 1, day: tuesday))
    == ""
}

test "a change can't move a date that has passed, and use the food too" {
  kind: EntryKind = each(:corrected, :taken, :set_aside, :given_away)
  rule = broken("mo", today: tuesday, db => {
    _ = db.deliveries.update("crate", it => { it.use_by = tuesday })
    force(edit db, "mo", kind, 1, day: tuesday)
  })

  expect if kind is :corrected { rule == "" } else { rule.contains("its date") }
}

test "a removed food has nothing on the shelves" {
  removed = Food { name: "Milk", unit: :liter, is_removed: true }
  expect broken("mo", db => db.foods.put("milk", removed)).contains("removed food")

  var emptied = sample_state()
  force(edit emptied, "mo", :given_away, 2)
  force(edit emptied, "mo", :taken, 8)
  expect broken("mo", before: emptied, db => db.foods.put("milk", removed)) == ""
  emptied.foods.put("milk", removed)
  expect broken("mo", before: emptied, db => force(edit db, "mo", :corrected, 1))
    .contains("removed food")
}

test "only what will be left over is set aside" {
  expect broken("mo", db => force(edit db, "mo", :set_aside, 5)) == ""
  expect broken("mo", db => force(edit db, "mo", :set_aside, 6)).contains("left over")
}

test "setting food aside never leaves the forecast short" {
  // All 5 were surplus, but the same change loses one of the 3 that Monday needs.
  expect broken("mo", db => {
    force(edit db, "mo", :set_aside, 5)
    force(edit db, "mo", :thrown_out, 1)
  }).contains("forecast short")

  // It would notice too large a surplus by itself.
  (before, quantity) = (sample_state(), each(5, 6))
  var after = copy before
  force(edit after, "mo", :set_aside, quantity)
  expect state_rules.leaves_enough(before, after, monday) == (quantity == 5)
}

test "what was thrown out while it was free can't come back as set aside" {
  var before = sample_state()
  force(edit before, "mo", :thrown_out, 8)
  entry = before.entries.get("2") else panic("it was just logged")
  expect broken("mo", before: before, db => {
    _ = db.entries.update("2", it => { it.undone_by = "mo" })
    _ = db.deliveries.update("crate", it => it.undo(entry))
    force(edit db, "mo", :set_aside, 8)
  }).contains("left over")

  expect broken("mo", db => {
    force(edit db, "mo", :thrown_out, 1)
    _ = db.entries.update("2", it => { it.put_back_id = "1" })
  }).contains("agree with the log")
}

test "an entry is in its author's name, and is only ever undone" {
  expect broken("mo", db => force(edit db, "bo", :taken, 1)).contains("author's name")
  expect broken("mo", db => {
    _ = db.entries.update("0", it => { it.note = "Oops" })
  }).contains("only ever undone")
}

test "a cook only undoes their own entries" {
  var before = sample_state()
  force(edit before, "ann", :taken, 1)
  user_id: Str = each("ann", "mo", "bo")
  entry = before.entries.get("2") else panic("it was just logged")
  rule = broken(user_id, before: before, db => {
    _ = db.entries.update("2", it => { it.undone_by = Text(user_id) })
    _ = db.deliveries.update("crate", it => it.undo(entry))
  })

  expect rule == if user_id == "bo" { "a cook only undoes their own entries" } else { "" }
}

test "every delivery's counts agree with the log" {
  kind: EntryKind = each(:corrected, :taken, :set_aside, :put_back, :given_away, :thrown_out)
  expect broken("mo", db => { _ = db.deliveries.update("crate", it => it.apply(kind, 1)) })
    .contains("agree with the log")
}

test "a new entry is dated now, by the kitchen's clock" {
  expect broken("ann", db => force(edit db, "ann", :taken, 1)) == ""
  for (day, at) in [(tuesday, monday), (monday, tuesday)] {
    expect broken("ann", db => {
      force(edit db, "ann", :taken, 1, day: day)
      _ = db.entries.update("2", it => { it.at = at.start_of_day() })
    }).contains("dated now")
  }

  // Monday has begun in UTC, but it's still Sunday in Chicago.
  var in_chicago = sample_state()
  in_chicago.schedule.time_zone = "America/Chicago"
  expect broken("ann", before: in_chicago, db => force(edit db, "ann", :taken, 1))
    .contains("dated now")
}

test "every entry names its delivery's food" {
  expect broken("mo", db => {
    force(edit db, "mo", :taken, 1)
    _ = db.entries.update("2", it => { it.food_id = "rice" })
  }).contains("its delivery's food")

  var as_rice = Delivery("rice", monday, "", recorded_by: "ann", received: 10)
  as_rice.apply(:set_aside, 2)
  expect broken("mo", db => {
    db.foods.put("rice", Food { name: "Rice", unit: :kg })
    db.deliveries.put("crate", as_rice)
  }).contains("its delivery's food")
}

test "no change floods the log" {
  count = each(50, 51)
  rule = broken("mo", db => {
    for _ in 0..count { force(edit db, "mo", :corrected, 1) }
  })

  expect rule == if count == 50 { "" } else { "no change floods the log" }
}

test "only a manager closes or reopens a date" {
  var closed = sample_state()
  closed.closed_dates.put(monday, Closing {})
  (user_id, rule): (Str, Str) = each(("mo", ""), ("ann", "only a manager changes the plan"))
  expect broken(user_id, db => db.closed_dates.put(monday, Closing {})) == rule
  expect broken(user_id, before: closed, db => db.closed_dates.remove(monday)) == rule
}

test "a new date in the plan is from today to 365 days ahead" {
  offset = each(-1, 0, 365, 366)
  date = monday.plus_days(offset) else panic("that's a real date")
  rule = if offset is 0 | 365 {
    ""
  } else {
    "a new date in the plan is from today to 365 days ahead"
  }

  expect broken("mo", db => db.closed_dates.put(date, Closing {})) == rule
  for timing in [Timing { date }, Timing { date: monday, is_weekly: true, skipped: [date] }] {
    expect broken("mo", db => db.meals.put("stew", stew("milk", timing))) == rule
  }
}

fn stew(food_id: Str, timing: Timing = Timing { date: monday }) -> Meal {
  Meal { name: "Stew", timing, ingredients: [Ingredient { food_id, amount: 2 }] }
}

test "only a manager adds, changes or removes a meal" {
  var planned = sample_state()
  planned.meals.put("stew", stew("milk", Timing { date: tuesday }))
  (user_id, rule): (Str, Str) = each(("mo", ""), ("ann", "only a manager changes the plan"))
  expect broken(user_id, db => db.meals.put("stew", stew("milk"))) == rule
  expect broken(user_id, before: planned, db => db.meals.put("stew", stew("milk"))) == rule
  expect broken(user_id, before: planned, db => db.meals.remove("stew")) == rule
}

test "nothing that the forecast uses for a meal is set aside" {
  var planned = sample_state()
  planned.meals.put("stew", stew("milk"))
  expect broken("mo", before: planned, db => force(edit db, "mo", :set_aside, 3)) == ""
  expect broken("mo", before: planned, db => force(edit db, "mo", :set_aside, 4))
    .contains("left over")
}

test "no meal is planned with a removed food" {
  rice = Food { name: "Rice", unit: :kg }
  (removed, rule) = (Food { ..rice, is_removed: true }, "no meal is planned with a removed food")
  (today, is_weekly) = (each(monday, tuesday), each(true, false))
  var before = sample_state()
  before.foods.put("rice", removed)
  expect broken("mo", before: before, db => db.meals.put("stew", stew("rice"))) == rule

  before.foods.put("rice", rice)
  before.meals.put("stew", stew("rice", Timing { date: monday, is_weekly }))
  expect broken("mo", today: today, before: before, db => db.foods.put("rice", removed))
    == if is_weekly or today == monday { rule } else { "" }
}

// Returns the rule that's broken by an entry for the stew, some days after Monday.
fn broken_by_taking_for(before: State, offset: Int, kind: EntryKind = :taken) -> Text {
  date = monday.plus_days(offset) else panic("that's a real date")
  broken("ann", before: before, db => {
    force(edit db, "ann", kind, 1)
    _ = db.entries.update("2", it => { it.for_meal = MealDay { meal_id: "stew", date } })
  })
}

test "a take is only for a meal that's on offer" {
  rule = "a take is only for a meal that's on offer"
  var db = sample_state()
  _ = db.deliveries.update("crate", it => { it.use_by = Date { year: 2027, month: 3, day: 31 } })
  expect broken_by_taking_for(db, 0) == rule
  db.meals.put("stew", stew("rice"))
  expect broken_by_taking_for(db, 0) == rule
  db.meals.put("stew", stew("milk", Timing { date: monday, is_weekly: true, skipped: [monday] }))
  expect broken_by_taking_for(db, 0) == rule and broken_by_taking_for(db, 7) == rule
  db.meals.put("stew", stew("milk", Timing {
    date: Date { year: 2027, month: 2, day: 28 },
    is_weekly: true,
  }))

  expect broken_by_taking_for(db, -1) == rule and broken_by_taking_for(db, 6) == ""
  db.meals.put("stew", stew("milk"))
  expect broken_by_taking_for(db, 0) == "" and broken_by_taking_for(db, 1) == rule
  expect broken_by_taking_for(db, 0, kind: :thrown_out) == rule
  db.closed_dates.put(monday, Closing {})
  expect broken_by_taking_for(db, 0) == rule
}

test "what's taken for a meal lasts until that meal" {
  var db = sample_state()
  db.meals.put("stew", stew("milk", Timing { date: tuesday }))
  expect broken_by_taking_for(db, 1) == "what's taken for a meal lasts until that meal"
  _ = db.deliveries.update("crate", it => { it.use_by = tuesday })
  expect broken_by_taking_for(db, 1) == ""
}
