// What a change costs the kitchen, and the proof that setting surplus aside costs it nothing.
import time { Date }
import ../share/forecast { Lot }
import ./outlook
import ./state { State }
import ./takes

// How many fewer units of that delivery's food the forecast uses after a change.
pub fn between(before: State, after: State, id: Str, today: Date) -> Int {
  claim if only_marks_surplus(before, after, id, today) { result == 0 }

  food_id = before.deliveries.get(id)?.food_id else return 0
  (full, fewer) = (outlook.of_food(before, food_id, today), outlook.of_food(after, food_id, today))
  proof {
    if only_marks_surplus(before, after, id, today) {
      pace = outlook.usual_pace(before, food_id, today)
      takes_add_up_the_same(before, after, food_id, today)
      meals_have_the_same_takes(before, after, food_id, today)
      prove outlook.usual_pace(after, food_id, today) == pace
      prove every kept in fewer {
        outlook.is_on_shelf(before, food_id, lot_in(before, kept.lot))
      }

      prove every it in full { outlook.is_on_shelf(after, food_id, lot_in(after, it.lot)) }
      forecast.leftovers_are_never_missed(pace, full, fewer)
    }
  }

  full.sum(it => it.used) - fewer.sum(it => it.used)
}

// The same, if all that's set aside were put back both before and after.
pub spec fn of_gift(before: State, after: State, id: Str, today: Date) -> Int {
  food_id = before.deliveries.row(id)?.food_id else return 0
  outlook.of_food(before, food_id, today, put_back: true).sum(it => it.used)
    - outlook.of_food(after, food_id, today, put_back: true).sum(it => it.used)
}

// Some of one delivery's surplus is set aside, and all else that the forecast reads is as it was.
spec fn only_marks_surplus(before: State, after: State, id: Str, today: Date) -> Bool {
  was = before.deliveries.row(id) else return false
  now = after.deliveries.row(id) else return false
  0 <= now.set_aside - was.set_aside <= outlook.surplus(before, id, today)
    and now.food_id == was.food_id
    and now.use_by == was.use_by
    and now.on_shelf() == was.on_shelf()
    and (every other: Text {
      other == id or after.deliveries.row(other) == before.deliveries.row(other)
    })
    and after.foods.row(was.food_id) == before.foods.row(was.food_id)
    and after.schedule == before.schedule
    and identical(after.meals, before.meals)
    and identical(after.closed_dates, before.closed_dates)
    and has_same_takes(before, after)
}

spec fn has_same_takes(before: State, after: State) -> Bool {
  every id: Text {
    after.entries.row(id) == before.entries.row(id)
      or (before.entries.row(id) is none and after.entries.row(id)?.kind is not some(:taken))
  }
}

// The same delivery's lot in another State.
spec fn lot_in(db: State, lot: Lot) -> Lot {
  Lot { ..lot, units: db.deliveries.row(lot.id)?.free() else 0 }
}

proof fn takes_add_up_the_same(before: State, after: State, food_id: Str, day: Date) {
  require has_same_takes(before, after) and after.schedule == before.schedule
  claim takes.logged_takes(after, food_id, day, :for_no_meal)
    == takes.logged_takes(before, food_id, day, :for_no_meal)

  (start, end) = (before.start_of(day), before.start_of(day, offset: 1))
  prove after.start_of(day) == start and after.start_of(day, offset: 1) == end
  earlier = takes.takes_between(before, food_id, start, end, :for_no_meal)
  later = takes.takes_between(after, food_id, start, end, :for_no_meal)
  prove every row in earlier { later.has(row) }
  prove every row in later { earlier.has(row) }
  same_members_sorted(earlier, later, (a, b) => a.0 < b.0)
}

proof fn meals_have_the_same_takes(before: State, after: State, food_id: Str, today: Date) {
  require has_same_takes(before, after)

  spec earlier = takes.logged_from(before, food_id, today)
  spec later = takes.logged_from(after, food_id, today)
  claim earlier == later

  prove every row in earlier { later.has(row) }
  prove every row in later { earlier.has(row) }
  same_members_sorted(earlier, later, (a, b) => a.0 < b.0)
}
