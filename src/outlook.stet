// Feeds the saved rows to the forecast.
import time { Date }
import ../share/forecast { Lot }
import ../share/pace { Pace }
import ../share/units { Count }
import ./state { State }

// How much will be left over of each of a food's deliveries, by id. It's empty until the food has
// a weekly need.
pub fn left_over(db: State, food_id: Str, today: Date) -> Map<Text, Count> {
  weekly_need = db.foods.get(food_id)?.weekly_need else return Map()
  taken_today = taken_in_last_days(db, food_id, today, 1)
  usual = Pace { today, weekly_need, cooking_days: db.schedule.cooking_days, taken_today }
  Map.of(forecast.play(usual, lots(db, food_id)), it => (it.lot.id, it.left_over))
}

pub fn surplus(db: State, delivery_id: Str, today: Date) -> Count {
  // Having a claim also lets the prover see that the mutation and its rule get the same answer.
  claim if db.deliveries.row(delivery_id) is none { result == 0 }

  delivery = db.deliveries.get(delivery_id) else return 0
  left_over(db, delivery.food_id, today).get(delivery_id) else 0
}

// A food's deliveries in the order that they were recorded, without what's set aside.
fn lots(db: State, food_id: Str) -> List<Lot> {
  db.deliveries.all_with_key(it => it.on_shelf, food_id).map(row => {
    delivery = row.value()
    Lot { id: row.key(), use_by: delivery.use_by, units: delivery.free() }
  })
}

// Today is the last of those days.
pub fn taken_in_last_days(db: State, food_id: Str, today: Date, days: Int) -> Int {
  first_day = today.plus_days(1 - days) else panic("today is long after the year 0")
  by_day = db.entries.all_by(it => it.food_and_day)
  entries = by_day.from((Text(food_id), first_day)).through((Text(food_id), today)).values()
  entries.sum(entry => entry.amount_of(:taken))
}
