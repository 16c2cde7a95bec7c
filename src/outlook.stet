// Feeds the saved rows to the forecast.
import time { Date }
import ../share/forecast { Lot }
import ../share/pace { Pace }
import ../share/units { Count }
import ./state { State }

// A food's deliveries in the order that they were recorded, without what's set aside.
pub fn lots(db: State, food_id: Str) -> List<Lot> {
  db.deliveries.all_with_key(it => it.on_shelf, food_id).map(row => {
    delivery = row.value()
    Lot { id: row.key(), use_by: delivery.use_by, units: delivery.free() }
  })
}

pub fn pace_of(db: State, food_id: Str, weekly_need: Count, today: Date) -> Pace {
  taken_today = taken_on(db, food_id, today)
  Pace { today, weekly_need, cooking_days: db.schedule.cooking_days, taken_today }
}

pub fn taken_on(db: State, food_id: Str, day: Date) -> Int {
  entries = db.entries.all_with_key(it => it.food_and_day, (Text(food_id), day)).values()
  entries.sum(entry => entry.amount_of(:taken))
}

// How much of a delivery will be left over. That's 0 until its food has a weekly need.
pub fn surplus(db: State, delivery_id: Str, today: Date) -> Count {
  delivery = db.deliveries.get(delivery_id) else return 0
  weekly_need = db.foods.get(delivery.food_id)?.weekly_need else return 0
  outlooks =
    forecast.play(pace_of(db, delivery.food_id, weekly_need, today), lots(db, delivery.food_id))
  outlooks.first_where(it => it.lot.id == delivery_id)?.left_over else 0
}
