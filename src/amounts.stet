// A request with an amount sends the unit that its dialog shows, since a manager may have changed
// it. A page from an earlier release sends none.
import calls { CallError }
import ../share/unit_change
import ../share/units { Unit }
import ./access
import ./rows { Delivery }
import ./state { State }

// Gets the delivery that an amount is for. main.stet claims that no such request gets it otherwise.
pub fn delivery(db: State, id: Str, shown_unit: Unit?) -> Delivery {
  checked_delivery(db, id, shown_unit, _ => {})
}

// The same, for a request whose own refusals come before the one about the unit.
pub fn checked_delivery(
  db: State,
  id: Str,
  shown_unit: Unit?,
  check_first: fn(Delivery) fails CallError,
) -> Delivery {
  saved = access.delivery(db, id)
  check_first(saved)
  check_unit(db, saved.food_id, shown_unit)
  saved
}

pub fn check_unit(db: State, food_id: Str, shown_unit: Unit?) {
  claim succeeds == is_counted_in(db, food_id, shown_unit)

  if shown_unit is some(unit) and db.foods.get(food_id) is some(saved) and saved.unit != unit {
    fail unit_change.of(saved.name, saved.unit)
  }
}

spec fn is_counted_in(db: State, food_id: Str, shown_unit: Unit?) -> Bool {
  saved = db.foods.row(food_id) else return true
  shown_unit is none or shown_unit == saved.unit
}

pub spec fn has_unit(db: State, delivery_id: Str, shown_unit: Unit?) -> Bool {
  db.deliveries.row(delivery_id) is some(saved) and is_counted_in(db, saved.food_id, shown_unit)
}
