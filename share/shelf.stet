// What the server tells the page about the shelves, and the figures that the page works out from
// that. They're here so that src/pantry.stet can prove that those are the server's own.
import time { Date }
import ./food_plan { FoodPlan }
import ./forecast { Lot, Outlook }
import ./pace { CookingDays, Pace }
import ./units { Count }

pub data Kitchen { today: Date, cooking_days: CookingDays, time_zone: Text, is_manager: Bool }

// `free` is what's on the shelf and isn't set aside. `surplus` is how much of that is still good
// but will be left over. If the food has no weekly need, those units count as `no_forecast`.
pub data ShelvedDelivery {
  key id: Text,
  use_by: Date,
  is_expired: Bool,
  source: Text,
  received: Count,
  free: Count,
  surplus: Count,
  no_forecast: Count,
  set_aside: Count,
  may_correct: Bool,
}

pub fn ShelvedDelivery.is_usable(self) -> Bool { @free > 0 and not @is_expired }
pub fn ShelvedDelivery.lot(self) -> Lot { Lot { id: @id, use_by: @use_by, units: @free } }

pub data Replay { pace: Pace, outlooks: List<Outlook> }

// The forecast that a food's screen draws. The manager may be trying a need that isn't saved yet.
pub fn replay(
  kitchen: Kitchen,
  weekly_need: Count,
  taken_for_no_meal: Size,
  plan: FoodPlan,
  deliveries: [ShelvedDelivery],
) -> Replay {
  claim result.pace == Pace {
    today: kitchen.today,
    weekly_need,
    cooking_days: kitchen.cooking_days,
    taken_for_no_meal,
    plan,
  }

  claim every it in result.outlooks {
    any shown in deliveries { shown.is_usable() and shown.lot() == it.lot }
  }

  claim every shown in deliveries {
    if shown.is_usable() {
      any it in result.outlooks { it.lot == shown.lot() }
    }
  }

  claim if are_in_order_of_use(deliveries) { forecast.is_played(result.pace, result.outlooks) }

  tried = Pace {
    today: kitchen.today,
    weekly_need,
    cooking_days: kitchen.cooking_days,
    taken_for_no_meal,
    plan,
  }

  lots = deliveries.filter(it => it.is_usable()).map(it => it.lot())
  prove if are_in_order_of_use(deliveries) { forecast.has_ties_in_id_order(lots) }
  Replay { pace: tried, outlooks: forecast.play(tried, lots) }
}

pub spec fn are_in_order_of_use(deliveries: [ShelvedDelivery]) -> Bool {
  every j in 0..deliveries.size {
    every i in 0..j {
      forecast.goes_first(deliveries[i].lot(), deliveries[j].lot())
    }
  }
}
