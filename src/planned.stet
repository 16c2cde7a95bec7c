// Reads one food's part of the plan from the saved rows, for its forecast.
import time { Date }
import ../share/food_plan { Dates, FoodPlan }
import ./state { State }

pub fn for_food(db: State, today: Date) -> FoodPlan { FoodPlan { closed: closed_from(db, today) } }

fn closed_from(db: State, today: Date) -> Dates {
  claim every date: Date {
    result.has(date) == (today <= date and db.closed_dates.row(date) is not none)
  }

  db.closed_dates.all().from(today).keys()
}
