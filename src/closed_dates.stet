// The dates when the kitchen is closed, which need nothing.
import calls
import time { Date }
import server/backend { Tx }
import ../share/food_plan
import ./access
import ./rows { Closing }
import ./state { State }

// With `last`, this closes every date from `first` through that one.
export mutation close(edit db: State, edit tx: Tx, first: Date, last: Date? = none) {
  access.check_manager(tx, "close a date")
  (end, today) = (last else first, db.today(tx.now))
  food_plan.check_in_reach(first, today, "first")
  food_plan.check_in_reach(end, today, "last")
  if end < first {
    fail calls.invalid("That's before the first date.", field: "last")
  }

  for day in first.day_number()..=end.day_number() {
    db.closed_dates.put(Date.from_day_number(day), Closing {})
  }
}

export mutation reopen(edit db: State, edit tx: Tx, date: Date) {
  access.check_manager(tx, "reopen a date")
  db.closed_dates.remove(date)
}
