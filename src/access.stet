// Who may do what. Everyone who's signed in was invited, and may see the whole pantry. A query asks
// these functions too, so that the page offers only what the server would allow.
import calls
import server/backend { Tx }
import ./roles
import ./rows { Delivery, Food }
import ./state { State }

pub fn check_manager(tx: Tx, action: Str) {
  if not roles.is_manager(tx.role) { fail calls.forbidden("Only a manager can {action}.") }
}

pub fn food(db: State, id: Str) -> Food {
  if db.foods.get(id) is some(saved) and not saved.is_removed { return saved }
  fail calls.not_found("That food isn't in the pantry any more.")
}

pub fn delivery(db: State, id: Str) -> Delivery {
  db.deliveries.get(id) else fail calls.not_found("There's no such delivery.")
}
