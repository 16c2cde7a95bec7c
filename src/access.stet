// Who may do what. Everyone who's signed in was invited, and may see the whole pantry. A query asks
// these functions too, so that the page offers only what the server would allow.
import calls
import server/backend { Tx }
import ./roles
import ./rows { Delivery, Food }
import ./state { State }

pub fn check_manager(tx: Tx, action: Str) {
  if not roles.is_manager(tx.role) { fail calls.forbidden("Only a manager can {action}.") }
}

pub fn food(db: State, id: Str) -> Food {
  if db.foods.get(id) is some(saved) and not saved.is_removed { return saved }
  fail calls.not_found("That food isn't in the pantry any more.")
}

pub fn delivery(db: State, id: Str) -> Delivery {
  if db.deliveries.get(id) is some(saved) and saved.received > 0 {
    _ = food(db, saved.food_id)  // Units that came back to a removed food would be on no screen.
    return saved
  }

  fail calls.not_found("That delivery has been removed.")
}

// Returns why someone may not correct or remove this delivery, or none if they may.
pub fn correction_refusal(user_id: Str, rank: Int, saved: Delivery) -> Str? {
  if roles.is_manager(rank) { return none }
  if saved.recorded_by != user_id { return "Only a manager can correct someone else's delivery." }
  if saved.promised() > 0 {
    return "Some of that was set aside, so only a manager can correct it."
  }

  none
}

pub fn delivery_to_correct(db: State, tx: Tx, id: Str) -> Delivery {
  saved = delivery(db, id)
  if correction_refusal(tx.user_id, tx.role, saved) is some(reason) { fail calls.forbidden(reason) }
  saved
}
