// Who may do what. Everyone who's signed in was invited, and may see the whole pantry. A query asks
// these functions too, so that the page offers only what the server would allow.
import calls
import time { Date }
import server/backend { Tx }
import ../share/entry_kinds { EntryKind }
import ./roles
import ./rows { Delivery, Entry, Food, Meal }
import ./state { State }

pub fn check_manager(tx: Tx, action: Str) {
  if not roles.is_manager(tx.role) { fail calls.forbidden("Only a manager can {action}.") }
}

pub fn food(db: State, id: Str) -> Food {
  if db.foods.get(id) is some(saved) and not saved.is_removed { return saved }
  fail calls.not_found("That food isn't in the pantry any more.")
}

pub fn meal(db: State, id: Str) -> Meal {
  db.meals.get(id) else fail calls.not_found("That meal has been removed.")
}

pub fn delivery(db: State, id: Str) -> Delivery {
  if db.deliveries.get(id) is some(saved) and saved.received > 0 {
    _ = food(db, saved.food_id)  // Units that came back to a removed food would be on no screen.
    return saved
  }

  fail calls.not_found("That delivery has been removed.")
}

// For claims about what's accepted. Neither the delivery nor its food is removed.
spec fn is_in_pantry(db: State, id: Str) -> Bool {
  saved = db.deliveries.row(id) else return false
  saved.received > 0 and db.foods.row(saved.food_id)?.is_removed == false
}

pub spec fn is_still_good(db: State, id: Str, today: Date) -> Bool {
  is_in_pantry(db, id) and db.deliveries.row(id) is some(saved) and today <= saved.use_by
}

// Returns why someone may not correct or remove this delivery, or none if they may.
pub fn correction_refusal(user_id: Str, rank: Int, saved: Delivery) -> Str? {
  if roles.is_manager(rank) { return none }
  if saved.recorded_by != user_id { return "Only a manager can correct someone else's delivery." }
  if saved.promised() > 0 {
    return "Some of that was set aside, so only a manager can correct it."
  }

  none
}

pub fn check_may_correct(tx: Tx, saved: Delivery) {
  if correction_refusal(tx.user_id, tx.role, saved) is some(reason) { fail calls.forbidden(reason) }
}

// A cook could otherwise make expired food good again, and take it.
pub fn check_may_change_date(db: State, tx: Tx, saved: Delivery) {
  if roles.is_manager(tx.role) or db.today(tx.now) <= saved.use_by { return }
  fail calls.forbidden("The date on record has passed, so ask a manager to change it.")
}

// Returns why someone may not undo this entry, or none if they may.
fn undo_refusal(user_id: Str, rank: Int, saved: Entry) -> Str? {
  if saved.undone_by is not none { return "That has already been undone." }

  // Its author may have become a cook since.
  if saved.put_back_id is not none and not roles.is_manager(rank) {
    return "Only a manager can undo that, since the food was set aside."
  }

  undo_rules(saved.kind, roles.is_manager(rank), is_author: saved.author_id == user_id)
}

// The first row that matches wins.
table undo_rules(kind: EntryKind, is_manager: Bool, is_author: Bool) -> Str? {
  :delivered or :corrected | _    | _     => "Correct the delivery instead."
  :set_aside or :put_back  | _    | _     => "A manager can change that under Surplus."
  _                        | true | _     => none
  :given_away              | _    | _     => "Only a manager can undo a gift."
  _                        | _    | true  => none
  _                        | _    | false => "Only a manager can undo someone else's entry."
}

pub fn entry_to_undo(db: State, tx: Tx, id: Str) -> Entry {
  saved = db.entries.get(id) else fail calls.not_found("There's no such entry in the log.")
  if undo_refusal(tx.user_id, tx.role, saved) is some(reason) { fail calls.forbidden(reason) }
  saved
}

pub fn may_undo(db: State, user_id: Str, rank: Int, saved: Entry) -> Bool {
  if undo_refusal(user_id, rank, saved) is not none { return false }
  _ = delivery(db, saved.delivery_id) catch _ { return false }
  true
}

// For claims that the log offers to undo just what the server would.
pub spec fn can_undo(db: State, user_id: Str, rank: Int, saved: Entry) -> Bool {
  undo_refusal(user_id, rank, saved) is none and is_in_pantry(db, saved.delivery_id)
}
