// Recording what arrives.
import calls
import time { Date }
import server/backend { Tx }
import ../share/units { Quantity }
import ./access
import ./foods { Naming }
import ./log
import ./rows { Delivery }
import ./state { State }

pub type Note = rows.Note
pub data Details { quantity: Quantity, use_by: Date, source: Note = "" }
pub type FoodChoice = known(id: Text) | unlisted(Naming)

// Returns the delivery's id.
export mutation record(edit db: State, edit tx: Tx, food: FoodChoice, details: Details) -> Text {
  Details { quantity, use_by, source } = details
  if use_by < db.today(tx.now) {
    fail calls.invalid("That date has already passed.", field: "use_by")
  }

  food_id = match food {
    :known(id) => id
    :unlisted(naming) => foods.create(edit db, edit tx, naming)
  }

  _ = access.food(db, food_id)
  id = tx.new_id()
  if db.deliveries.has(id) { panic("a new id isn't in use") }
  delivery = Delivery { food_id, use_by, source, recorded_by: tx.user_id, received: quantity }
  _ = log.save(edit db, edit tx, id, delivery, :delivered, quantity, note: source)
  id
}
