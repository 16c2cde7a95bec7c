// Recording what arrives, and correcting it.
import calls { Edit, Seen }
import time { Date }
import server/backend { Tx }
import ../share/units { Quantity, Unit }
import ./access
import ./amounts
import ./foods { Naming }
import ./new_entries { NewEntry }
import ./rows { Delivery }
import ./state { State }

pub type Note = rows.Note
pub data Details { quantity: Quantity, use_by: Date, source: Note = "" }
pub data Recorded { id: Text, details: Details }
pub type FoodChoice = known(id: Text) | unlisted(Naming)

// Returns the delivery's id.
export mutation record(
  edit db: State,
  edit tx: Tx,
  food: FoodChoice,
  details: Details,
  shown_unit: Unit? = none,
) -> Text {
  claim if succeeds and shown_unit is some(unit) {
    db.deliveries.row(result) is some(saved) and db.foods.row(saved.food_id)?.unit == unit
  }

  Details { quantity, use_by, source } = details
  if use_by < db.today(tx.now) {
    fail calls.invalid("That date has already passed.", field: "use_by")
  }

  food_id = match food {
    :known(id) => id
    :unlisted(naming) => foods.create(edit db, edit tx, naming)
  }

  _ = access.food(db, food_id)
  amounts.check_unit(db, food_id, shown_unit)
  id = tx.new_id()
  if db.deliveries.has(id) { panic("a new id isn't in use") }
  delivery = Delivery(food_id, use_by, source, recorded_by: tx.user_id, received: quantity)
  entry = NewEntry { kind: :delivered, quantity, note: source }
  _ = new_entries.save(edit db, edit tx, id, delivery, entry)
  id
}

export mutation correct(
  edit db: State,
  edit tx: Tx,
  id: Text,
  change: Edit<Details>,
  shown_unit: Unit? = none,
) -> Details {
  saved = amounts.checked_delivery(db, id, shown_unit, it => access.check_may_correct(tx, it))
  details = change.over(details_of(saved))
  if details == details_of(saved) { return details }

  Details { quantity, use_by, source } = details
  if use_by != saved.use_by { access.check_may_change_date(db, tx, saved) }
  (unit, accounted_for) = (db.unit_of(saved), saved.received - saved.free())
  if quantity < accounted_for {
    fail calls.invalid(
      "The log already accounts for {unit.amount(accounted_for)}.",
      field: "quantity",
    )
  }

  var corrected = copy saved
  corrected.apply(:corrected, quantity - saved.received)
  corrected.use_by = use_by
  corrected.source = source
  note = "Was {unit.amount(saved.received)}, use by {saved.use_by}"
  entry = NewEntry { kind: :corrected, quantity: quantity - saved.received, note }
  _ = new_entries.save(edit db, edit tx, id, corrected, entry)
  details
}

// A delivery that never came is corrected to nothing, so that the log still has its story.
export mutation remove(edit db: State, edit tx: Tx, seen: Seen<Recorded>) {
  id = seen.value.id
  saved = access.delivery(db, id)
  access.check_may_correct(tx, saved)
  seen.check_unchanged(Recorded { id, details: details_of(saved) })
  if saved.free() < saved.received {
    fail calls.invalid("That can't be removed, since some was taken, set aside or thrown out.")
  }

  var emptied = copy saved
  emptied.apply(:corrected, -saved.received)
  entry = NewEntry { kind: :corrected, quantity: -saved.received, note: "Never came" }
  _ = new_entries.save(edit db, edit tx, id, emptied, entry)
}

fn details_of(saved: Delivery) -> Details {
  Details { quantity: saved.received, use_by: saved.use_by, source: saved.source }
}
