// Every new entry in the log is saved here, together with its delivery.
import server/backend { Tx }
import ../share/entry_kinds { EntryKind }
import ../share/food_plan { MealDay }
import ./rows { Delivery, Difference, Entry }
import ./state { State }

// The parts of an Entry that its request chooses.
pub data NewEntry {
  kind: EntryKind,
  quantity: Difference,
  note: Text = "",
  put_back_id: Text? = none,
  for_meal: MealDay? = none,
}

// The entry has to account for the delivery's new counts. Returns the entry's id.
pub fn save(
  edit db: State,
  edit tx: Tx,
  delivery_id: Str,
  delivery: Delivery,
  new: NewEntry,
) -> Text {
  entry = Entry {
    kind: new.kind,
    delivery_id,
    food_id: delivery.food_id,
    quantity: new.quantity,
    note: new.note.trim(),
    author_id: tx.user_id,
    at: tx.now,
    day: db.today(tx.now),
    put_back_id: new.put_back_id,
    for_meal: new.for_meal,
  }

  id = tx.new_id()
  db.entries.insert(id, entry)
  db.deliveries.put(delivery_id, delivery)
  id
}
