// The log of all that has happened to the deliveries.
import server/backend { Tx }
import ../share/entry_kinds { EntryKind }
import ./rows { Delivery, Difference, Entry }
import ./state { State }

// Saves a delivery together with the entry that accounts for its new counts, and returns that
// entry's id.
pub fn save(
  edit db: State,
  edit tx: Tx,
  delivery_id: Str,
  delivery: Delivery,
  kind: EntryKind,
  quantity: Difference,
  note: Str = "",
) -> Text {
  entry = Entry {
    kind,
    delivery_id,
    food_id: delivery.food_id,
    quantity,
    note: note.trim(),
    author_id: tx.user_id,
    at: tx.now,
    day: db.today(tx.now),
  }

  id = tx.new_id()
  db.entries.insert(id, entry)
  db.deliveries.put(delivery_id, delivery)
  id
}
