// Undoing entries. This is a part of log.stet, since pages call these as `log.undo` and
// `log.undo_take`.
part of log

export mutation undo(edit db: State, edit tx: Tx, id: Text) {
  claim succeeds
    == ((old db).entries.row(id) is some(entry)
      and access.can_undo(old db, old tx.user_id, old tx.role, entry))

  // Food that was set aside when it left never comes back within a cook's reach.
  claim if succeeds
      and (old db).entries.row(id) is some(entry)
      and (entry.kind is :given_away or entry.put_back_id is not none) {
    (was, now) = ((old db).deliveries.row(entry.delivery_id), db.deliveries.row(entry.delivery_id))
    now?.free() == was?.free()
      and (now?.set_aside else 0) == (was?.set_aside else 0) + entry.quantity
  }

  undo_entry(edit db, edit tx, id)
}

// Undoes all of a take's entries or none of them. Someone may have undone a few already.
export mutation undo_take(edit db: State, edit tx: Tx, entry_ids: List<Text>) {
  standing = entry_ids.filter(id => db.entries.get(id)?.undone_by is none)
  if standing.is_empty() { fail calls.invalid("That has already been undone.") }
  for id in standing {
    invariant every other: Text {
      was = (old db).entries.row(other)
      db.entries.row(other) == was
        or (was is some(entry)
          and entry.undone_by is none
          and db.entries.row(other) == Entry { ..entry, undone_by: Text(tx.user_id) })
    }

    undo_entry(edit db, edit tx, id)
  }
}

fn undo_entry(edit db: State, edit tx: Tx, id: Str) {
  entry = access.entry_to_undo(db, tx, id)
  var delivery = access.delivery(db, entry.delivery_id)
  delivery.undo(entry)
  db.deliveries.put(entry.delivery_id, delivery)
  db.entries.put(id, Entry { ..entry, undone_by: Text(tx.user_id) })

  // Food that's set aside again mustn't stand in the log as put back.
  put_back_id = entry.put_back_id else return
  put_back = db.entries.get(put_back_id) else panic("an entry is never removed")
  if not are_a_pair(put_back, entry) { panic("they're saved together, and undone together") }
  db.entries.put(put_back_id, Entry { ..put_back, undone_by: Text(tx.user_id) })
}

fn are_a_pair(put_back: Entry, thrown_out: Entry) -> Bool {
  thrown_out.kind is :thrown_out
    and put_back.delivery_id == thrown_out.delivery_id
    and put_back.amount_of(:put_back) == thrown_out.quantity
}
