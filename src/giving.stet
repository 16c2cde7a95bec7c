// Setting surplus aside, and giving it away. Only a manager may.
import calls
import server/backend { Tx }
import ../share/shortfall_warning
import ../share/units { Quantity, Unit }
import ./access
import ./amounts
import ./deliveries { Note }
import ./new_entries { NewEntry }
import ./outlook
import ./roles
import ./rows { Delivery }
import ./shortfall
import ./state { State }

// The forecast is worked out afresh, since cooks may have taken some since the manager looked.
export mutation set_aside(
  edit db: State,
  edit tx: Tx,
  id: Text,
  quantity: Quantity,
  shown_unit: Unit? = none,
) {
  // The rules would hold if everything were refused, so this says just what is accepted.
  spec today = old db.today(tx.now)
  claim succeeds
    == (roles.is_manager(old tx.role)
      and access.is_still_good(old db, id, today)
      and amounts.has_unit(old db, id, shown_unit)
      and quantity <= outlook.surplus(old db, id, today))
  claim if succeeds { units_aside(db, id) == units_aside(old db, id) + quantity }

  access.check_manager(tx, "set food aside")
  var delivery = amounts.delivery(db, id, shown_unit)
  check_still_good(db, tx, delivery)
  surplus = outlook.surplus(db, id, db.today(tx.now))
  if quantity > surplus {
    left_over = if surplus == 0 { "none" } else { "only {db.unit_of(delivery).amount(surplus)}" }
    fail calls.invalid("The forecast now leaves {left_over} of that over.", field: "quantity")
  }

  delivery.apply(:set_aside, quantity)
  entry = NewEntry { kind: :set_aside, quantity }
  _ = new_entries.save(edit db, edit tx, id, delivery, entry)
}

export mutation put_back(
  edit db: State,
  edit tx: Tx,
  id: Text,
  quantity: Quantity,
  shown_unit: Unit? = none,
) {
  access.check_manager(tx, "put back food that's set aside")
  _ = release(edit db, edit tx, id, quantity, shown_unit)
}

// The food may be needed again by now. It may also be promised, so the manager can confirm that.
export mutation hand_over(
  edit db: State,
  edit tx: Tx,
  id: Text,
  quantity: Quantity,
  recipient: Note,
  confirmed_shortfall: Size = 0,
  shown_unit: Unit? = none,
) {
  spec today = old db.today(tx.now)
  spec can_give = roles.is_manager(old tx.role)
    and access.is_still_good(old db, id, today)
    and amounts.has_unit(old db, id, shown_unit)
    and quantity <= units_aside(old db, id)
  claim succeeds == (can_give and shortfall.of_gift(old db, db, id, today) <= confirmed_shortfall)
  claim if can_give { units_aside(db, id) == units_aside(old db, id) - quantity }

  access.check_manager(tx, "give food away")
  var delivery = amounts.delivery(db, id, shown_unit)
  check_still_good(db, tx, delivery)
  check_set_aside(delivery, quantity, db.unit_of(delivery))
  used_before = outlook.units_used(db, delivery.food_id, db.today(tx.now), put_back: true)
  delivery.apply(:given_away, quantity)
  entry = NewEntry { kind: :given_away, quantity, note: recipient }
  _ = new_entries.save(edit db, edit tx, id, delivery, entry)

  // This goes by the very rows that would be saved. If it fails, none of them are.
  short_by =
    used_before - outlook.units_used(db, delivery.food_id, db.today(tx.now), put_back: true)
  if short_by > confirmed_shortfall { fail shortfall_warning.of(short_by) }
}

// For food that has spoiled, or that nobody collected in time. It's one change, so no cook can take
// it in between.
export mutation throw_out(
  edit db: State,
  edit tx: Tx,
  id: Text,
  quantity: Quantity,
  reason: Note,
  shown_unit: Unit? = none,
) {
  access.check_manager(tx, "throw out food that's set aside")
  (released, put_back_id) = release(edit db, edit tx, id, quantity, shown_unit)
  var delivery = released
  delivery.throw_out_uncollected(quantity)
  entry = NewEntry { kind: :thrown_out, quantity, note: reason, put_back_id }
  _ = new_entries.save(edit db, edit tx, id, delivery, entry)
}

// Returns the delivery as it's saved, and the id of the entry.
fn release(
  edit db: State,
  edit tx: Tx,
  id: Str,
  quantity: Quantity,
  shown_unit: Unit?,
) -> (Delivery, Text) {
  var delivery = amounts.delivery(db, id, shown_unit)
  check_set_aside(delivery, quantity, db.unit_of(delivery))
  delivery.apply(:put_back, quantity)
  entry = NewEntry { kind: :put_back, quantity }
  entry_id = new_entries.save(edit db, edit tx, id, delivery, entry)
  (delivery, entry_id)
}

spec fn units_aside(db: State, id: Str) -> Int { db.deliveries.row(id)?.set_aside else 0 }

fn check_still_good(db: State, tx: Tx, delivery: Delivery) {
  if delivery.use_by < db.today(tx.now) {
    fail calls.invalid("That's past its date now, so it can't be given away.")
  }
}

fn check_set_aside(delivery: Delivery, quantity: Quantity, unit: Unit) {
  if quantity <= delivery.set_aside { return }
  amount = if delivery.set_aside == 0 {
    "nothing"
  } else {
    "only {unit.amount(delivery.set_aside)}"
  }

  fail calls.invalid("That delivery has {amount} set aside.", field: "quantity")
}
