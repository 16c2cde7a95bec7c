// The log of all that has happened to the deliveries.
import calls
import fields
import time { Date, YearMonth }
import server/backend { Now, Tx, User }
import ../share/entry_kinds { EntryKind }
import ../share/food_plan { MealDay }
import ../share/units { Unit }
import ./access
import ./account
import ./rows { Delivery, Difference, Entry }
import ./state { State }

// `food`, `author` and `undone_by` are names. A take for a meal has a `meal_date`, and that meal's
// name as its `note`.
pub data LoggedEntry {
  key id: Text,
  kind: EntryKind,
  food: Text,
  unit: Unit,
  quantity: Int,
  note: Text,
  meal_date: Date?,
  author: Text,
  at: Moment,
  undone_by: Text?,
  may_undo: Bool,
}

pub LoggedEntry is fields.Fields

pub data FoodTotals {
  key id: Text,
  food: Text,
  unit: Unit,
  delivered: Int = 0,
  taken: Int = 0,
  given_away: Int = 0,
  thrown_out: Int = 0,
}

pub FoodTotals is fields.Fields

// `entries` is one part of the month, which comes after `newer_count` others. The other counts and
// the totals are for all of it.
pub data MonthLog {
  month: YearMonth,
  is_latest: Bool,
  time_zone: Text,
  entry_count: Size,
  part_count: Size,
  newer_count: Size,
  entries: List<LoggedEntry>,
  totals: List<FoodTotals>,
}

pub type PartSize = Int where 1 <= it <= 10_000

// With no month, this gives the current one. The newest entry comes first, in part 1.
export query for_month(
  user: User,
  db: State,
  now: Now,
  wanted: YearMonth?,
  part: Size = 1,
  wanted_size: PartSize? = none,
) -> MonthLog {
  // No month, however full, makes a reply that's too large to send.
  claim if succeeds { result.entries.size <= 10_000 }

  today = db.today(now)
  (month, part_size) = (wanted else today.year_month(), wanted_size else 10_000)
  in_month = db.entries.all_by(it => it.day).from(month.first_day()).through(month.last_day())
  entry_count = in_month.count()
  part_count = max(1, entry_count.ceil_div(part_size))
  if not (1 <= part <= part_count) { fail calls.not_found("That month's log has no such part.") }

  // A whole month may not fit in a request's memory, so this reads a row at a time.
  newer_count = (part - 1) * part_size
  var entries = List<LoggedEntry>(), totals = Map<Text, FoodTotals>(), position = 0
  for row in in_month.reversed() {
    invariant entries.size == (position - newer_count).clamp(0, part_size)

    entry = row.value()
    add_to_totals(db, edit totals, entry)
    if 0 <= position - newer_count < part_size { entries.push(logged(db, user, row.key(), entry)) }
    position += 1
  }

  MonthLog {
    month,
    is_latest: today <= month.last_day(),
    time_zone: db.schedule.time_zone,
    entry_count,
    part_count,
    newer_count,
    entries,
    totals: totals.values(),
  }
}

fn logged(db: State, user: User, id: Str, entry: Entry) -> LoggedEntry {
  claim result.may_undo == access.can_undo(db, user.id, user.role, entry)

  food = db.food_row(entry.food_id)
  LoggedEntry {
    id,
    kind: entry.kind,
    food: food.name,
    unit: food.unit,
    quantity: entry.quantity,
    note: entry.note,
    meal_date: entry.for_meal?.date,
    author: account.name_of(db, entry.author_id),
    at: entry.at,
    undone_by: entry.undone_by.map(it => Text(account.name_of(db, it))),
    may_undo: access.may_undo(db, user.id, user.role, entry),
  }
}

fn add_to_totals(db: State, edit totals: Map<Text, FoodTotals>, entry: Entry) {
  id = entry.food_id
  if not totals.has(id) {
    food = db.food_row(id)
    totals[id] = FoodTotals { id, food: food.name, unit: food.unit }
  }

  edit line = totals[id]
  line.delivered += entry.amount_received()
  line.taken += entry.amount_of(:taken)
  line.given_away += entry.amount_of(:given_away)
  line.thrown_out += entry.amount_of(:thrown_out)
}

export mutation undo(edit db: State, edit tx: Tx, id: Text) {
  claim succeeds
    == ((old db).entries.row(id) is some(entry)
      and access.can_undo(old db, old tx.user_id, old tx.role, entry))

  // Food that was set aside when it left never comes back within a cook's reach.
  claim if succeeds
      and (old db).entries.row(id) is some(entry)
      and (entry.kind is :given_away or entry.put_back_id is not none) {
    (was, now) = ((old db).deliveries.row(entry.delivery_id), db.deliveries.row(entry.delivery_id))
    now?.free() == was?.free()
      and (now?.set_aside else 0) == (was?.set_aside else 0) + entry.quantity
  }

  undo_entry(edit db, edit tx, id)
}

// Undoes all of a take's entries or none of them. Someone may have undone a few already.
export mutation undo_take(edit db: State, edit tx: Tx, entry_ids: List<Text>) {
  standing = entry_ids.filter(id => db.entries.get(id)?.undone_by is none)
  if standing.is_empty() { fail calls.invalid("That has already been undone.") }
  for id in standing {
    invariant every other: Text {
      was = (old db).entries.row(other)
      db.entries.row(other) == was
        or (was is some(entry)
          and entry.undone_by is none
          and db.entries.row(other) == Entry { ..entry, undone_by: Text(tx.user_id) })
    }

    undo_entry(edit db, edit tx, id)
  }
}

fn undo_entry(edit db: State, edit tx: Tx, id: Str) {
  entry = access.entry_to_undo(db, tx, id)
  var delivery = access.delivery(db, entry.delivery_id)
  delivery.undo(entry)
  db.deliveries.put(entry.delivery_id, delivery)
  db.entries.put(id, Entry { ..entry, undone_by: Text(tx.user_id) })

  // Food that's set aside again mustn't stand in the log as put back.
  put_back_id = entry.put_back_id else return
  put_back = db.entries.get(put_back_id) else panic("an entry is never removed")
  if not are_a_pair(put_back, entry) { panic("they're saved together, and undone together") }
  db.entries.put(put_back_id, Entry { ..put_back, undone_by: Text(tx.user_id) })
}

fn are_a_pair(put_back: Entry, thrown_out: Entry) -> Bool {
  thrown_out.kind is :thrown_out
    and put_back.delivery_id == thrown_out.delivery_id
    and put_back.amount_of(:put_back) == thrown_out.quantity
}

// Saves a delivery together with the entry that accounts for its new counts, and returns that
// entry's id.
pub fn save(
  edit db: State,
  edit tx: Tx,
  delivery_id: Str,
  delivery: Delivery,
  kind: EntryKind,
  quantity: Difference,
  note: Str = "",
  put_back_id: Text? = none,
  for_meal: MealDay? = none,
) -> Text {
  entry = Entry {
    kind,
    delivery_id,
    food_id: delivery.food_id,
    quantity,
    note: note.trim(),
    author_id: tx.user_id,
    at: tx.now,
    day: db.today(tx.now),
    put_back_id,
    for_meal,
  }

  id = tx.new_id()
  db.entries.insert(id, entry)
  db.deliveries.put(delivery_id, delivery)
  id
}
