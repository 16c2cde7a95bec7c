// The log of all that has happened to the deliveries.
import calls
import fields
import time { YearMonth }
import server/backend { Now, Tx, User }
import ../share/entry_kinds { EntryKind }
import ../share/units { Unit }
import ./access
import ./account
import ./rows { Delivery, Difference, Entry }
import ./state { State }

// `food`, `author` and `undone_by` are names.
pub data LoggedEntry {
  key id: Text,
  kind: EntryKind,
  food: Text,
  unit: Unit,
  quantity: Int,
  note: Text,
  author: Text,
  at: Moment,
  undone_by: Text?,
  may_undo: Bool,
}

pub LoggedEntry is fields.Fields

pub data FoodTotals {
  key id: Text,
  food: Text,
  unit: Unit,
  delivered: Int,
  taken: Int,
  given_away: Int,
  thrown_out: Int,
}

pub FoodTotals is fields.Fields

pub data MonthLog {
  month: YearMonth,
  is_latest: Bool,
  time_zone: Text,
  entries: List<LoggedEntry>,
  totals: List<FoodTotals>,
}

// With no month, this gives the current one. The newest entry comes first.
export query for_month(user: User, db: State, now: Now, wanted: YearMonth?) -> MonthLog {
  // No month, however full, makes a reply that's too large to send.
  claim if succeeds { result.entries.size <= 10_000 }

  today = db.today(now)
  month = wanted else today.year_month()
  in_month = db.entries.all_by(it => it.day).from(month.first_day()).through(month.last_day())
  saved = in_month.reversed().to_list()
  MonthLog {
    month,
    is_latest: today <= month.last_day(),
    time_zone: db.schedule.time_zone,
    entries: saved.map(((id, entry)) => logged(db, user, id, entry)),
    totals: totals(db, saved.map(((_, entry)) => entry)),
  }
}

fn logged(db: State, user: User, id: Str, entry: Entry) -> LoggedEntry {
  claim result.may_undo == access.can_undo(db, user.id, user.role, entry)

  food = db.food_row(entry.food_id)
  LoggedEntry {
    id,
    kind: entry.kind,
    food: food.name,
    unit: food.unit,
    quantity: entry.quantity,
    note: entry.note,
    author: account.name_of(db, entry.author_id),
    at: entry.at,
    undone_by: entry.undone_by.map(it => Text(account.name_of(db, it))),
    may_undo: access.may_undo(db, user.id, user.role, entry),
  }
}

fn totals(db: State, entries: [Entry]) -> List<FoodTotals> {
  var by_food = Map<Text, List<Entry>>()
  for entry in entries { by_food.get_or_insert(entry.food_id, []).push(entry) }
  by_food.map((id, own) => FoodTotals {
    id,
    food: db.food_row(id).name,
    unit: db.food_row(id).unit,
    delivered: own.sum(it => it.amount_received()),
    taken: own.sum(it => it.amount_of(:taken)),
    given_away: own.sum(it => it.amount_of(:given_away)),
    thrown_out: own.sum(it => it.amount_of(:thrown_out)),
  })
}

export mutation undo(edit db: State, edit tx: Tx, id: Text) {
  claim succeeds
    == ((old db).entries.row(id) is some(entry)
      and access.can_undo(old db, old tx.user_id, old tx.role, entry))

  undo_entry(edit db, edit tx, id)
}

// Undoes all of a take's entries or none of them. Someone may have undone a few already.
export mutation undo_take(edit db: State, edit tx: Tx, entry_ids: List<Text>) {
  standing = entry_ids.filter(id => db.entries.get(id)?.undone_by is none)
  if standing.is_empty() { fail calls.invalid("That has already been undone.") }
  for id in standing {
    invariant every other: Text {
      was = (old db).entries.row(other)
      db.entries.row(other) == was
        or (was is some(entry)
          and entry.undone_by is none
          and db.entries.row(other) == Entry { ..entry, undone_by: Text(tx.user_id) })
    }

    undo_entry(edit db, edit tx, id)
  }
}

fn undo_entry(edit db: State, edit tx: Tx, id: Str) {
  entry = access.entry_to_undo(db, tx, id)
  var delivery = access.delivery(db, entry.delivery_id)
  delivery.undo(entry)
  db.deliveries.put(entry.delivery_id, delivery)
  db.entries.put(id, Entry { ..entry, undone_by: Text(tx.user_id) })
}

// Saves a delivery together with the entry that accounts for its new counts, and returns that
// entry's id.
pub fn save(
  edit db: State,
  edit tx: Tx,
  delivery_id: Str,
  delivery: Delivery,
  kind: EntryKind,
  quantity: Difference,
  note: Str = "",
) -> Text {
  entry = Entry {
    kind,
    delivery_id,
    food_id: delivery.food_id,
    quantity,
    note: note.trim(),
    author_id: tx.user_id,
    at: tx.now,
    day: db.today(tx.now),
  }

  id = tx.new_id()
  db.entries.insert(id, entry)
  db.deliveries.put(delivery_id, delivery)
  id
}
