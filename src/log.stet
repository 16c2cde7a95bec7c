// Reads the log of all that has happened to the deliveries, a month at a time.
import calls
import fields
import time { Date, YearMonth }
import server/backend { Now, Tx, User }
import ../share/entry_kinds { EntryKind }
import ../share/units { Unit }
import ./access
import ./account
import ./rows { Entry }
import ./state { State }

part log_undo

// `food`, `author` and `undone_by` are names. A take for a meal has a `meal_date`, and that meal's
// name as its `note`.
pub data LoggedEntry {
  key id: Text,
  kind: EntryKind,
  food: Text,
  unit: Unit,
  quantity: Int,
  note: Text,
  meal_date: Date?,
  author: Text,
  at: Moment,
  undone_by: Text?,
  may_undo: Bool,
}

pub LoggedEntry is fields.Fields

pub data FoodTotals {
  key id: Text,
  food: Text,
  unit: Unit,
  delivered: Int = 0,
  taken: Int = 0,
  given_away: Int = 0,
  thrown_out: Int = 0,
}

pub FoodTotals is fields.Fields

// `entries` is one part of the month, which comes after `newer_count` others. The other counts and
// the totals are for all of it.
pub data MonthLog {
  month: YearMonth,
  is_latest: Bool,
  time_zone: Text,
  entry_count: Size,
  part_count: Size,
  newer_count: Size,
  entries: List<LoggedEntry>,
  totals: List<FoodTotals>,
}

pub type PartSize = Int where 1 <= it <= 10_000

// With no month, this gives the current one. The newest entry comes first, in part 1.
export query for_month(
  user: User,
  db: State,
  now: Now,
  wanted: YearMonth?,
  part: Size = 1,
  wanted_size: PartSize? = none,
) -> MonthLog {
  // No month, however full, makes a reply that's too large to send.
  claim if succeeds { result.entries.size <= 10_000 }

  today = db.today(now)
  (month, part_size) = (wanted else today.year_month(), wanted_size else 10_000)
  in_month = db.entries.all_by(it => it.day).from(month.first_day()).through(month.last_day())
  entry_count = in_month.count()
  part_count = max(1, entry_count.ceil_div(part_size))
  if not (1 <= part <= part_count) { fail calls.not_found("That month's log has no such part.") }

  // A whole month may not fit in a request's memory, so this reads a row at a time.
  newer_count = (part - 1) * part_size
  var entries = List<LoggedEntry>(), totals = Map<Text, FoodTotals>(), position = 0
  for row in in_month.reversed() {
    invariant entries.size == (position - newer_count).clamp(0, part_size)

    entry = row.value()
    add_to_totals(db, edit totals, entry)
    if 0 <= position - newer_count < part_size { entries.push(logged(db, user, row.key(), entry)) }
    position += 1
  }

  MonthLog {
    month,
    is_latest: today <= month.last_day(),
    time_zone: db.schedule.time_zone,
    entry_count,
    part_count,
    newer_count,
    entries,
    totals: totals.values(),
  }
}

fn logged(db: State, user: User, id: Str, entry: Entry) -> LoggedEntry {
  claim result.may_undo == access.can_undo(db, user.id, user.role, entry)

  food = db.food_row(entry.food_id)
  LoggedEntry {
    id,
    kind: entry.kind,
    food: food.name,
    unit: food.unit,
    quantity: entry.quantity,
    note: entry.note,
    meal_date: entry.for_meal?.date,
    author: account.name_of(db, entry.author_id),
    at: entry.at,
    undone_by: entry.undone_by.map(it => Text(account.name_of(db, it))),
    may_undo: access.may_undo(db, user.id, user.role, entry),
  }
}

fn add_to_totals(db: State, edit totals: Map<Text, FoodTotals>, entry: Entry) {
  id = entry.food_id
  if not totals.has(id) {
    food = db.food_row(id)
    totals[id] = FoodTotals { id, food: food.name, unit: food.unit }
  }

  edit line = totals[id]
  line.delivered += entry.amount_received()
  line.taken += entry.amount_of(:taken)
  line.given_away += entry.amount_of(:given_away)
  line.thrown_out += entry.amount_of(:thrown_out)
}
