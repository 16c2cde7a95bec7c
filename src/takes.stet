// Reads from the log how much of a food has been taken: on some days, or for each meal.
import time { Date }
import ../share/food_plan { MealDay, MealTotal }
import ./rows { Entry, utc_day }
import ./state { State }

// ## By the day that it was taken

// A total of what's taken has all of the takes, but only those for no meal come off today's need.
pub type WhichTakes = all | for_no_meal

pub fn taken_on(db: State, food_id: Str, day: Date, which: WhichTakes) -> Int {
  claim result == logged_takes(db, food_id, day, which)

  taken_between(db, food_id, db.start_of(day), db.start_of(day, offset: 1), which)
}

// Today is the last of those days.
pub fn taken_in_last_days(db: State, food_id: Str, today: Date, days: Int) -> Int {
  taken_between(
    db,
    food_id,
    db.start_of(today, offset: 1 - days),
    db.start_of(today, offset: 1),
    :all,
  )
}

fn taken_between(db: State, food_id: Str, start: Moment, end: Moment, which: WhichTakes) -> Int {
  spec takes = takes_between(db, food_id, start, end, which)
  claim result == takes.sum(row => row.1.quantity)

  var total = 0
  for day in utc_day(start)..=utc_day(end) {
    invariant total == takes.sum(row => if utc_day(row.1.at) < day { row.1.quantity } else { 0 })

    total += part_taken_on(db, food_id, start, end, which, day)
  }

  total
}

// The part of those takes that falls on one day of UTC, which is how the index files them.
fn part_taken_on(
  db: State,
  food_id: Str,
  start: Moment,
  end: Moment,
  which: WhichTakes,
  day: Int,
) -> Int {
  claim result
    == takes_between(db, food_id, start, end, which)
      .sum(row => if utc_day(row.1.at) == day { row.1.quantity } else { 0 })

  found = db.entries.all_with_key(it => it.food_and_utc_day, (Text(food_id), day)).to_list()
  spec wanted =
    db.entries.entries().filter(row => row.1.food_id == food_id and utc_day(row.1.at) == day)
  prove every row in found { wanted.has(row) }
  prove every row in wanted { found.has(row) }
  proof same_members_sorted(found, wanted, (a, b) => a.0 < b.0)
  found.sum(((_, entry)) => {
    counts = start <= entry.at < end and (which is :all or entry.for_meal is none)
    if counts { entry.amount_of(:taken) } else { 0 }
  })
}

// This reads the whole log, so an entry that the index missed would count.
pub spec fn logged_takes(db: State, food_id: Str, day: Date, which: WhichTakes) -> Int {
  takes_between(db, food_id, db.start_of(day), db.start_of(day, offset: 1), which)
    .sum(((_, entry)) => entry.quantity)
}

pub spec fn takes_between(
  db: State,
  food_id: Str,
  start: Moment,
  end: Moment,
  which: WhichTakes,
) -> [(Text, Entry)] {
  db.entries.entries().filter(((_, entry)) => {
    entry.kind is :taken
      and entry.undone_by is none
      and entry.food_id == food_id
      and start <= entry.at < end
      and (which is :all or entry.for_meal is none)
  })
}

// ## By the meal that it was taken for

// How much of a food has been taken for each meal on each date from `first` on, earliest first.
pub fn for_meals(db: State, food_id: Str, first: Date) -> List<MealTotal> {
  claim every day: MealDay {
    day.date < first or lasting_total(result, day) == logged_for(db, food_id, day)
  }

  add_up(single_takes(db, food_id, first))
}

// One entry of the log. Whole entries would fill a request's memory several times sooner.
data SingleTake { day: MealDay, quantity: Size, lasts: Bool }

fn single_takes(db: State, food_id: Str, first: Date) -> List<SingleTake> {
  claim result == logged_from(db, food_id, first).map(row => take_of(db, row.1))
  claim every day: MealDay {
    lasting_singles(result, day)
      == logged_from(db, food_id, first).sum(row => part_for(db, row.1, day))
  }

  standing_ids(db, food_id, first)
    .map(id => take_of(db, db.entries.get(id) else panic("it was just found")))
}

// This goes by the delivery's date as it is now, which may have been corrected since the take.
fn take_of(db: State, entry: Entry) -> SingleTake {
  day = entry.for_meal else panic("the index has only takes for meals")
  lasts = db.deliveries.get(entry.delivery_id) is some(delivery) and day.date <= delivery.use_by
  SingleTake { day, quantity: entry.quantity, lasts }
}

fn standing_ids(db: State, food_id: Str, first: Date) -> List<Text> {
  spec wanted = logged_from(db, food_id, first).map(row => row.0)
  claim result == wanted

  ids = in_order(indexed_ids(db, food_id, first))
  found = ids.filter(id => db.entries.get(id) is some(entry) and entry.amount_of(:taken) > 0)
  prove every id in wanted { found.has(id) }
  prove every id in found { wanted.has(id) }
  proof same_members_sorted(found, wanted, (a, b) => a < b)
  found
}

fn in_order(take ids: List<Text>) -> List<Text> {
  claim result.strictly_sorted((a, b) => a < b)
  claim every id: Text { result.has(id) == ids.has(id) }

  var sorted = ids
  sorted.sort()
  sorted.dedup()  // No id comes twice, but a proof doesn't know that of a range of an index.
  sorted
}

// These include the takes that were undone.
fn indexed_ids(db: State, food_id: Str, first: Date) -> List<Text> {
  claim every id in result {
    db.entries.row(id) is some(entry)
      and entry.food_id == food_id
      and entry.for_meal is some(day)
      and first <= day.date
  }

  claim every id: Text {
    if db.entries.row(id) is some(entry)
        and entry.food_id == food_id
        and entry.for_meal is some(day)
        and first <= day.date {
      result.has(id)
    }
  }

  db.entries
    .all_by(it => it.food_and_meal_day)
    .under(food_id)
    .from((Text(food_id), first.day_number()))
    .keys()
}

data Sums { lasting: Size = 0, not_lasting: Size = 0 }

fn add_up(singles: [SingleTake]) -> List<MealTotal> {
  claim every day: MealDay { lasting_total(result, day) == lasting_singles(singles, day) }

  var by_day = Map<MealDay, Sums>()
  for done, single in singles {
    invariant every day: MealDay {
      (by_day.get(day)?.lasting else 0) == lasting_singles(singles[..done], day)
    }

    edit sums = by_day.get_or_insert(single.day, Sums {})
    if single.lasts { sums.lasting += single.quantity } else { sums.not_lasting += single.quantity }
  }

  totals = by_day.map((day, sums) => MealTotal {
    meal_id: day.meal_id,
    date: day.date,
    quantity: sums.lasting,
    not_lasting: sums.not_lasting,
  })

  prove every day: MealDay {
    lasting_total(totals, day) == (by_day.get(day)?.lasting else 0)
  }

  totals.sorted_by(it => it.date)
}

// ## What the log says was taken for meals
// These read the whole log, so an entry that the index missed would count.

pub spec fn logged_for(db: State, food_id: Str, day: MealDay) -> Int {
  db.entries.entries()
    .sum(row => if is_standing_take(row.1, food_id) { part_for(db, row.1, day) } else { 0 })
}

spec fn is_good_on(db: State, delivery_id: Str, date: Date) -> Bool {
  db.deliveries.row(delivery_id) is some(saved) and date.day_number() <= saved.use_by.day_number()
}

pub spec fn logged_from(db: State, food_id: Str, first: Date) -> [(Text, Entry)] {
  db.entries.entries().filter(row => {
    is_standing_take(row.1, food_id) and row.1.for_meal is some(day) and first <= day.date
  })
}

spec fn is_standing_take(entry: Entry, food_id: Str) -> Bool {
  entry.kind is :taken and entry.undone_by is none and entry.food_id == food_id
}

spec fn part_for(db: State, entry: Entry, day: MealDay) -> Int {
  counts = entry.for_meal == day and is_good_on(db, entry.delivery_id, day.date)
  if counts { entry.quantity } else { 0 }
}

spec fn lasting_total(totals: [MealTotal], day: MealDay) -> Int {
  totals.sum(it => if it.meal_id == day.meal_id and it.date == day.date { it.quantity } else { 0 })
}

spec fn lasting_singles(singles: [SingleTake], day: MealDay) -> Int {
  singles.sum(it => if it.day == day and it.lasts { it.quantity } else { 0 })
}
