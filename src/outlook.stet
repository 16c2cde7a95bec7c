// Feeds the saved rows to the forecast. The claims read those rows for themselves, with none of the
// indexes or methods that the code uses.
import time { Date }
import ../share/forecast { Lot, Outlook }
import ../share/pace { Pace }
import ../share/units { Count }
import ./planned
import ./rows { Entry, utc_day }
import ./state { State }

// A food's forecast. With `put_back`, it imagines that all that's set aside is free again. It still
// uses none of that after its date.
pub fn of_food(db: State, food_id: Str, today: Date, put_back: Bool = false) -> List<Outlook> {
  // Each delivery that's on the shelf comes once, with just its free units.
  claim result.all_distinct(it => it.lot.id)
  claim every outlook in result { is_lot_of(db, food_id, outlook.lot, put_back) }
  claim forecast.is_played(usual_pace(db, food_id, today), result)
  claim every lot: Lot {
    if is_lot_of(db, food_id, lot, put_back) {
      any outlook in result { outlook.lot == lot }
    }
  }

  forecast.play(usual_pace(db, food_id, today), lots(db, food_id, put_back))
}

pub fn units_used(db: State, food_id: Str, today: Date, put_back: Bool = false) -> Int {
  of_food(db, food_id, today, put_back: put_back).sum(it => it.used)
}

pub spec fn short_on(db: State, food_id: Str, today: Date, day: Int) -> Int {
  forecast.unserved_on(usual_pace(db, food_id, today), of_food(db, food_id, today), day)
}

// Whether `found` is the first short day of the seven from `first_day`, or none if there isn't one.
pub spec fn is_first_short_day(
  db: State,
  food_id: Str,
  today: Date,
  first_day: Int,
  found: Date?,
) -> Bool {
  date = found else return every i in 0..7 { short_on(db, food_id, today, first_day + i) <= 0 }
  place = date.day_number() - today.day_number() - first_day
  0 <= place < 7
    and short_on(db, food_id, today, first_day + place) > 0
    and every i in 0..place { short_on(db, food_id, today, first_day + i) <= 0 }
}

// How much will be left over of each of a food's deliveries, by id.
pub fn left_over(outlooks: [Outlook]) -> Map<Text, Count> {
  proved require outlooks.all_distinct(it => it.lot.id)
  claim every id: Text { is_own_answer(outlooks, id, result.get(id) else 0) }

  Map.of(outlooks, it => (it.lot.id, it.left_over))
}

// A food with no weekly need has none, since nobody has said that only its meals use it.
pub fn surplus(db: State, delivery_id: Str, today: Date) -> Count {
  claim if db.deliveries.row(delivery_id) is none { result == 0 }
  claim if db.deliveries.row(delivery_id) is some(saved) {
    (if db.foods.row(saved.food_id)?.weekly_need is none {
      result == 0
    } else {
      is_own_answer(of_food(db, saved.food_id, today), delivery_id, result)
    })
      and result + saved.taken + saved.set_aside + saved.given_away + saved.thrown_out
        <= saved.received
  }

  delivery = db.deliveries.get(delivery_id) else return 0
  if db.foods.get(delivery.food_id)?.weekly_need is none { return 0 }
  left_over(of_food(db, delivery.food_id, today)).get(delivery_id) else 0
}

// A delivery gets what its own lot has left over, or nothing if it has no lot.
pub spec fn is_own_answer(outlooks: [Outlook], delivery_id: Str, units: Int) -> Bool {
  (every it in outlooks {
    if it.lot.id == delivery_id { units == it.left_over }
  }) and (units == 0 or any it in outlooks { it.lot.id == delivery_id })
}

// With no weekly need, only the food's meals need any.
pub fn usual_pace(db: State, food_id: Str, today: Date) -> Pace {
  claim result.today == today
    and result.weekly_need == (db.foods.row(food_id)?.weekly_need else 0)
    and result.cooking_days == db.schedule.cooking_days
    and result.taken_today == logged_takes(db, food_id, today, :for_no_meal)
    and result.plan == planned.for_food(db, food_id, today)

  weekly_need = db.foods.get(food_id)?.weekly_need else 0
  taken_today = taken_on(db, food_id, today, :for_no_meal)
  Pace {
    today,
    weekly_need,
    cooking_days: db.schedule.cooking_days,
    taken_today,
    plan: planned.for_food(db, food_id, today),
  }
}

// A food's deliveries in the order that they were recorded.
fn lots(db: State, food_id: Str, put_back: Bool) -> List<Lot> {
  claim every lot in result { is_lot_of(db, food_id, lot, put_back) }
  claim every lot: Lot {
    if is_lot_of(db, food_id, lot, put_back) { result.has(lot) }
  }

  claim every j in 0..result.size {
    every i in 0..j { result[i].id < result[j].id }
  }

  db.deliveries.all_with_key(it => it.on_shelf, food_id).to_list().map(((id, delivery)) => Lot {
    id,
    use_by: delivery.use_by,
    units: if put_back { delivery.on_shelf() } else { delivery.free() },
  })
}

// Whether this lot is exactly the free units of one of the food's deliveries that isn't all gone.
pub spec fn is_on_shelf(db: State, food_id: Str, lot: Lot) -> Bool {
  is_lot_of(db, food_id, lot, put_back: false)
}

// The same, but with `put_back` the units that are set aside count as free.
pub spec fn is_lot_of(db: State, food_id: Str, lot: Lot, put_back: Bool) -> Bool {
  saved = db.deliveries.row(lot.id) else return false
  gone = saved.taken + saved.given_away + saved.thrown_out
  aside = if put_back { 0 } else { saved.set_aside }
  saved.food_id == food_id
    and gone < saved.received
    and lot.use_by == saved.use_by
    and lot.units + aside + gone == saved.received
}

// A total of what's taken has all of the takes, but only those for no meal come off today's need.
pub type WhichTakes = all | for_no_meal

pub fn taken_on(db: State, food_id: Str, day: Date, which: WhichTakes) -> Int {
  claim result == logged_takes(db, food_id, day, which)

  taken_between(db, food_id, db.start_of(day), db.start_of(day, offset: 1), which)
}

// Today is the last of those days.
pub fn taken_in_last_days(db: State, food_id: Str, today: Date, days: Int) -> Int {
  taken_between(
    db,
    food_id,
    db.start_of(today, offset: 1 - days),
    db.start_of(today, offset: 1),
    :all,
  )
}

fn taken_between(db: State, food_id: Str, start: Moment, end: Moment, which: WhichTakes) -> Int {
  spec takes = takes_between(db, food_id, start, end, which)
  claim result == takes.sum(row => row.1.quantity)

  var total = 0
  for day in utc_day(start)..=utc_day(end) {
    invariant total == takes.sum(row => if utc_day(row.1.at) < day { row.1.quantity } else { 0 })

    total += part_taken_on(db, food_id, start, end, which, day)
  }

  total
}

// The part of those takes that falls on one day of UTC, which is how the index files them.
fn part_taken_on(
  db: State,
  food_id: Str,
  start: Moment,
  end: Moment,
  which: WhichTakes,
  day: Int,
) -> Int {
  claim result
    == takes_between(db, food_id, start, end, which)
      .sum(row => if utc_day(row.1.at) == day { row.1.quantity } else { 0 })

  found = db.entries.all_with_key(it => it.food_and_utc_day, (Text(food_id), day)).to_list()
  spec wanted =
    db.entries.entries().filter(row => row.1.food_id == food_id and utc_day(row.1.at) == day)
  prove every row in found { wanted.has(row) }
  prove every row in wanted { found.has(row) }
  proof same_members_sorted(found, wanted, (a, b) => a.0 < b.0)
  found.sum(((_, entry)) => {
    counts = start <= entry.at < end and (which is :all or entry.for_meal is none)
    if counts { entry.amount_of(:taken) } else { 0 }
  })
}

// This reads the whole log, so an entry that the index missed would count.
pub spec fn logged_takes(db: State, food_id: Str, day: Date, which: WhichTakes) -> Int {
  takes_between(db, food_id, db.start_of(day), db.start_of(day, offset: 1), which)
    .sum(((_, entry)) => entry.quantity)
}

pub spec fn takes_between(
  db: State,
  food_id: Str,
  start: Moment,
  end: Moment,
  which: WhichTakes,
) -> [(Text, Entry)] {
  db.entries.entries().filter(((_, entry)) => {
    entry.kind is :taken
      and entry.undone_by is none
      and entry.food_id == food_id
      and start <= entry.at < end
      and (which is :all or entry.for_meal is none)
  })
}
