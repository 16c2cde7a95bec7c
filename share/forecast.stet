// Plays one food's pace forward. Picture all that the kitchen will need as one queue of units, in
// the order that they're needed. Each delivery, earliest date first, serves the next stretch of
// that queue until it runs out or its date passes. Days are numbered from today, which is 0.
import time { Date }
import ./pace { Pace, need_before, need_only_grows }
import ./units { Count }

// What the cooks could still take of one delivery.
pub data Lot { id: Text, use_by: Date, units: Count }

// `ahead` is how many units are used from other lots before this one is opened.
pub data Outlook { lot: Lot, ahead: Size, used: Count, left_over: Count }

// Lots with the same date are used in the order that they're given.
pub fn play(pace: Pace, lots: [Lot]) -> List<Outlook> {
  // Each lot comes once, with the earliest dates first, and each unit is used or else left over.
  claim is_permutation(result.map(outlook => outlook.lot), lots)
  claim every i in 1..result.size {
    last_day(pace, result[i - 1].lot) <= last_day(pace, result[i].lot)
  }

  claim every outlook in result { outlook.used + outlook.left_over == outlook.lot.units }

  // No two lots serve the same part of the queue, and no part is skipped.
  claim are_end_to_end(result)

  // A lot serves only what's needed by its date, and has leftovers only if all of that is met.
  claim every outlook in result {
    outlook.ahead + outlook.used <= need_by_date(pace, outlook.lot)
      and (outlook.left_over == 0
        or outlook.ahead + outlook.used == need_by_date(pace, outlook.lot))
  }

  // The server and the page both give their lots in such an order.
  claim if has_ties_in_id_order(lots) { is_played(pace, result) }

  var outlooks = List<Outlook>(), ahead = 0
  by_date = lots.sorted_by(lot => last_day(pace, lot))
  prove if has_ties_in_id_order(lots) {
    every j in 0..by_date.size {
      every i in 0..j { goes_first(by_date[i], by_date[j]) }
    }
  }

  prove every lot in by_date { need_by_date(pace, lot) >= 0 } by {
    need_only_grows(pace, last_day(pace, lot), last_day(pace, lot) + 1)
  }

  for done, lot in by_date {
    invariant outlooks.map(outlook => outlook.lot) == by_date[..done]
    invariant ahead == outlooks.sum(outlook => outlook.used) and are_end_to_end(outlooks)

    invariant every later in by_date[done..] { ahead <= need_by_date(pace, later) }

    prove every later in by_date[done..] {
      need_by_date(pace, lot) <= need_by_date(pace, later)
    } by {
      prove last_day(pace, lot) <= last_day(pace, later)
      need_only_grows(pace, last_day(pace, lot) + 1, last_day(pace, later) + 1)
    }

    used = min(lot.units, pace.need_in(last_day(pace, lot) + 1) - ahead)
    outlooks.push(Outlook { lot, ahead, used, left_over: lot.units - used })
    ahead += used
  }

  outlooks
}

pub spec fn has_ties_in_id_order(lots: [Lot]) -> Bool {
  every j in 0..lots.size {
    every i in 0..j {
      lots[i].use_by.day_number() != lots[j].use_by.day_number() or lots[i].id < lots[j].id
    }
  }
}

// Whether these outlooks are the forecast for their own lots. That leaves just one answer.
pub spec fn is_played(pace: Pace, outlooks: [Outlook]) -> Bool {
  (every j in 0..outlooks.size {
    every i in 0..j { goes_first(outlooks[i].lot, outlooks[j].lot) }
  })
    and are_end_to_end(outlooks)
    and every it in outlooks {
      it.used == min(it.lot.units, need_by_date(pace, it.lot) - it.ahead)
        and it.used + it.left_over == it.lot.units
    }
}

pub spec fn goes_first(a: Lot, b: Lot) -> Bool {
  days_apart = b.use_by.day_number() - a.use_by.day_number()
  days_apart > 0 or (days_apart == 0 and a.id < b.id)
}

spec fn are_end_to_end(outlooks: [Outlook]) -> Bool {
  every i in 0..outlooks.size {
    outlooks[i].ahead == outlooks[..i].sum(outlook => outlook.used)
  }
}

pub fn last_day(pace: Pace, lot: Lot) -> Int { time.days_between(pace.today, lot.use_by) }

spec fn need_by_date(pace: Pace, lot: Lot) -> Int { need_before(pace, last_day(pace, lot) + 1) }

pub fn Outlook.used_on(self, pace: Pace, day: Int) -> Int {
  claim result == @drawn_on(pace, day)

  @used_in(pace, day + 1) - @used_in(pace, day)
}

// The same, for a claim that adds up days or lots, where it can't call code that might overflow.
spec fn Outlook.drawn_on(self, pace: Pace, day: Int) -> Int {
  @drawn_in(pace, day + 1) - @drawn_in(pace, day)
}

spec fn Outlook.drawn_in(self, pace: Pace, days: Int) -> Int {
  min(max(need_before(pace, days) - @ahead, 0), @used)
}

pub fn Outlook.used_in(self, pace: Pace, days: Int) -> Int {
  claim 0 <= result <= @used and result == @drawn_in(pace, days)

  (pace.need_in(days) - @ahead).clamp(0, @used)
}

// The lots serve the start of the queue, so all that's needed after their last unit is short.
pub fn short_on(pace: Pace, outlooks: [Outlook], day: Int) -> Int {
  claim result == unserved_on(pace, outlooks, day)

  served = outlooks.sum(outlook => outlook.used)
  max(served, pace.need_in(day + 1)) - max(served, pace.need_in(day))
}

pub spec fn unserved_on(pace: Pace, outlooks: [Outlook], day: Int) -> Int {
  served = outlooks.sum(outlook => outlook.used)
  max(0, need_before(pace, day + 1) - served) - max(0, need_before(pace, day) - served)
}

// What's short on each of the seven days from `first_day`.
pub fn short_in_week(pace: Pace, outlooks: [Outlook], first_day: Int) -> List<Int> {
  claim result.size == 7
  claim every i in 0..7 { result[i] == unserved_on(pace, outlooks, first_day + i) }

  List.filled_by(7, i => short_on(pace, outlooks, first_day + i))
}

// ## What must never happen

pub proof fn nothing_is_used_after_its_date(pace: Pace, lots: [Lot], outlook: Outlook, day: Int) {
  require play(pace, lots).has(outlook)
  require pace.today.day_number() + day > outlook.lot.use_by.day_number()
  claim outlook.used_on(pace, day) == 0

  need_only_grows(pace, last_day(pace, outlook.lot) + 1, day)
  need_only_grows(pace, day, day + 1)
}

// However far ahead one looks, a lot's days and its leftovers add up to no more than it holds.
pub proof fn no_unit_is_counted_twice(pace: Pace, lots: [Lot], outlook: Outlook, days: Size) {
  require play(pace, lots).has(outlook)
  claim range_list(0, days).sum(day => outlook.drawn_on(pace, day)) + outlook.left_over
    <= outlook.lot.units
  claim outlook.used_on(pace, days) >= 0

  prove outlook.used + outlook.left_over == outlook.lot.units
  prove range_list(0, days).sum(day => outlook.drawn_on(pace, day)) <= outlook.used by {
    days_add_up(pace, outlook, days)
  }

  need_only_grows(pace, days, days + 1)
}

pub proof fn no_more_is_used_than_is_needed(pace: Pace, lots: [Lot], days: Size) {
  claim play(pace, lots).sum(outlook => outlook.drawn_in(pace, days)) <= need_before(pace, days)

  lots_add_up(pace, play(pace, lots), days)
  need_only_grows(pace, 0, days)
}

// If some of a lot is left over, the kitchen has had all that it needs, up to and on that date.
pub proof fn nothing_needed_is_left_over(pace: Pace, lots: [Lot], outlook: Outlook, day: Int) {
  require play(pace, lots).has(outlook) and outlook.left_over > 0
  require pace.today.day_number() + day == outlook.lot.use_by.day_number()
  claim outlook.ahead + outlook.used == pace.need_in(day + 1)
}

pub proof fn what_is_needed_is_used_or_short(pace: Pace, lots: [Lot], day: Size) {
  spec outlooks = play(pace, lots)
  claim outlooks.sum(outlook => outlook.drawn_on(pace, day)) + unserved_on(pace, outlooks, day)
    == need_before(pace, day + 1) - need_before(pace, day)
  claim unserved_on(pace, outlooks, day) >= 0

  lots_add_up(pace, outlooks, day)
  lots_add_up(pace, outlooks, day + 1)
  need_only_grows(pace, day, day + 1)
  prove outlooks.sum(it => it.drawn_on(pace, day))
    == outlooks.sum(it => it.drawn_in(pace, day + 1)) - outlooks.sum(it => it.drawn_in(pace, day))
}

pub proof fn no_day_is_short_of_food_that_is_there(
  pace: Pace,
  lots: [Lot],
  outlook: Outlook,
  day: Size,
) {
  require play(pace, lots).has(outlook) and unserved_on(pace, play(pace, lots), day) > 0
  require pace.today.day_number() + day <= outlook.lot.use_by.day_number()

  // Every unit of that lot has been used by the end of that day.
  claim outlook.left_over == 0 and outlook.used_in(pace, day + 1) == outlook.lot.units

  prove outlook.ahead + outlook.used <= play(pace, lots).sum(it => it.used)

  need_only_grows(pace, day + 1, last_day(pace, outlook.lot) + 1)
}

// `fewer` has the lots of `full` with none, some or all of their leftovers taken away. A lot that
// was never going to be opened may be missing.
pub spec fn lacks_only_leftovers(full: [Outlook], fewer: [Outlook]) -> Bool {
  (every kept in fewer {
    any it in full {
      is_same_delivery(it.lot, kept.lot) and it.used <= kept.lot.units <= it.lot.units
    }
  })
    and every it in full {
      it.used == 0 or any kept in fewer { is_same_delivery(it.lot, kept.lot) }
    }
}

pub spec fn is_same_delivery(a: Lot, b: Lot) -> Bool { a.id == b.id and a.use_by == b.use_by }

// Every lot still serves the same stretch of the queue, so every day gets what it did.
pub proof fn leftovers_are_never_missed(pace: Pace, full: [Outlook], fewer: [Outlook]) {
  require is_played(pace, full) and is_played(pace, fewer) and lacks_only_leftovers(full, fewer)
  claim fewer.sum(it => it.used) == full.sum(it => it.used)
  claim every kept in fewer {
    any it in full {
      is_same_delivery(it.lot, kept.lot) and it.ahead == kept.ahead and it.used == kept.used
    }
  }

  if full.size == 0 {
    prove if fewer.size > 0 { fewer.has(fewer[0]) }
    return
  }

  (earlier, last) = (full[..full.size - 1], full[full.size - 1])
  prove is_played(pace, earlier)
  if fewer.size > 0 and is_same_delivery(last.lot, fewer[fewer.size - 1].lot) {
    prove is_played(pace, fewer[..fewer.size - 1])
    prove lacks_only_leftovers(earlier, fewer[..fewer.size - 1])
    leftovers_are_never_missed(pace, earlier, fewer[..fewer.size - 1])
    prove last.used <= fewer[fewer.size - 1].lot.units <= last.lot.units
    prove fewer[fewer.size - 1].ahead == last.ahead
    prove fewer[fewer.size - 1].used == last.used
  } else {
    prove if fewer.size > 0 { goes_first(fewer[fewer.size - 1].lot, last.lot) }
    prove every kept in fewer { goes_first(kept.lot, last.lot) }
    prove last.used == 0
    prove lacks_only_leftovers(earlier, fewer)
    leftovers_are_never_missed(pace, earlier, fewer)
  }
}

proof fn days_add_up(pace: Pace, outlook: Outlook, days: Size) {
  claim range_list(0, days).sum(day => outlook.drawn_on(pace, day)) == outlook.drawn_in(pace, days)

  if days == 0 { return }
  days_add_up(pace, outlook, days - 1)
  prove range_list(0, days).sum(day => outlook.drawn_on(pace, day))
    == range_list(0, days - 1).sum(day => outlook.drawn_on(pace, day))
      + outlook.drawn_on(pace, days - 1)
}

proof fn lots_add_up(pace: Pace, outlooks: [Outlook], days: Int) {
  require are_end_to_end(outlooks)
  claim outlooks.sum(outlook => outlook.drawn_in(pace, days))
    == min(max(0, need_before(pace, days)), outlooks.sum(outlook => outlook.used))

  if outlooks.size > 0 { lots_add_up(pace, outlooks[..outlooks.size - 1], days) }
}
