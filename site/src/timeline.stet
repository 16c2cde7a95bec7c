// Draws one food's forecast a day at a time. The page runs the same forecast as the server, so the
// manager can see what another weekly need would do before saving it.
import icons { Icon }
import locale
import time { Date }
import ../../share/food_plan { MealNeed, MealTotal }
import ../../share/forecast { Outlook }
import ../../share/pace { Pace }
import ../../share/units { Unit }
import ./dates
import ./fates { Fate }

const days_shown = 14

// `unused` is the fate of what the forecast doesn't use.
pub view Timeline(pace: Pace, outlooks: List<Outlook>, unit: Unit, unused: Fate) {
  var first_day = 0
  live days = List.filled_by(days_shown, i => @first_day + i)
  live has_later = goes_on(pace, outlooks, @first_day + days_shown)

  <div class="timeline" role="table" aria-label="Units used each day" tabindex="0">
    <div class="line heading" role="row">
      <div role="columnheader">"Use by"</div>
      <div role="columnheader">"Outcome"</div>
      for day in @days { <DayHeading pace={pace} day={day}/> }
    </div>
    for outlook in outlooks key outlook.lot.id {
      <DeliveryLine pace={pace} outlook={outlook} days={@days} unit={unit} unused={unused}/>
    }
    <ShortLine pace={pace} outlooks={outlooks} days={@days} unit={unit}/>
    for i, meal in pace.plan.meals key i { <MealLine pace={pace} meal={meal} days={@days}/> }
  </div>
  <div class="row">
    <ul class="fate-key">
      <li class="fate-used">"used that day"</li>
      <li class="fate-unknown">"waiting on the shelf"</li>
      if unused is :surplus {
        <li class="fate-surplus">"its date comes with some left over"</li>
      }
    </ul>
    if @first_day > 0 or @has_later {
      <button
        class="ghost small end"
        disabled={@first_day == 0}
        on.click={@first_day -= days_shown}
      >
        <Icon name={icons.chevron_left}/>"Earlier"
      </button>
      <button class="ghost small" disabled={not @has_later} on.click={@first_day += days_shown}>
        "Later"<Icon name={icons.chevron_right}/>
      </button>
    }
  </div>
}

// Whether any use, meal or closed date comes after the first `days`, or the first short day does.
fn goes_on(pace: Pace, outlooks: [Outlook], days: Int) -> Bool {
  next = date_of(pace, days)
  outlooks.any(it => it.used_in(pace, days) < it.used)
    or pace.plan.meals.any(it => it.timing.is_weekly or it.timing.date >= next)
    or pace.plan.closed.any(it => it >= next)
    or (pace.weekly_need > 0 and pace.need_in(days) <= outlooks.sum(it => it.used))
}

view DayHeading(pace: Pace, day: Int) {
  date = date_of(pace, day)
  is_closed = pace.plan.closed.has(date)
  has_meal = pace.plan.meals.any(it => it.timing.is_on(pace.plan.closed, date))

  <div
    role="columnheader"
    class="date"
    class.closed={is_closed or not (pace.cooks_on(day) or has_meal)}
    class.today={day == 0}
  >
    if is_closed { <small>"Closed"</small> }
    <span>
      if day == 0 { "Today" } else { {locale.weekday_name(date.weekday(), short: true)} }
    </span>
    <b>"{date.day}"</b>
  </div>
}

view DeliveryLine(pace: Pace, outlook: Outlook, days: List<Int>, unit: Unit, unused: Fate) {
  <div class="line" role="row">
    <div role="rowheader">
      <b>{dates.short(outlook.lot.use_by, pace.today)}</b>
      <small class="muted">{unit.amount(outlook.lot.units)}</small>
    </div>
    <div role="cell">
      if outlook.left_over == 0 {
        <span class="badge">"All used"</span>
      } else {
        <span class="badge" class.warning={unused is :surplus}>
          "{outlook.left_over.with_commas()} {unused.words}"
        </span>
      }
    </div>
    for day in days {
      <DayCell pace={pace} outlook={outlook} day={day} unit={unit} unused={unused}/>
    }
  </div>
}

view DayCell(pace: Pace, outlook: Outlook, day: Int, unit: Unit, unused: Fate) {
  (used, last_day) = (outlook.used_on(pace, day), forecast.last_day(pace, outlook.lot))
  in_morning = outlook.lot.units - outlook.used_in(pace, day)
  is_on_shelf = day <= last_day and in_morning > 0
  is_too_late = day == last_day and outlook.left_over > 0 and unused is :surplus

  // Each tooltip is a stop for the Tab key, so a day when nothing happens has none.
  has_tip = used > 0 or is_too_late

  <div
    role="cell"
    class="day"
    class.on-shelf={is_on_shelf}
    class.used={used > 0}
    class.too-late={is_too_late}
    tabindex={if has_tip { 0 }}
    data-tip={if has_tip { "{unit.amount(in_morning - used)} left that night" }}
  >
    if used > 0 { {used.with_commas()} }
  </div>
}

view ShortLine(pace: Pace, outlooks: List<Outlook>, days: List<Int>, unit: Unit) {
  live by_day = days.map(day => forecast.short_on(pace, outlooks, day))
  live last_date = date_of(pace, days[days.size - 1])

  if @by_day.sum() == 0 { return }
  <div class="line shortage" role="row">
    <div role="rowheader"><b>"Short"</b></div>
    <div role="cell" class="danger">
      <span>"{unit.amount(@by_day.sum())} "</span>
      if days[0] > 0 {
        <small>"from {dates.short(date_of(pace, days[0]), pace.today)} "</small>
      }
      <small>"through {dates.short(@last_date, pace.today)}"</small>
    </div>
    for i, short in @by_day key i {
      <div role="cell" class="day" class.short={short > 0}>
        if short > 0 { {short.with_commas()} }
      </div>
    }
  </div>
}

view MealLine(pace: Pace, meal: MealNeed, days: List<Int>) {
  live shown = days.map(day => date_of(pace, day))

  if not @shown.any(date => meal.timing.falls_on(date.day_number())) { return }
  <div class="line meal" role="row">
    <div role="rowheader"><b>{meal.name}</b></div>
    <div role="cell" class="muted">
      {if meal.timing.is_weekly { "Weekly meal" } else { "Meal" }}
    </div>
    for date in @shown key date {
      is_due = meal.timing.falls_on(date.day_number())
      MealTotal { quantity: taken, not_lasting, .. } =
        food_plan.total_for(meal.takes, meal.id, date)

      <div role="cell" class="day" class.due={is_due}>
        if is_due and pace.plan.closed.has(date) {
          <small>"Off"</small>
        } else if is_due and meal.timing.skipped.has(date) {
          <small>"Skipped"</small>
        } else if is_due {
          {meal.amount.with_commas()}
        }
        if is_due and taken > 0 { <small>" {taken.with_commas()} taken"</small> }
        if is_due and not_lasting > 0 {
          <small class="not-lasting">" {not_lasting.with_commas()} won't last"</small>
        }
      </div>
    }
  </div>
}

fn date_of(pace: Pace, day: Int) -> Date {
  pace.today.plus_days(day) else panic("nobody presses Later until the year 9999")
}
