// Draws one food's forecast a day at a time. The page runs the same forecast as the server, so the
// manager can see what another weekly need would do before saving it.
import icons { Icon }
import locale
import time { Date }
import ../../share/forecast { Outlook }
import ../../share/pace { Pace }
import ../../share/units { Unit }
import ./dates
import ./fates { Fate }

const days_shown = 14

// `unused` is the fate of what the forecast doesn't use.
pub view Timeline(pace: Pace, outlooks: List<Outlook>, unit: Unit, unused: Fate) {
  var first_day = 0
  live days = List.filled_by(days_shown, i => @first_day + i)
  live has_later = outlooks.any(it => it.used_in(pace, @first_day + days_shown) < it.used)

  <div class="timeline" role="table" aria-label="Units used each day" tabindex="0">
    <div class="line heading" role="row">
      <div role="columnheader">"Use by"</div>
      <div role="columnheader">"Outcome"</div>
      for day in @days { <DayHeading pace={pace} day={day}/> }
    </div>
    for outlook in outlooks key outlook.lot.id {
      <DeliveryLine pace={pace} outlook={outlook} days={@days} unit={unit} unused={unused}/>
    }
  </div>
  <div class="row">
    <ul class="fate-key">
      <li class="fate-used">"used that day"</li>
      <li class="fate-unknown">"waiting on the shelf"</li>
      if unused is :surplus { <li class="fate-surplus">"its date comes with some left over"</li> }
    </ul>
    if @first_day > 0 or @has_later {
      <button
        class="ghost small end"
        disabled={@first_day == 0}
        on.click={@first_day -= days_shown}
      >
        <Icon name={icons.chevron_left}/>"Earlier"
      </button>
      <button class="ghost small" disabled={not @has_later} on.click={@first_day += days_shown}>
        "Later"<Icon name={icons.chevron_right}/>
      </button>
    }
  </div>
}

view DayHeading(pace: Pace, day: Int) {
  date = date_of(pace, day)

  <div
    role="columnheader"
    class="date"
    class.closed={not pace.cooks_on(day)}
    class.today={day == 0}
  >
    <span>
      if day == 0 { "Today" } else { {locale.weekday_name(date.weekday(), short: true)} }
    </span>
    <b>"{date.day}"</b>
  </div>
}

view DeliveryLine(pace: Pace, outlook: Outlook, days: List<Int>, unit: Unit, unused: Fate) {
  <div class="line delivery" role="row">
    <div role="rowheader">
      <b>{dates.short(outlook.lot.use_by, pace.today)}</b>
      <small class="muted">{unit.amount(outlook.lot.units)}</small>
    </div>
    <div role="cell">
      if outlook.left_over == 0 {
        <span class="badge">"All used"</span>
      } else {
        <span class="badge" class.warning={unused is :surplus}>"{outlook.left_over.with_commas()} {unused.words}"</span>
      }
    </div>
    for day in days {
      <DayCell pace={pace} outlook={outlook} day={day} unit={unit} unused={unused}/>
    }
  </div>
}

view DayCell(pace: Pace, outlook: Outlook, day: Int, unit: Unit, unused: Fate) {
  (used, last_day) = (outlook.used_on(pace, day), forecast.last_day(pace, outlook.lot))
  in_morning = outlook.lot.units - outlook.used_in(pace, day)
  is_on_shelf = day <= last_day and in_morning > 0
  is_too_late = day == last_day and outlook.left_over > 0 and unused is :surplus

  // Each tooltip is a stop for the Tab key, so a day when nothing happens has none.
  has_tip = used > 0 or is_too_late

  <div
    role="cell"
    class="day"
    class.on-shelf={is_on_shelf}
    class.used={used > 0}
    class.too-late={is_too_late}
    tabindex={if has_tip { 0 }}
    data-tip={if has_tip { "{unit.amount(in_morning - used)} left that night" }}
  >
    if used > 0 { {used.with_commas()} }
  </div>
}

fn date_of(pace: Pace, day: Int) -> Date {
  pace.today.plus_days(day) else panic("nobody presses Later until the year 9999")
}
