// How dates are worded.
import locale
import time { Date }

// As in "Wed, Mar 3". The year is only given if it isn't this one.
pub fn short(day: Date, today: Date) -> Text {
  if day.year != today.year { return locale.date(day) }
  "{locale.weekday_name(day.weekday(), short: true)}, {locale.date(day, :month_and_day)}"
}

pub fn first_short(day: Date, today: Date) -> Text {
  if day == today { "First short today" } else { "First short on {short(day, today)}" }
}

pub view UseBy(day: Date, today: Date) {
  days_left = time.days_between(today, day)

  <span class="use-by">
    <span>"{short(day, today)} "</span>
    <small
      class.danger={days_left < 0}
      class.warning={0 <= days_left <= 2}
      class.muted={days_left > 2}
    >
      {locale.relative_date(day, today)}
    </small>
  </span>
}
