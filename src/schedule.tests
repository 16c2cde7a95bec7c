import test_tabs { open_blank_tab }
import server/scenarios { wait }
import ./account { sign_in_by_form, signed_in }
import ./main { play }
import ./pantry
import ./people { invited }
import ./sample_kitchen { Sample, deliver, march, milk_kitchen, set_time_zone, shelved, taking }

with scenarios

test "the manager chooses the days and the zone, and a cook reads them" with test_tabs {
  play(() => {
    tab = signed_in("admin").open_tab("/week")
    for day in ["Tue", "Thu", "Sat", "Sun"] { tab.click(day) }
    tab.type("Time zone", "new york")
    tab.click("America/New_York")
    tab.click("Save days")

    cooks_tab = invited("ann").0.open_tab("/week")
    expect cooks_tab.is_visible("Monday, Wednesday, and Friday")
    expect cooks_tab.is_visible(
      "Food is good until midnight on its use-by date, America/New_York time."
    )
    expect not cooks_tab.is_visible("Save days")
  })
}

test "a zone that doesn't exist, or a week with no days, is explained" with test_tabs {
  play(() => {
    tab = signed_in("admin").open_tab("/week")
    tab.type("Time zone", "Atlantis")
    tab.click("Save days")
    expect tab.is_visible("Choose a time zone from the list.")
    for day in ["Mon", "Tue", "Wed", "Thu", "Fri", "Sat", "Sun"] { tab.click(day) }
    tab.click("Save days")
    expect tab.is_visible("Choose at least one day.")
  })
}

test "a cook who calls the server can't change the schedule" {
  play(() => {
    usual = shown(rows.Schedule {})
    change = Edit.of(usual, Schedule { ..usual, cooking_days: [:friday] })
    expect invited("ann").0.send(Server.schedule.update(change)) fails e
      and e.message == "Only a manager can change the kitchen's days or time zone."
  })
}

test "a manager who isn't on UTC is reminded until they choose a zone" with test_tabs {
  play(() => {
    (_, tab) = (milk_kitchen(), open_blank_tab())
    tab.set_time_zone("America/Chicago")
    tab.visit("/")
    sign_in_by_form(tab, "admin", "a-password")
    tab.click("choose the kitchen's time zone")
    tab.click("Use America/Chicago, as this device does")
    tab.click("Save days")
    tab.click("Pantry")
    expect tab.is_visible("Milk") and not tab.is_visible("choose the kitchen's time zone")
  })
}

test "choosing the zone after dinner doesn't make tomorrow's milk into surplus" {
  play(() => {
    Sample { manager, ann, early, late, .. } = milk_kitchen()
    wait(16h)  // It's 19:00 on Monday in Chicago, and Tuesday in UTC.
    _ = ann.send(taking(early, 2))
    set_time_zone(manager, "America/Chicago")
    wait(12h)
    expect shelved(ann, early)?.surplus == 0 and shelved(ann, late)?.surplus == 4
  })
}

// None of these zones moves its clocks.
table Place  | zone: Str            | minutes_ahead: Int {
  pago_pago  | "Pacific/Pago_Pago"  | -660
  phoenix    | "America/Phoenix"    | -420
  greenwich  | "UTC"                | 0
  kathmandu  | "Asia/Kathmandu"     | 345
  kiritimati | "Pacific/Kiritimati" | 840
}

// `hours` counts from the start of a scene, which is at 09:00 UTC on March 1.
fn Place.day_of_march(self, hours: Int) -> Int {
  1 + ((9 + hours) * 60 + @minutes_ahead).floor_div(24 * 60)
}

type Pause = Int where 0 <= it <= 50
type Journey = List<(Pause, Place)> where 8 <= it.size <= 12

test "takes count by the kitchen's clock, whichever zone they were noted in" (journey: Journey) {
  set_time_limit(5m)
  play(() => {
    Sample { manager, ann, milk, .. } = milk_kitchen()
    crate = deliver(ann, milk, 12, march(31))
    var hours = 0, taken_at = List<Int>()
    for (pause, place) in journey {
      wait(1h * pause)
      hours += pause
      _ = ann.send(taking(crate, 1))
      taken_at.push(hours)
      set_time_zone(manager, place.zone)

      (today, days) = (place.day_of_march(hours), taken_at.map(it => place.day_of_march(it)))
      stock = ann.send(Server.pantry.all())[0]
      expect ann.send(Server.pantry.kitchen()).today == march(1).plus_days(today - 1)
      expect stock.taken_for_no_meal == days.count(day => day == today)
      expect ann.send(Server.pantry.one(milk)).taken_today == stock.taken_for_no_meal
      expect stock.food.taken_this_week == days.count(day => day > today - 7)
    }
  })
}
