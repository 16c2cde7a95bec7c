import test_tabs { css }
import server/scenarios { TestClient, kill, start }
import ./account { signed_in }
import ./giving
import ./main { play }
import ./meals
import ./page_steps { choose, meals_shown, shopping_list }
import ./pantry
import ./people { invited }
import ./sample_kitchen { Sample, add_food, deliver, march, milk_kitchen, shelved, stew, taking }

with scenarios

test "a run of dates is closed in one step, lasts through a restart, and reopens one at a time" {
  play(() => {
    Sample { manager, early, late, .. } = milk_kitchen()
    manager.send(Server.closed_dates.close(march(3)))
    manager.send(Server.closed_dates.close(march(2), march(4)))
    kill()
    start([])
    expect shelved(manager, early)?.surplus == 3 and shelved(manager, late)?.surplus == 7
    manager.send(Server.closed_dates.reopen(march(3)))
    expect shelved(manager, early)?.surplus == 1 and shelved(manager, late)?.surplus == 7
  })
}

test "a cook can't close or reopen a date" {
  play(() => {
    ann = milk_kitchen().ann
    for call in [Server.closed_dates.close(march(2)), Server.closed_dates.reopen(march(2))] {
      expect ann.send(call) fails e and e.kind is :forbidden
    }
  })
}

test "a run is refused whole unless it goes forward, within today and 365 days ahead" {
  play(() => {
    Sample { manager, milk, .. } = milk_kitchen()
    for (first, last) in [
      (Date { year: 2027, month: 2, day: 28 }, march(2)),
      (march(2), Date { year: 2028, month: 3, day: 1 }),
      (march(3), march(2)),
    ] {
      expect manager.send(Server.closed_dates.close(first, last)) fails e and e.kind is :invalid
    }

    expect manager.send(Server.pantry.one(milk)).plan.closed.is_empty()
    manager.send(Server.closed_dates.close(march(1), Date { year: 2028, month: 2, day: 29 }))
    expect manager.send(Server.pantry.one(milk)).plan.closed.size == 366
  })
}

test "the dialog says that a run goes backward, and closes it once that's mended" with test_tabs {
  play(() => {
    Sample { manager, milk, late, .. } = milk_kitchen()
    tab = manager.open_tab("/plan")
    tab.click("Close dates")
    tab.type("First date", "2027-03-04")
    tab.type("Last date (optional)", "2027-03-03")
    tab.click("Close them")
    expect tab.has_text(css("dialog[open]"), "That's before the first date.")

    tab.type("Last date (optional)", "2027-03-05")
    tab.click("Close them")
    expect tab.is_visible("The closed dates are saved.")
    expect manager.send(Server.pantry.one(milk)).plan.closed == [march(4), march(5)]
    expect shelved(manager, late)?.surplus == 8
  })
}

test "food can be taken and handed over on a closed date, and no other day needs less for it" {
  play(() => {
    Sample { manager, ann, early, late, .. } = milk_kitchen()
    manager.send(Server.closed_dates.close(march(1)))
    manager.send(Server.giving.set_aside(late, 1))
    manager.send(Server.giving.hand_over(late, 1, ""))
    _ = ann.send(taking(early, 3))
    expect shelved(ann, late)?.surplus == 2
  })
}

test "a weekly meal is skipped and closed over, and then brought back" with test_tabs {
  play(() => {
    manager = signed_in("admin")
    chicken = add_food(manager, "Chicken", :kg, 0)
    crates = [deliver(manager, chicken, 30, march(10)), deliver(manager, chicken, 50, march(18))]
    _ = manager.send(Server.meals.add(stew(chicken, 20, march(4), is_weekly: true)))
    tab = manager.open_tab("/plan")
    for _ in 0..3 {
      expect shopping_list(tab).is_empty()
      tab.click("Later")
    }

    expect shopping_list(tab) == ["Chicken | First short on Thu, Mar 25 | 20 kg"]
    expect surpluses(manager, crates) == [10, 10]
    tab.visit("/plan?from=2027-03-08")
    choose(tab, "More for Stew on Thu, Mar 11", "Skip this date")
    expect surpluses(manager, crates) == [10, 30]
    expect meals_shown(tab, "Thu, Mar 11") == ["Stew", "Weekly", "Skipped", "20 kg of Chicken"]

    tab.click("Earlier")
    tab.click("Close dates")
    tab.type("First date", "2027-03-04")
    tab.click("Close them")
    expect surpluses(manager, crates) == [30, 30]
    kitchen = invited("ann").0.open_tab("/plan")
    expect meals_shown(kitchen, "Thu, Mar 4") == ["Stew", "Weekly", "Off", "20 kg of Chicken"]
    expect kitchen.is_visible("Closed") and not kitchen.is_visible("Reopen Thu, Mar 4")

    tab.click("Reopen Thu, Mar 4")
    tab.click("Later")
    choose(tab, "More for Stew on Thu, Mar 11", "Restore this date")
    expect surpluses(manager, crates) == [10, 10]
  })
}

fn surpluses(client: TestClient, ids: [Text]) -> List<Int> {
  ids.filter_map(id => shelved(client, id).map(it => Int(it.surplus)))
}
