import calls { Edit }
import test_tabs { css }
import server/scenarios { wait }
import ./account { signed_in }
import ./main { play }
import ./page_steps { table_rows }
import ./people { invited }
import ./sample_kitchen {
  Sample, add_food, deliver, march, milk_kitchen, set_cooking_days, shelved, taking,
}

with scenarios

test "the pantry shows each food's own forecast, with the earliest date on top" with test_tabs {
  play(() => {
    Sample { manager, ann, .. } = milk_kitchen()
    _ = deliver(ann, add_food(manager, "Bread", :loaf, 7), 1, march(9))
    _ = deliver(ann, add_food(manager, "Tofu", :pack, none), 6, march(2))
    _ = add_food(manager, "Apples", :kg, 3)
    tab = ann.open_tab("/")
    expect table_rows(tab) == [
      "Tofu | 6 packs | Tue, Mar 2 tomorrow | 6 with no forecast | Take",
      "Milk | 14 liters | Wed, Mar 3 in 2 days | 10 will be used 4 left over First short on Sat, Mar 6 | Take",
      "Bread | 1 loaf | Tue, Mar 9 in 1 week | 1 will be used First short on Tue, Mar 2 | Take",
      "Apples | 0 kg | None on the shelves First short on Tue, Mar 2 | Take",
    ]
    expect (tab.attribute(css(".fate-bar .fate-surplus"), "style") else "").contains("flex-grow: 4")
    expect manager.open_tab("/").has_text(css(".alert"), "There's no forecast for Tofu until")
  })
}

test "a first short day is only given if it's within the seven from today" {
  (kilos, first_short_day): (Int, Date?) = each((6, some(march(7))), (7, none))
  play(() => {
    manager = signed_in("admin")
    _ = deliver(manager, add_food(manager, "Rice", :kg, 7), kilos, march(30))
    expect manager.send(Server.pantry.all())[0].first_short_day == first_short_day
  })
}

test "an empty pantry says how to begin" with test_tabs {
  play(() => {
    expect signed_in("admin").open_tab("/").is_visible("The shelves are empty")
  })
}

test "of two deliveries with one date, the first that was recorded is used first" {
  play(() => {
    Sample { ann, milk, late, .. } = milk_kitchen()
    newer = deliver(ann, milk, 3, march(5))
    expect shelved(ann, late)?.surplus == 4 and shelved(ann, newer)?.surplus == 3
  })
}

test "a slow food's only unit will be used once over half of one is needed by its date" {
  (day, surplus) = each((3, 1), (4, 0), (6, 0))
  play(() => {
    manager = signed_in("admin")
    tub = deliver(manager, add_food(manager, "Yogurt", :tub, 1), 1, march(day))
    expect shelved(manager, tub)?.surplus == surplus
  })
}

test "half a unit is rounded up, after today's takes have come off today's share" {
  play(() => {
    manager = signed_in("admin")
    set_cooking_days(manager, [:monday, :thursday])
    tubs = deliver(manager, add_food(manager, "Yogurt", :tub, 3), 5, march(1))
    expect shelved(manager, tubs)?.surplus == 3
    _ = invited("ann").0.send(taking(tubs, 1))
    expect shelved(manager, tubs)?.surplus == 3
  })
}

test "a screen that's left open overnight moves on to the new day" with test_tabs {
  play(() => {
    ann = milk_kitchen().ann
    wait(62h + 50m)  // It's ten to midnight on Wednesday.
    tab = ann.open_tab("/")
    expect tab.texts(css(".tally strong")) == ["2 deliveries", "0 deliveries", "0 deliveries"]
    wait(16m)
    expect tab.is_visible("Thursday, March 4, 2027")
    expect tab.texts(css(".tally strong")) == ["1 delivery", "0 deliveries", "1 delivery"]
    expect tab.texts(css(".tally small")) == ["First: 5 liters of Milk", "First: 5 liters of Milk"]
    expect table_rows(tab) == [
      "Milk | 9 liters | Fri, Mar 5 tomorrow | 4 will be used 5 left over 5 past its date First short on Sat, Mar 6 | Take",
    ]
  })
}

test "every tooltip on every screen can be reached by the keyboard" with test_tabs {
  play(() => {
    Sample { manager, milk, .. } = milk_kitchen()
    out_of_reach = css(`[data-tip]:not(a[href], button, input, select, [tabindex="0"])`)
    addresses: List<Text> = [
      "/",
      "/foods/{milk}",
      "/plan",
      "/surplus",
      "/week",
      "/log",
      "/people",
      "/account",
    ]
    for address in addresses { expect manager.open_tab(address).count(out_of_reach) == 0 }
  })
}
