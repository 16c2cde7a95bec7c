import calls { Edit, Seen }
import test_server { NetworkMode }
import test_tabs { BrowserTab, css }
import server/scenarios { TestClient, wait }
import ../share/units { Quantity }
import ./account { signed_in }
import ./deliveries { Details }
import ./foods
import ./giving
import ./main { play }
import ./meals { MealDetails }
import ./page_steps { table_rows }
import ./people { invited }
import ./rows { Food }
import ./sample_kitchen {
  Larder, Sample, add_food, deliver, march, milk_kitchen, set_time_zone, shelved, taking,
}
import ./shelves { Pick }

with scenarios

test "the log says who did what, newest first, and a mistake can be undone" with test_tabs {
  play(() => {
    Sample { manager, ann, early, late, .. } = milk_kitchen()
    wait(1h)
    manager.send(Server.giving.set_aside(late, 4))
    manager.send(Server.giving.hand_over(late, 3, "The shelter"))
    ann.send(Server.shelves.throw_out(early, 1, "Leaking"))
    expect ann.open_tab("/log").count(css("tbody button")) == 1

    tab = manager.open_tab("/log")
    expect tab.is_visible("The shelter") and tab.count(css("tbody button")) == 2
    tab.click("Undo 3 liters of Milk")
    tab.click("Undo it")
    expect table_rows(tab) == [
      "Milk | Thrown out | 1 liter | ann | Mar 1, 2027, 10:00 AM | Leaking | Undo",
      "Milk | Given away | 3 liters | Manager | Mar 1, 2027, 10:00 AM | Undone by Manager",
      "Milk | Set aside | 4 liters | Manager | Mar 1, 2027, 10:00 AM",
      "Milk | Delivered | 5 liters | ann | Mar 1, 2027, 9:00 AM | Food bank",
      "Milk | Delivered | 9 liters | ann | Mar 1, 2027, 9:00 AM | Hill Dairy",
    ]
    tab.click("Undo 1 liter of Milk")
    tab.click("Undo it")
    expect shelved(ann, late)?.set_aside == 4 and shelved(ann, early)?.free == 5

    tab.click("February")
    expect tab.is_visible("February 2027") and tab.is_visible("Nothing was noted in this month.")
  })
}

fn take_all_milk(cook: TestClient) -> BrowserTab {
  tab = cook.open_tab("/")
  tab.click("Take Milk")
  tab.type("Delivery 1, use by Wed, Mar 3", "5")
  tab.type("Delivery 2, use by Fri, Mar 5", "9")
  tab.click("Take it")
  tab
}

test "a take can be undone from its toast" with test_tabs {
  play(() => {
    tab = take_all_milk(milk_kitchen().ann)
    expect tab.is_visible("None on the shelves")
    tab.click("Undo")
    expect tab.is_visible("14 liters") and tab.is_visible("4 left over")
  })
}

test "each of two toasts undoes its own take" with test_tabs {
  play(() => {
    Sample { ann, early, late, .. } = milk_kitchen()
    tab = ann.open_tab("/")
    for (line, quantity) in [("1, use by Wed, Mar 3", 1), ("2, use by Fri, Mar 5", 3)] {
      tab.click("Take Milk")
      tab.type("Delivery {line}", "{quantity}")
      tab.click("Take it")
    }

    expect tab.count(css(".toast button", text: "Undo")) == 2
    expect tab.has_text(css(".toast:last-child"), "You took 1 liter of Milk.")
    tab.click(css(".toast:last-child button", text: "Undo"))
    expect shelved(ann, early)?.free == 5 and shelved(ann, late)?.free == 6
    expect tab.texts(css(".toast")).map(it => it.starts_with("You took 3 liters of Milk. Undo"))
      == [true]
  })
}

test "a take isn't left half undone if the signal drops just after Undo" with test_tabs {
  play(() => {
    Sample { manager, ann, early, late, .. } = milk_kitchen()
    tab = take_all_milk(ann)
    tab.set_network(:late_reply(1s))
    tab.click("Undo")
    tab.set_network(:offline)
    wait(2m)
    expect shelved(manager, early)?.free == 5 and shelved(manager, late)?.free == 9
  })
}

test "Undo returns all that's left of a take, or none if it never arrives" with test_tabs {
  set_time_limit(2m)
  fault: NetworkMode = each(:lost_request(1), :lost_reply(1), :late_reply(1s), :repeat(1s))
  (goes_offline, undone_first) = (each(false, true), each(none, some(0), some(1)))
  play(() => {
    Sample { manager, ann, .. } = milk_kitchen()
    tab = take_all_milk(ann)
    if undone_first is some(i) { manager.send(Server.log.undo(standing_takes(manager)[i])) }
    standing = standing_takes(manager)

    tab.set_network(fault)
    tab.click("Undo")
    if goes_offline { tab.set_network(:offline) }
    wait(45s)
    never_arrived = goes_offline and fault is :lost_request(_)
    expect standing_takes(manager) == if never_arrived { standing } else { [] }
  })
}

fn standing_takes(client: TestClient) -> List<Text> {
  entries = client.send(Server.log.for_month(none)).entries
  entries.filter(it => it.kind is :taken and it.undone_by is none).map(it => it.id)
}

test "an entry is undone just once, and not by another cook" {
  is_from_toast = each(false, true)
  play(() => {
    Sample { manager, ann, early, .. } = milk_kitchen()
    _ = ann.send(taking(early, 2))
    entry_ids = ann.send(taking(early, 2))
    undoing = if is_from_toast {
      Server.log.undo_take(entry_ids)
    } else {
      Server.log.undo(entry_ids[0])
    }

    expect invited("bo").0.send(undoing) fails e
      and e.message == "Only a manager can undo someone else's entry."
    ann.send(undoing)
    expect manager.send(undoing) fails e and e.message == "That has already been undone."
    expect shelved(ann, early)?.free == 3
  })
}

test "the log doesn't offer to undo a take of a food that has been removed" with test_tabs {
  play(() => {
    Sample { manager, ann, milk, .. } = milk_kitchen()
    _ = take_all_milk(ann)
    manager.send(Server.foods.remove(milk))
    tab = ann.open_tab("/log")
    expect table_rows(tab).size == 4 and tab.count(css("tbody button")) == 0
  })
}

test "a manager who's made a cook can't undo what they set aside or gave away" {
  play(() => {
    Sample { manager, late, .. } = milk_kitchen()
    (bo, bo_id) = invited("bo", :manager)
    bo.send(Server.giving.set_aside(late, 4))
    bo.send(Server.giving.hand_over(late, 1, ""))
    manager.send(Server.people.set_role(bo_id, :cook))
    entries = bo.send(Server.log.for_month(none)).entries
    expect entries.size == 4
    for entry in entries {
      expect not entry.may_undo
      expect bo.send(Server.log.undo(entry.id)) fails e and e.kind is :forbidden
    }
  })
}

test "a month's totals count corrections, but not what was undone or other months" with test_tabs {
  play(() => {
    Sample { manager, ann, late, .. } = milk_kitchen()
    manager.send(Server.giving.set_aside(late, 4))
    manager.send(Server.giving.hand_over(late, 3, ""))
    ann.send(Server.log.undo(ann.send(taking(late, 4))[0]))
    _ = ann.send(taking(late, 2))
    sack = Details { quantity: 50, use_by: time.Date { year: 2028, month: 1, day: 1 } }
    rice = deliver(ann, add_food(manager, "Rice", :kg, 7), sack.quantity, sack.use_by)
    _ = ann.send(Server.deliveries.correct(rice, Edit.of(sack, Details { ..sack, quantity: 25 })))

    wait(24h * 30)  // It's March 31, and Ann's session has ended.
    ann_again = signed_in("ann")
    ann_again.send(Server.shelves.throw_out(late, 1, ""))
    wait(24h)
    _ = ann_again.send(taking(rice, 6))

    tab = ann_again.open_tab("/log")
    tab.click("Totals by food")
    expect table_rows(tab) == ["Rice | 0 kg | 6 kg | 0 kg | 0 kg"]
    tab.click("March")
    expect table_rows(tab)
      == ["Milk | 14 liters | 2 liters | 3 liters | 1 liter", "Rice | 25 kg | 0 kg | 0 kg | 0 kg"]
  })
}

test "a correction shows what changed, at the kitchen's time of day" with test_tabs {
  play(() => {
    Sample { manager, ann, early, .. } = milk_kitchen()
    set_time_zone(manager, "America/Chicago")
    was = Details { quantity: 5, use_by: march(3), source: "Food bank" }
    _ = ann.send(Server.deliveries.correct(early, Edit.of(was, Details { ..was, quantity: 7 })))
    expect table_rows(ann.open_tab("/log"))[0]
      == "Milk | Corrected | +2 liters | ann | Mar 1, 2027, 3:00 AM | Was 5 liters, use by 2027-03-03"
  })
}

// ## Months that come in parts

test "a month that outgrows one part says so, and each entry is within reach" with test_tabs {
  play(() => {
    manager = signed_in("admin")
    sack = deliver(manager, add_food(manager, "Rice", :kg, none), 100, march(9), "The mill")
    _ = manager.send(Server.shelves.take_food(List.filled(29, Pick {
      delivery_id: sack,
      quantity: 1,
    })))

    tab = manager.open_tab("/log?part_size=30")
    tab.type(css("[type=search]"), "mill")
    wait(1s)
    expect tab.count(css(".parts")) == 0 and tab.is_visible("The mill")

    _ = manager.send(taking(sack, 7))
    wait(5s)
    expect tab.has_text(
      css(".parts p"),
      "in 2 parts, newest first. This one has entries 1 to 30 of 31.",
    )
    expect tab.has_text(css(".parts p"), "Search, filters and sorting cover only this part.")
    expect not tab.is_visible("The mill")
    tab.click(css(".parts button", text: "2"))
    expect tab.has_text(css(".parts p"), "This one has entries 31 to 31 of 31.")
    expect tab.is_visible("The mill") and tab.value(css("[type=search]")) == "mill"
    tab.click("Totals by food")
    expect table_rows(tab) == ["Rice | 100 kg | 36 kg | 0 kg | 0 kg"]
    tab.click("February")
    expect tab.is_visible("Nothing was noted in this month.")

    newest = manager.open_tab("/log?part_size=30")
    newest.click("Undo 7 kg of Rice")
    newest.click("Undo it")
    expect shelved(manager, sack)?.free == 100 - 29
  })
}

type DayOffset = Int where -3 <= it <= 33

// Its day counts from March 1. A change of time zone can give a later entry an earlier day.
data Noted { day: DayOffset, is_rice: Bool, quantity: Quantity }
type Notebook = List<Noted> where it.size <= 60

test "the parts have each of a month's entries once, and all of its totals" (
  noted: Notebook,
  part_size: PartSize,
) {
  var db = State {}, in_march = List<(Int, Text)>(), taken = Map<Text, Int>()
  for name in ["Milk", "Rice"] { db.foods.put(name, Food { name, unit: :kg }) }
  for i, it in noted {
    (id, food_id) = (i.zero_pad(2), if it.is_rice { "Rice" } else { "Milk" })
    day = march(1).plus_days(it.day) else panic("that's a real date")
    db.entries.put(id, Entry {
      kind: :taken,
      delivery_id: "",
      food_id,
      quantity: it.quantity,
      note: "",
      author_id: "",
      at: day.start_of_day(),
      day,
    })

    if 0 <= it.day <= 30 {
      in_march.push((it.day, id))
      taken.get_or_insert(food_id, 0) += it.quantity
    }
  }

  (user, now) = (backend.fake_user("ann"), march(1).start_of_day())
  part_count = for_month(user, db, now, none, 1, part_size).part_count
  var ids = List<Text>()
  for part in 1..=part_count {
    shown = for_month(user, db, now, none, part, part_size)
    expect shown.newer_count == ids.size and shown.entry_count == in_march.size
    expect shown.entries.is_empty() == in_march.is_empty()
    expect Map.of(shown.totals, it => (it.food, it.taken)) == taken
    ids += shown.entries.map(it => it.id)
  }

  expect ids == in_march.sorted().reversed().map(it => it.1)
  for part in [0, part_count + 1, 1 << 56] {
    expect for_month(user, db, now, none, part, part_size) fails calls.CallError(e)
      and e.kind is :not_found
  }
}

test "a take keeps the name and date that its meal had, and is found by that name" with test_tabs {
  play(() => {
    chicken = Larder("Chicken", :kg, 0, 21, use_by: 5)
    meal = chicken.plan("Stew", 21, 4)
    _ = chicken.ann.send(chicken.taking_for(meal, 4, 5))
    curry = chicken.change(meal, MealDetails { ..meal.details, name: "Curry", date: march(5) })
    _ = chicken.ann.send(chicken.taking_for(curry, 5, 2))
    chicken.manager.send(Server.meals.remove(Seen.of(curry)))
    tab = chicken.ann.open_tab("/log")
    expect tab.is_visible("For Curry on Mar 5, 2027")
    tab.type(css("[type=search]"), "stew")
    wait(1s)
    expect table_rows(tab)
      == ["Chicken | Taken | 5 kg | ann | Mar 1, 2027, 9:00 AM | For Stew on Mar 4, 2027 | Undo"]
    tab.click("Undo 5 kg of Chicken")
    tab.click("Undo it")
    expect chicken.free() == 19
  })
}
