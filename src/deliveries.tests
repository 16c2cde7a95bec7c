import test_tabs { BrowserTab, css, role }
import server/scenarios { wait }
import ./account { signed_in }
import ./giving
import ./main { play }
import ./page_steps { choose, fill_in_delivery, open_record, table_rows }
import ./people { invited }
import ./sample_kitchen {
  Sample, add_food, change_unit, deliver, march, milk_kitchen, shelved, taking,
}
import ./shelves { Pick }
import ./log

with scenarios

test "a cook records more of a food, and is told of a date that has passed" with test_tabs {
  play(() => {
    tab = milk_kitchen().ann.open_tab("/")
    open_record(tab, "mil")
    tab.click(role(:option, "Milk"))
    tab.type("How much", "3")
    tab.type("Use by", "2027-02-28")
    tab.click("Record")
    expect tab.is_visible("That date has already passed.")

    // Today's 2 liters now come from this delivery, so 1 of it and 2 more of Friday's are spare.
    tab.type("Use by", "2027-03-01")
    tab.click("Record")
    expect tab.is_visible("Recorded 3 liters of Milk.")
    expect tab.is_visible("17 liters") and tab.is_visible("7 left over")
  })
}

test "a new food is added with its delivery, just once, though the reply is lost" with test_tabs {
  play(() => {
    tab = milk_kitchen().ann.open_tab("/")
    fill_in_delivery(tab, "Kale", 12, march(2), counted_in: "bunches")
    tab.set_network(:lost_reply(1), only: "/_calls/deliveries/record")
    tab.click("Record")
    wait(45s)
    expect table_rows(tab).size == 2 and table_rows(tab)[0].starts_with("Kale | 12 bunches")
  })
}

test "a food is found by its name, whatever its capitals, in any alphabet" with test_tabs {
  (name, typed) = each(("Éclairs", "éclairs"), ("Борщ", "борщ\u{a0}"), ("Café", "Cafe\u{301}"))
  play(() => {
    Sample { manager, ann, .. } = milk_kitchen()
    _ = add_food(manager, name, :tray, 3)
    tab = ann.open_tab("/")
    fill_in_delivery(tab, typed, 3, march(2))
    tab.click("Record")
    expect tab.is_visible("Recorded 3 trays of {name}.")
  })
}

test "12 bunches aren't saved as 12 crates if someone else adds that food first" with test_tabs {
  play(() => {
    Sample { manager, ann, .. } = milk_kitchen()
    tab = ann.open_tab("/")
    fill_in_delivery(tab, "Kale", 12, march(2), counted_in: "bunches")
    _ = add_food(manager, "Kale", :crate, 3)
    wait(5s)
    tab.click("Record")
    expect tab.is_visible("The pantry already has Kale.")

    tab.type("Which food", "Kal")
    tab.click(role(:option, "Kale"))
    tab.type("How much", "1")
    tab.click("Record")
    expect tab.is_visible("Recorded 1 crate of Kale.")
  })
}

test "a new food's unit is kept as its name is retyped, even through a listed food's"
    with test_tabs {
  play(() => {
    tab = milk_kitchen().ann.open_tab("/")
    fill_in_delivery(tab, "Powder", 2, march(9), counted_in: "tubs")
    tab.type("Which food", "Milk")
    expect tab.texts(css("dialog .input")) == ["liters"]
    tab.type("Which food", "Milk  powder")
    tab.click("Record")
    expect tab.is_visible("Recorded 2 tubs of Milk powder.")
  })
}

test "a delivery is refused if its food's unit has changed, and is then saved in the new one"
    with test_tabs {
  has_heard = each(true, false)
  play(() => {
    (manager, ann) = (signed_in("admin"), invited("ann").0)
    rice = add_food(manager, "Rice", :bag, 3)
    tab = ann.open_tab("/")
    fill_in_delivery(tab, "Rice", 12, march(9))
    change_unit(manager, rice, :kg)
    if has_heard { wait(5s) }
    tab.click("Record")
    expect manager.send(Server.log.for_month(none)).entries.is_empty()
    expect tab.is_visible("Rice is counted in kg now. Check the amount, and save again.")
    expect tab.value("How much") == "12" and tab.texts(css("dialog .input")) == ["kg"]

    tab.click("Record")
    expect tab.is_visible("Recorded 12 kg of Rice.")
    tab.visit("/log")
    expect table_rows(tab) == ["Rice | Delivered | 12 kg | ann | Mar 1, 2027, 9:00 AM"]
  })
}

test "a take or a correction in the wrong unit is told first what else is wrong with it" {
  play(() => {
    Sample { ann, late, .. } = milk_kitchen()
    too_much = [Pick { delivery_id: late, quantity: 10 }]
    expect ann.send(Server.shelves.take_food(too_much, none, :kg)) fails e
      and e.message == "That delivery has only 9 liters left."
    unchanged = Edit.of(late_details(), late_details())
    expect invited("bo").0.send(Server.deliveries.correct(late, unchanged, :kg)) fails e
      and e.message == "Only a manager can correct someone else's delivery."
    expect ann.send(Server.shelves.throw_out(late, 10, "", :kg)) fails e
      and e.message.starts_with("Milk is counted in liters now.")
  })
}

test "a food can't be removed while it's in stock, or be delivered once it's removed" {
  play(() => {
    Sample { manager, ann, milk, .. } = milk_kitchen()
    expect manager.send(Server.foods.remove(milk)) fails e
      and e.message == "Milk can't be removed while some is on the shelves."
    rice = add_food(manager, "Rice", :kg, 1)
    manager.send(Server.foods.remove(rice))
    expect deliver(ann, rice, 1, march(9)) fails e
      and e.message == "That food isn't in the pantry any more."
  })
}

// ## Corrections

fn late_details() -> Details {
  Details { quantity: 9, use_by: march(5), source: "Hill Dairy" }
}

test "a cook corrects one of their deliveries, and removes another" with test_tabs {
  play(() => {
    Sample { ann, milk, early, late, .. } = milk_kitchen()
    _ = ann.send(taking(late, 3))
    tab = ann.open_tab("/foods/{milk}")
    choose(tab, "Fix the delivery for Fri, Mar 5", "Correct the details")
    tab.type("How much came", "2")
    tab.click("Save the correction")
    expect tab.is_visible("The log already accounts for 3 liters.")
    tab.type("How much came", "19")
    tab.type(css("[type=date]"), "2027-03-06")
    tab.click("Save the correction")
    expect tab.is_visible("11 of 21 liters will be left over.")

    choose(tab, "Fix the delivery for Wed, Mar 3", "Recorded by mistake")
    tab.click("Remove it")
    expect tab.is_visible("6 of 16 liters will be left over.")
    expect ann.send(taking(early, 1)) fails e and e.message == "That delivery has been removed."
  })
}

test "a correction is only logged if it changes something, even just the source" with test_tabs {
  play(() => {
    Sample { ann, milk, .. } = milk_kitchen()
    (tab, log_tab) = (ann.open_tab("/foods/{milk}"), ann.open_tab("/log"))
    earlier = table_rows(log_tab)
    choose(tab, "Fix the delivery for Fri, Mar 5", "Correct the details")
    tab.click("Save the correction")
    wait(5s)
    expect tab.count(css("dialog[open]")) == 0 and table_rows(log_tab) == earlier

    choose(tab, "Fix the delivery for Fri, Mar 5", "Correct the details")
    tab.type("From (optional)", "a".repeat(121))
    tab.click("Save the correction")
    expect tab.is_visible("Keep this to 120 characters.")
    tab.type("From (optional)", "Valley Dairy")
    tab.click("Save the correction")
    wait(5s)
    expect table_rows(log_tab)
      == [
        "Milk | Corrected | 0 liters | ann | Mar 1, 2027, 9:00 AM | Was 9 liters, use by 2027-03-05",
      ] + earlier
    expect tab.is_visible("9 liters came from Valley Dairy")
  })
}

test "a cook can't correct another's delivery, or one that has some set aside" with test_tabs {
  play(() => {
    Sample { manager, ann, milk, late, .. } = milk_kitchen()
    manager.send(Server.giving.set_aside(late, 4))
    inflating = Server.deliveries.correct(late, Edit.of(late_details(), Details {
      ..late_details(),
      quantity: 13,
    }))

    removing = Server.deliveries.remove(Seen.of(Recorded { id: late, details: late_details() }))
    for (cook, reason) in [(ann, "was set aside"), (invited("bo").0, "someone else's")] {
      expect not cook.open_tab("/foods/{milk}").is_visible("Fix the delivery for Fri, Mar 5")
      expect cook.send(inflating) fails e and e.message.contains(reason)
      expect cook.send(removing) fails e and e.message.contains(reason)
    }

    expect manager.send(removing) fails e and e.message.starts_with("That can't be removed")
    _ = manager.send(inflating)
    expect shelved(manager, late)?.free == 9 and shelved(manager, late)?.set_aside == 4
  })
}

test "a delivery that has been corrected can't be changed from an old screen" {
  play(() => {
    Sample { manager, ann, late, .. } = milk_kitchen()
    seen = late_details()
    _ = manager.send(Server.deliveries.correct(late, Edit.of(seen, Details {
      ..seen,
      quantity: 90,
    })))

    expect ann.send(Server.deliveries.correct(late, Edit.of(seen, Details {
      ..seen,
      quantity: 8,
    }))) fails e and e.code == "changed_elsewhere"

    expect ann.send(Server.deliveries.remove(Seen.of(Recorded { id: late, details: seen }))) fails e
      and e.code == "changed_elsewhere"
  })
}

fn save_date(tab: BrowserTab, day: Int) {
  tab.type(css("[type=date]"), "{march(day)}")
  tab.click("Save the correction")
}

test "once a date has passed, only a manager can change it" with test_tabs {
  set_time_limit(120s)
  play(() => {
    (manager, ann) = (signed_in("admin"), invited("ann").0)
    milk = add_food(manager, "Milk", :liter, 14)
    crate = deliver(ann, milk, 5, march(2))
    wait(24h)
    tab = ann.open_tab("/foods/{milk}")
    choose(tab, "Fix the delivery for Tue, Mar 2", "Correct the details")
    save_date(tab, 3)
    wait(24h)
    choose(tab, "Fix the delivery for Wed, Mar 3", "Correct the details")
    wait(24h)
    fresh_tab = ann.open_tab("/foods/{milk}")
    choose(fresh_tab, "Fix the delivery for Wed, Mar 3", "Correct the details")
    for either in [fresh_tab, copy tab] {
      save_date(either, 5)
      expect either.is_visible("The date on record has passed, so ask a manager to change it.")
    }

    tab.type("How much came", "4")
    tab.type("From (optional)", "Hill Dairy")
    save_date(tab, 3)
    saved = shelved(ann, crate) else panic("it's on the shelf")
    expect saved.received == 4 and saved.source == "Hill Dairy" and saved.is_expired

    office = manager.open_tab("/foods/{milk}")
    choose(office, "Fix the delivery for Wed, Mar 3", "Correct the details")
    save_date(office, 5)
    _ = ann.send(taking(crate, 4))
  })
}
