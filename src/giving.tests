import calls { ExportCall }
import tasks
import test_tabs { BrowserTab, css }
import server/scenarios { kill, start, wait }
import ./log
import ./main { play }
import ./meals
import ./page_steps { table_rows }
import ./people { invited }
import ./sample_kitchen { Sample, add_food, deliver, march, milk_kitchen, shelved, stew, taking }
import ./shelves

with scenarios

fn amounts(tab: BrowserTab, section: Str) -> List<Text> { tab.texts(css("#{section} strong")) }

test "the manager sets surplus aside, puts some back and hands over the rest" with test_tabs {
  play(() => {
    tab = milk_kitchen().manager.open_tab("/surplus")
    expect tab.texts(css("#surplus li p"))
      == ["4 liters of 9 on the shelf", "Use by Fri, Mar 5 in 4 days", "From Hill Dairy"]
    tab.click("Set aside Milk, use by Fri, Mar 5")
    tab.click("Set it aside")
    expect tab.is_visible("Set aside 4 liters of Milk.")
    expect amounts(tab, "surplus").is_empty() and amounts(tab, "aside") == ["4 liters"]

    tab.click("Put back Milk, use by Fri, Mar 5")
    tab.type("How much", "5")
    tab.click("Put it back")
    expect tab.is_visible("That delivery has only 4 liters set aside.")
    tab.type("How much", "1")
    tab.click("Put it back")
    expect amounts(tab, "surplus") == ["1 liter"] and amounts(tab, "aside") == ["3 liters"]
    tab.click("Pantry")
    expect table_rows(tab) == [
      "Milk | 11 liters | Wed, Mar 3 in 2 days | 10 will be used 1 left over 3 set aside First short on Sat, Mar 6 | Take",
    ]

    tab.click("Surplus")
    tab.click("Hand over Milk, use by Fri, Mar 5")
    tab.click("Hand it over")
    expect amounts(tab, "aside").is_empty() and tab.is_visible("1 liter of 6 on the shelf")
  })
}

test "a cook can't take what was set aside after their screen was opened" with test_tabs {
  play(() => {
    Sample { manager, ann, late, .. } = milk_kitchen()
    tab = ann.open_tab("/")
    tab.click("Take Milk")
    tab.type("Delivery 2, use by Fri, Mar 5", "9")
    tab.set_network(:late_request(2s))
    tab.click("Take it")
    manager.send(Server.giving.set_aside(late, 4))
    wait(10s)
    expect tab.is_visible("The manager has set 4 liters aside to give away, which leaves 5 liters.")
    expect tab.is_visible("Leave 4 liters to give away")
    expect shelved(ann, late)?.free == 5 and shelved(ann, late)?.set_aside == 4
  })
}

test "a gift doesn't grow because more is set aside while its dialog is open" with test_tabs {
  play(() => {
    Sample { manager, late, .. } = milk_kitchen()
    manager.send(Server.giving.set_aside(late, 1))
    tab = manager.open_tab("/surplus")
    tab.click("Hand over Milk, use by Fri, Mar 5")
    tab.type("To whom (optional)", "The shelter")
    manager.send(Server.giving.set_aside(late, 3))
    wait(5s)
    tab.click("Hand it over")
    expect tab.is_visible("Gave away 1 liter of Milk.") and shelved(manager, late)?.set_aside == 3
  })
}

test "Set aside stays open when the surplus goes, and says why it's refused" with test_tabs {
  is_on_food_screen = each(true, false)
  play(() => {
    Sample { manager, milk, .. } = milk_kitchen()
    tab = manager.open_tab(if is_on_food_screen { "/foods/{milk}" } else { "/surplus" })
    tab.click("Set aside Milk, use by Fri, Mar 5")
    _ = manager.send(Server.meals.add(stew(milk, 4, march(5))))
    wait(5s)
    tab.click("Set it aside")
    expect tab.is_visible("The forecast now leaves none of that over.")
  })
}

test "what's set aside stays out of reach after a restart, even for the manager" {
  play(() => {
    Sample { manager, ann, late, .. } = milk_kitchen()
    manager.send(Server.giving.set_aside(late, 4))
    kill()
    start([])
    _ = ann.send(taking(late, 5))
    for someone in [ann, manager] {
      expect someone.send(taking(late, 1)) fails e
        and e.message == "The manager has set the rest of that aside to give away."
    }
  })
}

test "when a cook and the manager reach for the same units, just one gets them" {
  play(() => {
    Sample { manager, ann, late, .. } = milk_kitchen()
    simulate(only: [], () => {
      replies = tasks.map_index(2, i => {
        if i == 0 {
          ann.post_call(taking(late, 8))
        } else {
          manager.post_call(Server.giving.set_aside(late, 4))
        }
      })

      counts = shelved(ann, late).map(it => (Int(it.free), Int(it.set_aside)))
      expect replies.count(reply => reply.status() is 200 | 204) == 1
      expect counts == if replies[0].status() == 200 { (1, 0) } else { (5, 4) }
    })
  })
}

test "a cook sees the surplus with no buttons, and the server refuses them too" with test_tabs {
  play(() => {
    Sample { manager, ann, late, .. } = milk_kitchen()
    manager.send(Server.giving.set_aside(late, 3))
    tab = ann.open_tab("/surplus")
    expect amounts(tab, "surplus") == ["1 liter"] and amounts(tab, "aside") == ["3 liters"]
    expect tab.count(css("main button")) == 0
    for call in [
      Server.giving.set_aside(late, 1),
      Server.giving.put_back(late, 1),
      Server.giving.hand_over(late, 1, ""),
    ] {
      expect ann.send(call) fails e and e.message.starts_with("Only a manager can")
    }
  })
}

test "only what the forecast now leaves over can be set aside" {
  play(() => {
    Sample { manager, ann, early, late, .. } = milk_kitchen()
    unplanned = deliver(ann, add_food(manager, "Tofu", :pack, none), 6, march(2))
    for id in [copy early, unplanned] {
      expect manager.send(Server.giving.set_aside(id, 1)) fails e
        and e.message == "The forecast now leaves none of that over."
    }

    _ = ann.send(taking(early, 5))
    expect manager.send(Server.giving.set_aside(late, 4)) fails e
      and e.message == "The forecast now leaves only 1 liter of that over."
  })
}

test "what's set aside stays so when its food's weekly need is emptied" with test_tabs {
  play(() => {
    Sample { manager, ann, late, .. } = milk_kitchen()
    manager.send(Server.giving.set_aside(late, 4))
    office = manager.open_tab("/week")
    office.type("Weekly need for Milk", "")
    office.click("Save the need for Milk")

    tab = ann.open_tab("/week")
    expect table_rows(tab) == ["Milk | Not set | 0 liters"]
    tab.click("Pantry")
    expect table_rows(tab)
      == ["Milk | 10 liters | Wed, Mar 3 in 2 days | 10 with no forecast 4 set aside | Take"]
    tab.click("Surplus")
    expect tab.is_visible("The forecast leaves nothing over.")
    expect amounts(tab, "aside") == ["4 liters"]
  })
}

test "food can be given away on its date, and not after it" {
  play(() => {
    Sample { manager, late, .. } = milk_kitchen()
    wait(24h * 4)
    manager.send(Server.giving.set_aside(late, 2))
    manager.send(Server.giving.hand_over(late, 1, ""))
    wait(24h)
    for call in [Server.giving.set_aside(late, 1), Server.giving.hand_over(late, 1, "")] {
      expect manager.send(call) fails e
        and e.message == "That's past its date now, so it can't be given away."
    }
  })
}

test "a cook throws out expired food, and only the manager what was set aside" with test_tabs {
  play(() => {
    Sample { manager, ann, late, .. } = milk_kitchen()
    manager.send(Server.giving.set_aside(late, 4))
    wait(24h * 5)
    tab = ann.open_tab("/surplus")
    expect amounts(tab, "expired") == ["5 liters", "9 liters"] and amounts(tab, "aside").is_empty()
    tab.click("Throw out Milk, use by Fri, Mar 5")
    tab.click("Throw it out")
    expect amounts(tab, "expired") == ["5 liters", "4 liters"]
    expect tab.texts(css("main button")) == ["Throw out"]
    expect ann.send(Server.shelves.throw_out(late, 1, "")) fails e and e.message.contains("aside")
    expect ann.send(Server.giving.throw_out(late, 1, "")) fails e and e.kind is :forbidden

    office = manager.open_tab("/surplus")
    office.click("Throw out uncollected Milk, use by Fri, Mar 5")
    office.click("Throw it out")
    expect amounts(office, "expired") == ["5 liters"]
  })
}

test "set-aside food that's thrown out is set aside again by Undo, even after its date" {
  days_later = each(0, 5)
  play(() => {
    Sample { manager, late, .. } = milk_kitchen()
    manager.send(Server.giving.set_aside(late, 4))
    manager.send(Server.giving.throw_out(late, 3, ""))
    wait(24h * days_later)
    manager.send(Server.log.undo(manager.send(Server.log.for_month(none)).entries[0].id))
    expect shelved(manager, late)?.set_aside == 4 and shelved(manager, late)?.free == 5
    undone = manager.send(Server.log.for_month(none)).entries.filter(it => it.undone_by is not none)
    expect undone.map(it => it.kind) == [:thrown_out, :put_back]
  })
}

test "someone who threw out set-aside food can't undo that once they're a cook" {
  play(() => {
    Sample { manager, late, .. } = milk_kitchen()
    (bo, bo_id) = invited("bo", :manager)
    bo.send(Server.giving.set_aside(late, 4))
    bo.send(Server.giving.throw_out(late, 4, ""))
    manager.send(Server.people.set_role(bo_id, :cook))
    entry = bo.send(Server.log.for_month(none)).entries[0]
    expect not entry.may_undo
    for call in [Server.log.undo(entry.id), Server.log.undo_take([entry.id])] {
      expect bo.send(call) fails e and e.kind is :forbidden
    }
  })
}

test "surplus is listed and tallied across foods, with the earliest date first" with test_tabs {
  play(() => {
    Sample { manager, ann, late, .. } = milk_kitchen()
    _ = deliver(ann, add_food(manager, "Apples", :kg, 7), 20, march(9))
    _ = deliver(ann, add_food(manager, "Yogurt", :tub, 7), 8, march(2))
    manager.send(Server.giving.set_aside(late, 1))
    tab = ann.open_tab("/")
    expect tab.texts(css(".tally strong")) == ["3 deliveries", "1 delivery", "0 deliveries"]
    expect tab.texts(css(".tally small")) == ["First: 6 tubs of Yogurt", "First: 1 liter of Milk"]
    tab.click("Surplus")
    expect amounts(tab, "surplus") == ["6 tubs", "3 liters", "11 kg"]
  })
}

table Offer | button: Str {
  set_aside | "Set aside"
  put_back  | "Put back"
  hand_over | "Hand over"
  throw_out | "Throw out uncollected"
}

fn Offer.call(self, id: Str) -> ExportCall<()> {
  match self {
    :set_aside => Server.giving.set_aside(id, 1)
    :put_back => Server.giving.put_back(id, 1)
    :hand_over => Server.giving.hand_over(id, 1, "")
    :throw_out => Server.giving.throw_out(id, 1, "")
  }
}

test "both screens offer just the ways of moving surplus that the server accepts" with test_tabs {
  set_time_limit(2m)
  (is_manager, days_later) = (each(true, false), each(0, 4, 5))
  play(() => {
    Sample { manager, ann, milk, late, .. } = milk_kitchen()
    manager.send(Server.giving.set_aside(late, 3))
    wait(24h * days_later)
    person = if is_manager { manager } else { ann }
    tabs = [person.open_tab("/surplus"), person.open_tab("/foods/{milk}")]
    for offer in Offer.all {
      offered = tabs.map(tab => tab.is_visible("{offer.button} Milk, use by Fri, Mar 5"))
      is_accepted = person.post_call(offer.call(late)).status() is 200 | 204

      // Nobody could take expired food that was put back.
      is_useful = days_later < 5 or offer is not :put_back
      expect offered.all(it => it == (is_accepted and is_useful))
    }
  })
}
