import tasks
import test_tabs { BrowserTab, css }
import server/scenarios { TestClient, wait }
import ./account { signed_in }
import ./giving
import ./log
import ./main { play }
import ./meals
import ./page_steps { meals_shown, shopping_list }
import ./pantry
import ./people { invited }
import ./sample_kitchen {
  Sample, add_food, change_unit, deliver, march, milk_kitchen, shelved, stew, taking,
}
import ./shelves

with scenarios

// The kitchen needs 10 liters by Friday, which `kept` has. All 14 of `spare` are set aside.
data Scene { manager: TestClient, ann: TestClient, milk: Text, kept: Text, spare: Text }

fn Scene.new() -> Scene {
  (manager, ann) = (signed_in("admin"), invited("ann").0)
  milk = add_food(manager, "Milk", :liter, 14)
  kept = deliver(ann, milk, 10, march(5))
  spare = deliver(ann, milk, 14, march(5))
  manager.send(Server.giving.set_aside(spare, 14))
  Scene { manager, ann, milk, kept, spare }
}

fn hand_over(tab: BrowserTab, quantity: Int) {
  tab.click("Hand over Milk, use by Fri, Mar 5")
  tab.type("How much", "{quantity}")
  tab.click("Hand it over")
}

test "milk that's needed again is shown, and isn't handed over unwarned" with test_tabs {
  play(() => {
    Scene { manager, ann, milk, kept, spare } = Scene()
    expect manager.open_tab("/surplus").count(css(".needed-again")) == 0
    ann.send(Server.shelves.throw_out(kept, 10, ""))
    for tab in [manager.open_tab("/surplus"), ann.open_tab("/foods/{milk}")] {
      expect tab.texts(css(".needed-again b")) == ["Needed again: 10 liters of Milk."]
    }

    expect ann.send(taking(spare, 1)) fails e and e.message.contains("aside")

    office = manager.open_tab("/surplus")
    hand_over(office, 4)
    expect office.is_visible("Gave away 4 liters of Milk.")
    hand_over(office, 3)
    expect office.is_visible("This leaves the kitchen 3 liters short")
    office.click(css("[role=alertdialog] button", text: "Cancel"))
    expect shelved(ann, spare)?.set_aside == 10
  })
}

test "a shortfall is judged when saving, and again when it's confirmed" with test_tabs {
  play(() => {
    Scene { manager, ann, kept, spare, .. } = Scene()
    office = manager.open_tab("/surplus")
    office.click("Hand over Milk, use by Fri, Mar 5")
    ann.send(Server.shelves.throw_out(kept, 6, ""))
    office.click("Hand it over")
    expect office.is_visible("This leaves the kitchen 6 liters short")
    expect shelved(ann, spare)?.set_aside == 14

    ann.send(Server.shelves.throw_out(kept, 4, ""))
    office.click("Hand it over anyway")
    expect office.is_visible("This leaves the kitchen 10 liters short")
    expect shelved(ann, spare)?.set_aside == 14 and gifts(ann).is_empty()

    office.set_network(:lost_reply(1), only: "/_calls/giving/hand_over")
    office.click("Hand it over anyway")
    wait(45s)
    expect gifts(ann) == [14] and office.is_visible("Nothing is set aside.")
  })
}

test "a shortfall that was confirmed in one unit is asked about again in the new one"
    with test_tabs {
  play(() => {
    Sample { manager, ann, milk, early, late } = milk_kitchen()
    manager.send(Server.giving.set_aside(late, 4))
    ann.send(Server.shelves.throw_out(early, 5, ""))
    office = manager.open_tab("/surplus")
    hand_over(office, 4)
    expect office.is_visible("This leaves the kitchen 4 liters short")
    change_unit(manager, milk, :kg)
    office.click("Hand it over anyway")
    expect office.is_visible("Milk is counted in kg now. Check the amount, and save again.")
    expect gifts(ann).is_empty()

    office.click("Hand it over")
    expect office.is_visible("This leaves the kitchen 4 kg short")
    office.click("Hand it over anyway")
    expect office.is_visible("Gave away 4 kg of Milk.") and gifts(ann) == [4]
  })
}

fn gifts(client: TestClient) -> List<Int> {
  entries = client.send(Server.log.for_month(none)).entries
  entries.filter(it => it.kind is :given_away).map(it => it.quantity)
}

test "a need that either of two deliveries could meet is counted once" with test_tabs {
  play(() => {
    (manager, ann) = (signed_in("admin"), invited("ann").0)
    milk = add_food(manager, "Milk", :liter, 14)
    ids = List.filled_by(3, _ => deliver(ann, milk, 6, march(3)))
    for id in ids[1..] { manager.send(Server.giving.set_aside(id, 6)) }
    ann.send(Server.shelves.throw_out(ids[0], 6, ""))
    office = manager.open_tab("/surplus")
    expect office.texts(css(".needed-again b")) == ["Needed again: 6 liters of Milk."]

    manager.send(Server.giving.hand_over(ids[1], 6, ""))
    wait(5s)
    office.click("Hand over Milk, use by Wed, Mar 3")
    office.click("Hand it over")
    expect office.is_visible("This leaves the kitchen 6 liters short")
    office.click(css("[role=alertdialog] button", text: "Cancel"))
    office.click("Cancel")
    expect gifts(ann) == [6]

    // It has spoiled, and throwing it out needs no warning.
    for call in [Server.giving.throw_out(ids[2], 6, ""), Server.shelves.throw_out(ids[2], 6, "")] {
      expect ann.send(call) fails e and e.message.contains("aside")
    }

    office.click("Throw out uncollected Milk, use by Wed, Mar 3")
    office.click("Throw it out")
    expect office.is_visible("Threw out 6 liters of Milk.") and shelved(ann, ids[2]) is none
  })
}

test "what's set aside isn't needed again once its date has passed" {
  play(() => {
    Scene { ann, milk, kept, .. } = Scene()
    ann.send(Server.shelves.throw_out(kept, 10, ""))
    wait(24h * 4)
    expect ann.send(Server.pantry.one(milk)).stock.needed_again == 2
    wait(24h)
    expect ann.send(Server.pantry.one(milk)).stock.needed_again == 0
  })
}

test "two managers each hand over the 4 liters that aren't needed, and one is warned" {
  play(() => {
    Scene { manager, ann, kept, spare, .. } = Scene()
    ann.send(Server.shelves.throw_out(kept, 10, ""))
    managers = [manager, invited("bo", :manager).0]
    simulate(only: [], () => {
      replies =
        tasks.map_index(2, i => managers[i].post_call(Server.giving.hand_over(spare, 4, "")))
      expect replies.count(reply => reply.contains("leaves the kitchen 4 short")) == 1
    })

    expect gifts(ann) == [4]
  })
}

test "a new meal puts nothing back, but is needed again and warned of" with test_tabs {
  play(() => {
    (manager, bo, ann) = (signed_in("admin"), invited("bo", :manager).0, invited("ann").0)
    milk = add_food(manager, "Milk", :liter, 14)
    crate = deliver(ann, milk, 20, march(5))
    manager.send(Server.giving.set_aside(crate, 10))
    office = manager.open_tab("/surplus")
    office.click("Hand over Milk, use by Fri, Mar 5")
    _ = bo.send(Server.meals.add(stew(milk, 6, march(3))))
    expect shelved(ann, crate)?.set_aside == 10
    expect ann.send(Server.pantry.one(milk)).stock.needed_again == 6
    tab = ann.open_tab("/plan")
    expect shopping_list(tab) == ["Milk | First short on Wed, Mar 3 | 10 liters"]
    expect meals_shown(tab, "Wed, Mar 3") == ["Stew", "6 liters of Milk 2 short that day"]

    office.click("Hand it over")
    expect office.is_visible("This leaves the kitchen 6 liters short")
    office.click(css("[role=alertdialog] button", text: "Cancel"))
    manager.send(Server.giving.put_back(crate, 6))
    wait(5s)
    expect shopping_list(tab) == ["Milk | First short on Sat, Mar 6 | 4 liters"]

    manager.send(Server.giving.throw_out(crate, 4, ""))
    manager.send(Server.log.undo(manager.send(Server.log.for_month(none)).entries[0].id))
    expect shelved(ann, crate)?.set_aside == 4
    expect ann.send(taking(crate, 17)) fails e and e.message.contains("which leaves 16 liters")
  })
}
