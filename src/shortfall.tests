import test_tabs { BrowserTab, css }
import server/scenarios { TestClient }
import ./account { signed_in }
import ./foods { add_food }
import ./giving
import ./main { play }
import ./people { invited }
import ./sample_kitchen { deliver, march, shelved }
import ./shelves { taking }

with scenarios

// The kitchen needs 10 liters by Friday, which `kept` has. All 14 of `spare` are set aside.
data Scene { manager: TestClient, ann: TestClient, milk: Text, kept: Text, spare: Text }

fn Scene.new() -> Scene {
  (manager, ann) = (signed_in("admin"), invited("ann").0)
  milk = add_food(manager, "Milk", :liter, 14)
  kept = deliver(ann, milk, 10, march(5))
  spare = deliver(ann, milk, 14, march(5))
  manager.send(Server.giving.set_aside(spare, 14))
  Scene { manager, ann, milk, kept, spare }
}

fn hand_over(tab: BrowserTab, quantity: Int) {
  tab.click("Hand over Milk, use by Fri, Mar 5")
  tab.type("How much", "{quantity}")
  tab.click("Hand it over")
}

test "milk that's needed again is shown, and isn't handed over unwarned" with test_tabs {
  play(() => {
    Scene { manager, ann, milk, kept, spare } = Scene()
    expect manager.open_tab("/surplus").count(css(".needed-again")) == 0
    ann.send(Server.shelves.throw_out(kept, 10, ""))
    for tab in [manager.open_tab("/surplus"), ann.open_tab("/foods/{milk}")] {
      expect tab.texts(css(".needed-again b")) == ["Needed again: 10 liters of Milk."]
    }

    expect ann.send(taking(spare, 1)) fails e and e.message.contains("aside")

    office = manager.open_tab("/surplus")
    hand_over(office, 4)
    expect office.is_visible("Gave away 4 liters of Milk.")
    hand_over(office, 3)
    expect office.is_visible("This leaves the kitchen 3 liters short")
    office.click(css("[role=alertdialog] button", text: "Cancel"))
    expect shelved(ann, spare)?.set_aside == 10
  })
}
