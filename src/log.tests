import test_tabs { css }
import server/scenarios { wait }
import ./giving
import ./main { play }
import ./people { invited }
import ./sample_kitchen { Sample, milk_kitchen, shelved, table_rows }
import ./shelves { taking }

with scenarios

test "the log says who did what, newest first, and a mistake can be undone" with test_tabs {
  play(() => {
    Sample { manager, ann, early, late, .. } = milk_kitchen()
    wait(1h)
    manager.send(Server.giving.set_aside(late, 4))
    manager.send(Server.giving.hand_over(late, 3, "The shelter"))
    ann.send(Server.shelves.throw_out(early, 1, "Leaking"))
    expect ann.open_tab("/log").count(css("tbody button")) == 1

    tab = manager.open_tab("/log")
    expect tab.is_visible("The shelter") and tab.count(css("tbody button")) == 2
    tab.click("Undo 3 liters of Milk")
    expect table_rows(tab) == [
      "Milk | Thrown out | 1 liter | ann | Mar 1, 2027, 10:00 AM | Leaking | Undo",
      "Milk | Given away | 3 liters | Manager | Mar 1, 2027, 10:00 AM | Undone by Manager",
      "Milk | Set aside | 4 liters | Manager | Mar 1, 2027, 10:00 AM",
      "Milk | Delivered | 5 liters | ann | Mar 1, 2027, 9:00 AM | Food bank",
      "Milk | Delivered | 9 liters | ann | Mar 1, 2027, 9:00 AM | Hill Dairy",
    ]
    tab.click("Undo 1 liter of Milk")
    expect shelved(ann, late)?.set_aside == 4 and shelved(ann, early)?.free == 5

    tab.click("February")
    expect tab.is_visible("February 2027") and tab.is_visible("Nothing was noted in this month.")
  })
}

test "a take can be undone from its toast" with test_tabs {
  play(() => {
    tab = milk_kitchen().ann.open_tab("/")
    tab.click("Take Milk")
    tab.type("Delivery 1, use by Wed, Mar 3", "5")
    tab.type("Delivery 2, use by Fri, Mar 5", "9")
    tab.click("Take it")
    expect tab.is_visible("None on the shelves")
    tab.click("Undo")
    expect tab.is_visible("14 liters") and tab.is_visible("4 left over")
  })
}

test "an entry is undone just once, and not by another cook" {
  play(() => {
    Sample { manager, ann, early, .. } = milk_kitchen()
    _ = ann.send(taking(early, 2))
    undoing = Server.log.undo(ann.send(taking(early, 2))[0])
    expect invited("bo").0.send(undoing) fails e
      and e.message == "Only a manager can undo someone else's entry."
    ann.send(undoing)
    expect manager.send(undoing) fails e and e.message == "That has already been undone."
    expect shelved(ann, early)?.free == 3
  })
}

test "a manager who's made a cook can't undo what they set aside or gave away" {
  play(() => {
    Sample { manager, late, .. } = milk_kitchen()
    (bo, bo_id) = invited("bo", :manager)
    bo.send(Server.giving.set_aside(late, 4))
    bo.send(Server.giving.hand_over(late, 1, ""))
    manager.send(Server.people.set_role(bo_id, :cook))
    entries = bo.send(Server.log.for_month(none)).entries
    expect entries.size == 4
    for entry in entries {
      expect not entry.may_undo
      expect bo.send(Server.log.undo(entry.id)) fails e and e.kind is :forbidden
    }
  })
}
