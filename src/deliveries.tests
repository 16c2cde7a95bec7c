import test_tabs { role }
import server/scenarios { wait }
import ./foods { add_food }
import ./main { play }
import ./sample_kitchen { Sample, deliver, march, milk_kitchen, shelved, table_rows }

with scenarios

test "a cook records more of a food, and is told of a date that has passed" with test_tabs {
  play(() => {
    tab = milk_kitchen().ann.open_tab("/")
    tab.click("Record a delivery")
    tab.type("Which food", "mil")
    tab.click(role(:option, "Milk"))
    tab.type("How much", "3")
    tab.type("Use by", "2027-02-28")
    tab.click("Record")
    expect tab.is_visible("That date has already passed.")

    // Today's 2 liters now come from this delivery, so 1 of it and 2 more of Friday's are spare.
    tab.type("Use by", "2027-03-01")
    tab.click("Record")
    expect tab.is_visible("Recorded 3 liters of Milk.")
    expect tab.is_visible("17 liters") and tab.is_visible("7 left over")
  })
}

test "a new food is added with its delivery, just once, though the reply is lost" with test_tabs {
  play(() => {
    tab = milk_kitchen().ann.open_tab("/")
    tab.click("Record a delivery")
    tab.type("Which food", "Kale")
    tab.type("Counted in", "bunches")
    tab.type("How much", "12")
    tab.type("Use by", "2027-03-02")
    tab.set_network(:lost_reply(1), only: "/_calls/deliveries/record")
    tab.click("Record")
    wait(45s)
    expect table_rows(tab).size == 2 and table_rows(tab)[0].starts_with("Kale | 12 bunches")
  })
}

test "a food can't be removed while it's in stock, or be delivered once it's removed" {
  play(() => {
    Sample { manager, ann, milk, .. } = milk_kitchen()
    expect manager.send(Server.foods.remove(milk)) fails e
      and e.message == "Milk can't be removed while some is on the shelves."
    rice = add_food(manager, "Rice", :kg, 1)
    manager.send(Server.foods.remove(rice))
    expect deliver(ann, rice, 1, march(9)) fails e
      and e.message == "That food isn't in the pantry any more."
  })
}
