// A dialog outlasts the row or the button that opened it.
import test_tabs { css }
import server/scenarios { TestClient, wait }
import ./foods
import ./giving
import ./main { play }
import ./page_steps { choose }
import ./sample_kitchen { Larder, add_a_page_of_foods, deliver, march, shelved, taking }

with scenarios, test_tabs

test "Take stays open when its food is sorted onto the Pantry's next page" {
  play(() => {
    oil = Larder("Oil", :liter, 0, 20, use_by: 20)
    earliest = deliver(oil.ann, oil.food, 2, march(2))
    add_a_page_of_foods(oil.manager, use_by: 10)
    tab = oil.ann.open_tab("/")
    tab.click("Take Oil")
    tab.type("Delivery 2, use by Sat, Mar 20", "6")
    _ = oil.manager.send(taking(earliest, 2))
    wait(10s)
    expect tab.count(css(".food-name", text: "Oil")) == 0
    tab.click("Take it")
    expect oil.free() == 14
  })
}

test "a cook's correction stays open when some is set aside, and is refused" {
  play(() => {
    milk = Larder("Milk", :liter, 0, 9, use_by: 5)
    tab = milk.ann.open_tab("/foods/{milk.food}")
    choose(tab, "Fix the delivery for Fri, Mar 5", "Correct the details")
    tab.type("How much came", "19")
    milk.manager.send(Server.giving.set_aside(milk.crate, 1))
    wait(10s)
    tab.click("Save the correction")
    expect tab.has_text(css("dialog"), "Some of that was set aside, so only a manager can correct")
    expect shelved(milk.ann, milk.crate)?.received == 9
  })
}

test "the question about an Undo stays when a new entry pushes its row off the page" {
  play(() => {
    milk = Larder("Milk", :liter, 0, 9, use_by: 5)
    _ = milk.ann.send(taking(milk.crate, 3))
    for _ in 0..24 { _ = deliver(milk.manager, milk.food, 1, march(9)) }
    tab = milk.ann.open_tab("/log")
    tab.click("Undo 3 liters of Milk")
    _ = deliver(milk.manager, milk.food, 1, march(9))
    wait(10s)
    expect tab.count(css("tbody button")) == 0
    tab.click("Undo it")
    expect milk.free() == 9
  })
}

test "a removed food's screen says so, as does that of a food that there never was" {
  play(() => {
    oil = Larder("Oil", :liter, 0, 20, use_by: 20)
    _ = oil.ann.send(taking(oil.crate, 20))
    oil.manager.send(Server.foods.remove(oil.food))
    for id in [copy oil.food, "nothing"] {
      tab = oil.ann.open_tab("/foods/{id}")
      expect tab.texts(css("h1")) == ["That food isn't in the pantry any more."]
      expect tab.is_visible("Go to the pantry") and tab.count(css("main button")) == 0
    }
  })
}
