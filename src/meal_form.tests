import calls { Edit }
import test_tabs { BrowserTab, css }
import server/scenarios { TestClient, wait }
import ./account { signed_in }
import ./foods
import ./main { play }
import ./meals { MealDetails }
import ./page_steps { choose, fill_in_line, fill_in_meal, meals_shown, shopping_list }
import ./people { invited }
import ./plan
import ./sample_kitchen {
  Sample, add_food, change_unit, deliver, line_of, march, milk_kitchen, shelved, stew,
}

with scenarios, test_tabs

fn saved_meals(client: TestClient) -> List<MealDetails> {
  client.send(Server.plan.week()).meals.map(it => it.details)
}

test "what a new meal uses can't be set aside from a screen opened earlier" {
  play(() => {
    (manager, bo) = (signed_in("admin"), invited("bo", :manager).0)
    crate = deliver(manager, add_food(manager, "Chicken", :kg, 0), 21, march(4))
    (office, tab) = (manager.open_tab("/surplus"), bo.open_tab("/plan"))
    office.click("Set aside Chicken, use by Thu, Mar 4")
    fill_in_meal(tab, "Thu, Mar 4", "Stew", "Chicken", "21")
    tab.click("Save the meal")
    expect shelved(bo, crate)?.surplus == 0 and shopping_list(tab).is_empty()
    wait(5s)
    office.click("Set it aside")
    expect office.is_visible("The forecast now leaves none of that over.")

    choose(tab, "More for Stew on Thu, Mar 4", "Change")
    tab.type("Date", "2027-03-05")
    tab.click("Save the meal")
    expect shelved(bo, crate)?.surplus == 21
    expect shopping_list(tab) == ["Chicken | First short on Fri, Mar 5 | 21 kg"]

    kitchen = invited("ann").0.open_tab("/plan")
    expect meals_shown(kitchen, "Fri, Mar 5") == ["Stew", "21 kg of Chicken 21 short that day"]
    expect kitchen.texts(css("main button")) == ["Earlier", "Later", "Go"]
  })
}

test "the form says what's wrong with a meal, and saves it once that's mended" {
  play(() => {
    Sample { manager, milk, .. } = milk_kitchen()
    rice = add_food(manager, "Rice", :kg, none)
    tab = manager.open_tab("/plan")
    fill_in_meal(tab, "Tue, Mar 2", "Stew", "Milk", "0")
    expect tab.is_disabled("Remove food 1")
    tab.click("Save the meal")
    expect tab.is_visible("Enter a whole number from 1 to 100,000.")
    tab.type("Amount 1", "1")
    for (number, food) in [(2, "Milk"), (3, "Rice")] {
      tab.click("Add another food")
      fill_in_line(tab, number, food, "{number}")
    }

    tab.click("Save the meal")
    expect tab.is_visible("This meal already has Milk.")
    tab.click("Remove food 1")
    tab.click("Every week from that date")
    tab.set_network(:lost_reply(1), only: "/_calls/meals/add")
    tab.click("Save the meal")
    wait(45s)
    expect saved_meals(manager) == [
      MealDetails {
        name: "Stew",
        date: march(2),
        is_weekly: true,
        lines: [line_of(milk, 2), line_of(rice, 3)],
      },
    ]
    choose(tab, "More for Stew on Tue, Mar 2", "Change")
    expect tab.value("Food 2") == "Rice" and tab.value("Amount 2") == "3"
  })
}

test "a meal is refused if its second food's unit has changed, and is then saved in the new one" {
  play(() => {
    manager = milk_kitchen().manager
    rice = add_food(manager, "Rice", :bag, 0)
    tab = manager.open_tab("/plan")
    fill_in_meal(tab, "Thu, Mar 4", "Pudding", "Milk", "4")
    tab.click("Add another food")
    fill_in_line(tab, 2, "Rice", "2")
    change_unit(manager, rice, :kg)
    tab.click("Save the meal")
    expect tab.is_visible("Rice is counted in kg now. Check the amount, and save again.")
    expect saved_meals(manager).is_empty() and tab.texts(css("dialog .input")) == ["liters", "kg"]

    tab.click("Save the meal")
    expect meals_shown(tab, "Thu, Mar 4")
      == ["Pudding", "4 liters of Milk", "2 kg of Rice 2 short that day"]
  })
}

test "a food can be removed once its meal has passed, and an open form can't then plan it" {
  play(() => {
    manager = signed_in("admin")
    eggs = add_food(manager, "Eggs", :dozen, 10)
    _ = manager.send(Server.meals.add(stew(eggs, 1, march(2))))
    for _ in ["Monday", "Tuesday"] {
      expect manager.send(Server.foods.remove(eggs)) fails e and e.message.contains("Stew")
      wait(24h)
    }

    tab = manager.open_tab("/plan")
    fill_in_meal(tab, "Thu, Mar 4", "Stew", "Eggs", "2")
    manager.send(Server.foods.remove(eggs))
    wait(5s)
    tab.click("Save the meal")
    expect tab.is_visible("Eggs isn't in the pantry any more.") and saved_meals(manager).is_empty()
  })
}

test "an open form doesn't undo another manager's change, even one that moves the meal away" {
  day = each(5, 12)
  play(() => {
    Sample { manager, milk, .. } = milk_kitchen()
    id = manager.send(Server.meals.add(stew(milk, 1, march(4))))
    tab = invited("bo", :manager).0.open_tab("/plan")
    choose(tab, "More for Stew on Thu, Mar 4", "Change")
    tab.type("Amount 1", "7")
    moved = manager.send(
      Server.meals.update(id, Edit.of(stew(milk, 1, march(4)), stew(milk, 1, march(day))))
    )
    wait(5s)
    tab.click("Save the meal")
    expect tab.has_text(css("dialog"), "changed")
    expect manager.send(Server.plan.week(march(day))).meals[0].details == moved
    tab.click("Save the meal")
    expect manager.send(Server.plan.week(march(day))).meals[0].details
      == stew(milk, if day == 5 { 7 } else { 1 }, march(day))
  })
}

test "a meal isn't removed if it changed while the manager was being asked" {
  play(() => {
    Sample { manager, milk, .. } = milk_kitchen()
    (once, weekly) = (stew(milk, 1, march(4)), stew(milk, 1, march(4), is_weekly: true))
    id = manager.send(Server.meals.add(once))
    tab = invited("bo", :manager).0.open_tab("/plan")
    choose(tab, "More for Stew on Thu, Mar 4", "Remove")
    _ = manager.send(Server.meals.update(id, Edit.of(once, weekly)))
    wait(5s)
    tab.click("Remove it")
    expect saved_meals(manager) == [weekly]
    wait(5s)
    choose(tab, "More for Stew on Thu, Mar 4", "Remove")
    expect tab.is_visible("Remove Stew from every week?")
    tab.click("Remove it")
    expect saved_meals(manager).is_empty()
  })
}

test "the form says what becomes of a weekly meal's skips, and of a first date that has passed" {
  play(() => {
    Sample { manager, milk, .. } = milk_kitchen()
    id = manager.send(Server.meals.add(stew(milk, 1, march(4), is_weekly: true)))
    manager.send(Server.meals.skip(id, march(18)))
    wait(24h * 7)
    tab = manager.open_tab("/plan")
    choose(tab, "More for Stew on Thu, Mar 11", "Change")
    expect tab.has_text(css("dialog"), "It stays skipped on Thu, Mar 18 only while")
    for is_warned in [true, false] {
      tab.click("Every week from that date")
      expect tab.is_visible("That date has passed, so the meal will leave the plan.") == is_warned
    }

    tab.type("Amount 1", "7")
    tab.click("Save the meal")
    expect saved_meals(manager)
      == [MealDetails { ..stew(milk, 7, march(4), is_weekly: true), skipped: [march(18)] }]
  })
}

test "a meal's foods are changed, and a skip that's made meanwhile is kept" {
  play(() => {
    Sample { manager, milk, .. } = milk_kitchen()
    rice = add_food(manager, "Rice", :kg, none)
    weekly = stew(milk, 1, march(4), is_weekly: true)
    id = manager.send(Server.meals.add(weekly))
    tab = invited("bo", :manager).0.open_tab("/plan")
    choose(tab, "More for Stew on Thu, Mar 4", "Change")
    fill_in_line(tab, 1, "Rice", "5")
    tab.click("Add another food")
    fill_in_line(tab, 2, "Milk", "6")
    manager.send(Server.meals.skip(id, march(11)))
    wait(5s)
    tab.click("Save the meal")
    expect tab.has_text(css("dialog"), "changed")
    tab.click("Save the meal")
    expect saved_meals(manager) == [
      MealDetails { ..weekly, lines: [line_of(rice, 5), line_of(milk, 6)], skipped: [march(11)] },
    ]
  })
}
