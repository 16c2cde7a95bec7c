// Choosing a meal in the Take dialog.
import calls { Seen }
import test_tabs { BrowserTab, css }
import server/scenarios { wait }
import ./closed_dates
import ./giving
import ./main { play }
import ./meals { MealDetails }
import ./page_steps { meals_shown, shopping_list, table_rows }
import ./sample_kitchen { Larder, add_food, line_of, march, stew }

with scenarios, test_tabs

fn choices(tab: BrowserTab) -> List<Text> { tab.texts(css("dialog option")) }

test "the dialog offers the food's meals of the seven days from today, unless skipped or off" {
  play(() => {
    milk = Larder("Milk", :liter, 14, 30, use_by: 20)
    tab = milk.ann.open_tab("/")
    tab.click("Take Milk")
    expect tab.count(css("dialog select")) == 0

    (custard, _) = (milk.plan("Custard", 5, 1, is_weekly: true), milk.plan("Yesterday's", 1, 1))
    (pudding, soup) = (milk.plan("Pudding", 6, 2), milk.plan("Soup", 1, 3, is_weekly: true))
    _ = (milk.plan("Pudding", 1, 2), milk.plan("Off", 1, 4), milk.plan("Too late", 1, 9))
    _ = milk.manager.send(
      Server.meals.add(stew(add_food(milk.manager, "Rice", :kg, 0), 1, march(5)))
    )
    milk.manager.send(Server.meals.skip(soup.id, march(3)))
    milk.manager.send(Server.closed_dates.close(march(4)))
    _ = milk.ann.send(milk.taking_for(pudding, 2, 7))
    _ = milk.ann.send(milk.taking_for(custard, 1, 1))
    wait(24h)
    _ = milk.ann.send(milk.taking_for(custard, 8, 2))
    wait(5s)
    expect choices(tab) == [
      "No meal",
      "Tue, Mar 2: Pudding (all taken)",
      "Tue, Mar 2: Pudding (needs 1 liter)",
      "Mon, Mar 8: Custard (needs 3 liters)",
    ]
    expect tab.value("For a meal") == ""
  })
}

test "a take is for the meal that's chosen, and the next starts with none" {
  play(() => {
    milk = Larder("Milk", :liter, 14, 30, use_by: 5)
    _ = (milk.plan("Pudding", 6, 3), milk.plan("Pudding", 5, 3))
    tab = milk.ann.open_tab("/foods/{milk.food}")
    tab.click("Take Milk")
    tab.type("Delivery 1, use by Fri, Mar 5", "4")
    tab.type("For a meal", "Wed, Mar 3: Pudding (needs 5 liters)")
    tab.click("Take it")
    expect tab.is_visible("You took 4 liters of Milk for Pudding.")

    tab.click("Take Milk")
    expect tab.value("For a meal") == ""
    tab.type("Delivery 1, use by Fri, Mar 5", "1")
    tab.type("For a meal", "Wed, Mar 3: Pudding (needs 1 liter)")
    tab.type("For a meal", "No meal")
    tab.click("Take it")
    expect tab.is_visible("You took 1 liter of Milk.")
    tab.click("Take Milk")
    expect choices(tab)[1..]
      == ["Wed, Mar 3: Pudding (needs 6 liters)", "Wed, Mar 3: Pudding (needs 1 liter)"]
  })
}

test "chicken that's taken a day early is on Plan and in the Log, and can be undone" {
  play(() => {
    chicken = Larder("Chicken", :kg, 0, 21, use_by: 5)
    _ = chicken.plan("Stew", 21, 4)
    wait(48h)
    tab = chicken.ann.open_tab("/")
    tab.click("Take Chicken")
    tab.type("Delivery 1, use by Fri, Mar 5", "21")
    tab.type("For a meal", "Thu, Mar 4: Stew (needs 21 kg)")
    tab.click("Take it")
    tab.visit("/plan")
    expect tab.is_visible("Nothing is short in these seven days.")
    expect meals_shown(tab, "Thu, Mar 4") == ["Stew", "21 kg of Chicken 21 kg taken"]

    tab.visit("/log")
    entry = "Chicken | Taken | 21 kg | ann | Mar 3, 2027, 9:00 AM | For Stew on Mar 4, 2027"
    expect table_rows(tab)[0] == "{entry} | Undo"
    tab.click("Undo 21 kg of Chicken")
    tab.click("Undo it")
    expect table_rows(tab)[0] == "{entry} Undone by ann"
    tab.visit("/")
    expect tab.is_visible("21 will be used")

    tab.click("Take Chicken")
    tab.type("Delivery 1, use by Fri, Mar 5", "21")
    tab.click("Take it")
    tab.visit("/plan")
    expect shopping_list(tab) == ["Chicken | First short on Thu, Mar 4 | 21 kg"]
    expect meals_shown(tab, "Thu, Mar 4") == ["Stew", "21 kg of Chicken 21 short that day"]
  })
}

table Meanwhile  | refusal: Str {
  closed         | "The kitchen is closed on that date, so Stew is off."
  moved          | "Stew isn't planned for that date now."
  removed        | "That meal has been removed."
  skipped        | "Stew is skipped on that date."
  made_with_tofu | "Stew doesn't use Chicken now."
}

test "a take is refused if its meal stops being offered while the dialog is open" {
  meanwhile = each(Meanwhile.all)
  play(() => {
    chicken = Larder("Chicken", :kg, 0, 30, use_by: 20)
    meal = chicken.plan("Stew", 15, 7, is_weekly: meanwhile is :skipped)
    _ = chicken.plan("Curry", 6, 8)
    manager = chicken.manager
    if meanwhile is not :skipped { manager.send(Server.giving.set_aside(chicken.crate, 9)) }
    free = chicken.free()
    tab = chicken.ann.open_tab("/")
    tab.click("Take Chicken")
    expect choices(tab) == ["No meal", "Sun, Mar 7: Stew (needs 15 kg)"]
    tab.type("For a meal", "Sun, Mar 7: Stew (needs 15 kg)")
    tab.type("Delivery 1, use by Sat, Mar 20", "15")
    chosen = tab.value("For a meal")

    match meanwhile {
      :closed => manager.send(Server.closed_dates.close(march(7)))
      :moved => _ = chicken.change(meal, MealDetails { ..meal.details, date: march(6) })
      :removed => manager.send(Server.meals.remove(Seen.of(meal)))
      :skipped => manager.send(Server.meals.skip(meal.id, march(7)))
      :made_with_tofu => {
        tofu = line_of(add_food(manager, "Tofu", :kg, 0), 15)
        _ = chicken.change(meal, MealDetails { ..meal.details, lines: [tofu] })
      }
    }

    wait(5s)
    expect tab.value("For a meal") == chosen
      and choices(tab).last() == "Sun, Mar 7: Stew (no longer offered)"
    tab.click("Take it")
    expect tab.is_visible(meanwhile.refusal) and chicken.free() == free

    tab.type(
      "For a meal",
      if meanwhile is :moved { "Sat, Mar 6: Stew (needs 15 kg)" } else { "No meal" },
    )
    tab.click("Take it")
    expect chicken.free() == free - 15
  })
}

test "a real select goes on showing the chosen meal as the choices move, and as its day passes" {
  play(() => {
    milk = Larder("Milk", :liter, 14, 30, use_by: 5)
    _ = (milk.plan("Pudding", 6, 1), milk.plan("Soup", 1, 3), milk.plan("Custard", 2, 4))
    wait(14h + 55m)
    tab = milk.ann.open_tab("/")
    tab.click("Take Milk")
    tab.type("Delivery 1, use by Fri, Mar 5", "4")
    tab.type("For a meal", "Mon, Mar 1: Pudding (needs 6 liters)")
    chosen = tab.value("For a meal")
    expect not tab.overflows_horizontally(css("dialog"))  // This makes the test run in Chromium.
    milk.manager.send(Server.closed_dates.close(march(1)))
    wait(5s)
    expect choices(tab)[3].contains("Pudding") and tab.value("For a meal") == chosen
    milk.manager.send(Server.closed_dates.reopen(march(1)))
    wait(5s)
    expect choices(tab)[1].contains("Pudding") and tab.value("For a meal") == chosen

    wait(11m)
    expect choices(tab)[3] == "Mon, Mar 1: Pudding (no longer offered)"
      and tab.value("For a meal") == chosen
    tab.click("Take it")
    expect tab.is_visible("Food can only be taken for a meal in the seven days from today.")
    expect milk.free() == 30
  })
}

test "a meal's longest name fits the dialog on a phone" {
  play(() => {
    milk = Larder("Milk", :liter, 14, 30, use_by: 5)
    _ = milk.plan("W".repeat(60), 100_000, 3)
    tab = milk.ann.open_tab("/")
    tab.resize(320, 800)
    tab.click("Take Milk")
    expect choices(tab).size == 2 and not tab.overflows_horizontally(css("dialog"))
  })
}
