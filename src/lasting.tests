// Food that's taken for a meal has to last until that meal.
import calls { Edit }
import test_tabs { css }
import server/scenarios { wait }
import ../share/units { Quantity }
import ./deliveries { Details }
import ./log
import ./main { play }
import ./page_steps { choose, meals_shown, shopping_list }
import ./plan
import ./sample_kitchen { Larder, deliver, march, shelved, taking }

with scenarios, test_tabs

// A manager corrects the delivery's date, and any open screen hears of it.
fn redate(larder: Larder, quantity: Quantity, was: Int, now: Int) {
  change =
    Edit.of(Details { quantity, use_by: march(was) }, Details { quantity, use_by: march(now) })
  _ = larder.manager.send(Server.deliveries.correct(larder.crate, change))
  wait(5s)
}

test "a take for a meal is refused whole if any of it won't last until then" {
  play(() => {
    chicken = Larder("Chicken", :kg, 0, 21, use_by: 2)
    sundays = deliver(chicken.ann, chicken.food, 25, march(7))
    _ = chicken.plan("Stew", 21, 6)
    tab = chicken.ann.open_tab("/")
    tab.click("Take Chicken")
    expect not tab.has_text(css(".pick"), "Won't last")
    tab.type("For a meal", "Sat, Mar 6: Stew (needs 21 kg)")

    for (early, late) in [("21", ""), ("10", "11")] {
      tab.type("Delivery 1, use by Tue, Mar 2", early)
      tab.type("Delivery 2, use by Sun, Mar 7", late)
      tab.click("Take it")
      expect chicken.free() == 21 and shelved(chicken.ann, sundays)?.free == 25
      expect tab.is_visible("That's for use by March 2, so it won't last until Stew.")
    }

    expect tab.texts(css(".pick")).map(it => it.contains("Won't last until Sat, Mar 6"))
      == [true, false]
    tab.type("Delivery 1, use by Tue, Mar 2", "")
    tab.type("Delivery 2, use by Sun, Mar 7", "21")
    tab.click("Take it")
    expect tab.is_visible("You took 21 kg of Chicken for Stew.")
    expect chicken.ann.send(Server.plan.week()).short_foods.is_empty()
    expect chicken.left_over() == 21 and shelved(chicken.ann, sundays)?.surplus == 4
    _ = chicken.ann.send(taking(chicken.crate, 1))
  })
}

test "a take is judged by the date on record when it's saved" {
  play(() => {
    chicken = Larder("Chicken", :kg, 0, 30, use_by: 6)
    _ = chicken.plan("Stew", 21, 6)
    tab = chicken.ann.open_tab("/")
    tab.click("Take Chicken")
    tab.type("Delivery 1, use by Sat, Mar 6", "21")
    tab.type("For a meal", "Sat, Mar 6: Stew (needs 21 kg)")
    expect not tab.has_text(css(".pick"), "Won't last")
    redate(chicken, 30, was: 6, now: 5)
    expect tab.has_text(css(".pick"), "Won't last until Sat, Mar 6")
    tab.click("Take it")
    expect tab.is_visible("That's for use by March 5, so it won't last until Stew.")

    tab.type("For a meal", "No meal")
    tab.click("Take it")
    expect chicken.free() == 9
  })
}

test "what was taken for a meal stops counting if its date is corrected to an earlier day" {
  play(() => {
    chicken = Larder("Chicken", :kg, 0, 30, use_by: 6)
    _ = chicken.ann.send(chicken.taking_for(chicken.plan("Stew", 21, 6), 6, 21))
    (week, food) = (chicken.ann.open_tab("/plan"), chicken.ann.open_tab("/foods/{chicken.food}"))
    expect shopping_list(week).is_empty()

    redate(chicken, 30, was: 6, now: 5)
    expect shopping_list(week) == ["Chicken | First short on Sat, Mar 6 | 21 kg"]
    expect meals_shown(week, "Sat, Mar 6")
      == ["Stew", "21 kg of Chicken 21 kg taken that won't last 21 short that day"]
    expect food.texts(css(".meal .due")) == ["21 21 won't last"]
    expect food.is_visible("9 of 9 kg will be left over.")
    expect food.is_visible("21 kg taken today, and 21 in the last 7 days")
    expect chicken.ann.send(Server.log.for_month(none)).totals[0].taken == 21

    redate(chicken, 30, was: 5, now: 6)
    expect shopping_list(week).is_empty()
    expect meals_shown(week, "Sat, Mar 6") == ["Stew", "21 kg of Chicken 21 kg taken"]
  })
}

test "only the part of a take that lasts comes off its meal, and the rest off no other need" {
  play(() => {
    milk = Larder("Milk", :liter, 14, 10, use_by: 5)
    second = Larder { ..milk, crate: deliver(milk.ann, milk.food, 40, march(7)) }
    pudding = milk.plan("Pudding", 6, 4)
    entry_ids = milk.ann.send(milk.taking_for(pudding, 4, 4))
    _ = milk.ann.send(second.taking_for(pudding, 4, 2))
    expect milk.needs([4]) == [2] and milk.left_over() + second.left_over() == 30

    redate(milk, 10, was: 5, now: 3)
    expect milk.needs([1, 4]) == [2, 6] and milk.left_over() + second.left_over() == 26
    tab = milk.ann.open_tab("/plan")
    expect meals_shown(tab, "Thu, Mar 4")
      == ["Pudding", "6 liters of Milk 2 liters taken 4 liters taken that won't last"]
    tab.visit("/foods/{milk.food}")
    expect tab.texts(css(".meal .due")) == ["6 2 taken 4 won't last"]
    tab.click("Take Milk")
    expect tab.texts(css("dialog option")) == ["No meal", "Thu, Mar 4: Pudding (needs 4 liters)"]

    milk.ann.send(Server.log.undo_take(entry_ids))
    expect milk.needs([4]) == [6] and milk.left_over() == 4 and second.left_over() == 26
  })
}

test "one corrected date leaves a take lasting for one meal and not another, even once it's skipped" {
  play(() => {
    chicken = Larder("Chicken", :kg, 0, 30, use_by: 6)
    (soup, weekly) = (chicken.plan("Soup", 3, 3), chicken.plan("Stew", 10, 5, is_weekly: true))
    _ = chicken.ann.send(chicken.taking_for(soup, 3, 3))
    _ = chicken.ann.send(chicken.taking_for(weekly, 5, 4))
    redate(chicken, 30, was: 6, now: 4)
    tab = chicken.manager.open_tab("/plan")
    expect meals_shown(tab, "Wed, Mar 3") == ["Soup", "3 kg of Chicken 3 kg taken"]
    expect meals_shown(tab, "Fri, Mar 5")
      == ["Stew", "Weekly", "10 kg of Chicken 4 kg taken that won't last 10 short that day"]

    choose(tab, "More for Stew on Fri, Mar 5", "Skip this date")
    expect meals_shown(tab, "Fri, Mar 5")
      == ["Stew", "Weekly", "Skipped", "10 kg of Chicken 4 kg taken that won't last"]
    expect tab.is_visible("Nothing is short in these seven days.")
    tab.visit("/foods/{chicken.food}")
    expect tab.texts(css(".meal .due")) == ["3 3 taken", "Skipped 4 won't last", "10"]
    expect tab.is_visible("23 of 23 kg will be left over.")
  })
}
