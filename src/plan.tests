import calls { Edit }
import test_tabs { BrowserTab, css }
import server/scenarios { wait }
import ./account { signed_in }
import ./closed_dates
import ./foods
import ./main { play }
import ./meals { MealDetails }
import ./page_steps { meals_shown, shopping_list }
import ./people { invited }
import ./sample_kitchen {
  Larder, Sample, add_food, deliver, line_of, march, milk_kitchen, set_time_zone, stew,
}

with scenarios, test_tabs

test "with an empty plan, Plan and the Pantry say where each food runs short" {
  play(() => {
    (manager, ann) = (signed_in("admin"), invited("ann").0)
    tab = ann.open_tab("/plan")
    expect tab.is_visible("Nothing is short in these seven days.")
    _ = deliver(ann, add_food(manager, "Rice", :kg, 25), 10, march(30))
    _ = add_food(manager, "Eggs", :dozen, 10)
    wait(5s)
    expect shopping_list(tab)
      == ["Eggs | First short today | 10 dozen", "Rice | First short on Wed, Mar 3 | 15 kg"]
    tab.click("Pantry")
    expect tab.texts(css("tbody .food-name, tbody .badge"))
      == ["Rice", "First short on Wed, Mar 3", "Eggs", "First short today"]
  })
}

test "short foods are listed earliest first, and then by name" {
  play(() => {
    manager = signed_in("admin")
    _ = add_food(manager, "Apples", :kg, 1)
    for name in ["Zucchini", "beans", "Éclairs"] { _ = add_food(manager, Text(name), :kg, 7) }
    manager.send(Server.foods.remove(add_food(manager, "Dates", :kg, 7)))
    expect manager.open_tab("/plan").texts(css("#short a"))
      == ["beans", "Éclairs", "Zucchini", "Apples"]
  })
}

test "each day shows its meals, and marks just the foods that are short that day" {
  play(() => {
    Sample { manager, ann, milk, .. } = milk_kitchen()
    yogurt = add_food(manager, "Yogurt", :tub, none)
    _ = deliver(ann, yogurt, 48, march(4))
    for amount in [18, 12] {
      _ = manager.send(Server.meals.add(stew(yogurt, amount, march(2))))
    }

    _ = manager.send(Server.meals.add(MealDetails {
      name: "Lassi",
      date: march(5),
      lines: [line_of(yogurt, 10), line_of(milk, 1)],
    }))

    tab = ann.open_tab("/plan")
    expect meals_shown(tab, "Tue, Mar 2")
      == ["Stew", "18 tubs of Yogurt", "Stew", "12 tubs of Yogurt"]
    expect meals_shown(tab, "Fri, Mar 5")
      == ["Lassi", "10 tubs of Yogurt 10 short that day", "1 liter of Milk"]
    expect shopping_list(tab) == [
      "Yogurt | First short on Fri, Mar 5 | 10 tubs",
      "Milk | First short on Sat, Mar 6 | 4 liters",
    ]
    expect tab.count(css(".meal")) == 3
  })
}

test "a later week has its own meals and totals" {
  play(() => {
    Sample { manager, ann, milk, .. } = milk_kitchen()
    _ = manager.send(Server.meals.add(stew(milk, 3, march(14), is_weekly: true)))
    manager.send(Server.closed_dates.close(march(8)))
    tab = ann.open_tab("/plan?from=2027-02-01")
    expect tab.is_visible("Mon, Mar 1 to Sun, Mar 7") and tab.is_disabled("Earlier")
    expect tab.count(css(".meal")) == 0
    tab.click("Later")
    expect shopping_list(tab) == ["Milk | First short on Tue, Mar 9 | 15 liters"]
    expect meals_shown(tab, "Sun, Mar 14")
      == ["Stew", "Weekly", "3 liters of Milk 5 short that day"]
    tab.click("Earlier")
    expect tab.address() == "/plan"

    tab.type("Go to a date", "9999-12-25")
    tab.click("Go")
    expect shopping_list(tab) == ["Milk | First short on Dec 25, 9999 | 17 liters"]
    tab.visit("/plan?from=9999-12-26")
    expect tab.is_visible("The calendar ends before that week does.")
  })
}

test "a meal that a new time zone brings back still names its removed food" {
  play(() => {
    manager = signed_in("admin")
    eggs = add_food(manager, "Eggs", :dozen, 10)
    _ = manager.send(Server.meals.add(stew(eggs, 2, march(1))))
    wait(16h)
    manager.send(Server.foods.remove(eggs))
    set_time_zone(manager, "America/Chicago")
    tab = manager.open_tab("/plan")
    expect meals_shown(tab, "Mon, Mar 1") == ["Stew", "2 dozen of Eggs"]
      and shopping_list(tab).is_empty()
  })
}

test "the shopping list fits a phone, and every link fits a tablet's top bar" {
  width = each(320, 800)
  play(() => {
    manager = signed_in("admin")
    food = add_food(manager, "W".repeat(60), :portion, 100_000)
    _ = manager.send(Server.meals.add(MealDetails {
      ..stew(food, 100_000, march(1)),
      name: "W".repeat(60),
    }))

    tab = manager.open_tab("/plan")
    tab.resize(width, 800)
    parts: List<Text> = ["main", "nav", "#short li", "#short li > div", ".meal"]
    for part in parts { expect not tab.overflows_horizontally(css(part)) }
  })
}

test "a meal isn't marked short of a food once all of that is taken for it" {
  (taken, badges): (Int, Str) =
    each((10, "10 kg taken"), (6, "6 kg taken"), (5, "5 kg taken 6 short that day"))
  play(() => {
    rice = Larder("Rice", :kg, 0, 10, use_by: 30)
    (_, pudding) = (rice.plan("Pilaf", 10, 2), rice.plan("Pudding", 6, 2))
    _ = rice.ann.send(rice.taking_for(pudding, 2, taken))
    short = if taken == 10 { 10 } else { 6 }
    tab = rice.ann.open_tab("/plan")
    expect shopping_list(tab) == ["Rice | First short on Tue, Mar 2 | {short} kg"]
    expect meals_shown(tab, "Tue, Mar 2")
      == ["Pilaf", "10 kg of Rice {short} short that day", "Pudding", "6 kg of Rice {badges}"]
  })
}

test "what's taken is shown for just its food and its date, even if that's skipped" {
  play(() => {
    rice = Larder("Rice", :kg, 0, 30, use_by: 30)
    (meal, milk) =
      (rice.plan("Pudding", 6, 4, is_weekly: true), add_food(rice.manager, "Milk", :liter, 0))
    _ = rice.change(meal, MealDetails {
      ..meal.details,
      lines: meal.details.lines + [line_of(milk, 2)],
    })

    for quantity in [4, 1] { _ = rice.ann.send(rice.taking_for(meal, 4, quantity)) }
    tab = rice.ann.open_tab("/plan?from=2027-03-04")
    expect meals_shown(tab, "Thu, Mar 4")[2..]
      == ["6 kg of Rice 5 kg taken", "2 liters of Milk 2 short that day"]
    rice.manager.send(Server.meals.skip(meal.id, march(4)))
    wait(5s)
    expect meals_shown(tab, "Thu, Mar 4")[2..]
      == ["Skipped", "6 kg of Rice 5 kg taken", "2 liters of Milk"]
    tab.click("Later")
    expect meals_shown(tab, "Thu, Mar 11")[2..]
      == ["6 kg of Rice", "2 liters of Milk 2 short that day"]
  })
}
