import calls { Edit }
import test_tabs { BrowserTab, css, role }
import server/scenarios { wait }
import ../share/units { Count }
import ./account { signed_in }
import ./closed_dates
import ./foods
import ./giving
import ./main { play }
import ./meals
import ./page_steps { table_rows }
import ./sample_kitchen {
  Larder, Sample, add_food, deliver, march, milk_kitchen, set_cooking_days, shelved, stew, taking,
}

with scenarios, test_tabs

// Writes a delivery's line of the timeline with a dot for each day that uses none of it.
fn drawn(tab: BrowserTab, line: Int) -> Text {
  cells(tab, ".timeline > :nth-child({line + 1})").replace(" ", "")
}

fn cells(tab: BrowserTab, line: Str) -> Text {
  tab.texts(css("{line} .day")).map(it => if it.is_empty() { "." } else { it }).join(" ")
}

test "the timeline shows each day's use, and tries a need before it's saved" {
  play(() => {
    Sample { manager, late, .. } = milk_kitchen()
    tab = manager.open_tab("/")
    tab.click("Milk")
    expect tab.is_visible("4 of 14 liters will be left over.")
    expect drawn(tab, 1) == "221..........." and drawn(tab, 2) == "..122........."
    expect tab.texts(css(".timeline .badge")) == ["All used", "4 left over"]
    expect tab.count(css(".on-shelf")) == 3 + 5
    expect tab.attribute(css(".too-late"), "data-tip") == "4 liters left that night"

    tab.type("Weekly need for Milk", "21")
    expect tab.is_visible("We'll use all of it.") and tab.is_visible("Not saved yet")
    expect drawn(tab, 1) == "32............" and drawn(tab, 2) == ".1332........."
    expect shelved(manager, late)?.surplus == 4
    tab.click("Save the need for Milk")
    expect shelved(manager, late)?.surplus == 0 and not tab.is_visible("Not saved yet")
  })
}

test "the timeline and the server both allow for closed days, today's takes and what's set aside" {
  play(() => {
    Sample { manager, ann, milk, early, late } = milk_kitchen()
    set_cooking_days(manager, [:monday, :saturday])
    _ = ann.send(taking(early, 1))
    manager.send(Server.giving.set_aside(late, 3))

    // Today needs 7 liters and has had 1. Both dates pass before Saturday.
    tab = ann.open_tab("/foods/{milk}")
    expect tab.is_visible("1 liter taken today, and 1 in the last 7 days")
    expect tab.is_visible("4 of 10 liters will be left over.")
    expect drawn(tab, 1) == "4............." and drawn(tab, 2) == "2............."
    expect tab.texts(css(".date:not(.closed) b")) == ["1", "6", "8", "13"]
    expect tab.texts(css(".shelved .fate-key li"))
      == ["4 will be used", "2 will be used", "4 left over", "3 set aside"]
    expect not tab.is_visible("Weekly need for Milk")
  })
}

test "the timeline goes on for as long as a food is being used" {
  play(() => {
    Sample { manager, ann, .. } = milk_kitchen()
    rice = add_food(manager, "Rice", :kg, 7)
    _ = deliver(ann, rice, 30, march(17))
    tab = ann.open_tab("/foods/{rice}")
    tab.click("Later")
    expect tab.texts(css(".date b"))[0] == "15" and drawn(tab, 1) == "111..........."
    expect tab.is_disabled("Later") and tab.is_visible("13 of 30 kg will be left over.")
  })
}

test "yesterday's take counts toward the last 7 days, but not toward today's share" {
  play(() => {
    Sample { ann, milk, early, .. } = milk_kitchen()
    _ = ann.send(taking(early, 2))
    wait(24h)
    tab = ann.open_tab("/foods/{milk}")
    expect tab.is_visible("0 liters taken today, and 2 in the last 7 days")
    expect drawn(tab, 1) == "21............" and tab.is_visible("5 liters came from Food bank")
    tab.click("Normal week")
    expect table_rows(tab) == ["Milk | 14 liters | 2 liters"]
  })
}

test "the need that's tried is the one that would be saved, however it's typed" {
  play(() => {
    Sample { manager, milk, .. } = milk_kitchen()
    tab = manager.open_tab("/foods/{milk}")
    for (typed, need) in [("1,000", "1,000"), ("２８", "28"), (" 7 ", "7")] {
      tab.type("Weekly need for Milk", typed)
      expect tab.has_text(css(".card hgroup p"), "At {need} liters a week")
      expect tab.is_visible("Not saved yet")
      tab.click("Save the need for Milk")
      expect tab.has_text(css(".card hgroup p"), "At {need} liters a week")
      expect not tab.is_visible("Not saved yet")
    }
  })
}

test "a screen that opens just at midnight doesn't mix two days" {
  play(() => {
    Sample { ann, early, .. } = milk_kitchen()
    _ = ann.send(taking(early, 2))  // So 4 liters are left over, on Monday and on Tuesday.
    wait(14h + 59m)
    tab = ann.open_tab("/week")
    wait(march(2).start_of_day() - Clock.now() - 500ms)
    tab.set_network(:late_request(1s), only: "/_calls/pantry/one")
    tab.click("Milk")
    while tab.count(css(".verdict")) == 0 { wait(50ms) }
    expect tab.texts(css(".verdict, .today b")) == ["4 of 12 liters will be left over.", "2"]
  })
}

test "the keyboard can find out what's left each night" {
  play(() => {
    Sample { ann, milk, .. } = milk_kitchen()
    tab = ann.open_tab("/foods/{milk}")
    tab.focus(css(".timeline"))
    for left in ["3 liters", "1 liter", "0 liters", "8 liters", "6 liters", "4 liters"] {
      tab.press("tab")
      wait(1s)
      expect tab.texts(role(:tooltip)) == ["{left} left that night"]
    }
  })
}

test "with no weekly need, what meals use will be used, and the rest can't be set aside" {
  play(() => {
    manager = signed_in("admin")
    yogurt = add_food(manager, "Yogurt", :tub, none)
    tubs = deliver(manager, yogurt, 48, march(4))
    for (amount, day) in [(18, 2), (12, 2), (10, 5)] {
      _ = manager.send(Server.meals.add(stew(yogurt, amount, march(day))))
    }

    tab = manager.open_tab("/foods/{yogurt}")
    expect tab.is_visible("Meals will use 30 of 48 tubs. The rest has no forecast.")
    expect tab.texts(css(".shelved .fate-key li")) == ["30 will be used", "18 with no forecast"]
    expect drawn(tab, 1) == ".30............" and tab.count(css(".too-late")) == 0
    expect tab.texts(css(".timeline .badge")) == ["18 with no forecast"]
    expect cells(tab, ".shortage") == ". . . . 10 . . . . . . . . ."
    expect manager.send(Server.giving.set_aside(tubs, 1)) fails e and e.kind is :invalid

    _ = manager.send(Server.foods.set_weekly_need(yogurt, Edit<Count?>.of(none, 0)))
    wait(5s)
    expect tab.texts(css(".shelved .fate-key li")) == ["30 will be used", "18 left over"]
    manager.send(Server.giving.set_aside(tubs, 18))
  })
}

test "a manager isn't told that a food has no forecast if meals use all of it" {
  (amount, reminders) = each((5, 1), (6, 0))
  play(() => {
    manager = signed_in("admin")
    tofu = add_food(manager, "Tofu", :pack, none)
    _ = deliver(manager, tofu, 6, march(4))
    _ = manager.send(Server.meals.add(stew(tofu, amount, march(4))))
    expect manager.open_tab("/surplus").count("enter what a week needs") == reminders
  })
}

test "closed dates drop their share, and a meal is needed even on a day off" {
  play(() => {
    manager = signed_in("admin")
    bread = add_food(manager, "Bread", :loaf, 10)
    loaves = deliver(manager, bread, 20, march(7))
    expect shelved(manager, loaves)?.surplus == 10
    manager.send(Server.closed_dates.close(march(2), march(3)))
    tab = manager.open_tab("/foods/{bread}")
    expect drawn(tab, 1) == "1..2121......." and shelved(manager, loaves)?.surplus == 13
    expect tab.texts(css(".date.closed small, .date.closed b")) == ["Closed", "2", "Closed", "3"]

    set_cooking_days(manager, [:monday, :tuesday, :wednesday, :thursday, :friday])
    expect shelved(manager, loaves)?.surplus == 14
    _ = manager.send(Server.meals.add(stew(bread, 5, march(6))))
    wait(5s)
    expect shelved(manager, loaves)?.surplus == 9
      and tab.is_visible("9 of 20 loaves will be left over.")
    expect tab.texts(css(".date.closed b")) == ["2", "3", "7", "13", "14"]
  })
}

test "the timeline shows meals and what's short, at the need that's being tried" {
  play(() => {
    manager = signed_in("admin")
    chicken = add_food(manager, "Chicken", :kg, 0)
    _ = deliver(manager, chicken, 50, march(18))
    id = manager.send(Server.meals.add(stew(chicken, 20, march(4), is_weekly: true)))
    manager.send(Server.meals.skip(id, march(11)))
    manager.send(Server.closed_dates.close(march(4)))
    tab = manager.open_tab("/foods/{chicken}")
    expect tab.texts(css(".meal b")) == ["Stew"] and tab.count(css(".shortage")) == 0
    expect cells(tab, ".meal") == ". . . Off . . . . . . Skipped . . ."
    tab.click("Later")
    expect cells(tab, ".meal") == ". . . 20 . . . . . . 20 . . ."
    expect cells(tab, ".shortage") == ". . . . . . . . . . 20 . . ."
    tab.type("Weekly need for Chicken", "7")
    expect cells(tab, ".shortage") == ". . . . 1 1 1 1 1 1 21 1 1 1"
    expect tab.is_visible("13 of 50 kg will be left over.") and tab.is_visible("30 kg")
  })
}

test "the timeline shows a food that has run out, and goes as far as a first short day" {
  play(() => {
    manager = signed_in("admin")
    eggs = add_food(manager, "Eggs", :dozen, 10)
    tab = manager.open_tab("/foods/{eggs}")
    expect cells(tab, ".shortage") == "1 2 1 2 1 2 1 1 2 1 2 1 2 1"
    _ = deliver(manager, eggs, 20, march(30))
    wait(5s)
    tab.click("Later")
    expect cells(tab, ".shortage") == "1 2 1 2 1 2 1 1 2 1 2 1 2 1" and tab.is_disabled("Later")
  })
}

test "a delivery's whole source is shown" {
  (width, word): (Int, Str) = (each(390, 1280), each("Supermarket ", "Supermarkets"))
  play(() => {
    manager = signed_in("admin")
    rice = add_food(manager, "Rice", :kg, 7)
    _ = deliver(manager, rice, 5, march(9), word.repeat(10))
    tab = manager.open_tab("/foods/{rice}")
    tab.resize(width, 800)
    expect not tab.overflows_horizontally(css(".shelved > div > small"))
    expect not tab.overflows_horizontally(css(".shelved"))
  })
}

test "a phone shows through which date the short total runs, with no scrolling sideways" {
  width = each(320, 390)
  play(() => {
    manager = signed_in("admin")
    chicken = add_food(manager, "Chicken", :kg, 0)
    _ = deliver(manager, chicken, 21, march(5))
    _ = manager.send(Server.meals.add(stew(chicken, 21, march(4), is_weekly: true)))
    tab = manager.open_tab("/foods/{chicken}")
    tab.resize(width, 800)
    expect tab.texts(css(".shortage .danger")) == ["21 kg through Sun, Mar 14"]
    frame = tab.bounding_box(css(".timeline"))
    boxes = tab.bounding_boxes(css(".shortage .danger > *"))
    expect boxes.size == 2 and boxes.all(it => it.x + it.width <= frame.x + frame.width)
    expect not tab.overflows_horizontally(css("main"))

    tab.click("Later")
    expect tab.texts(css(".shortage .danger")) == ["42 kg from Mon, Mar 15 through Sun, Mar 28"]
  })
}

test "the timeline shows what's taken for a meal, whose day off is still one for cooking" {
  play(() => {
    chicken = Larder("Chicken", :kg, 0, 50, use_by: 20)
    set_cooking_days(chicken.manager, [:monday])
    _ = chicken.ann.send(chicken.taking_for(chicken.plan("Stew", 21, 4, is_weekly: true), 4, 22))
    tab = chicken.ann.open_tab("/foods/{chicken.food}")
    expect tab.texts(css(".meal .due")) == ["21 22 taken", "21"]
    expect drawn(tab, 1) == "..........21..."
    expect tab.texts(css(".date:not(.closed) b")) == ["1", "4", "8", "11"]
  })
}

test "a removed food's screen says so, as does that of a food that there never was" {
  play(() => {
    oil = Larder("Oil", :liter, 0, 20, use_by: 20)
    _ = oil.ann.send(taking(oil.crate, 20))
    oil.manager.send(Server.foods.remove(oil.food))
    for id in [copy oil.food, "nothing"] {
      tab = oil.ann.open_tab("/foods/{id}")
      expect tab.texts(css("h1")) == ["That food isn't in the pantry any more."]
      expect tab.is_visible("Go to the pantry") and tab.count(css("main button")) == 0
    }
  })
}
