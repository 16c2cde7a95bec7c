import calls { Edit, ExportCall }
import tasks
import test_tabs { css }
import server/scenarios { TestClient, kill, start, wait }
import ./deliveries { Details }
import ./foods
import ./log
import ./main { play }
import ./page_steps { table_rows }
import ./people { invited }
import ./sample_kitchen { Sample, deliver, march, milk_kitchen, set_time_zone, shelved, taking }

with scenarios

test "a cook takes from two deliveries, and the forecast follows on every screen" with test_tabs {
  play(() => {
    Sample { manager, ann, .. } = milk_kitchen()
    (tab, office) = (ann.open_tab("/"), manager.open_tab("/"))
    tab.click("Take Milk")
    tab.click("Take it")
    expect tab.is_visible("Enter how much you're taking.")
    tab.type("Delivery 1, use by Wed, Mar 3", "5")
    tab.type("Delivery 2, use by Fri, Mar 5", "10")
    tab.click("Take it")
    expect tab.is_visible("That delivery has only 9 liters left.")
    expect tab.is_visible("5 liters can be taken") and tab.is_visible("From Food bank")

    tab.type("Delivery 2, use by Fri, Mar 5", "1")
    tab.click("Take it")
    expect tab.is_visible("You took 6 liters of Milk.")
    wait(5s)
    expect table_rows(office) == [
      "Milk | 8 liters | Fri, Mar 5 in 4 days | 8 will be used First short on Sat, Mar 6 | Take",
    ]
  })
}

test "a cook who is about to take food sees a correction of its date" with test_tabs {
  play(() => {
    Sample { manager, ann, late, .. } = milk_kitchen()
    tab = ann.open_tab("/")
    tab.click("Take Milk")
    was = Details { quantity: 9, use_by: march(5), source: "Hill Dairy" }
    change = Edit.of(was, Details { ..was, use_by: march(1) })
    _ = manager.send(Server.deliveries.correct(late, change))
    wait(5s)
    expect tab.texts(css(".pick .use-by")) == ["Wed, Mar 3 in 2 days", "Mon, Mar 1 today"]
  })
}

test "a take is refused whole if one of its deliveries runs out while it's open" with test_tabs {
  play(() => {
    Sample { manager, ann, early, late, .. } = milk_kitchen()
    tab = ann.open_tab("/")
    tab.click("Take Milk")
    tab.type("Delivery 1, use by Wed, Mar 3", "3")
    tab.type("Delivery 2, use by Fri, Mar 5", "1")
    _ = manager.send(taking(early, 5))
    wait(10s)
    tab.click("Take it")
    expect tab.has_text(css("dialog[open]"), "None of that delivery is left.")
    expect shelved(ann, late)?.free == 9
  })
}

test "taking today's usual share doesn't change what will be left over" {
  play(() => {
    Sample { ann, early, late, .. } = milk_kitchen()
    _ = ann.send(taking(early, 2))
    expect shelved(ann, late)?.surplus == 4
    wait(24h)
    expect shelved(ann, late)?.surplus == 4

    // Nobody takes Tuesday's share, so 2 more are left over, 1 in each delivery.
    wait(24h)
    expect shelved(ann, early)?.surplus == 1 and shelved(ann, late)?.surplus == 5
  })
}

test "a take counts as recent for seven days" {
  play(() => {
    Sample { ann, early, .. } = milk_kitchen()
    _ = ann.send(taking(early, 3))
    wait(24h * 6)
    expect ann.send(Server.foods.list())[0].taken_this_week == 3
    wait(24h)
    expect ann.send(Server.foods.list())[0].taken_this_week == 0
  })
}

test "food can be taken until midnight on its date, in the kitchen's time zone" {
  play(() => {
    Sample { manager, ann, early, .. } = milk_kitchen()
    set_time_zone(manager, "America/Chicago")
    wait(68h)  // It's 23:00 on Wednesday in Chicago, and Thursday in UTC.
    _ = ann.send(taking(early, 1))
    wait(1h)
    expect ann.send(taking(early, 1)) fails e
      and e.message == "That's past its date now, so it can't be used."
  })
}

test "naming a delivery twice doesn't get more out of it" {
  play(() => {
    Sample { ann, early, .. } = milk_kitchen()
    three = Pick { delivery_id: early, quantity: 3 }
    expect ann.send(Server.shelves.take_food([three, three])) fails e and e.kind is :invalid
    expect shelved(ann, early)?.free == 5
  })
}

test "one take can't flood the log" {
  play(() => {
    Sample { ann, milk, .. } = milk_kitchen()
    sip = Pick { delivery_id: deliver(ann, milk, 1_000, march(9)), quantity: 1 }
    expect ann.send(Server.shelves.take_food(List.filled(each(51, 1_000), sip))) fails e
      and e.message == "Take from at most 50 deliveries at a time."
    expect ann.send(Server.log.for_month(none)).entries.size == 3
  })
}

test "a take can be from 50 deliveries, however many other lines are left blank" {
  play(() => {
    Sample { ann, milk, .. } = milk_kitchen()
    picks = List.filled_by(60, i => Pick {
      delivery_id: deliver(ann, milk, 1, march(9)),
      quantity: if i < 5 { none } else if i < 10 { 0 } else { 1 },
    })

    expect ann.send(Server.shelves.take_food(picks)).size == 50
  })
}

test "four cooks reach for 2 of the same 5 liters, and just two get them" {
  play(() => {
    Sample { ann, early, .. } = milk_kitchen()
    cooks = ["bo", "cy", "di", "ed"].map(name => invited(name).0)
    simulate(only: [], () => {
      replies = tasks.map_index(cooks.size, i => cooks[i].post_call(taking(early, 2)))
      expect replies.count(reply => reply.status() == 200) == 2
      expect replies.count(reply => reply.contains("has only 1 liter left")) == 2
    })

    expect shelved(ann, early)?.free == 1
  })
}

test "a take is saved once, through a crash, a failing disk and a restart" {
  play(() => {
    Sample { ann, early, .. } = milk_kitchen()
    same_call = ann.with_header("idempotency-key", "first-take")
    _ = simulate(() => same_call.post_call(taking(early, 2)))
    _ = same_call.send(taking(early, 2))
    kill()
    start([])
    expect shelved(ann, early)?.free == 3
  })
}
