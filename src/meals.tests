import tasks
import server/scenarios { TestClient, kill, start, wait }
import ./account { signed_in }
import ./foods
import ./log
import ./main { play }
import ./pantry
import ./people { invited }
import ./sample_kitchen {
  Sample, add_food, deliver, line_of, march, milk_kitchen, shelved, stew, taking,
}

with scenarios

fn timings(client: TestClient, food_id: Str) -> List<Timing> {
  client.send(Server.pantry.one(food_id)).plan.meals.map(it => it.timing)
}

test "a cook can't add, change, skip, restore or remove a meal" {
  play(() => {
    Sample { manager, ann, milk, .. } = milk_kitchen()
    details = stew(milk, 1, march(4), is_weekly: true)
    id = manager.send(Server.meals.add(details))
    replies = [
      ann.post_call(Server.meals.add(details)),
      ann.post_call(Server.meals.update(id, Edit.of(details, stew(milk, 2, march(4))))),
      ann.post_call(Server.meals.skip(id, march(4))),
      ann.post_call(Server.meals.restore(id, march(4))),
      ann.post_call(Server.meals.remove(Seen.of(PlannedMeal { id, details }))),
    ]
    expect replies.all(reply => reply.status() == 403)
  })
}

test "today's takes come off today's share and meals together, and never off another day's" {
  play(() => {
    (manager, ann) = (signed_in("admin"), invited("ann").0)
    milk = add_food(manager, "Milk", :liter, 14)
    crate = deliver(ann, milk, 20, march(2))
    _ = manager.send(Server.meals.add(stew(milk, 6, march(1))))
    expect shelved(ann, crate)?.surplus == 10
    _ = ann.send(taking(crate, 5))
    expect shelved(ann, crate)?.surplus == 10
    entry_ids = ann.send(taking(crate, 4))
    expect shelved(ann, crate)?.surplus == 9
    ann.send(Server.log.undo_take(entry_ids))
    expect shelved(ann, crate)?.surplus == 10
    wait(24h)
    expect shelved(ann, crate)?.surplus == 13
  })
}

test "a weekly meal has no end, and can be changed after its first date" {
  play(() => {
    manager = signed_in("admin")
    beans = add_food(manager, "Beans", :can, 0)
    cans = deliver(manager, beans, 100_000, Date { year: 2099, month: 12, day: 31 })
    (was, now) =
      (stew(beans, 10, march(4), is_weekly: true), stew(beans, 20, march(4), is_weekly: true))
    id = manager.send(Server.meals.add(was))
    expect shelved(manager, cans)?.surplus == 61_990
    wait(24h * 7)
    expect manager.send(Server.meals.update(id, Edit.of(was, now))) == now
    expect shelved(manager, cans)?.surplus == 24_000
    expect manager.send(Server.meals.update(id, Edit.of(now, MealDetails {
      ..now,
      date: march(5),
    }))) fails e and e.kind is :invalid
  })
}

test "a new meal is from today to 365 days ahead, and has each food once" {
  play(() => {
    Sample { manager, milk, .. } = milk_kitchen()
    for date in [Date { year: 2028, month: 3, day: 1 }, Date { year: 2027, month: 2, day: 28 }] {
      expect manager.send(Server.meals.add(stew(milk, 1, date))) fails e
        and e.message == "Choose a date from today to 365 days ahead."
    }

    last = stew(milk, 1, Date { year: 2028, month: 2, day: 29 })
    twice = MealDetails {
      ..last,
      lines: [line_of(milk, 1), Line { ..line_of(milk, 2), id: "new" }],
    }

    expect manager.send(Server.meals.add(twice)) fails e
      and e.message == "This meal already has Milk."
    _ = manager.send(Server.meals.add(last))
    expect timings(manager, milk) == [Timing { date: last.date }]
  })
}

test "only a weekly meal's own dates can be skipped, and only within 365 days" {
  play(() => {
    Sample { manager, milk, .. } = milk_kitchen()
    once = manager.send(Server.meals.add(stew(milk, 1, march(4))))
    weekly = manager.send(Server.meals.add(stew(milk, 1, march(11), is_weekly: true)))
    expect manager.send(Server.meals.skip(once, march(4))) fails e and e.kind is :invalid
    for date in [march(4), march(12), Date { year: 2028, month: 3, day: 2 }] {
      expect manager.send(Server.meals.skip(weekly, date)) fails e and e.kind is :invalid
    }
  })
}

test "a change has to have seen every skip, and keeps those that the meal still falls on" {
  play(() => {
    Sample { manager, milk, .. } = milk_kitchen()
    first = stew(milk, 1, march(4), is_weekly: true)
    id = manager.send(Server.meals.add(first))
    for day in [18, 4, 18] { manager.send(Server.meals.skip(id, march(day))) }
    kill()
    start([])
    later = stew(milk, 1, march(11), is_weekly: true)
    expect manager.send(Server.meals.update(id, Edit.of(first, later))) fails _
    expect manager.send(Server.meals.remove(Seen.of(PlannedMeal { id, details: first }))) fails _

    seen = MealDetails { ..first, skipped: [march(4), march(18)] }
    moved = manager.send(Server.meals.update(id, Edit.of(seen, later)))
    expect moved.skipped == [march(18)]
    _ = manager.send(Server.meals.update(id, Edit.of(moved, stew(milk, 1, march(18)))))
    expect timings(manager, milk) == [Timing { date: march(18) }]
  })
}

test "when managers change and remove one meal at once, just one of them is saved" {
  play(() => {
    Sample { manager, milk, .. } = milk_kitchen()
    (bo, details) = (invited("bo", :manager).0, stew(milk, 1, march(4)))
    id = manager.send(Server.meals.add(details))
    simulate(only: [], () => {
      replies = tasks.map_index(3, i => match i {
        0 => manager.post_call(Server.meals.remove(Seen.of(PlannedMeal { id, details })))
        else => bo.post_call(Server.meals.update(id, Edit.of(details, stew(milk, 1, march(i)))))
      })

      [winner] = [0, 1, 2].filter(i => replies[i].status() is 200 | 204) else panic("not just one")
      expect timings(bo, milk).map(it => Int(it.date.day)) == [winner].filter(it => it > 0)
    })
  })
}

test "a food can't be removed while a weekly meal names it" {
  play(() => {
    manager = signed_in("admin")
    eggs = add_food(manager, "Eggs", :dozen, 10)
    details = stew(eggs, 1, march(1), is_weekly: true)
    id = manager.send(Server.meals.add(details))
    wait(24h)
    expect manager.send(Server.foods.remove(eggs)) fails e
      and e.message == "Eggs can't be removed while it's planned for Stew."
    manager.send(Server.meals.remove(Seen.of(PlannedMeal { id, details })))
    manager.send(Server.foods.remove(eggs))
  })
}
