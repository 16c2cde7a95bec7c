// What a take for a meal does to the forecast, and when one is refused.
import calls { Edit, ExportCall, Seen }
import tasks
import test_tabs
import server/scenarios { TestClient, kill, start, wait }
import ../share/food_plan { MealDay }
import ./closed_dates
import ./giving
import ./log
import ./main { play }
import ./meals { MealDetails }
import ./page_steps { choose }
import ./pantry
import ./people { invited }
import ./sample_kitchen { Larder, add_food, deliver, march, set_time_zone, taking }
import ./shelves { Pick }

with scenarios

test "a take for a meal comes off that meal, and too much changes no other need" with test_tabs {
  play(() => {
    milk = Larder("Milk", :liter, 14, 30, use_by: 5)
    pudding = milk.plan("Pudding", 6, 3)
    expect milk.left_over() == 14
    _ = milk.ann.send(milk.taking_for(pudding, 3, 4))
    expect milk.needs([1, 2, 3, 4]) == [2, 2, 4, 2] and milk.left_over() == 14
    _ = milk.ann.send(milk.taking_for(pudding, 3, 5))
    expect milk.needs([1, 2, 3, 4]) == [2, 2, 2, 2] and milk.left_over() == 11
    expect milk.ann.open_tab("/foods/{milk.food}")
      .is_visible("9 liters taken today, and 9 in the last 7 days")
    _ = milk.ann.send(taking(milk.crate, 2))
    expect milk.needs([1, 2, 3, 4]) == [0, 2, 2, 2] and milk.left_over() == 11
    expect milk.ann.send(Server.log.for_month(none)).totals[0].taken == 11
  })
}

test "on a meal's own day, a take for no meal comes off what's still needed" {
  play(() => {
    milk = Larder("Milk", :liter, 14, 30, use_by: 5)
    _ = milk.ann.send(milk.taking_for(milk.plan("Pudding", 6, 3), 3, 4))
    wait(48h)
    kill()
    start([])
    expect milk.needs([3]) == [4] and milk.left_over() == 18
    _ = milk.ann.send(taking(milk.crate, 3))
    expect milk.needs([3]) == [1] and milk.left_over() == 18
  })
}

test "a take for one of today's meals leaves today's share and its other meals" {
  play(() => {
    milk = Larder("Milk", :liter, 14, 30, use_by: 5)
    (pudding, _) = (milk.plan("Pudding", 6, 1), milk.plan("Pudding", 3, 1))
    entry_ids = milk.ann.send(milk.taking_for(pudding, 1, 10))
    expect milk.needs([1, 2]) == [5, 2]
    milk.ann.send(Server.log.undo_take(entry_ids))
    expect milk.needs([1, 2]) == [11, 2] and milk.free() == 30
  })
}

test "a take counts whenever its meal is on that date, and doesn't stop an open form"
    with test_tabs {
  play(() => {
    beans = Larder("Beans", :can, 0, 100, use_by: 18)
    var chili = beans.plan("Chili", 20, 4, is_weekly: true)
    expect beans.left_over() == 40
    office = beans.manager.open_tab("/plan")
    choose(office, "More for Chili on Thu, Mar 4", "Change")
    office.type("Amount 1", "25")
    _ = beans.ann.send(beans.taking_for(chili, 4, 20))
    expect beans.needs([4, 11, 18]) == [0, 20, 20] and beans.left_over() == 40
    wait(5s)
    office.click("Save the meal")
    expect office.is_visible("The meal is changed.")
    chili.details.lines[0].amount = 25
    expect beans.needs([4]) == [5] and beans.left_over() == 25

    beans.manager.send(Server.meals.skip(chili.id, march(4)))
    expect beans.left_over() == 30
    beans.manager.send(Server.meals.restore(chili.id, march(4)))
    expect beans.left_over() == 25
    chili = beans.change(chili, MealDetails { ..chili.details, date: march(5) })
    expect beans.left_over() == 30
    chili = beans.change(chili, MealDetails { ..chili.details, date: march(4) })
    expect beans.left_over() == 25

    // A new meal isn't the one that it was taken for, whatever its name.
    beans.manager.send(Server.meals.remove(Seen.of(chili)))
    _ = beans.plan("Chili", 25, 4)
    expect beans.free() == 80 and beans.needs([4]) == [25]
  })
}

test "a take is refused for a meal outside the seven days, or of what's set aside" {
  play(() => {
    chicken = Larder("Chicken", :kg, 0, 30, use_by: 20)
    (sunday, curry) = (chicken.plan("Stew", 15, 7), chicken.plan("Curry", 6, 8))
    chicken.manager.send(Server.giving.set_aside(chicken.crate, 9))
    expect chicken.ann.send(chicken.taking_for(curry, 8, 1)) fails e
      and e.message == "Food can only be taken for a meal in the seven days from today."
    expect chicken.ann.send(chicken.taking_for(sunday, 7, 22)) fails e
      and e.message == "The manager has set 9 kg aside to give away, which leaves 21 kg."
    expect chicken.free() == 21
    wait(24h * 7)
    expect chicken.ann.send(chicken.taking_for(sunday, 7, 1)) fails e and e.kind is :invalid
    _ = chicken.ann.send(chicken.taking_for(curry, 8, 1))
  })
}

test "a take is refused whole if its meal doesn't name one of its foods" {
  play(() => {
    chicken = Larder("Chicken", :kg, 0, 30, use_by: 20)
    sack = deliver(chicken.ann, add_food(chicken.manager, "Rice", :kg, 0), 5, march(20))
    picks = [chicken.crate, sack].map(id => Pick { delivery_id: id, quantity: 1 })
    chosen = MealDay { meal_id: chicken.plan("Stew", 15, 7).id, date: march(7) }
    expect chicken.ann.send(Server.shelves.take_food(picks, chosen)) fails e
      and e.message == "Stew doesn't use Rice now."
    expect chicken.free() == 30
  })
}

test "a take still counts if a new time zone puts its meal over seven days away" {
  play(() => {
    chicken = Larder("Chicken", :kg, 0, 30, use_by: 20)
    _ = chicken.ann.send(chicken.taking_for(chicken.plan("Stew", 15, 7), 7, 10))
    set_time_zone(chicken.manager, "Pacific/Honolulu")
    page = chicken.ann.send(Server.pantry.one(chicken.food))
    expect page.kitchen.today < march(1) and page.stock.offered_meals.is_empty()
    expect chicken.left_over() == 15
  })
}

test "when cooks take for a meal as a manager closes its date, each take counts or takes nothing" {
  play(() => {
    chicken = Larder("Chicken", :kg, 0, 30, use_by: 20)
    (meal, cooks) = (chicken.plan("Stew", 15, 7), [copy chicken.ann, invited("bo").0])
    simulate(only: [], () => {
      replies = tasks.map_index(3, i => match i {
        2 => chicken.manager.post_call(Server.closed_dates.close(march(7)))
        else => cooks[i].post_call(chicken.taking_for(meal, 7, 4 + i))
      })

      expect replies[2].status() == 200
      expect replies[..2].all(it => it.status() == 200 or it.contains("so Stew is off"))
      taken = [0, 1].sum(i => if replies[i].status() == 200 { 4 + i } else { 0 })
      chicken.manager.send(Server.closed_dates.reopen(march(7)))
      expect chicken.free() == 30 - taken and chicken.needs([7]) == [15 - taken]
    })
  })
}
