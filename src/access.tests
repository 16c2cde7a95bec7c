import server/access_test { Customer }
import server/scenarios { anonymous }
import server/two_worlds
import ./account { signed_in }
import ./foods { Naming }
import ./giving
import ./log
import ./main { play }
import ./meals
import ./pantry
import ./people { invited }
import ./plan
import ./sample_kitchen { Sample, add_food, deliver, march, milk_kitchen, shelved, stew, taking }

// This finds each export by itself. It fails if a visitor or someone who has left can use one, or
// if a cook can use what's only for managers. The pantry itself is shared.
test "each route keeps out those who may not use it" with scenarios {
  set_time_limit(5m)
  access_test.run(play, set_up_users, [
    :shared("/_calls/reset/*"),
    :shared("/_calls/closed_dates/*"),
    :shared("/_calls/deliveries/*"),
    :shared("/_calls/foods/*"),
    :shared("/_calls/giving/*"),
    :shared("/_calls/log/for_month"),
    :shared("/_calls/meals/*"),
    :shared("/_calls/pantry/*"),
    :shared("/_calls/plan/*"),
    :shared("/_calls/schedule/*"),
    :shared("/_calls/shelves/*"),
  ])
}

// The test above lets a `:shared` route send anything. This one plays a scene twice, changing only
// a secret, and fails if any route then sends an outsider something different.
test "only a manager can tell what someone's email address is" with scenarios {
  set_time_limit(5m)
  two_worlds.run(play, worlds => {
    (admin, (bo, _)) = (signed_in("admin"), invited("bo"))

    // This gives the routes for giving food away, and for meals, something to be tried on.
    milk = add_food(admin, "Milk", :liter, 0)
    admin.send(Server.giving.set_aside(deliver(bo, milk, 900, march(9)), 500))
    for caller in [copy admin, copy bo, anonymous()] {
      _ = caller.post_call(Server.meals.add(stew(milk, 1, march(4))))
    }

    _ = worlds.secretly_either(
      owner: admin,
      outsiders: [bo, anonymous()],
      () => admin.post_call(Server.people.invite("Ann", "ann@example.com", :cook)),
      () => admin.post_call(Server.people.invite("Ann", "amy@example.com", :cook)),
    )
  })
}

test "a visitor, or a cook who has left, can't see or take anything" with scenarios {
  play(() => {
    Sample { manager, milk, late, .. } = milk_kitchen()
    (bo, bo_id) = invited("bo")
    manager.send(Server.people.set_disabled(bo_id, true))
    for stranger in [anonymous(), bo] {
      replies = [
        stranger.post_call(Server.pantry.all()),
        stranger.post_call(Server.pantry.one(milk)),
        stranger.post_call(Server.plan.week()),
        stranger.post_call(Server.foods.list()),
        stranger.post_call(Server.log.for_month(none)),
        stranger.post_call(taking(late, 1)),
        stranger.post_call(Server.giving.set_aside(late, 1)),
      ]
      expect replies.all(reply => reply.status() == 401)
    }

    expect shelved(manager, late)?.free == 9
  })
}

// What a cook may use comes after `except`, so that a route that's added later is refused too.
const only_for_managers = """
  /_calls/giving/* /_calls/foods/* /_calls/schedule/* /_calls/closed_dates/* /_calls/meals/*
  except /_calls/foods/list /_calls/foods/add /_calls/schedule/get /_calls/schedule/time_zones
  """

// This is called for each of two users, on one server. If the test can't make an export work, it
// prints a line to add here, and a release waits for that.
fn set_up_users(name: Str) -> Customer {
  ((cook, _), (signed_out, _)) = (invited(name), invited("old-{name}"))
  expect signed_out.post("/_calls/sign_out", "").status() == 204
  (manager, (leaver, leaver_id)) = (signed_in("admin"), invited("left-{name}", :manager))

  // This gives the test a second entry to try undo_take on.
  sack = deliver(cook, cook.send(Server.foods.add(Naming { name })), 9, march(9))
  _ = cook.send(taking(sack, 1))

  Customer {
    people: [copy cook],
    staff: [copy manager],
    staff_only: ["/_calls/people/*", "/_calls/account/rename"],
    refused: [(signed_out, "/_calls/account/me"), (cook, only_for_managers)],
    leavers: [(leaver, manager.new_call(Server.people.set_disabled(leaver_id, true)))],
  }
}
