import server/scenarios { kill, start }
import ./giving
import ./main { play }
import ./pantry
import ./sample_kitchen { Sample, march, milk_kitchen, shelved }
import ./shelves { taking }

with scenarios

test "a run of dates is closed in one step, lasts through a restart, and reopens one at a time" {
  play(() => {
    Sample { manager, early, late, .. } = milk_kitchen()
    manager.send(Server.closed_dates.close(march(3)))
    manager.send(Server.closed_dates.close(march(2), march(4)))
    kill()
    start([])
    expect shelved(manager, early)?.surplus == 3 and shelved(manager, late)?.surplus == 7
    manager.send(Server.closed_dates.reopen(march(3)))
    expect shelved(manager, early)?.surplus == 1 and shelved(manager, late)?.surplus == 7
  })
}

test "a cook can't close or reopen a date" {
  play(() => {
    ann = milk_kitchen().ann
    for call in [Server.closed_dates.close(march(2)), Server.closed_dates.reopen(march(2))] {
      expect ann.send(call) fails e and e.kind is :forbidden
    }
  })
}

test "a run is refused whole unless it goes forward, within today and 365 days ahead" {
  play(() => {
    Sample { manager, milk, .. } = milk_kitchen()
    for (first, last) in [
      (Date { year: 2027, month: 2, day: 28 }, march(2)),
      (march(2), Date { year: 2028, month: 3, day: 1 }),
      (march(3), march(2)),
    ] {
      expect manager.send(Server.closed_dates.close(first, last)) fails e and e.kind is :invalid
    }

    expect manager.send(Server.pantry.one(milk)).plan.closed.is_empty()
    manager.send(Server.closed_dates.close(march(1), Date { year: 2028, month: 2, day: 29 }))
    expect manager.send(Server.pantry.one(milk)).plan.closed.size == 366
  })
}

test "food can be taken and handed over on a closed date, and no other day needs less for it" {
  play(() => {
    Sample { manager, ann, early, late, .. } = milk_kitchen()
    manager.send(Server.closed_dates.close(march(1)))
    manager.send(Server.giving.set_aside(late, 1))
    manager.send(Server.giving.hand_over(late, 1, ""))
    _ = ann.send(taking(early, 3))
    expect shelved(ann, late)?.surplus == 2
  })
}
