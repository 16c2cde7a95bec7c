import server/scenarios
import ./account { signed_in }
import ./main { play }

with scenarios

test "two foods can't share a name, whatever its capitals and spaces" {
  play(() => {
    manager = signed_in("admin")
    _ = manager.send(Server.foods.add(" Crème fraîche ", :tub))
    expect manager.send(Server.foods.add("CRÈME FRAÎCHE", :kg)) fails e
      and e.message == "The pantry already has Crème fraîche."
  })
}
