// The foods that the kitchen keeps.
import calls
import unicode
import server/backend { Tx, User }
import ../share/units { Unit }
import ./rows { Food, FoodName }
import ./state { State }

pub data ListedFood { key id: Text, name: Text, unit: Unit }

export query list(_user: User, db: State) -> List<ListedFood> {
  db.foods.all_by(it => it.name).map(row => {
    ListedFood { id: row.key(), name: row.value().name, unit: row.value().unit }
  })
}

export mutation add(edit db: State, edit tx: Tx, name: FoodName, unit: Unit) -> Text {
  id = tx.new_id()
  db.foods.insert(id, Food { name: free_name(db, id, name), unit })
  id
}

// Trims a name for the food `id`, and refuses one that another food has.
fn free_name(db: State, id: Str, typed: FoodName) -> FoodName {
  if db.foods.find(it => it.name, unicode.name_key(typed)) is some((other_id, other))
      and other_id != id {
    fail calls.invalid("The pantry already has {other.name}.", field: "name")
  }

  FoodName.of(Text(unicode.trim(typed))) else fail calls.invalid("Enter a name.", field: "name")
}
