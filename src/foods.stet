// The foods that the kitchen keeps, and how much of each a normal week needs.
import calls { Edit }
import fields
import time { Date }
import server/backend { Now, Tx, User }
import ../share/food_names
import ../share/units { Count, Unit }
import ./access
import ./outlook
import ./rows { Food }
import ./state { State }
import ./takes

pub type FoodName = rows.FoodName
pub data Naming { name: FoodName, unit: Unit = :kg }

pub data ListedFood {
  key id: Text,
  name: FoodName,
  unit: Unit,
  weekly_need: Count?,
  taken_this_week: Int,
}

pub ListedFood is fields.Fields

export query list(_user: User, db: State, now: Now) -> List<ListedFood> {
  today = db.today(now)
  db.foods.all_by(it => it.spelling).map(row => listed(db, row.key(), row.value(), today))
}

pub fn listed(db: State, id: Str, food: Food, today: Date) -> ListedFood {
  Food { name, unit, weekly_need, .. } = food
  taken_this_week = takes.taken_in_last_days(db, id, today, 7)
  ListedFood { id, name, unit, weekly_need, taken_this_week }
}

// A cook may add one, since a donation can be anything. Returns its id.
export mutation add(edit db: State, edit tx: Tx, naming: Naming) -> Text {
  create(edit db, edit tx, naming)
}

pub fn create(edit db: State, edit tx: Tx, naming: Naming) -> Text {
  id = tx.new_id()
  db.foods.insert(id, Food { name: free_name(db, id, naming.name), unit: naming.unit })
  id
}

export mutation rename(edit db: State, edit tx: Tx, id: Text, change: Edit<Naming>) -> Naming {
  access.check_manager(tx, "change a food")
  food = access.food(db, id)
  typed = change.over(Naming { name: food.name, unit: food.unit })
  (name, unit) = (free_name(db, id, typed.name), typed.unit)
  db.foods.put(id, Food { ..food, name, unit })
  Naming { name, unit }
}

export mutation set_weekly_need(
  edit db: State,
  edit tx: Tx,
  id: Text,
  change: Edit<Count?>,
) -> Count? {
  access.check_manager(tx, "say what a week needs")
  food = access.food(db, id)
  weekly_need = change.over(food.weekly_need)
  db.foods.put(id, Food { ..food, weekly_need })
  weekly_need
}

export mutation remove(edit db: State, edit tx: Tx, id: Text) {
  access.check_manager(tx, "remove a food")
  food = access.food(db, id)
  if db.deliveries.count_by(it => it.on_shelf, id) > 0 {
    fail calls.invalid("{food.name} can't be removed while some is on the shelves.")
  }

  if outlook.meals_with(db, id, db.today(tx.now)).first() is some((_, meal)) {
    fail calls.invalid("{food.name} can't be removed while it's planned for {meal.name}.")
  }

  db.foods.put(id, Food { ..food, is_removed: true })
}

// Returns the name to save for the food `id`, and refuses one that's another food's.
fn free_name(db: State, id: Str, typed: FoodName) -> FoodName {
  saved = db.foods.get(id)?.name
  name = food_names.to_save(typed, saved)
  if not food_names.keeps_spelling(name, saved) {
    for row in db.foods.all_with_key(it => it.identity, food_names.identity(name)) {
      if row.key() == id { continue }
      fail calls.invalid("The pantry already has {row.value().name}.", field: "name")
    }
  }

  FoodName.of(name) else fail calls.invalid("Enter a name.", field: "name")
}
