// Kitchens for scenes to start from, and the requests that scenes share. It's Monday, March 1, and
// the kitchen cooks every day.
import calls { Edit, ExportCall }
import time { Date }
import server/scenarios { TestClient }
import ../share/food_plan { MealDay }
import ../share/pace { CookingDays }
import ../share/shelf { ShelvedDelivery }
import ../share/units { Count, Quantity, Unit }
import ./account { signed_in }
import ./deliveries { Details, Note }
import ./foods { FoodName, Naming }
import ./meals { Line, MealDetails, PlannedMeal }
import ./pantry
import ./people { invited }
import ./schedule { Schedule }
import ./shelves { Pick }

pub fn march(day: Int) -> Date { Date.of(2027, 3, day) else panic("March has no such day") }

// ## The usual kitchen

pub data Sample { manager: TestClient, ann: TestClient, milk: Text, early: Text, late: Text }

// The kitchen needs 2 liters of milk a day, and Ann, a cook, has recorded two deliveries.
// - `early` has 5 liters until Wednesday. It gives 2, 2 and 1, and none is left over.
// - `late` has 9 until Friday. It gives 1 on Wednesday and then 2 and 2, so 4 are left over.
pub fn milk_kitchen() -> Sample {
  (manager, ann) = (signed_in("admin"), invited("ann").0)
  milk = add_food(manager, "Milk", :liter, 14)
  late = deliver(ann, milk, 9, march(5), "Hill Dairy")
  early = deliver(ann, milk, 5, march(3), "Food bank")
  Sample { manager, ann, milk, early, late }
}

// ## A kitchen with figures of a test's own

// It has one delivery of one food. Its days are those of March.
pub data Larder { manager: TestClient, ann: TestClient, food: Text, crate: Text }

pub fn Larder.new(name: Str, unit: Unit, need: Count, quantity: Quantity, use_by: Int) -> Larder {
  (manager, ann) = (signed_in("admin"), invited("ann").0)
  food = add_food(manager, Text(name), unit, need)
  Larder { manager, ann, food, crate: deliver(ann, food, quantity, march(use_by)) }
}

pub fn Larder.plan(
  self,
  name: Str,
  amount: Quantity,
  day: Int,
  is_weekly: Bool = false,
) -> PlannedMeal {
  details = MealDetails { ..stew(@food, amount, march(day), is_weekly: is_weekly), name }
  PlannedMeal { id: @manager.send(Server.meals.add(details)), details }
}

pub fn Larder.change(self, meal: PlannedMeal, details: MealDetails) -> PlannedMeal {
  PlannedMeal {
    ..meal,
    details: @manager.send(Server.meals.update(meal.id, Edit.of(meal.details, details))),
  }
}

pub fn Larder.taking_for(
  self,
  meal: PlannedMeal,
  day: Int,
  quantity: Count,
) -> ExportCall<List<Text>> {
  chosen = MealDay { meal_id: meal.id, date: march(day) }
  Server.shelves.take_food([Pick { delivery_id: @crate, quantity }], chosen)
}

pub fn Larder.free(self) -> Int { shelved(@ann, @crate)?.free else 0 }
pub fn Larder.left_over(self) -> Int { shelved(@ann, @crate)?.surplus else 0 }

// What each of those days still needs, as the food's screen works it out.
pub fn Larder.needs(self, days: [Int]) -> List<Int> {
  page = @ann.send(Server.pantry.one(@food))
  need = page.stock.food.weekly_need else 0
  pace = shelf.replay(page.kitchen, need, page.stock.taken_for_no_meal, page.plan, []).pace
  days.map(
    day => pace.need_in(day - Int(pace.today.day) + 1) - pace.need_in(day - Int(pace.today.day))
  )
}

// ## Requests

// Returns the new food's id.
pub fn add_food(manager: TestClient, name: FoodName, unit: Unit, weekly_need: Count?) -> Text {
  id = manager.send(Server.foods.add(Naming { name, unit }))
  _ = manager.send(Server.foods.set_weekly_need(id, Edit<Count?>.of(none, weekly_need)))
  id
}

// As many foods as a page of a table has rows, each with a delivery.
pub fn add_a_page_of_foods(manager: TestClient, use_by: Int) {
  for i in 0..25 {
    _ = deliver(manager, add_food(manager, "Beans {i}", :can, 0), 1, march(use_by))
  }
}

pub fn change_unit(manager: TestClient, id: Str, unit: Unit) {
  food = manager.send(Server.foods.list()).first_where(it => it.id == id) else panic("not listed")
  was = Naming { name: food.name, unit: food.unit }
  _ = manager.send(Server.foods.rename(id, Edit.of(was, Naming { ..was, unit })))
}

pub fn set_time_zone(manager: TestClient, time_zone: Str) {
  change_schedule(manager, usual => Schedule { ..usual, time_zone })
}

pub fn set_cooking_days(manager: TestClient, cooking_days: CookingDays) {
  change_schedule(manager, usual => Schedule { ..usual, cooking_days })
}

fn change_schedule(manager: TestClient, changed: fn(Schedule) -> Schedule) {
  usual = manager.send(Server.schedule.get())
  _ = manager.send(Server.schedule.update(Edit.of(usual, changed(usual))))
}

pub fn deliver(
  cook: TestClient,
  food_id: Str,
  quantity: Quantity,
  use_by: Date,
  source: Note = "",
) -> Text {
  cook.send(Server.deliveries.record(:known(food_id), Details { quantity, use_by, source }))
}

pub fn shelved(cook: TestClient, id: Str) -> ShelvedDelivery? {
  cook.send(Server.pantry.all()).flat_map(it => it.deliveries).first_where(it => it.id == id)
}

pub fn taking(delivery_id: Str, quantity: Count) -> ExportCall<List<Text>> {
  Server.shelves.take_food([Pick { delivery_id, quantity }])
}

pub fn line_of(food_id: Str, amount: Quantity) -> Line {
  Line { id: food_id, food_id: Text(food_id), amount }
}

pub fn stew(food_id: Str, amount: Quantity, date: Date, is_weekly: Bool = false) -> MealDetails {
  MealDetails { name: "Stew", date, is_weekly, lines: [line_of(food_id, amount)] }
}
