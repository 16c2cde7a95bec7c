// Runs generated days in the kitchen on the real server and on a plain model of NOTES.md, and
// compares them after every step. The model calls none of the program's code.
import calls { Edit, Seen }
import time
import server/scenarios { TestClient, kill, start, wait }
import ../share/food_plan { MealDay }
import ../share/units { Count }
import ./account { signed_in }
import ./deliveries { Details }
import ./main { play }
import ./meals { MealDetails, PlannedMeal }
import ./people { invited }
import ./sample_kitchen { add_food, deliver, line_of, march, taking }
import ./shelves { Pick }

// ## The model

type Place = free | aside | taken | given_away | thrown_out

// A delivery, with a place for each of its units. Its date is a day of March.
data Crate { id: Text, food: Int, use_by: Int, is_by_manager: Bool, units: List<Place> }

fn Crate.count(self, place: Place) -> Int { @units.count(it => it == place) }

fn Crate.move(edit self, quantity: Int, source: Place, target: Place) {
  for _ in 0..quantity {
    @units[@units.find(source) else panic("they were counted")] = target
  }
}

table Move              | source: Place | target: Place | is_for_managers: Bool | needs_good_food: Bool {
  cook                  | :free         | :taken        | false                 | true
  throw_out             | :free         | :thrown_out   | false                 | false
  set_aside             | :free         | :aside        | true                  | true
  put_back              | :aside        | :free         | true                  | false
  hand_over             | :aside        | :given_away   | true                  | true
  throw_out_uncollected | :aside        | :thrown_out   | true                  | false
}

// Units that left the kitchen, by an entry that hasn't been undone.
data Exit {
  entry_id: Text,
  crate: Int,
  quantity: Int,
  source: Place,
  place: Place,
  day: Int,
  is_by_manager: Bool,
  meal: (Text, Int)? = none,  // the id and the day of the dish that they were taken for
}

// A meal, which needs the same amount of each of its foods.
data Dish {
  id: Text,
  foods: List<Int>,
  amount: Int,
  day: Int,
  is_weekly: Bool,
  skipped: List<Int> = [],
}

fn Dish.is_due(self, day: Int) -> Bool {
  day == @day or (@is_weekly and day > @day and @is_due(day - 7))
}

data Model {
  today: Int = 1,
  weekly_needs: List<Count?> = [10, 3],
  crates: List<Crate> = [],
  exits: List<Exit> = [],
  dishes: List<Dish> = [],
  closed: List<Int> = [],
}

fn Model.is_served(self, dish: Dish, food: Int, day: Int) -> Bool {
  dish.foods.has(food) and dish.is_due(day) and not dish.skipped.has(day) and not @closed.has(day)
}

// What was taken for a dish and will still be good on its day, or else what won't.
fn Model.taken_for(self, dish: Dish, food: Int, day: Int, lasts: Bool = true) -> Int {
  @exits
    .filter(it => it.meal == (dish.id, day) and @crates[it.crate].food == food)
    .filter(it => (@crates[it.crate].use_by >= day) == lasts)
    .sum(it => it.quantity)
}

// Cooks one unit at a time until every date has passed, and returns the crates as they'd be then,
// and the day of each unit that was missing.
fn Model.cook_ahead(self, food: Int) -> (List<Crate>, List<Int>) {
  weekly_need = @weekly_needs[food] else 0
  last_date = max(@today + 13, @crates.map(it => it.use_by).max() else 0)
  takes = @exits.filter(it => {
    it.place is :taken and it.meal is none and it.day == @today and @crates[it.crate].food == food
  })

  var crates = copy @crates, sevenths = 0, missed = List<Int>()
  for day in @today..=last_date {
    if @closed.has(day) { continue }
    sevenths += weekly_need
    for dish in @dishes {
      if @is_served(dish, food, day) {
        sevenths += 7 * max(0, dish.amount - @taken_for(dish, food, day))
      }
    }

    if day == @today {
      sevenths = max(0, sevenths - 7 * takes.sum(it => it.quantity))
    }

    while 2 * sevenths >= 7 {
      sevenths -= 7
      good = List.filled_by(crates.size, i => i).filter(i => {
        crates[i].food == food and crates[i].use_by >= day and crates[i].count(:free) > 0
      })

      if good.min_by(i => (crates[i].use_by, i)) is some(i) {
        crates[i].move(1, :free, :taken)
      } else {
        missed.push(day)
      }
    }
  }

  (crates, missed)
}

fn Model.surplus(self, index: Int) -> Int {
  Crate { food, use_by, .. } = @crates[index]
  if @weekly_needs[food] is none or use_by < @today { return 0 }
  @cook_ahead(food).0[index].count(:free)
}

fn Model.ever_cooked(self, food: Int) -> Int { @cook_ahead(food).0.sum(it => it.count(:taken)) }

fn Model.with_good_food_put_back(self) -> Model {
  var imagined = copy self
  for edit crate in imagined.crates {
    if crate.use_by >= @today { crate.move(crate.count(:aside), :aside, :free) }
  }

  imagined
}

fn Model.needed_again(self, food: Int) -> Int {
  @with_good_food_put_back().ever_cooked(food) - @ever_cooked(food)
}

fn Model.shortfall(self, index: Int, quantity: Int) -> Int {
  (food, imagined) = (@crates[index].food, @with_good_food_put_back())
  var without_gift = copy imagined
  without_gift.crates[index].move(quantity, :free, :given_away)
  imagined.ever_cooked(food) - without_gift.ever_cooked(food)
}

fn Model.allows(self, is_manager: Bool, move: Move, index: Int, quantity: Int) -> Bool {
  if move.is_for_managers and not is_manager { return false }
  if move.needs_good_food and @crates[index].use_by < @today { return false }
  quantity <= if move is :set_aside { @surplus(index) } else { @crates[index].count(move.source) }
}

// ## The steps
// Their numbers are small, so that dates tie, deliveries run out and people pick the same one.

type FoodIndex = Int where 0 <= it <= 1
type Few = Int where 0 <= it <= 3
type Amount = Int where 1 <= it <= 9

data Recipe {
  food: FoodIndex,
  has_both: Bool,
  amount: Amount,
  days_from_yesterday: Few,
  is_weekly: Bool,
}

type Step =
  | record(food: FoodIndex, quantity: Amount, days_left: Few)
  | move(Move, crate: Few, quantity: Amount)
  | take_for(dish: Few, is_second_week: Bool, crate: Few, quantity: Few)
  | correct(crate: Few, quantity: Amount, days_from_yesterday: Few)
  | undo(exit: Few)
  | set_need(food: FoodIndex, need: Amount?)
  | plan(Recipe)
  | replan(dish: Few, Recipe)
  | unplan(dish: Few)
  | skip(dish: Few, is_second_week: Bool, is_skipped: Bool)
  | close(days_from_today: Few, more_days: Few)
  | reopen(days_from_today: Few)
  | next_day
  | crash

data Turn { is_manager: Bool, step: Step }
type Turns = List<Turn> where 15 <= it.size <= 25

// A manager or the cook, with the ids of the kitchen's foods.
data Actor { client: TestClient, is_manager: Bool, food_ids: List<Text> }

data Trial { manager: TestClient, cook: TestClient, food_ids: List<Text>, model: Model }

// Each step is tried on the server, and is made in the model if that allows it.
fn Trial.take_turn(edit self, turn: Turn) {
  client = if turn.is_manager { copy @manager } else { copy @cook }
  actor = Actor { client, is_manager: turn.is_manager, food_ids: @food_ids }
  edit model = @model
  match turn.step {
    :record(food, quantity, days_left) => actor.record(edit model, food, quantity, days_left)
    :move(move, crate, quantity) => actor.move(edit model, move, crate, quantity)
    :take_for(dish, is_second_week, crate, more) => {
      actor.take_for(edit model, dish, is_second_week, crate, quantity: 1 + more)
    }
    :correct(crate, quantity, days) => actor.correct(edit model, crate, quantity, days)
    :undo(exit) => actor.undo(edit model, exit)
    :set_need(food, amount) => actor.set_need(edit model, food, amount.map(it => Count(it * 2)))
    :plan(recipe) => actor.plan(edit model, recipe)
    :replan(dish, recipe) => actor.replan(edit model, dish, recipe)
    :unplan(dish) => actor.unplan(edit model, dish)
    :skip(dish, is_second_week, is_skipped) => {
      actor.skip(edit model, dish, is_second_week, is_skipped)
    }
    :close(days, more_days) => actor.close(edit model, days, more_days)
    :reopen(days) => actor.reopen(edit model, days)
    :next_day => {
      wait(24h)
      model.today += 1
    }
    :crash => {
      kill()
      start([])
    }
  }
}

// Returns whether the call was saved. A refusal has to be the route's own, and not a rule's 500.
fn is_saved(status: Int, is_allowed: Bool) -> Bool {
  expect status / 100 == if is_allowed { 2 } else { 4 }
  is_allowed
}

// ## Steps on the shelves

fn Actor.record(self, edit model: Model, food: FoodIndex, quantity: Amount, days_left: Few) {
  use_by = model.today + days_left
  id = deliver(@client, @food_ids[food], quantity, march(use_by))
  units = List.filled(quantity, Place.free)
  model.crates.push(Crate { id, food, use_by, is_by_manager: @is_manager, units })
}

fn Actor.move(self, edit model: Model, move: Move, choice: Few, quantity: Amount) {
  index = choice % model.crates.size
  is_allowed = model.allows(@is_manager, move, index, quantity)
  id = copy model.crates[index].id
  shortfall = if is_allowed and move is :hand_over { model.shortfall(index, quantity) } else { 0 }
  if shortfall > 0 {
    expect @client.send(Server.giving.hand_over(id, quantity, "", shortfall - 1)) fails e
      and e.message.starts_with("That leaves the kitchen {shortfall} short")
  }

  if is_saved(send(@client, move, id, quantity, shortfall), is_allowed) {
    @note_move(edit model, move, index, quantity)
  }
}

// Returns the reply's status.
fn send(client: TestClient, move: Move, id: Str, quantity: Amount, shortfall: Count) -> Int {
  reply = match move {
    :cook => client.post_call(taking(id, quantity))
    :throw_out => client.post_call(Server.shelves.throw_out(id, quantity, ""))
    :set_aside => client.post_call(Server.giving.set_aside(id, quantity))
    :put_back => client.post_call(Server.giving.put_back(id, quantity))
    :hand_over => client.post_call(Server.giving.hand_over(id, quantity, "", shortfall))
    :throw_out_uncollected => client.post_call(Server.giving.throw_out(id, quantity, ""))
  }

  reply.status()
}

fn Actor.take_for(
  self,
  edit model: Model,
  dish_choice: Few,
  is_second_week: Bool,
  choice: Few,
  quantity: Amount,
) {
  if model.dishes.is_empty() { return }
  dish = copy model.dishes[dish_choice % model.dishes.size]
  (index, day) = (choice % model.crates.size, if is_second_week { dish.day + 7 } else { dish.day })
  is_allowed = model.allows(@is_manager, :cook, index, quantity)
    and model.is_served(dish, model.crates[index].food, day)
    and model.today <= day <= model.today + 6
    and day <= model.crates[index].use_by
  call = Server.shelves.take_food(
    [Pick { delivery_id: model.crates[index].id, quantity }],
    MealDay { meal_id: dish.id, date: date_of(day) },
  )
  if is_saved(@client.post_call(call).status(), is_allowed) {
    @note_move(edit model, :cook, index, quantity, meal: (dish.id, day))
  }
}

// Makes the move that the server has just saved.
fn Actor.note_move(
  self,
  edit model: Model,
  move: Move,
  index: Int,
  quantity: Amount,
  meal: (Text, Int)? = none,
) {
  model.crates[index].move(quantity, move.source, move.target)
  if move.target is :free | :aside { return }
  model.exits.push(Exit {
    entry_id: @client.send(Server.log.for_month(none)).entries[0].id,
    crate: index,
    quantity,
    source: move.source,
    place: move.target,
    day: model.today,
    is_by_manager: @is_manager,
    meal,
  })
}

fn Actor.correct(self, edit model: Model, choice: Few, quantity: Amount, days_from_yesterday: Few) {
  edit crate = model.crates[choice % model.crates.size]
  use_by = max(1, model.today - 1 + days_from_yesterday)
  was = Details { quantity: crate.units.size, use_by: march(crate.use_by) }
  change = Edit.of(was, Details { quantity, use_by: march(use_by) })
  call = Server.deliveries.correct(crate.id, change)

  logged = crate.units.filter(it => it is not :free)
  is_cooks = not crate.is_by_manager and not logged.any(it => it is :aside | :given_away)
  moves_passed_date = crate.use_by < model.today and use_by != crate.use_by
  is_allowed = (@is_manager or (is_cooks and not moves_passed_date)) and quantity >= logged.size
  if not is_saved(@client.post_call(call).status(), is_allowed) { return }
  crate.units = List.filled(quantity - logged.size, Place.free) + logged
  crate.use_by = use_by
}

fn Actor.undo(self, edit model: Model, choice: Few) {
  if model.exits.is_empty() { return }
  exit = copy model.exits[choice % model.exits.size]
  status = @client.post_call(Server.log.undo(exit.entry_id)).status()
  if not is_saved(status, @is_manager or not exit.is_by_manager) { return }
  model.crates[exit.crate].move(exit.quantity, exit.place, exit.source)
  model.exits.retain(it => it != exit)
}

// ## Steps that change what's needed

fn Actor.set_need(self, edit model: Model, food: FoodIndex, need: Count?) {
  change = Edit<Count?>.of(model.weekly_needs[food], need)
  call = Server.foods.set_weekly_need(@food_ids[food], change)
  if is_saved(@client.post_call(call).status(), @is_manager) { model.weekly_needs[food] = need }
}

fn Actor.plan(self, edit model: Model, recipe: Recipe) {
  dish = recipe.dish("", model.today)
  reply = @client.post_call(Server.meals.add(dish.details(@food_ids)))
  if not is_saved(reply.status(), @is_manager and dish.day >= model.today) { return }
  id = @client.send(Server.plan.week()).meals.last()?.id else panic("it's in this week")
  model.dishes.push(Dish { ..dish, id })
}

fn Actor.replan(self, edit model: Model, choice: Few, recipe: Recipe) {
  if model.dishes.is_empty() { return }
  edit dish = model.dishes[choice % model.dishes.size]
  wanted = recipe.dish(dish.id, model.today)
  call = Server.meals.update(dish.id, Edit.of(dish.details(@food_ids), wanted.details(@food_ids)))
  is_allowed = @is_manager and (wanted.day == dish.day or wanted.day >= model.today)
  if not is_saved(@client.post_call(call).status(), is_allowed) { return }
  dish = Dish {
    ..wanted,
    skipped: dish.skipped.filter(day => wanted.is_weekly and wanted.is_due(day)),
  }
}

fn Actor.unplan(self, edit model: Model, choice: Few) {
  if model.dishes.is_empty() { return }
  dish = copy model.dishes[choice % model.dishes.size]
  call = Server.meals.remove(Seen.of(PlannedMeal { id: dish.id, details: dish.details(@food_ids) }))
  if is_saved(@client.post_call(call).status(), @is_manager) {
    model.dishes.retain(it => it != dish)
  }
}

fn Actor.skip(self, edit model: Model, choice: Few, is_second_week: Bool, is_skipped: Bool) {
  if model.dishes.is_empty() { return }
  edit dish = model.dishes[choice % model.dishes.size]
  day = if is_second_week { dish.day + 7 } else { dish.day }
  call = if is_skipped {
    Server.meals.skip(dish.id, date_of(day))
  } else {
    Server.meals.restore(dish.id, date_of(day))
  }

  is_allowed = @is_manager and (not is_skipped or (dish.is_weekly and day >= model.today))
  if not is_saved(@client.post_call(call).status(), is_allowed) { return }
  dish.skipped.retain(it => it != day)
  if is_skipped { dish.skipped.push(day) }
}

fn Actor.close(self, edit model: Model, days_from_today: Few, more_days: Few) {
  first = model.today + days_from_today
  call = Server.closed_dates.close(date_of(first), date_of(first + more_days))
  if not is_saved(@client.post_call(call).status(), @is_manager) { return }
  for day in first..=first + more_days { model.closed.push(day) }
}

fn Actor.reopen(self, edit model: Model, days_from_today: Few) {
  day = model.today + days_from_today
  call = Server.closed_dates.reopen(date_of(day))
  if is_saved(@client.post_call(call).status(), @is_manager) {
    model.closed.retain(it => it != day)
  }
}

// The plan can run on past the end of March.
fn date_of(day: Int) -> time.Date { march(1).plus_days(day - 1) else panic("that's a real date") }

fn Recipe.dish(self, id: Str, today: Int) -> Dish {
  foods: List<Int> = if @has_both { [@food, 1 - @food] } else { [@food] }
  Dish { id, foods, amount: @amount, day: today - 1 + @days_from_yesterday, is_weekly: @is_weekly }
}

fn Dish.details(self, food_ids: [Text]) -> MealDetails {
  MealDetails {
    name: "Stew",
    date: date_of(@day),
    is_weekly: @is_weekly,
    lines: @foods.map(food => line_of(food_ids[food], @amount)),
    skipped: @skipped.sorted().map(date_of),
  }
}

// ## Comparing the server with the model

fn Trial.compare_shelves(self) {
  stocks = @cook.send(Server.pantry.all())
  for food, id in @food_ids {
    expect stocks.first_where(it => it.food.id == id)?.needed_again == @model.needed_again(food)
  }

  shown = stocks.flat_map(it => it.deliveries)
  expect shown.size == @model.crates.count(it => it.count(:free) + it.count(:aside) > 0)
  for delivery in shown {
    index = @model.crates.find_where(it => it.id == delivery.id) else panic("it was recorded")
    crate = @model.crates[index]
    expect delivery.use_by == march(crate.use_by) and delivery.received == crate.units.size
    expect delivery.free == crate.count(:free) and delivery.set_aside == crate.count(:aside)
    expect delivery.surplus == @model.surplus(index)
  }

  for totals in @cook.send(Server.log.for_month(none)).totals {
    own = @model.crates.filter(it => @food_ids[it.food] == totals.id)
    expect totals.delivered == own.sum(it => it.units.size)
    expect totals.taken == own.sum(it => it.count(:taken))
    expect totals.given_away == own.sum(it => it.count(:given_away))
    expect totals.thrown_out == own.sum(it => it.count(:thrown_out))
  }
}

fn Trial.compare_short_days(self) {
  stocks = @cook.send(Server.pantry.all())
  for first in [@model.today, @model.today + 7] {
    listed = @cook.send(Server.plan.week(date_of(first))).short_foods
    for food, id in @food_ids {
      missed = @model.cook_ahead(food).1.filter(day => first <= day < first + 7)
      (short, first_day) =
        (listed.first_where(it => it.food.id == id), missed.first().map(day => date_of(day)))
      expect (short?.total else 0) == missed.size and short?.first_day == first_day
      for i in 0..7 {
        expect (short?.by_day[i] else 0) == missed.count(day => day == first + i)
      }

      if first == @model.today {
        expect stocks.first_where(it => it.food.id == id)?.first_short_day == first_day
      }
    }
  }
}

fn Trial.compare_takes_for_meals(self) {
  (stocks, week) = (@cook.send(Server.pantry.all()), @cook.send(Server.plan.week()))
  for food, id in @food_ids {
    shown = week.foods.first_where(it => it.id == id) else panic("no food is removed")
    var offered = List<MealDay>()
    for day in @model.today..=@model.today + 6 {
      for dish in @model.dishes {
        takes = shown.takes.filter(it => it.meal_id == dish.id and it.date == date_of(day))
        expect takes.sum(it => it.quantity) == @model.taken_for(dish, food, day)
        expect takes.sum(it => it.not_lasting) == @model.taken_for(dish, food, day, lasts: false)
        if @model.is_served(dish, food, day) {
          offered.push(MealDay { meal_id: dish.id, date: date_of(day) })
        }
      }
    }

    expect stocks.first_where(it => it.food.id == id)?.offered_meals.map(it => it.day) == offered
  }
}

// Without this, few generated steps would find anything that's set aside, is needed again, is
// skipped, is taken for a meal or can be undone.
const opening: List<Turn> = [
  Turn { is_manager: false, step: :record(0, 9, 2) },
  Turn { is_manager: false, step: :record(0, 9, 1) },
  Turn { is_manager: true, step: :record(1, 9, 3) },
  Turn { is_manager: true, step: :move(:set_aside, 1, 6) },
  Turn { is_manager: true, step: :move(:hand_over, 1, 1) },
  Turn { is_manager: false, step: :move(:cook, 0, 1) },
  Turn { is_manager: true, step: :move(:throw_out_uncollected, 1, 1) },
  Turn { is_manager: true, step: :move(:set_aside, 2, 7) },
  Turn { is_manager: true, step: :set_need(1, 7) },
  Turn { is_manager: true, step: :move(:hand_over, 2, 2) },
  Turn {
    is_manager: true,
    step: :plan(Recipe {
      food: 0,
      has_both: true,
      amount: 2,
      days_from_yesterday: 1,
      is_weekly: true,
    }),
  },
  Turn { is_manager: true, step: :skip(0, true, true) },
  Turn { is_manager: false, step: :take_for(0, false, 0, 0) },
  Turn {
    is_manager: true,
    step: :plan(Recipe {
      food: 0,
      has_both: false,
      amount: 3,
      days_from_yesterday: 3,
      is_weekly: true,
    }),
  },
  Turn { is_manager: false, step: :take_for(1, false, 0, 1) },
]

test "the server agrees with a plain model of the kitchen" (turns: Turns) with scenarios {
  set_time_limit(5m)
  play(() => {
    (manager, cook) = (signed_in("admin"), invited("ann").0)
    food_ids: List<Text> = [
      add_food(manager, "Milk", :liter, 10),
      add_food(manager, "Rice", :kg, 3),
    ]
    var trial = Trial { manager, cook, food_ids, model: Model {} }
    for turn in opening + turns {
      trial.take_turn(turn)
      trial.compare_shelves()
      trial.compare_short_days()
      trial.compare_takes_for_meals()
    }
  })
}
