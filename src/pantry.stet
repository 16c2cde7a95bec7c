// What's on the shelves, and what the forecast makes of it.
import calls
import time { Date }
import server/backend { Now, User }
import ../share/food_plan { FoodPlan, OfferedMeal }
import ../share/forecast { Lot }
import ../share/shelf { Kitchen, ShelvedDelivery }
import ../share/units { Count }
import ./access
import ./foods { ListedFood }
import ./outlook
import ./roles
import ./state { State }
import ./takes

// The deliveries are in the order that the forecast uses them. `needed_again` is how many more
// units it would use if all that's set aside were put back. Any of several deliveries might meet
// that need, so it belongs to the food. `first_short_day` is none unless it's in the next seven.
pub data Stock {
  food: ListedFood,
  taken_for_no_meal: Size,  // today
  deliveries: List<ShelvedDelivery>,
  needed_again: Int,
  first_short_day: Date?,
  offered_meals: List<OfferedMeal>,
}

// A food's screen plays the forecast itself, so it needs all of these as they were at one moment.
// A removed food has a page too, since a refusal would take away the screen and its open dialog.
pub data FoodPage {
  kitchen: Kitchen,
  stock: Stock,
  plan: FoodPlan,
  taken_today: Size,  // for meals too
  is_removed: Bool,
}

export query kitchen(user: User, db: State, now: Now) -> Kitchen {
  claim succeeds
    and result.today == db.today(now)
    and result.cooking_days == db.schedule.cooking_days

  kitchen_on(db, user, db.today(now))
}

fn kitchen_on(db: State, user: User, today: Date) -> Kitchen {
  Kitchen {
    today,
    cooking_days: db.schedule.cooking_days,
    time_zone: db.schedule.time_zone,
    is_manager: roles.is_manager(user.role),
  }
}

export query all(user: User, db: State, now: Now) -> List<Stock> {
  claim if succeeds {
    every stock in result { is_true_to_the_shelves(db, db.today(now), stock) }
  }

  claim if succeeds {
    every id: Text {
      if db.foods.row(id)?.is_removed == false {
        any stock in result { stock.food.id == id }
      }
    }
  }

  today = db.today(now)
  db.foods.all_by(it => it.spelling).keys().map(id => stock_of(db, user, id, today))
}

export query one(user: User, db: State, now: Now, food_id: Text) -> FoodPage {
  claim if succeeds {
    result.stock.food.id == food_id
      and is_true_to_the_day(db, db.today(now), result.kitchen, result.stock, result.plan)
      and result.taken_today == takes.logged_takes(db, food_id, db.today(now), :all)
  }

  saved = db.foods.get(food_id) else fail calls.not_found("That food isn't in the pantry any more.")
  today = db.today(now)
  FoodPage {
    kitchen: kitchen_on(db, user, today),
    stock: stock_of(db, user, food_id, today),
    plan: outlook.plan_of(db, food_id, today),
    taken_today: takes.taken_on(db, food_id, today, :all),
    is_removed: saved.is_removed,
  }
}

fn stock_of(db: State, user: User, food_id: Str, today: Date) -> Stock {
  claim if succeeds {
    result.food.id == food_id and is_true_to_the_shelves(db, today, result)
  }

  food = foods.listed(db, food_id, db.food_row(food_id), today)
  (usual, outlooks) = (outlook.usual_pace(db, food_id, today), outlook.of_food(db, food_id, today))
  deliveries = deliveries_of(db, user, food_id, today, outlook.left_over(outlooks))
  needed_again = if deliveries.any(it => it.set_aside > 0) {
    outlook.units_used(db, food_id, today, put_back: true) - outlook.units_used(db, food_id, today)
  } else {
    0
  }

  days_until_short = forecast.short_in_week(usual, outlooks, 0).find_where(it => it > 0)
  first_short_day = days_until_short.map(days => Date.from_day_number(today.day_number() + days))
  Stock {
    food,
    taken_for_no_meal: usual.taken_for_no_meal,
    deliveries,
    needed_again,
    first_short_day,
    offered_meals: usual.plan.offered_meals(today),
  }
}

fn deliveries_of(
  db: State,
  user: User,
  food_id: Str,
  today: Date,
  left_over: Map<Text, Count>,
) -> List<ShelvedDelivery> {
  proved require every id: Text {
    outlook.is_own_answer(outlook.of_food(db, food_id, today), id, left_over.get(id) else 0)
  }

  claim lists_the_shelf(db, food_id, today, result)

  has_need = db.foods.get(food_id)?.weekly_need is not none
  found = db.deliveries.all_with_key(it => it.on_shelf, food_id).to_list()
  shelved = found.map(((id, saved)) => {
    is_expired = saved.use_by < today
    unused = if is_expired { 0 } else { left_over.get(id) else 0 }
    ShelvedDelivery {
      id,
      use_by: saved.use_by,
      is_expired,
      source: saved.source,
      received: saved.received,
      free: saved.free(),
      surplus: if has_need { unused } else { 0 },
      no_forecast: if has_need { 0 } else { unused },
      set_aside: saved.set_aside,
      may_correct: access.correction_refusal(user.id, user.role, saved) is none,
    }
  })

  prove every i in 0..found.size {
    shelved[i].lot() == Lot { id: found[i].0, use_by: found[i].1.use_by, units: found[i].1.free() }
  }

  prove every it in shelved { outlook.is_on_shelf(db, food_id, it.lot()) }
  prove every it in shelved {
    it.is_expired == (it.use_by.day_number() < today.day_number())
  }

  prove every lot: Lot {
    if outlook.is_on_shelf(db, food_id, lot) {
      any it in shelved { it.lot() == lot }
    }
  }

  prove every it in shelved { has_own_figures(db, food_id, today, it) }
  prove every j in 0..shelved.size {
    every i in 0..j { shelved[i].id < shelved[j].id }
  }

  shelved.sorted_by(it => it.use_by)
}

// ## What a stock has to show

spec fn is_true_to_the_day(
  db: State,
  today: Date,
  kitchen: Kitchen,
  stock: Stock,
  plan: FoodPlan,
) -> Bool {
  kitchen.today == today
    and kitchen.cooking_days == db.schedule.cooking_days
    and plan == outlook.plan_of(db, stock.food.id, today)
    and is_true_to_the_shelves(db, today, stock)
}

spec fn is_true_to_the_shelves(db: State, today: Date, stock: Stock) -> Bool {
  stock.food.weekly_need == db.foods.row(stock.food.id)?.weekly_need
    and stock.taken_for_no_meal == takes.logged_takes(db, stock.food.id, today, :for_no_meal)
    and lists_the_shelf(db, stock.food.id, today, stock.deliveries)
    and says_what_is_needed_again(db, today, stock)
    and outlook.is_first_short_day(db, stock.food.id, today, 0, stock.first_short_day)
}

spec fn says_what_is_needed_again(db: State, today: Date, stock: Stock) -> Bool {
  if stock.deliveries.all(it => it.set_aside == 0) { return stock.needed_again == 0 }
  stock.needed_again + outlook.of_food(db, stock.food.id, today).sum(it => it.used)
    == outlook.of_food(db, stock.food.id, today, put_back: true).sum(it => it.used)
}

// Each of the food's deliveries comes once, in the forecast's order.
spec fn lists_the_shelf(db: State, food_id: Str, today: Date, listed: [ShelvedDelivery]) -> Bool {
  (every it in listed { has_own_figures(db, food_id, today, it) })
    and (every lot: Lot {
      if outlook.is_on_shelf(db, food_id, lot) {
        any it in listed { it.lot() == lot }
      }
    })
    and shelf.are_in_order_of_use(listed)
}

spec fn has_own_figures(db: State, food_id: Str, today: Date, shown: ShelvedDelivery) -> Bool {
  unused = shown.surplus + shown.no_forecast
  outlook.is_on_shelf(db, food_id, shown.lot())
    and db.deliveries.row(shown.id)?.set_aside == shown.set_aside
    and db.deliveries.row(shown.id)?.received == shown.received
    and shown.is_expired == (shown.use_by.day_number() < today.day_number())
    and unused <= shown.free
    and shown.surplus == (if db.foods.row(food_id)?.weekly_need is none { 0 } else { unused })
    and if shown.is_expired {
      unused == 0
    } else {
      outlook.is_own_answer(outlook.of_food(db, food_id, today), shown.id, unused)
    }
}

// This requires only what `one` claims. The page leaves out deliveries that are past their date or
// have nothing free, and the server doesn't.
pub proof fn a_foods_screen_gives_the_servers_figures(
  db: State,
  today: Date,
  kitchen: Kitchen,
  stock: Stock,
  plan: FoodPlan,
  need: Count,
) {
  require is_true_to_the_day(db, today, kitchen, stock, plan)
  require (stock.food.weekly_need else 0) == need

  require shelf.replay(kitchen, need, stock.taken_for_no_meal, plan, stock.deliveries) returns _
  require outlook.of_food(db, stock.food.id, today) returns _

  spec drawn = shelf.replay(kitchen, need, stock.taken_for_no_meal, plan, stock.deliveries)
  spec served = outlook.of_food(db, stock.food.id, today)

  // Each line of the timeline is one of the server's, at the same pace, and so has the same days.
  claim outlook.usual_pace(db, stock.food.id, today) == drawn.pace
  claim every line in drawn.outlooks { served.has(line) }
  claim drawn.outlooks.sum(it => it.used) == served.sum(it => it.used)

  // Each delivery's surplus, or what has no forecast, is what its line leaves over.
  claim every it in stock.deliveries {
    outlook.is_own_answer(drawn.outlooks, it.id, it.surplus + it.no_forecast)
  }

  prove outlook.usual_pace(db, stock.food.id, today) == drawn.pace
  prove every line in drawn.outlooks { outlook.is_on_shelf(db, stock.food.id, line.lot) }
  prove every line in drawn.outlooks {
    any it in served { it.lot == line.lot }
  }

  prove every it in served {
    any shown in stock.deliveries {
      shown.lot() == it.lot and (it.used == 0 or shown.is_usable())
    }
  }

  forecast.leftovers_are_never_missed(drawn.pace, served, drawn.outlooks)
  prove every line in drawn.outlooks { served.has(line) }
  prove every line in drawn.outlooks { today.day_number() <= line.lot.use_by.day_number() }
  prove every it in stock.deliveries {
    every line in drawn.outlooks { line.lot.id != it.id or line.lot.use_by == it.use_by }
  }
}
