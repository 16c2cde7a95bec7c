// One food: its forecast, day by day, and its deliveries.
import ../../share/forecast { Lot }
import ../../share/pace { Pace }
import ../../share/units { Count }
import ../../src/foods { ListedFood }
import ../../src/pantry { Kitchen, ShelvedDelivery, Stock }
import ./correction_form { CorrectionMenu }
import ./dates { UseBy }
import ./delivery_forms { RecordButton }
import ./fates { FateBar }
import ./food_forms { NeedForm }
import ./layout { KitchenLayout }
import ./moves { Move, MoveButtons }
import ./take_form { TakeButton }
import ./timeline { Timeline }

view FoodScreen(id: Text) at "/foods/{id}" in KitchenLayout {
  live kitchen = await Server.pantry.kitchen()
  live stock = await Server.pantry.one(id)
  live food = @stock.food

  <title>{@food.name}</title>
  <header>
    <hgroup>
      <h1>{@food.name}</h1>
      <p>
        "{@food.unit.amount(@stock.taken_today)} taken today, and {@food.taken_this_week.with_commas()} in the last 7 days"
      </p>
    </hgroup>
    <TakeButton stock={@stock} today={@kitchen.today}/>
    <RecordButton food_name={@food.name}/>
  </header>
  <Forecast stock={@stock} kitchen={@kitchen}/>
  if not @stock.deliveries.is_empty() {
    <section>
      <h2>"On the shelves"</h2>
      <ul class="list">
        for delivery in @stock.deliveries {
          <DeliveryRow food={@food} delivery={delivery} kitchen={@kitchen}/>
        }
      </ul>
    </section>
  }
}

view Forecast(stock: Stock, kitchen: Kitchen) {
  live food = stock.food
  var typed_need: Count? = none
  live need = if @typed_need is none or not kitchen.is_manager {
    @food.weekly_need
  } else {
    @typed_need
  }

  live lots = fates.usable(stock).map(it => Lot { id: it.id, use_by: it.use_by, units: it.free })
  live pace = @need.map(weekly_need => Pace {
    today: kitchen.today,
    weekly_need,
    cooking_days: kitchen.cooking_days,
    taken_today: stock.taken_today,
  })

  <div class="card stack">
    <div class="row">
      <hgroup>
        <h2 class="verdict">{verdict(@food, @pace, @lots)}</h2>
        if @need is some(need) {
          <p>
            "At {@food.unit.amount(need)} a week, earliest dates first. "
            if need != @food.weekly_need { <span class="badge warning">"Not saved yet"</span> }
          </p>
        }
      </hgroup>
      if kitchen.is_manager {
        <div class="row end">
          <span class="muted">"A week needs"</span>
          <NeedForm food={@food} on.preview={@typed_need = value}/>
        </div>
      }
    </div>
    if @pace is some(pace) and not @lots.is_empty() {
      <Timeline pace={pace} lots={@lots} unit={@food.unit}/>
    }
  </div>
}

fn verdict(food: ListedFood, pace: Pace?, lots: [Lot]) -> Text {
  if lots.is_empty() { return "There's none to use." }
  known = pace else return "There's no forecast until the manager enters a weekly need."
  (left_over, total) =
    (forecast.play(known, lots).sum(it => it.left_over), lots.sum(it => it.units))
  if left_over == 0 { return "We'll use all of it." }
  "{left_over.with_commas()} of {food.unit.amount(total)} will be left over."
}

view DeliveryRow(food: ListedFood, delivery: ShelvedDelivery, kitchen: Kitchen) {
  <li class="shelved">
    <div>
      <UseBy day={delivery.use_by} today={kitchen.today}/>
      <small>
        "{food.unit.amount(delivery.received)} came"
        if not delivery.source.is_blank() { " from {delivery.source}" }
      </small>
    </div>
    <FateBar food={food} deliveries={[delivery]}/>
    <div class="row">
      <MoveButtons moves={Move.all} food={food} delivery={delivery} kitchen={kitchen}/>
      if delivery.may_correct {
        <CorrectionMenu
          delivery={delivery}
          unit={food.unit}
          use_by={dates.short(delivery.use_by, kitchen.today)}
        />
      }
    </div>
  </li>
}
