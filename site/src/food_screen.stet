// One food: its forecast, day by day, and its deliveries.
import ../../share/food_plan { FoodPlan }
import ../../share/shelf { Kitchen, Replay, ShelvedDelivery }
import ../../share/units { Count }
import ../../src/foods { ListedFood }
import ../../src/pantry { FoodPage, Stock }
import ./correction_form { CorrectionDialog, CorrectionMenu }
import ./dates { UseBy }
import ./delivery_forms { RecordButton, RecordDialog }
import ./fates { FateBar }
import ./food_forms { NeedForm }
import ./layout { KitchenLayout }
import ./moves { Move, MoveButtons, MoveDialog, OpenMove }
import ./needed_again { NeededAgain }
import ./parts { Refusal }
import ./take_form { TakeButton, TakeDialog }
import ./timeline { Timeline }

type OpenDialog = taking(Stock) | recording | moving(OpenMove) | correcting(ShelvedDelivery)

view FoodScreen(id: Text) at "/foods/{id}" in KitchenLayout {
  live page = await Server.pantry.one(id)
  live known = Server.foods.list()
  live stock = @page.stock
  live today = @page.kitchen.today
  var opened: OpenDialog? = none

  <title>{@stock.food.name}</title>
  if @page.is_removed {
    <Refusal message="That food isn't in the pantry any more."/>
  } else {
    <FoodDetails page={@page} on.open={@opened = value}/>
  }
  if @opened is some(opened) {
    match opened {
      :taking(stock) => {
        <TakeDialog opened={stock} stocks={[@stock]} today={@today} on.close={@opened = none}/>
      }
      :recording => if @known is some(known) {
        <RecordDialog known={known} food_name={@stock.food.name} on.close={@opened = none}/>
      }
      :moving(move) => {
        <MoveDialog opened={move} stocks={[@stock]} today={@today} on.close={@opened = none}/>
      }
      :correcting(delivery) => {
        <CorrectionDialog opened={delivery} stock={@stock} on.close={@opened = none}/>
      }
    }
  }
}

view FoodDetails(page: FoodPage, on.open: OpenDialog) {
  live kitchen = page.kitchen
  live stock = page.stock
  live food = @stock.food

  <header>
    <hgroup>
      <h1>{@food.name}</h1>
      <p>
        "{@food.unit.amount(page.taken_today)} taken today, and {@food.taken_this_week.with_commas()} in the last 7 days"
      </p>
    </hgroup>
    <TakeButton stock={@stock} on.open={on.open(:taking(@stock))}/>
    <RecordButton on.open={on.open(:recording)}/>
  </header>
  <Forecast stock={@stock} plan={page.plan} kitchen={@kitchen}/>
  if not @stock.deliveries.is_empty() {
    <section>
      <h2>"On the shelves"</h2>
      <NeededAgain stock={@stock}/>
      <ul class="list">
        for delivery in @stock.deliveries {
          <DeliveryRow
            food={@food}
            delivery={delivery}
            kitchen={@kitchen}
            on.open={on.open(value)}
          />
        }
      </ul>
    </section>
  }
}

view Forecast(stock: Stock, plan: FoodPlan, kitchen: Kitchen) {
  live food = stock.food
  var typed_need: Count? = none
  live need = if @typed_need is none or not kitchen.is_manager {
    @food.weekly_need
  } else {
    @typed_need
  }

  live replay = shelf.replay(kitchen, @need else 0, stock.taken_for_no_meal, plan, stock.deliveries)

  <div class="card stack">
    <div class="row">
      <hgroup>
        <h2 class="verdict">{verdict(stock, @replay, has_need: @need is not none)}</h2>
        if @need is some(need) {
          <p>
            "At {@food.unit.amount(need)} a week"
            if not plan.meals.is_empty() { " plus its meals" }
            ", earliest dates first. "
            if need != @food.weekly_need { <span class="badge warning">"Not saved yet"</span> }
          </p>
        }
      </hgroup>
      if kitchen.is_manager {
        <div class="row end">
          <span class="muted">"A week needs"</span>
          <NeedForm food={@food} on.preview={@typed_need = value}/>
        </div>
      }
    </div>
    if @need is not none or not plan.meals.is_empty() or not plan.closed.is_empty() {
      <Timeline
        pace={@replay.pace}
        outlooks={@replay.outlooks}
        unit={@food.unit}
        unused={if @need is none { :unknown } else { :surplus }}
      />
    }
  </div>
}

fn verdict(stock: Stock, replay: Replay, has_need: Bool) -> Text {
  if fates.usable(stock).is_empty() { return "There's none to use." }
  outlooks = replay.outlooks
  (left_over, total) = (outlooks.sum(it => it.left_over), outlooks.sum(it => it.lot.units))
  if left_over == 0 { return "We'll use all of it." }
  if not has_need {
    if left_over == total {
      return "There's no forecast until the manager enters a weekly need."
    }

    return "Meals will use {(total - left_over).with_commas()} of {stock.food.unit.amount(total)}. The rest has no forecast."
  }

  "{left_over.with_commas()} of {stock.food.unit.amount(total)} will be left over."
}

view DeliveryRow(
  food: ListedFood,
  delivery: ShelvedDelivery,
  kitchen: Kitchen,
  on.open: OpenDialog,
) {
  <li class="shelved">
    <div>
      <UseBy day={delivery.use_by} today={kitchen.today}/>
      <small>
        "{food.unit.amount(delivery.received)} came"
        if not delivery.source.is_blank() { " from {delivery.source}" }
      </small>
    </div>
    <FateBar deliveries={[delivery]}/>
    <div class="row">
      <MoveButtons
        moves={Move.all}
        food={food}
        delivery={delivery}
        kitchen={kitchen}
        on.open={on.open(:moving(value))}
      />
      if delivery.may_correct {
        <CorrectionMenu
          delivery={delivery}
          use_by={dates.short(delivery.use_by, kitchen.today)}
          on.open={on.open(:correcting(delivery))}
        />
      }
    </div>
  </li>
}
