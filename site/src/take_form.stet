// Noting what a cook takes of one food.
import time { Date }
import widgets/toasts
import ../../share/food_plan { OfferedMeal }
import ../../share/shelf { ShelvedDelivery }
import ../../share/units { Unit }
import ../../src/log
import ../../src/pantry { Stock }
import ../../src/shelves { Pick }
import ./dates { UseBy }
import ./dialogs { DialogButtons, FormDialog, latest }
import ./fates
import ./parts { QuantityInput }

pub view TakeButton(stock: Stock, on.open) {
  <button
    aria-label="Take {stock.food.name}"
    disabled={fates.usable(stock).is_empty()}
    on.click={on.open()}
  >
    "Take"
  </button>
}

pub view TakeDialog(opened: Stock, stocks: [Stock], today: Date, on.close) {
  // A food that has since been removed has nothing on the shelves, and no meals.
  live stock =
    latest(stocks, Stock { ..opened, deliveries: [], offered_meals: [] }, it => it.food.id)

  // The lines are fixed when the dialog opens. If one went away with its delivery, what had been
  // typed in it would be dropped with no word, and not refused.
  var offered = fates.usable(@stock)
  var meal: OfferedMeal? = none
  live unit = @stock.food.unit

  fn save(picks: List<Pick>) {
    amount = @unit.amount(picks.sum(it => it.quantity else 0))
    purpose = @meal.map(it => " for {it.name}") else ""
    summary = "You took {amount} of {@stock.food.name}{purpose}."
    entry_ids = await Server.shelves.take_food(picks, @meal?.day, @unit)
    offer_undo(summary, entry_ids)
  }

  <FormDialog title="How much {@stock.food.name}?" on.close={on.close()}>
    // allow(unchecked-edit): it replaces nothing, and the server checks each amount afresh.
    <form
      data-never-store=""
      on.submit={
        await save(form)
        on.close()
      }
    >
      if @offered.size > 1 {
        <p class="muted">"Start with the earliest date if you can."</p>
      }
      for i, delivery in @offered {
        current = @stock.deliveries.first_where(it => it.id == delivery.id)
        use_by = current?.use_by else delivery.use_by

        <div class="pick">
          <div>
            <UseBy day={use_by} today={today}/>
            <Availability current={current} unit={@unit}/>
            if @meal is some(meal) and use_by < meal.day.date {
              <p class="detail too-early">"Won't last until {dates.short(meal.day.date, today)}"</p>
            }
          </div>
          <input type="hidden" name="picks[{i}].delivery_id" value={delivery.id}/>
          <QuantityInput
            unit={@unit}
            name="picks[{i}].quantity"
            aria-label="Delivery {i + 1}, use by {dates.short(use_by, today)}"
          />
        </div>
      }
      <MealChooser meals={@stock.offered_meals} chosen={edit @meal} unit={@unit} today={today}/>
      <DialogButtons accept="Take it" on.cancel={on.close()}/>
    </form>
  </FormDialog>
}

view MealChooser(meals: List<OfferedMeal>, edit chosen: OfferedMeal?, unit: Unit, today: Date) {
  // A meal that's chosen stays so if it leaves the plan. The take would otherwise be saved for no
  // meal with no word, and not refused.
  live choices = if @chosen is some(kept) and not meals.any(it => it.day == kept.day) {
    meals + [kept]
  } else {
    meals
  }

  if @choices.is_empty() { return }
  <label>
    "For a meal"
    <select
      value={@chosen.map(it => key_of(it)) else ""}
      on.change={@chosen = @choices.first_where(it => key_of(it) == value)}
    >
      <option value="">"No meal"</option>
      for i, meal in @choices key key_of(meal) {
        state = if i < meals.size { need_of(meal, unit) } else { "no longer offered" }

        <option value={key_of(meal)}>
          "{dates.short(meal.day.date, today)}: {meal.name} ({state})"
        </option>
      }
    </select>
  </label>
}

fn key_of(meal: OfferedMeal) -> Text { "{meal.day.date} {meal.day.meal_id}" }

fn need_of(meal: OfferedMeal, unit: Unit) -> Text {
  if meal.needed == 0 { "all taken" } else { "needs {unit.amount(meal.needed)}" }
}

view Availability(current: ShelvedDelivery?, unit: Unit) {
  free = if current?.is_expired == true { 0 } else { current?.free else 0 }

  <p class="detail">"{unit.amount(free)} can be taken"</p>

  delivery = current else return

  if not delivery.source.is_blank() { <p class="detail">"From {delivery.source}"</p> }
  if delivery.set_aside > 0 {
    <p class="detail promised">"Leave {unit.amount(delivery.set_aside)} to give away"</p>
  }
}

// This is outside the dialog, so that it goes on once that has closed.
action offer_undo(summary: Text, entry_ids: List<Text>) {
  overlap if running

  if await toasts.show_with_button(summary, "Undo", kind: :success) {
    await Server.log.undo_take(entry_ids)
  }
}
