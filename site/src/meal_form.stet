// Planning a meal, or changing one.
import editing { Draft }
import icons { Icon }
import locale
import time { Date }
import widgets/combobox { Option }
import widgets/toasts
import ../../share/food_names
import ../../share/units { Unit }
import ../../src/meals { Line, MealDetails, PlannedMeal }
import ../../src/plan { PlanFood, PlanWeek }
import ./dates
import ./dialogs { DialogButtons, FormDialog, latest }
import ./parts { Field, QuantityInput }

pub view NewMealDialog(week: PlanWeek, date: Date, on.close) {
  var draft = Draft<MealDetails>.blank().preset((edit new) => {
    new.date.set(date)
    new.lines.add().id.set("first")
  })

  fn save(details: MealDetails) {
    summary = "Planned {details.name} for {dates.short(details.date, week.today)}."
    _ = await Server.meals.add(details, shown_units(@draft, week.foods))
    toasts.show(summary, kind: :success)
  }

  <FormDialog title="Plan a meal" on.close={on.close()}>
    <form
      data-never-store=""
      edits={edit @draft}
      key={1}
      on.submit={
        await save(form)
        on.close()
      }
    >
      <MealFields meal={edit @draft} foods={week.foods}/>
      <DialogButtons accept="Save the meal" on.cancel={on.close()}/>
    </form>
  </FormDialog>
}

pub view ChangeMealDialog(week: PlanWeek, opened: PlannedMeal, on.close) {
  live saved = latest(week.meals, opened, it => it.id).details
  live skips = @saved.skipped.filter(it => it >= week.today).map(it => dates.short(it, week.today))
  var draft = Draft.of(@saved)

  <FormDialog title="Change {@saved.name}" on.close={on.close()}>
    <form
      data-never-store=""
      edits={edit @draft}
      key={opened.id}
      on.submit={
        await Server.meals.update(opened.id, form, shown_units: shown_units(@draft, week.foods))
        toasts.show("The meal is changed.", kind: :success)
        on.close()
      }
    >
      <MealFields meal={edit @draft} foods={week.foods}/>
      if @saved.is_weekly {
        <p class="muted">
          "This changes every week."
          if not @skips.is_empty() {
            " It stays skipped on {locale.list(@skips)} only while it's weekly and falls there."
          }
        </p>
      }
      if @draft.is_weekly.value() == false
          and @draft.date.value() == @saved.date
          and @saved.date < week.today {
        <p class="alert warning">"That date has passed, so the meal will leave the plan."</p>
      }
      <DialogButtons accept="Save the meal" on.cancel={on.close()}/>
    </form>
  </FormDialog>
}

fn shown_units(meal: Draft<MealDetails>, foods: [PlanFood]) -> Map<Text, Unit> {
  chosen = foods.filter(food => meal.lines.any(line => (line.food_id.value() else none) == food.id))
  Map.of(chosen, food => (food.id, food.unit))
}

view MealFields(edit meal: Draft<MealDetails>, foods: List<PlanFood>) {
  <div class="pair">
    <Field label="Name" value={edit @meal.name} required autocomplete="off"/>
    <Field label="Date" type="date" value={edit @meal.date} required/>
  </div>
  <label><input type="checkbox" checked={edit @meal.is_weekly}/>"Every week from that date"</label>
  for i, line in @meal.lines {
    <div class="meal-line">
      <LineFields line={edit @meal.lines[i]} number="{i + 1}" foods={foods}/>
      <button
        type="button"
        class="ghost icon"
        aria-label="Remove food {i + 1}"
        disabled={@meal.lines.size == 1}
        on.click={_ = @meal.lines.remove(i)}
      >
        <Icon name={icons.x}/>
      </button>
    </div>
  }
  <div>
    <button
      type="button"
      class="small"
      disabled={@meal.lines.size >= 20}
      on.click={@meal.lines.add().id.set("{Random.below(1 << 50)}")}
    >
      <Icon name={icons.plus}/>"Add another food"
    </button>
  </div>
}

view LineFields(edit line: Draft<Line>, number: Str, foods: List<PlanFood>) {
  var typed = ""
  live chosen_id = @line.food_id.value() else none
  live chosen = foods.first_where(it => it.id == @chosen_id)
  live matches = foods.filter(it => not it.is_removed and food_names.is_suggested(it.name, @typed))

  <div>
    <combobox.SelectField
      aria-label="Food {number}"
      placeholder="Which food"
      required
      value={edit @line.food_id}
      options={@matches.map(option_for)}
      saved={@chosen.map(it => option_for(it))}
      no_options="No food has that name. Add it under Normal week."
      on.search={@typed = value}
    />
  </div>
  <div>
    <QuantityInput
      unit={@chosen?.unit}
      aria-label="Amount {number}"
      required
      value={edit @line.amount}
    />
  </div>
}

fn option_for(food: PlanFood) -> Option { Option { value: food.id, label: food.name } }
