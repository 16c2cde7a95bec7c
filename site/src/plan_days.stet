// One day of the plan, with its meals.
import calls
import icons { Icon }
import time { Date }
import widgets/dialog
import widgets/menus
import ../../share/food_plan { MealDay, MealTotal, Timing }
import ../../src/closed_dates
import ../../src/meals { Line, PlannedMeal }
import ../../src/plan { PlanDay, PlanWeek }
import ./dates

pub view DayRow(week: PlanWeek, day: PlanDay, on.add, on.open: PlannedMeal) {
  live label = dates.short(day.date, week.today)
  live due = week.meals.filter(meal => {
    Timing { date: meal.details.date, is_weekly: meal.details.is_weekly }.falls_on(
      day.date.day_number()
    )
  })

  <section class="plan-day" aria-label={@label}>
    <div class="row">
      <h2>{@label}</h2>
      if day.date == week.today { <span class="badge primary">"Today"</span> }
      if day.is_closed { <span class="badge warning">"Closed"</span> }
      if @due.is_empty() and not day.is_closed { <span class="muted">"No meals"</span> }
      if week.is_manager {
        if day.is_closed {
          <button
            class="small"
            aria-label="Reopen {@label}"
            on.click={await Server.closed_dates.reopen(day.date)}
          >
            "Reopen"
          </button>
        }
        <button class="ghost icon end" aria-label="Plan a meal for {@label}" on.click={on.add()}>
          <Icon name={icons.plus}/>
        </button>
      }
    </div>
    for meal in @due {
      <MealCard week={week} day={day} meal={meal} on.open={on.open(meal)}/>
    }
  </section>
}

view MealCard(week: PlanWeek, day: PlanDay, meal: PlannedMeal, on.open) {
  live offset = time.days_between(week.days[0].date, day.date)
  live is_skipped = meal.details.skipped.has(day.date)
  live is_cooked = not @is_skipped and not day.is_closed

  <div class="card meal" class.off={not @is_cooked}>
    <div class="row">
      <h3>{meal.details.name}</h3>
      if meal.details.is_weekly { <span class="badge">"Weekly"</span> }
      if @is_skipped { <span class="badge warning">"Skipped"</span> }
      if day.is_closed { <span class="badge warning">"Off"</span> }
    </div>
    if week.is_manager {
      <MealMenu meal={meal} date={day.date} today={week.today} on.open={on.open()}/>
    }
    <ul>
      for line in meal.details.lines {
        short =
          week.short_foods.first_where(it => it.food.id == line.food_id)?.by_day[@offset] else 0

        <MealFood
          week={week}
          day={MealDay { meal_id: meal.id, date: day.date }}
          line={line}
          short={if @is_cooked { short } else { 0 }}
        />
      }
    </ul>
  </div>
}

// `short` is for the whole day, which may have a share and other meals too.
view MealFood(week: PlanWeek, day: MealDay, line: Line, short: Int) {
  food = week.foods.first_where(it => it.id == line.food_id) else return
  MealTotal { quantity: taken, not_lasting, .. } =
    food_plan.total_for(food.takes, day.meal_id, day.date)

  <li>
    "{food.unit.amount(line.amount)} of " <a href="/foods/{food.id}">{food.name}</a>
    if taken > 0 {
      " " <span class="badge success">"{food.unit.amount(taken)} taken"</span>
    }
    if not_lasting > 0 {
      " " <span class="badge warning">"{food.unit.amount(not_lasting)} taken that won't last"</span>
    }
    if short > 0 and taken < line.amount {
      " " <span class="badge danger">"{short.with_commas()} short that day"</span>
    }
  </li>
}

// This asks from its row, as dialogs.stet allows, so that `decision` hears of any change that the
// row has shown.
view MealMenu(meal: PlannedMeal, date: Date, today: Date, on.open) {
  live decision = calls.deciding_on(meal)

  fn remove() {
    if await dialog.confirm(
      "Remove {meal.details.name}{if meal.details.is_weekly { " from every week" } else { "" }}?",
      accept: "Remove it",
      is_destructive: true,
    ) {
      await Server.meals.remove(@decision.seen)
    }
  }

  <menus.Menu
    class="ghost icon"
    aria-label="More for {meal.details.name} on {dates.short(date, today)}"
  >
    view label() { <Icon name={icons.ellipsis}/> }
    <menus.MenuItem on.click={on.open()}>"Change"</menus.MenuItem>
    if meal.details.skipped.has(date) {
      <menus.MenuItem on.click={await Server.meals.restore(meal.id, date)}>
        "Restore this date"
      </menus.MenuItem>
    } else if meal.details.is_weekly and food_plan.is_in_reach(date, today) {
      <menus.MenuItem on.click={await Server.meals.skip(meal.id, date)}>
        "Skip this date"
      </menus.MenuItem>
    }
    <menus.MenuItem on.click={await remove()}>"Remove"</menus.MenuItem>
  </menus.Menu>
}
