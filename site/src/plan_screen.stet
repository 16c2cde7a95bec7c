// Seven days of meals, and the shopping list for them.
import icons { Icon }
import router
import time { Date }
import widgets/toasts
import ../../src/closed_dates
import ../../src/meals { PlannedMeal }
import ../../src/plan { ShortFood }
import ./dates
import ./dialogs { DialogButtons, FormDialog }
import ./layout { KitchenLayout }
import ./meal_form { ChangeMealDialog, NewMealDialog }
import ./parts { Field }
import ./plan_days { DayRow }

view PlanScreen(from: Date?) at "/plan" in KitchenLayout {
  live week = await Server.plan.week(from)
  live first = @week.days[0].date
  var adding_on: Date? = none
  var changing: PlannedMeal? = none
  var is_closing = false

  <title>"Plan"</title>
  <header>
    <hgroup>
      <h1>"Plan"</h1>
      <p>"{dates.short(@first, @week.today)} to {dates.short(@week.days[6].date, @week.today)}"</p>
    </hgroup>
    if @week.is_manager {
      <button on.click={@is_closing = true}>"Close dates"</button>
      <button class="primary" on.click={@adding_on = @first}>
        <Icon name={icons.plus}/>"Plan a meal"
      </button>
    }
  </header>
  if @adding_on is some(date) {
    <NewMealDialog week={@week} date={date} on.close={@adding_on = none}/>
  }
  if @changing is some(meal) {
    <ChangeMealDialog week={@week} opened={meal} on.close={@changing = none}/>
  }
  if @is_closing { <CloseDialog on.close={@is_closing = false}/> }
  <WeekChooser first={@first} today={@week.today}/>
  <div class="plan">
    <ShoppingList short_foods={@week.short_foods} today={@week.today}/>
    <div>
      for day in @week.days {
        <DayRow week={@week} day={day} on.add={@adding_on = day.date} on.open={@changing = value}/>
      }
    </div>
  </div>
}

view WeekChooser(first: Date, today: Date) {
  fn show(from: Date?) {
    if from is some(date) and date > today {
      router.push("/plan?from={date}")
    } else {
      router.push("/plan")
    }
  }

  <div class="row chooser">
    <button class="ghost small" disabled={first == today} on.click={show(first.plus_days(-7))}>
      <Icon name={icons.chevron_left}/>"Earlier"
    </button>
    <button class="ghost small" on.click={show(first.plus_days(7))}>
      "Later"<Icon name={icons.chevron_right}/>
    </button>
    <form class="row end" data-never-store="" on.submit={show(form)}>
      <input type="date" name="from" aria-label="Go to a date" min="{today}"/>
      <button>"Go"</button>
    </form>
  </div>
}

view ShoppingList(short_foods: List<ShortFood>, today: Date) {
  <section id="short" class="card stack">
    <h2>"Running short"</h2>
    if short_foods.is_empty() {
      <p class="muted">"Nothing is short in these seven days."</p>
    } else {
      <ul class="list">
        for short in short_foods key short.food.id {
          <li>
            <div>
              <a class="food-name" href="/foods/{short.food.id}">{short.food.name}</a>
              <small>{dates.first_short(short.first_day, today)}</small>
            </div>
            <strong>{short.food.unit.amount(short.total)}</strong>
          </li>
        }
      </ul>
    }
  </section>
}

view CloseDialog(on.close) {
  <FormDialog title="Close the kitchen" on.close={on.close()}>
    <form
      data-never-store=""
      on.submit={
        await Server.closed_dates.close(form)
        toasts.show("The closed dates are saved.", kind: :success)
        on.close()
      }
    >
      <p class="muted">"A closed date needs nothing. Its meals are kept, and are off."</p>
      <div class="pair">
        <Field label="First date" name="first" type="date" required/>
        <Field label="Last date (optional)" name="last" type="date"/>
      </div>
      <DialogButtons accept="Close them" on.cancel={on.close()}/>
    </form>
  </FormDialog>
}
