// What a normal week needs, which sets each food's pace. Only a manager can change it.
import icons { Icon }
import extra/data_table { column }
import ../../src/account
import ../../src/foods { ListedFood }
import ../../src/schedule
import ./food_forms { FoodMenu, NeedForm, NewFoodDialog, RenameDialog }
import ./layout { KitchenLayout }
import ./parts { FoodLink }
import ./schedule_form { ScheduleForm, ScheduleSummary }

view WeekScreen() at "/week" in KitchenLayout {
  live me = await Server.account.me()
  live days = await Server.schedule.get()
  live listed = await Server.foods.list()
  var is_adding = false
  var renaming: ListedFood? = none

  <title>"A normal week"</title>
  <header>
    <hgroup>
      <h1>"A normal week"</h1>
      <p>"The forecast plays these amounts forward, week after week."</p>
    </hgroup>
    <button on.click={@is_adding = true}><Icon name={icons.plus}/>"Add a food"</button>
  </header>
  if @is_adding { <NewFoodDialog on.close={@is_adding = false}/> }
  if @renaming is some(opened) {
    <RenameDialog opened={opened} listed={@listed} on.close={@renaming = none}/>
  }
  <div class="with-aside">
    <NeedsTable listed={@listed} is_manager={@me.is_manager} on.open={@renaming = value}/>
    if @me.is_manager { <ScheduleForm saved={@days}/> } else { <ScheduleSummary saved={@days}/> }
  </div>
}

view NeedsTable(listed: List<ListedFood>, is_manager: Bool, on.open: ListedFood) {
  live columns = [
    column("name", "Food", cell_class: "wrap"),
    column("weekly_need", "A week needs"),
    column("taken_this_week", "Taken in the last 7 days"),
    data_table.actions_column("More"),
  ].filter(it => is_manager or not it.is_actions)
  live table = data_table.table(listed, food => food.id, @columns, default_sort: "name")

  <div class="stack">
    <data_table.Search table={@table} label="Find a food"/>
    <data_table.Table table={@table} label="Weekly needs" empty="There are no foods yet.">
      view cell(food, field) {
        match field {
          "name" => <FoodLink food={food}/>
          "weekly_need" if is_manager => <NeedForm food={food}/>
          "weekly_need" => "{food.weekly_need.map(need => food.unit.amount(need)) else "Not set"}"
          "taken_this_week" => "{food.unit.amount(food.taken_this_week)}"
          else => <FoodMenu food={food} on.open={on.open(food)}/>
        }
      }
    </data_table.Table>
    if @table.page_count > 1 { <data_table.Footer table={@table}/> }
  </div>
}
