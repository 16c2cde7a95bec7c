// The first screen, which lists every food with the most urgent on top.
import fields
import icons { Icon }
import locale
import time { Date }
import extra/data_table { column }
import ../../share/shelf { Kitchen }
import ../../src/pantry { Stock }
import ./dates { UseBy }
import ./delivery_forms { RecordButton, RecordDialog }
import ./fates { Fate, FateBar }
import ./layout { KitchenLayout }
import ./parts { FoodLink }
import ./pile_cards
import ./reminders { Reminders }
import ./take_form { TakeButton, TakeDialog }

view PantryScreen() at "/" in KitchenLayout {
  live kitchen = await Server.pantry.kitchen()
  live stocks = await Server.pantry.all()
  var is_recording = false
  var taking: Stock? = none

  <title>"Pantry"</title>
  <header>
    <hgroup><h1>"Pantry"</h1><p>{locale.date(@kitchen.today, :full)}</p></hgroup>
    <RecordButton on.open={@is_recording = true}/>
  </header>
  if @is_recording {
    <RecordDialog known={@stocks.map(it => it.food)} on.close={@is_recording = false}/>
  }
  if @taking is some(opened) {
    <TakeDialog opened={opened} stocks={@stocks} today={@kitchen.today} on.close={@taking = none}/>
  }
  if @stocks.is_empty() {
    <EmptyPantry is_manager={@kitchen.is_manager}/>
  } else {
    <div class="tallies">
      <Tally stocks={@stocks} fate={:surplus} label="With surplus"/>
      <Tally stocks={@stocks} fate={:aside} label="To give away"/>
      <Tally stocks={@stocks} fate={:expired} label="Past its date"/>
    </div>
    <Reminders stocks={@stocks} kitchen={@kitchen}/>
    <StockTable stocks={@stocks} kitchen={@kitchen} on.open={@taking = value}/>
  }
}

// This counts deliveries, since liters and loaves can't be added up.
view Tally(stocks: List<Stock>, fate: Fate, label: Str) {
  live piles = pile_cards.piles_of(stocks, fate)

  <a
    class="card tally fate-{fate.name}"
    class.tinted={not @piles.is_empty()}
    href="/surplus#{fate.name}"
  >
    <span>{label}</span>
    <strong>{@piles.size.with_noun("delivery", "deliveries")}</strong>
    if @piles.first() is some(first) {
      <small class="muted wide-only">
        "First: {first.food.unit.amount(first.units)} of {first.food.name}"
      </small>
    }
  </a>
}

view EmptyPantry(is_manager: Bool) {
  <div class="empty">
    <Icon name={icons.shopping_basket}/>
    <h2>"The shelves are empty"</h2>
    <p>"Record what's in the kitchen now as a delivery, one for each food and use-by date."</p>
    if is_manager {
      <a href="/week">"Choose your cooking days and time zone first"</a>
    }
  </div>
}

// A Stock, with the figures that the table sorts by.
data Line { name: Text, available: Int, next_date: Date?, stock: Stock }

Line is fields.Fields

fn Line.new(stock: Stock) -> Line {
  usable = fates.usable(stock)
  Line {
    name: stock.food.name,
    available: usable.sum(it => it.free),
    next_date: usable.first()?.use_by,
    stock,
  }
}

view StockTable(stocks: List<Stock>, kitchen: Kitchen, on.open: Stock) {
  live columns = [
    column("name", "Food", cell_class: "wrap"),
    column("available", "Can be taken", searchable: false),
    column("next_date", "Earliest date", searchable: false),
    column("outlook", "Will we use it?", cell_class: "wrap", has_data: false),
    data_table.actions_column("Take", width: 90),
  ]
  live table = data_table.table(
    stocks.map(it => Line(it)),
    line => line.stock.food.id,
    @columns,
    default_sort: "next_date",
  )

  <div class="stack">
    <data_table.Search table={@table} label="Find a food"/>
    <data_table.Table table={@table} label="Foods">
      view cell(line, field) {
        <StockCell line={line} field={field} kitchen={kitchen} on.open={on.open(line.stock)}/>
      }
    </data_table.Table>
    if @table.page_count > 1 { <data_table.Footer table={@table}/> }
  </div>
}

view StockCell(line: Line, field: Str, kitchen: Kitchen, on.open) {
  food = line.stock.food

  match field {
    "name" => <FoodLink food={food}/>
    "available" => "{food.unit.amount(line.available)}"
    "next_date" => if line.next_date is some(day) { <UseBy day={day} today={kitchen.today}/> }
    "outlook" => <StockOutlook stock={line.stock} today={kitchen.today}/>
    else => <TakeButton stock={line.stock} on.open={on.open()}/>
  }
}

view StockOutlook(stock: Stock, today: Date) {
  <div>
    if stock.deliveries.is_empty() {
      <div class="muted">"None on the shelves"</div>
    } else {
      <FateBar deliveries={stock.deliveries}/>
    }
    if stock.first_short_day is some(day) {
      <span class="badge danger">{dates.first_short(day, today)}</span>
    }
  </div>
}
