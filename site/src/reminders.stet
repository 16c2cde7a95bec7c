// What a manager still has to enter for the forecast to be right.
import locale
import ../../share/shelf { Kitchen }
import ../../src/pantry { Stock }
import ./fates

pub view Reminders(stocks: List<Stock>, kitchen: Kitchen) {
  if not kitchen.is_manager { return }
  <MissingNeeds stocks={stocks}/>

  // A new kitchen starts on UTC, where the date may change in the middle of its dinner.
  if kitchen.time_zone == "UTC" and locale.zone_name() is some(here) and here != "UTC" {
    <p class="alert warning">
      <span>
        "Dates change at midnight UTC until you "
        <a href="/week">"choose the kitchen's time zone"</a> "."
      </span>
    </p>
  }
}

view MissingNeeds(stocks: List<Stock>) {
  waiting = stocks.filter(it => it.food.weekly_need is none and not is_all_used(it))

  if waiting.is_empty() { return }
  <p class="alert">
    <span>
      "There's no forecast for {locale.list(waiting.map(it => Text(it.food.name)))} until you "
      <a href="/week">"enter what a week needs"</a>
      "."
    </span>
  </p>
}

fn is_all_used(stock: Stock) -> Bool {
  stock.deliveries.all(it => fates.units_of(it, :used) == it.free + it.set_aside)
}
