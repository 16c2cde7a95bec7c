// Sorts the units on the shelves by what will become of them, and draws that.
import ../../share/shelf { ShelvedDelivery }
import ../../src/foods { ListedFood }
import ../../src/pantry { Stock }

pub table Fate | words: Str {
  used         | "will be used"
  unknown      | "with no forecast"
  surplus      | "left over"
  aside        | "set aside"
  expired      | "past its date"
}

// The deliveries that a cook can take from, earliest date first.
pub fn usable(stock: Stock) -> List<ShelvedDelivery> {
  stock.deliveries.filter(it => it.is_usable())
}

pub fn units_of(food: ListedFood, delivery: ShelvedDelivery, fate: Fate) -> Int {
  if delivery.is_expired {
    return if fate is :expired { delivery.free + delivery.set_aside } else { 0 }
  }

  match fate {
    :used if food.weekly_need is not none => delivery.free - delivery.surplus
    :unknown if food.weekly_need is none => delivery.free
    :surplus => delivery.surplus
    :aside => delivery.set_aside
    else => 0
  }
}

pub view FateBar(food: ListedFood, deliveries: [ShelvedDelivery]) {
  live shares = Fate.all
    .map(fate => (fate, deliveries.sum(it => units_of(food, it, fate))))
    .filter(((_, units)) => units > 0)

  <div class="fates">
    <div class="fate-bar" aria-hidden="true">
      for (fate, units) in @shares key fate {
        <span class="fate-{fate.name}" style.flex-grow="{units}"></span>
      }
    </div>
    <ul class="fate-key">
      for (fate, units) in @shares key fate {
        <li class="fate-{fate.name}">"{units.with_commas()} {fate.words}"</li>
      }
    </ul>
  </div>
}
