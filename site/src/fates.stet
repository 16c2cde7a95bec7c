// Sorts the units on the shelves by what will become of them, and draws that.
import ../../share/shelf { ShelvedDelivery }
import ../../src/foods { ListedFood }
import ../../src/pantry { Stock }

pub table Fate | words: Str {
  used         | "will be used"
  unknown      | "with no forecast"
  surplus      | "left over"
  aside        | "set aside"
  expired      | "past its date"
}

// The deliveries that a cook can take from, earliest date first.
pub fn usable(stock: Stock) -> List<ShelvedDelivery> {
  stock.deliveries.filter(it => it.is_usable())
}

pub fn units_of(food: ListedFood, delivery: ShelvedDelivery, fate: Fate) -> Int {
  if delivery.is_expired {
    return if fate is :expired { delivery.free + delivery.set_aside } else { 0 }
  }

  match fate {
    :used if food.weekly_need is not none => delivery.free - delivery.surplus
    :unknown if food.weekly_need is none => delivery.free
    :surplus => delivery.surplus
    :aside => delivery.set_aside
    else => 0
  }
}

// What this requires follows from the claims in src/pantry.stet.
pub proof fn each_unit_has_one_fate(food: ListedFood, delivery: ShelvedDelivery) {
  require delivery.surplus <= delivery.free
  require delivery.surplus == 0 or (food.weekly_need is not none and not delivery.is_expired)
  claim Fate.all.sum(fate => units_of(food, delivery, fate)) == delivery.free + delivery.set_aside
  claim every fate: Fate { units_of(food, delivery, fate) >= 0 }
  claim units_of(food, delivery, :surplus) == delivery.surplus
}

pub view FateBar(food: ListedFood, deliveries: [ShelvedDelivery]) {
  live shares = Fate.all
    .map(fate => (fate, deliveries.sum(it => units_of(food, it, fate))))
    .filter(((_, units)) => units > 0)

  <div class="fates">
    <div class="fate-bar" aria-hidden="true">
      for (fate, units) in @shares key fate {
        <span class="fate-{fate.name}" style.flex-grow="{units}"></span>
      }
    </div>
    <ul class="fate-key">
      for (fate, units) in @shares key fate {
        <li class="fate-{fate.name}">"{units.with_commas()} {fate.words}"</li>
      }
    </ul>
  </div>
}
