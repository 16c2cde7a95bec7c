// Sorts the units on the shelves by what will become of them, and draws that.
import ../../share/shelf { ShelvedDelivery }
import ../../src/pantry { Stock }

pub table Fate | words: Str {
  used         | "will be used"
  unknown      | "with no forecast"
  surplus      | "left over"
  aside        | "set aside"
  expired      | "past its date"
}

// The deliveries that a cook can take from, earliest date first.
pub fn usable(stock: Stock) -> List<ShelvedDelivery> {
  stock.deliveries.filter(it => it.is_usable())
}

pub fn units_of(delivery: ShelvedDelivery, fate: Fate) -> Int {
  if delivery.is_expired {
    return if fate is :expired { delivery.free + delivery.set_aside } else { 0 }
  }

  match fate {
    :used => delivery.free - delivery.surplus - delivery.no_forecast
    :unknown => delivery.no_forecast
    :surplus => delivery.surplus
    :aside => delivery.set_aside
    :expired => 0
  }
}

// What this requires follows from the claims in src/pantry.stet.
pub proof fn each_unit_has_one_fate(delivery: ShelvedDelivery) {
  require delivery.surplus + delivery.no_forecast <= delivery.free
  require delivery.surplus == 0 or not delivery.is_expired
  claim Fate.all.sum(fate => units_of(delivery, fate)) == delivery.free + delivery.set_aside
  claim every fate: Fate { units_of(delivery, fate) >= 0 }
  claim units_of(delivery, :surplus) == delivery.surplus
}

pub view FateBar(deliveries: [ShelvedDelivery]) {
  live shares = Fate.all
    .map(fate => (fate, deliveries.sum(it => units_of(it, fate))))
    .filter(((_, units)) => units > 0)

  <div class="fates">
    <div class="fate-bar" aria-hidden="true">
      for (fate, units) in @shares key fate {
        <span class="fate-{fate.name}" style.flex-grow="{units}"></span>
      }
    </div>
    <ul class="fate-key">
      for (fate, units) in @shares key fate {
        <li class="fate-{fate.name}">"{units.with_commas()} {fate.words}"</li>
      }
    </ul>
  </div>
}
