// A pile is the part of one delivery that shares a fate. Each gets a card, with what can be done.
import ../../share/shelf { Kitchen, ShelvedDelivery }
import ../../src/foods { ListedFood }
import ../../src/pantry { Stock }
import ./dates { UseBy }
import ./fates { Fate }
import ./moves { Move, MoveButtons, OpenMove }
import ./parts { FoodLink }

pub data Pile { food: ListedFood, delivery: ShelvedDelivery, fate: Fate, units: Int }

// The earliest date comes first.
pub fn piles_of(stocks: [Stock], fate: Fate) -> List<Pile> {
  var piles = List<Pile>()
  for stock in stocks {
    for delivery in stock.deliveries {
      units = fates.units_of(delivery, fate)
      if units > 0 { piles.push(Pile { food: stock.food, delivery, fate, units }) }
    }
  }

  piles.sorted_by(it => it.delivery.use_by)
}

pub view PileCards(piles: List<Pile>, kitchen: Kitchen, on.open: OpenMove) {
  <ul class="piles">
    for pile in piles key pile.delivery.id {
      <PileCard pile={pile} kitchen={kitchen} on.open={on.open(value)}/>
    }
  </ul>
}

view PileCard(pile: Pile, kitchen: Kitchen, on.open: OpenMove) {
  Pile { food, delivery, fate, units } = pile

  <li class="card pile tinted fate-{fate.name}">
    <h3><FoodLink food={food}/></h3>
    <p>
      <strong>{food.unit.amount(units)}</strong>
      <span class="muted">
        " of {(delivery.free + delivery.set_aside).with_commas()} on the shelf"
      </span>
    </p>
    <p>"Use by " <UseBy day={delivery.use_by} today={kitchen.today}/></p>
    if not delivery.source.is_blank() { <p class="muted">"From {delivery.source}"</p> }
    <div class="row">
      <MoveButtons
        moves={moves_for(fate)}
        food={food}
        delivery={delivery}
        kitchen={kitchen}
        on.open={on.open(value)}
      />
    </div>
  </li>
}

fn moves_for(fate: Fate) -> List<Move> {
  match fate {
    :surplus => [:set_aside]
    :aside => [:hand_over, :put_back, :throw_out_uncollected]
    :expired => [:throw_out, :throw_out_uncollected]
    :used | :unknown => []
  }
}
