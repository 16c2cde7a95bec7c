// Says how much of what's set aside the kitchen would now use after all.
import ../../src/pantry { Stock }

pub view NeededAgain(stock: Stock) {
  if stock.needed_again == 0 { return }
  <p class="alert warning needed-again">
    <span>
      <b>"Needed again: {stock.food.unit.amount(stock.needed_again)} of {stock.food.name}."</b>
      " It stays set aside until a manager puts it back."
    </span>
  </p>
}
