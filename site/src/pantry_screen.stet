// The first screen, which lists every food.
import ../../src/foods
import ./layout { KitchenLayout }

view PantryScreen() at "/" in KitchenLayout {
  live listed = await Server.foods.list()

  <header>
    <h1>"Pantry"</h1>
  </header>
  <ul class="list">
    for food in @listed { <li>{food.name}</li> }
  </ul>
}
