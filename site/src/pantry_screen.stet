// The first screen, which lists every food.
import ../../src/foods
import ./layout { Layout }

view PantryScreen() at "/" in Layout {
  live listed = await Server.foods.list()

  <header>
    <h1>"Pantry"</h1>
    <button on.click={Server.sign_out("/")}>"Sign out"</button>
  </header>
  <ul class="list">
    for food in @listed { <li>{food.name}</li> }
  </ul>
}
