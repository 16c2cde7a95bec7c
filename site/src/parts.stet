// Small views that several screens use.
import ../../share/units { Unit }
import ../../src/foods { ListedFood }

pub view FoodLink(food: ListedFood) {
  <a class="food-name" href="/foods/{food.id}">{food.name}</a>
}

// An input and its label. If what's typed is refused, Stet puts the reason after the label, inside
// the div.
pub view Field(label: Str, ...input) {<div><label>{label} <input .../></label></div>}

// Takes the place of what a screen can't show.
pub view Refusal(message: Str) {
  <div class="visitor stack"><h1>{message}</h1><a href="/">"Go to the pantry"</a></div>
}

pub view QuantityField(label: Str, unit: Unit, ...input) {
  <div><QuantityInput unit={unit} label={label} aria-label={label} .../></div>
}

// Even with no words, the label keeps a refusal from being drawn inside the box. There's no unit
// until a food is chosen.
pub view QuantityInput(unit: Unit?, label: Str = "", ...input) {
  <label>
    {label}
    <span class="input">
      <input inputmode="numeric" autocomplete="off" .../><span>{unit?.many else ""}</span>
    </span>
  </label>
}
