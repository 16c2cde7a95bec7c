// Small views that several screens use.
import widgets/dialog
import ../../share/units { Unit }
import ../../src/foods { ListedFood }

pub view FoodLink(food: ListedFood) {
  <a class="food-name" href="/foods/{food.id}">{food.name}</a>
}

// An input and its label. If what's typed is refused, Stet puts the reason after the label, inside
// the div.
pub view Field(label: Str, ...input) {<div><label>{label} <input .../></label></div>}

// Takes the place of what a screen can't show.
pub view Refusal(message: Str) {
  <div class="visitor stack"><h1>{message}</h1><a href="/">"Go to the pantry"</a></div>
}

// A screen draws its own dialogs, and a button only tells it which to open. One that was drawn
// beside its button would close unsaved when someone else's change took that button away.
pub view FormDialog(title: Str, on.close, children: view()) {
  <dialog.Dialog class="form-dialog" aria-label={title} on.close={on.close()}>
    <div class="stack"><h2>{title}</h2>children()</div>
  </dialog.Dialog>
}

pub view DialogButtons(accept: Str, on.cancel) {
  <footer>
    <button class="primary">{accept}</button>
    <button type="button" class="ghost" on.click={on.cancel()}>"Cancel"</button>
  </footer>
}

pub view QuantityField(label: Str, unit: Unit, ...input) {
  <div><QuantityInput unit={unit} label={label} aria-label={label} .../></div>
}

// Even with no words, the label keeps a refusal from being drawn inside the box.
pub view QuantityInput(unit: Unit, label: Str = "", ...input) {
  <label>
    {label}
    <span class="input">
      <input inputmode="numeric" autocomplete="off" .../><span>{unit.many}</span>
    </span>
  </label>
}
