// The buttons that move some of a delivery's units, each with a dialog that asks how many.
import time { Date }
import widgets/toasts
import ../../share/units { Quantity }
import ../../src/deliveries { Note }
import ../../src/foods { ListedFood }
import ../../src/giving
import ../../src/pantry { ShelvedDelivery }
import ./dates
import ./parts { DialogButtons, Field, FormDialog, QuantityField }

pub table Move | verb: Str   | accept: Str    | done: Str   | note_label: Str? {
  set_aside    | "Set aside" | "Set it aside" | "Set aside" | none
  put_back     | "Put back"  | "Put it back"  | "Put back"  | none
  hand_over    | "Hand over" | "Hand it over" | "Gave away" | "To whom (optional)"
}

table hint(move: Move) -> Str {
  :set_aside => "Cooks won't be able to take it."
  :put_back  => "Cooks will be able to take it again."
  :hand_over => "It leaves the pantry."
}

// `suggested` is the amount that the dialog starts with.
pub view MoveButton(
  move: Move,
  food: ListedFood,
  delivery: ShelvedDelivery,
  suggested: Int,
  today: Date,
) {
  live use_by = dates.short(delivery.use_by, today)
  var is_open = false

  fn save(quantity: Quantity, note: Note = "") {
    summary = "{move.done} {food.unit.amount(quantity)} of {food.name}."
    await send(move, delivery.id, quantity, note)
    toasts.show(summary, kind: :success)
    @is_open = false
  }

  <button aria-label="{move.verb} {food.name}, use by {@use_by}" on.click={@is_open = true}>
    {move.verb}
  </button>
  if @is_open {
    <FormDialog title="{move.verb} {food.name}" on.close={@is_open = false}>
      // allow(unchecked-edit): the amount is a suggestion, which the server checks afresh.
      <form data-never-store="" on.submit={await save(form)}>
        <p class="muted">"Use by {@use_by}. {hint(move)}"</p>
        <QuantityField
          label="How much"
          unit={food.unit}
          name="quantity"
          value="{suggested}"
          required
        />
        if move.note_label is some(label) { <Field label={label} name="note"/> }
        <DialogButtons accept={move.accept} on.cancel={@is_open = false}/>
      </form>
    </FormDialog>
  }
}

fn send(move: Move, id: Text, quantity: Quantity, note: Note) {
  match move {
    :set_aside => await Server.giving.set_aside(id, quantity)
    :put_back => await Server.giving.put_back(id, quantity)
    :hand_over => await Server.giving.hand_over(id, quantity, note)
  }
}
