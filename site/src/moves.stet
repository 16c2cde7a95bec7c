// The buttons that move some of a delivery's units, each with a dialog that asks how many.
import time { Date }
import widgets/dialog
import widgets/toasts
import ../../share/shelf { Kitchen, ShelvedDelivery }
import ../../share/shortfall_warning
import ../../share/units { Quantity }
import ../../src/deliveries { Note }
import ../../src/foods { ListedFood }
import ../../src/giving
import ../../src/pantry { Stock }
import ../../src/shelves
import ./dates
import ./dialogs { DialogButtons, FormDialog, latest }
import ./parts { Field, QuantityField }

pub table Move          | verb: Str               | accept: Str    | done: Str   | note_label: Str? {
  set_aside             | "Set aside"             | "Set it aside" | "Set aside" | none
  put_back              | "Put back"              | "Put it back"  | "Put back"  | none
  hand_over             | "Hand over"             | "Hand it over" | "Gave away" | "To whom (optional)"
  throw_out             | "Throw out"             | "Throw it out" | "Threw out" | "Why (optional)"
  throw_out_uncollected | "Throw out uncollected" | "Throw it out" | "Threw out" | "Why (optional)"
}

table hint(move: Move) -> Str {
  :set_aside               => "Cooks won't be able to take it."
  :put_back                => "Cooks will be able to take it again."
  :hand_over or :throw_out => "It leaves the pantry."
  :throw_out_uncollected   => "It comes out of what's set aside, and leaves the pantry."
}

// The most that a move can take, which is what its dialog starts with.
fn most(move: Move, delivery: ShelvedDelivery) -> Int {
  match move {
    :set_aside => delivery.surplus
    :put_back | :hand_over => if delivery.is_expired { 0 } else { delivery.set_aside }
    :throw_out => delivery.free
    :throw_out_uncollected => delivery.set_aside
  }
}

// This is fixed when the dialog opens, so that nobody else's change alters what will be saved.
pub data OpenMove { move: Move, food: ListedFood, delivery: ShelvedDelivery }

// Draws those of `moves` that this person can make now.
pub view MoveButtons(
  moves: [Move],
  food: ListedFood,
  delivery: ShelvedDelivery,
  kitchen: Kitchen,
  on.open: OpenMove,
) {
  use_by = dates.short(delivery.use_by, kitchen.today)

  for move in moves if most(move, delivery) > 0 and (kitchen.is_manager or move is :throw_out) {
    <button
      aria-label="{move.verb} {food.name}, use by {use_by}"
      on.click={on.open(OpenMove { move, food, delivery })}
    >
      {move.verb}
    </button>
  }
}

pub view MoveDialog(opened: OpenMove, stocks: [Stock], today: Date, on.close) {
  live move = opened.move
  live food = latest(stocks.map(it => it.food), opened.food, it => it.id)
  live current = latest(stocks.flat_map(it => it.deliveries), opened.delivery, it => it.id)

  fn save(quantity: Quantity, note: Note = "") {
    summary = "{@move.done} {@food.unit.amount(quantity)} of {@food.name}."
    if not await send(@move, @food, opened.delivery.id, quantity, note) { return }
    toasts.show(summary, kind: :success)
    on.close()
  }

  <FormDialog title="{@move.verb} {@food.name}" on.close={on.close()}>
    // allow(unchecked-edit): the amount is a suggestion, which the server checks afresh.
    <form data-never-store="" on.submit={await save(form)}>
      <p class="muted">"Use by {dates.short(@current.use_by, today)}. {hint(@move)}"</p>
      <QuantityField
        label="How much"
        unit={@food.unit}
        name="quantity"
        value="{most(@move, opened.delivery)}"
        required
      />
      if @move.note_label is some(label) { <Field label={label} name="note"/> }
      <DialogButtons accept={@move.accept} on.cancel={on.close()}/>
    </form>
  </FormDialog>
}

// Returns false if the manager was warned, and canceled.
fn send(move: Move, food: ListedFood, id: Text, quantity: Quantity, note: Note) -> Bool {
  match move {
    :set_aside => await Server.giving.set_aside(id, quantity, food.unit)
    :put_back => await Server.giving.put_back(id, quantity, food.unit)
    :hand_over => return await hand_over(food, id, quantity, note)
    :throw_out => await Server.shelves.throw_out(id, quantity, note, food.unit)
    :throw_out_uncollected => await Server.giving.throw_out(id, quantity, note, food.unit)
  }

  true
}

// The shortfall can grow while the manager reads the warning, and then they're asked again.
fn hand_over(food: ListedFood, id: Text, quantity: Quantity, recipient: Note) -> Bool {
  var confirmed: Size = 0
  loop {
    await Server.giving.hand_over(id, quantity, recipient, confirmed, food.unit) catch refusal {
      shortfall = shortfall_warning.units_in(refusal) else fail refusal
      if not await dialog.confirm(
        "This leaves the kitchen {food.unit.amount(shortfall)} short",
        detail: "That much {food.name} is needed again, and would be used in time if you put it back.",
        accept: "Hand it over anyway",
        is_destructive: true,
      ) {
        return false
      }

      confirmed = shortfall
      continue
    }

    return true
  }
}
