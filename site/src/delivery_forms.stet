// Recording a delivery.
import icons { Icon }
import widgets/combobox
import widgets/toasts
import ../../share/food_names
import ../../share/unit_change
import ../../src/deliveries { Details, FoodChoice }
import ../../src/foods { FoodName, ListedFood, Naming }
import ./dialogs { DialogButtons, FormDialog }
import ./food_entry { EnteredFood, FoodEntry }
import ./food_forms { UnitField }
import ./parts { Field, QuantityField }

pub view RecordButton(on.open) {
  <button class="primary" on.click={on.open()}>
    <Icon name={icons.truck}/>"Record a delivery"
  </button>
}

pub view RecordDialog(known: List<ListedFood>, food_name: Str = "", on.close) {
  var entry = FoodEntry(known, food_name)
  live food = @entry.food(known)

  fn record(name: FoodName, details: Details) {
    shown = copy @food
    choice: FoodChoice = if shown.id is some(id) {
      :known(id)
    } else {
      :unlisted(Naming { name, unit: shown.unit })
    }

    _ = await Server.deliveries.record(choice, details, shown.unit) catch refusal {
      if unit_change.unit_in(refusal) is some(unit) {
        @entry.settle_on(EnteredFood { ..shown, unit })
      }

      fail refusal
    }

    amount = shown.unit.amount(details.quantity)
    toasts.show("Recorded {amount} of {food_names.tidy(shown.name)}.", kind: :success)
  }

  <FormDialog title="Record a delivery" on.close={on.close()}>
    // allow(unchecked-edit): it adds a delivery, and only suggests the food.
    <form
      on.submit={
        await record(form)
        on.close()
      }
    >
      <FoodField known={known} typed={@entry.typed} on.enter={@entry.retype(known, value)}/>
      if @food.id is none and not @food.name.is_blank() {
        <p class="muted">"“{food_names.tidy(@food.name)}” will be added as a new food."</p>
        <UnitField value={edit @entry.new_unit}/>
      }
      <div class="pair">
        <QuantityField label="How much" unit={@food.unit} name="quantity" required/>
        <Field label="Use by" name="use_by" type="date" required/>
      </div>
      <Field label="From (optional)" name="source" placeholder="Food bank, market, a neighbor…"/>
      <DialogButtons accept="Record" on.cancel={on.close()}/>
    </form>
  </FormDialog>
}

view FoodField(known: List<ListedFood>, typed: Str, on.enter: Text) {
  live matches =
    known.map(food => Text(food.name)).filter(name => food_names.is_suggested(name, typed))

  <div>
    <label>
      "Which food"
      <combobox.Combobox
        name="name"
        required
        text={typed}
        options={@matches}
        on.input={on.enter(value)}
        on.pick={on.enter(value)}
      >
        view row(name) { {name} }
      </combobox.Combobox>
    </label>
  </div>
}
