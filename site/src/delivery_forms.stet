// Recording a delivery.
import icons { Icon }
import text_search
import widgets/combobox
import widgets/toasts
import ../../share/food_names
import ../../share/unit_change
import ../../share/units { Unit }
import ../../src/deliveries { Details, FoodChoice }
import ../../src/foods { FoodName, ListedFood, Naming }
import ./dialogs { DialogButtons, FormDialog }
import ./food_forms { UnitField }
import ./parts { Field, QuantityField }

pub view RecordButton(on.open) {
  <button class="primary" on.click={on.open()}>
    <Icon name={icons.truck}/>"Record a delivery"
  </button>
}

pub view RecordDialog(known: List<ListedFood>, food_name: Str = "", on.close) {
  var typed = Text(food_name)
  var new_unit = Unit.kg

  // The food and its unit are settled as its name is entered, since it may then be changed or
  // removed. One that someone else adds meanwhile will only do if it's counted in the same unit.
  var entered = named(known, food_name)
  live added = named(known.filter(food => food.unit == @new_unit), @typed)
  live chosen = if @entered is none { @added } else { @entered }
  live unit = @chosen?.unit else @new_unit

  fn record(name: FoodName, details: Details) {
    food = copy @chosen
    summary =
      "Recorded {@unit.amount(details.quantity)} of {food_names.tidy(food?.name else name)}."
    choice: FoodChoice = if food is some(listed) {
      :known(listed.id)
    } else {
      :unlisted(Naming { name, unit: @unit })
    }

    _ = await Server.deliveries.record(choice, details, @unit) catch refusal {
      if unit_change.unit_in(refusal) is some(saved_unit) {
        @entered = food.map(it => ListedFood { ..it, unit: saved_unit })
      }

      fail refusal
    }

    toasts.show(summary, kind: :success)
  }

  <FormDialog title="Record a delivery" on.close={on.close()}>
    // allow(unchecked-edit): it adds a delivery, and only suggests the food.
    <form
      on.submit={
        await record(form)
        on.close()
      }
    >
      <FoodField
        known={known}
        typed={@typed}
        on.enter={
          @typed = value
          @entered = named(known, value)
        }
      />
      if @chosen is none and not @typed.is_blank() {
        <p class="muted">"“{food_names.tidy(@typed)}” will be added as a new food."</p>
        <UnitField value={edit @new_unit}/>
      }
      <div class="pair">
        <QuantityField label="How much" unit={@unit} name="quantity" required/>
        <Field label="Use by" name="use_by" type="date" required/>
      </div>
      <Field label="From (optional)" name="source" placeholder="Food bank, market, a neighbor…"/>
      <DialogButtons accept="Record" on.cancel={on.close()}/>
    </form>
  </FormDialog>
}

fn named(known: [ListedFood], name: Str) -> ListedFood? {
  known[try food_names.find(known.map(food => Text(food.name)), name)]
}

view FoodField(known: List<ListedFood>, typed: Str, on.enter: Text) {
  live matches = known
    .map(food => Text(food.name))
    .filter(name => text_search.contains(food_names.tidy(name), food_names.tidy(typed)))

  <div>
    <label>
      "Which food"
      <combobox.Combobox
        name="name"
        required
        text={typed}
        options={@matches}
        on.input={on.enter(value)}
        on.pick={on.enter(value)}
      >
        view row(name) { {name} }
      </combobox.Combobox>
    </label>
  </div>
}
