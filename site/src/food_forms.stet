// Adding a food, changing it, and entering its weekly need.
import editing { Draft }
import icons { Icon }
import widgets/dialog
import widgets/menus
import widgets/toasts
import ../../share/units { Count, Unit }
import ../../src/foods { ListedFood, Naming }
import ./dialogs { DialogButtons, FormDialog, latest }
import ./parts { Field, QuantityInput }

// `on.preview` hears each amount as it's typed, before it's saved.
pub view NeedForm(food: ListedFood, on.preview: Count?) {
  var draft = Draft.of(food.weekly_need)
  live typed = @draft.value() else none

  task preview {
    restart on @typed

    on.preview(@typed)
  }

  ListedFood { id, name, unit, weekly_need, .. } = food

  <form
    class="row need"
    data-never-store=""
    edits={edit @draft}
    key={id}
    on.submit={
      await Server.foods.set_weekly_need(id, form)
      toasts.show("Saved the weekly need for {name}.", kind: :success)
    }
  >
    <QuantityInput
      unit={unit}
      aria-label="Weekly need for {name}"
      placeholder="?"
      value={edit @draft}
    />
    <button class.primary={@typed != weekly_need} aria-label="Save the need for {name}">
      "Save"
    </button>
  </form>
}

pub view NewFoodDialog(on.close) {
  <FormDialog title="Add a food" on.close={on.close()}>
    <form
      on.submit={
        _ = await Server.foods.add(form)
        on.close()
      }
    >
      <Field label="Name" name="name" required autocomplete="off"/>
      <UnitField name="unit"/>
      <DialogButtons accept="Add" on.cancel={on.close()}/>
    </form>
  </FormDialog>
}

pub view UnitField(...select) {
  <label>
    "Counted in"
    <select ...>
      for unit in Unit.all { <option value={unit.name}>{unit.many}</option> }
    </select>
  </label>
}

// This asks from its row, as dialogs.stet allows, since the question has no fields to keep.
pub view FoodMenu(food: ListedFood, on.open) {
  fn remove() {
    if await dialog.confirm(
      "Remove {food.name}?",
      detail: "Its entries stay in the log.",
      accept: "Remove it",
      is_destructive: true,
    ) {
      await Server.foods.remove(food.id)
    }
  }

  <menus.Menu class="ghost icon" aria-label="More for {food.name}">
    view label() { <Icon name={icons.ellipsis}/> }
    <menus.MenuItem on.click={on.open()}>"Change name or unit"</menus.MenuItem>
    <menus.MenuItem on.click={await remove()}>"Remove"</menus.MenuItem>
  </menus.Menu>
}

pub view RenameDialog(opened: ListedFood, listed: [ListedFood], on.close) {
  live food = latest(listed, opened, it => it.id)
  var draft = Draft.of(Naming { name: @food.name, unit: @food.unit })

  <FormDialog title="Change {@food.name}" on.close={on.close()}>
    <form
      edits={edit @draft}
      key={opened.id}
      on.submit={
        await Server.foods.rename(opened.id, form)
        on.close()
      }
    >
      <Field label="Name" value={edit @draft.name} required/>
      <UnitField value={edit @draft.unit}/>
      <p class="muted">"A new unit only changes the word. No amounts are converted."</p>
      <DialogButtons accept="Save" on.cancel={on.close()}/>
    </form>
  </FormDialog>
}
