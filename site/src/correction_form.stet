// Correcting a delivery that was recorded wrongly.
import calls
import editing { Draft }
import icons { Icon }
import widgets/dialog
import widgets/menus
import ../../share/shelf { ShelvedDelivery }
import ../../share/units { Unit }
import ../../src/deliveries { Details, Recorded }
import ./parts { DialogButtons, Field, FormDialog, QuantityField }

pub view CorrectionMenu(delivery: ShelvedDelivery, unit: Unit, use_by: Str) {
  live details = Details {
    quantity: delivery.received,
    use_by: delivery.use_by,
    source: delivery.source,
  }

  live decision = calls.deciding_on(Recorded { id: delivery.id, details: @details })
  var is_editing = false

  fn remove() {
    detail = "This is for one that never came. If it has spoiled, throw it out instead."
    if await dialog.confirm(
      "Remove this delivery?",
      detail: detail,
      accept: "Remove it",
      is_destructive: true,
    ) {
      await Server.deliveries.remove(@decision.seen)
    }
  }

  <menus.Menu class="ghost icon" aria-label="Fix the delivery for {use_by}">
    view label() { <Icon name={icons.pencil}/> }
    <menus.MenuItem on.click={@is_editing = true}>"Correct the details"</menus.MenuItem>
    <menus.MenuItem on.click={await remove()}>"Recorded by mistake"</menus.MenuItem>
  </menus.Menu>
  if @is_editing {
    <CorrectionDialog
      id={delivery.id}
      details={@details}
      unit={unit}
      on.close={@is_editing = false}
    />
  }
}

view CorrectionDialog(id: Str, details: Details, unit: Unit, on.close) {
  var draft = Draft.of(details)

  <FormDialog title="Correct a delivery" on.close={on.close()}>
    <form
      edits={edit @draft}
      key={id}
      on.submit={
        await Server.deliveries.correct(id, form)
        on.close()
      }
    >
      <div class="pair">
        <QuantityField label="How much came" unit={unit} value={edit @draft.quantity} required/>
        <Field label="Use by" type="date" value={edit @draft.use_by} required/>
      </div>
      <Field label="From (optional)" value={edit @draft.source}/>
      <DialogButtons accept="Save the correction" on.cancel={on.close()}/>
    </form>
  </FormDialog>
}
