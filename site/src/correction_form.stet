// Correcting a delivery that was recorded wrongly.
import calls
import editing { Draft }
import icons { Icon }
import widgets/dialog
import widgets/menus
import ../../share/shelf { ShelvedDelivery }
import ../../src/deliveries { Details, Recorded }
import ../../src/pantry { Stock }
import ./dialogs { DialogButtons, FormDialog, latest }
import ./parts { Field, QuantityField }

// This asks from its row, as dialogs.stet allows, so that `decision` hears of any change that the
// row has shown.
pub view CorrectionMenu(delivery: ShelvedDelivery, use_by: Str, on.open) {
  live decision = calls.deciding_on(Recorded { id: delivery.id, details: details_of(delivery) })

  fn remove() {
    detail = "This is for one that never came. If it has spoiled, throw it out instead."
    if await dialog.confirm(
      "Remove this delivery?",
      detail: detail,
      accept: "Remove it",
      is_destructive: true,
    ) {
      await Server.deliveries.remove(@decision.seen)
    }
  }

  <menus.Menu class="ghost icon" aria-label="Fix the delivery for {use_by}">
    view label() { <Icon name={icons.pencil}/> }
    <menus.MenuItem on.click={on.open()}>"Correct the details"</menus.MenuItem>
    <menus.MenuItem on.click={await remove()}>"Recorded by mistake"</menus.MenuItem>
  </menus.Menu>
}

pub view CorrectionDialog(opened: ShelvedDelivery, stock: Stock, on.close) {
  live saved = details_of(latest(stock.deliveries, opened, it => it.id))
  live unit = stock.food.unit
  var draft = Draft.of(@saved)

  <FormDialog title="Correct a delivery" on.close={on.close()}>
    <form
      edits={edit @draft}
      key={opened.id}
      on.submit={
        await Server.deliveries.correct(opened.id, form, shown_unit: @unit)
        on.close()
      }
    >
      <div class="pair">
        <QuantityField label="How much came" unit={@unit} value={edit @draft.quantity} required/>
        <Field label="Use by" type="date" value={edit @draft.use_by} required/>
      </div>
      <Field label="From (optional)" value={edit @draft.source}/>
      <DialogButtons accept="Save the correction" on.cancel={on.close()}/>
    </form>
  </FormDialog>
}

fn details_of(delivery: ShelvedDelivery) -> Details {
  Details { quantity: delivery.received, use_by: delivery.use_by, source: delivery.source }
}
