// The tables on the log's screen.
import locale
import extra/data_table { DataTable, FilterOption, column }
import ../../share/entry_kinds { EntryKind }
import ../../src/log { FoodTotals, LoggedEntry }
import ./dialogs { DialogButtons, FormDialog }

pub view EntriesTable(
  entries: List<LoggedEntry>,
  part: Size,
  time_zone: Str,
  on.undo: LoggedEntry,
) {
  live kinds = EntryKind.all.map(kind => FilterOption { value: kind.name, label: kind.label })
  live columns = [
    column("food", "Food", filter: true, cell_class: "wrap"),
    column("kind", "What", options: @kinds, cell_class: "card-top"),
    column("quantity", "Amount"),
    column("author", "Who", filter: true),
    column("at", "When", searchable: false),
    column("note", "Note", sortable: false, cell_class: "wrap"),
    data_table.actions_column("Undo", width: 80),
  ]
  live table = data_table.table(entries, entry => entry.id, @columns, default_sort: "-at")

  // Another part starts at its first page. The search stays, so that it can be tried on each.
  task start_at_the_top {
    restart on part

    @table.show(@table.shown_query.with_page(1))
  }

  <DataTable table={@table} label="Entries" empty="Nothing was noted in this month.">
    view cell(entry, field) {
      <EntryCell entry={entry} field={field} time_zone={time_zone} on.undo={on.undo(entry)}/>
    }
  </DataTable>
}

view EntryCell(entry: LoggedEntry, field: Str, time_zone: Str, on.undo) {
  sign = if entry.kind is :corrected and entry.quantity > 0 { "+" } else { "" }
  amount = "{sign}{entry.unit.amount(entry.quantity)}"

  match field {
    "food" => "{entry.food}"
    "kind" => <span class="badge kind-{entry.kind.name}">{entry.kind.label}</span>
    "quantity" => if entry.undone_by is none { "{amount}" } else { <del>{amount}</del> }
    "author" => "{entry.author}"
    "at" => "{locale.date_time(entry.at, zone: time_zone)}"
    "note" => <EntryNote entry={entry}/>
    else => if entry.may_undo {
      <button class="ghost small" aria-label="Undo {amount} of {entry.food}" on.click={on.undo()}>
        "Undo"
      </button>
    }
  }
}

view EntryNote(entry: LoggedEntry) {
  if entry.meal_date is some(date) {
    <div>
      "For {entry.note} on {locale.date(date)} "
      if entry.undone_by is some(name) { <div><i>"Undone by {name}"</i></div> }
    </div>
  } else if entry.undone_by is some(name) {
    <i>"Undone by {name}"</i>
  } else {
    "{entry.note}"
  }
}

// Undo asks first, since food that's past its date couldn't be noted as taken again. It's a plain
// button and not a menu's item, so it can't ask from its row (dialogs.stet).
pub view UndoDialog(entry: LoggedEntry, on.close) {
  <FormDialog title="Undo this entry?" on.close={on.close()}>
    <form
      on.submit={
        await Server.log.undo(entry.id)
        on.close()
      }
    >
      <p>"That returns {entry.unit.amount(entry.quantity)} of {entry.food} to the shelves."</p>
      <DialogButtons accept="Undo it" on.cancel={on.close()}/>
    </form>
  </FormDialog>
}

pub view TotalsTable(totals: List<FoodTotals>) {
  live columns = [
    column("food", "Food", cell_class: "wrap"),
    column("delivered", "Delivered"),
    column("taken", "Taken"),
    column("given_away", "Given away"),
    column("thrown_out", "Thrown out"),
  ]
  live table = data_table.table(totals, line => line.id, @columns, default_sort: "food")

  <DataTable table={@table} label="Totals" empty="Nothing was noted in this month.">
    view cell(line, field) {
      match field {
        "food" => "{line.food}"
        "delivered" => "{line.unit.amount(line.delivered)}"
        "taken" => "{line.unit.amount(line.taken)}"
        "given_away" => "{line.unit.amount(line.given_away)}"
        else => "{line.unit.amount(line.thrown_out)}"
      }
    }
  </DataTable>
}
