// The tables on the log's screen.
import locale
import extra/data_table { DataTable, FilterOption, column }
import widgets/dialog
import ../../share/entry_kinds { EntryKind }
import ../../src/log { FoodTotals, LoggedEntry }

pub view EntriesTable(entries: List<LoggedEntry>, part: Size, time_zone: Str) {
  live kinds = EntryKind.all.map(kind => FilterOption { value: kind.name, label: kind.label })
  live columns = [
    column("food", "Food", filter: true, cell_class: "wrap"),
    column("kind", "What", options: @kinds, cell_class: "card-top"),
    column("quantity", "Amount"),
    column("author", "Who", filter: true),
    column("at", "When", searchable: false),
    column("note", "Note", sortable: false, cell_class: "wrap"),
    data_table.actions_column("Undo", width: 80),
  ]
  live table = data_table.table(entries, entry => entry.id, @columns, default_sort: "-at")

  // Another part starts at its first page. The search stays, so that it can be tried on each.
  task start_at_the_top {
    restart on part

    @table.show(@table.shown_query.with_page(1))
  }

  <DataTable table={@table} label="Entries" empty="Nothing was noted in this month.">
    view cell(entry, field) {
      <EntryCell entry={entry} field={field} time_zone={time_zone}/>
    }
  </DataTable>
}

view EntryCell(entry: LoggedEntry, field: Str, time_zone: Str) {
  sign = if entry.kind is :corrected and entry.quantity > 0 { "+" } else { "" }
  amount = "{sign}{entry.unit.amount(entry.quantity)}"

  match field {
    "food" => "{entry.food}"
    "kind" => <span class="badge kind-{entry.kind.name}">{entry.kind.label}</span>
    "quantity" => if entry.undone_by is none { "{amount}" } else { <del>{amount}</del> }
    "author" => "{entry.author}"
    "at" => "{locale.date_time(entry.at, zone: time_zone)}"
    "note" => <EntryNote entry={entry}/>
    else => if entry.may_undo { <UndoButton entry={entry}/> }
  }
}

view EntryNote(entry: LoggedEntry) {
  if entry.meal_date is some(date) {
    <div>
      "For {entry.note} on {locale.date(date)} "
      if entry.undone_by is some(name) { <div><i>"Undone by {name}"</i></div> }
    </div>
  } else if entry.undone_by is some(name) {
    <i>"Undone by {name}"</i>
  } else {
    "{entry.note}"
  }
}

// This asks first, since food that's past its date couldn't be noted as taken again.
view UndoButton(entry: LoggedEntry) {
  live what = "{entry.unit.amount(entry.quantity)} of {entry.food}"

  <button
    class="ghost small"
    aria-label="Undo {@what}"
    on.click={
      if await dialog.confirm(
        "Undo this entry?",
        detail: "That returns {@what} to the shelves.",
        accept: "Undo it",
      ) {
        await Server.log.undo(entry.id)
      }
    }
  >
    "Undo"
  </button>
}

pub view TotalsTable(totals: List<FoodTotals>) {
  live columns = [
    column("food", "Food", cell_class: "wrap"),
    column("delivered", "Delivered"),
    column("taken", "Taken"),
    column("given_away", "Given away"),
    column("thrown_out", "Thrown out"),
  ]
  live table = data_table.table(totals, line => line.id, @columns, default_sort: "food")

  <DataTable table={@table} label="Totals" empty="Nothing was noted in this month.">
    view cell(line, field) {
      match field {
        "food" => "{line.food}"
        "delivered" => "{line.unit.amount(line.delivered)}"
        "taken" => "{line.unit.amount(line.taken)}"
        "given_away" => "{line.unit.amount(line.given_away)}"
        else => "{line.unit.amount(line.thrown_out)}"
      }
    }
  </DataTable>
}
