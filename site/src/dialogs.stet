// A dialog has to outlive the row that opened it, which someone else's change can take away. So:
// - A screen draws its own dialogs, and a row's button only tells it which to open.
// - The screen gives the dialog that row as `opened`, with the rows that it has now. The dialog
//   shows the `latest`.
// - From a row, only a menu's item may ask with `dialog.confirm`. A button's question is withdrawn
//   when that button goes. An item has gone with its menu before it asks, and its question stays.
import widgets/dialog

// If the row has gone, this is the one that was opened, and the server judges what's then saved.
pub fn latest<Row: Copy>(rows: [Row], opened: Row, id_of: fn(Row) -> Str) -> Row {
  rows.first_where(it => id_of(it) == id_of(opened)) else opened
}

pub view FormDialog(title: Str, on.close, children: view()) {
  <dialog.Dialog class="form-dialog" aria-label={title} on.close={on.close()}>
    <div class="stack"><h2>{title}</h2>children()</div>
  </dialog.Dialog>
}

pub view DialogButtons(accept: Str, on.cancel) {
  <footer>
    <button class="primary">{accept}</button>
    <button type="button" class="ghost" on.click={on.cancel()}>"Cancel"</button>
  </footer>
}
