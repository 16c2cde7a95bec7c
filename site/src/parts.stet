// Small views that several forms use.
import widgets/dialog
import ../../share/units { Unit }

// An input and its label. If what's typed is refused, Stet puts the reason after the label, inside
// the div.
pub view Field(label: Str, ...input) {<div><label>{label} <input .../></label></div>}

pub view FormDialog(title: Str, on.close, children: view()) {
  <dialog.Dialog class="form-dialog" aria-label={title} on.close={on.close()}>
    <div class="stack"><h2>{title}</h2>children()</div>
  </dialog.Dialog>
}

pub view DialogButtons(accept: Str, on.cancel) {
  <footer>
    <button class="primary">{accept}</button>
    <button type="button" class="ghost" on.click={on.cancel()}>"Cancel"</button>
  </footer>
}

pub view QuantityField(label: Str, unit: Unit, ...input) {
  <div>
    <label>
      {label}
      <span class="input">
        <input aria-label={label} inputmode="numeric" autocomplete="off" .../>
        <span>{unit.many}</span>
      </span>
    </label>
  </div>
}
