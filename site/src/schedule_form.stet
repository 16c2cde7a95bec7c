// The kitchen's cooking days and time zone.
import editing { Draft }
import locale
import text_search
import widgets/combobox
import widgets/toasts
import ../../share/pace { Weekday }
import ../../src/schedule { Schedule }

pub view ScheduleForm(saved: Schedule) {
  var draft = Draft.of(saved)

  <form
    class="card"
    edits={edit @draft}
    key={1}
    on.submit={
      await Server.schedule.update(form)
      toasts.show("The kitchen's days are saved.", kind: :success)
    }
  >
    <h2>"When we cook"</h2>
    <fieldset class="weekdays">
      <legend>"A week's need is spread evenly over these days"</legend>
      for day in Weekday.all {
        <label>
          <input type="checkbox" value={day} checked={edit @draft.cooking_days}/>
          {locale.weekday_name(Int(day) + 1, short: true)}
        </label>
      }
    </fieldset>
    <ZoneField zone={edit @draft.time_zone}/>
    <button>"Save days"</button>
  </form>
}

view ZoneField(edit zone: Draft<Text>) {
  live zones = Server.schedule.time_zones()
  live typed = @zone.text()
  live matches =
    (@zones else []).filter(name => text_search.contains(name, @typed.replace(" ", "_")))

  <label>
    "Time zone"
    <combobox.Combobox
      aria-label="Time zone"
      text={@typed}
      options={@matches}
      form-part={edit @zone}
      on.input={@zone.set(value)}
      on.pick={@zone.set(value)}
    >
      view row(name) { {name} }
    </combobox.Combobox>
    <small>"On its date, food is good until midnight in this zone."</small>
  </label>
  if locale.zone_name() is some(here) and here != @typed {
    <button type="button" class="link" on.click={@zone.set(here)}>
      "Use {here}, as this device does"
    </button>
  }
}

// What a cook sees in the form's place.
pub view ScheduleSummary(saved: Schedule) {
  days = Weekday.all.filter(day => saved.cooking_days.has(day))

  <div class="card stack">
    <h2>"When we cook"</h2>
    <p>{locale.list(days.map(day => locale.weekday_name(Int(day) + 1)))}</p>
    <p class="muted">"Food is good until midnight on its use-by date, {saved.time_zone} time."</p>
  </div>
}
