// All that has happened in the pantry, a month at a time.
import icons { Icon }
import locale
import time { YearMonth }
import widgets/tabs
import ../../src/log
import ./layout { KitchenLayout }
import ./log_tables { EntriesTable, TotalsTable }

table Part | label: Str {
  entries  | "Entries"
  totals   | "Totals by food"
}

view LogScreen(month: YearMonth? = none) at "/log" in KitchenLayout {
  live page = await Server.log.for_month(month)
  live name = "{locale.month_name(@page.month.month)} {@page.month.year}"
  var shown = Part.entries

  <title>"Log"</title>
  <header>
    <hgroup><h1>"Log"</h1><p>{@name}</p></hgroup>
    if @page.month.plus_months(-1) is some(earlier) {
      <a class="button ghost" href="/log?month={earlier}">
        <Icon name={icons.chevron_left}/>{locale.month_name(earlier.month)}
      </a>
    }
    if not @page.is_latest and @page.month.plus_months(1) is some(later) {
      <a class="button ghost" href="/log?month={later}">
        {locale.month_name(later.month)}<Icon name={icons.chevron_right}/>
      </a>
    }
  </header>
  <tabs.Tabs
    id="log"
    aria-label="Log"
    items={Part.all}
    selected={@shown}
    on.select={@shown = value}
  >
    view label(tab) { {tab.label} }
  </tabs.Tabs>
  <tabs.Panel id="log">
    match @shown {
      :entries => <EntriesTable entries={@page.entries} time_zone={@page.time_zone}/>
      :totals => <TotalsTable totals={@page.totals}/>
    }
  </tabs.Panel>
}
