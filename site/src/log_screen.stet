// All that has happened in the pantry, a month at a time.
import icons { Icon }
import locale
import time { YearMonth }
import extra/data_table/pagination
import widgets/tabs
import ../../src/log { LoggedEntry, MonthLog, PartSize }
import ./layout { KitchenLayout }
import ./log_tables { EntriesTable, TotalsTable, UndoDialog }

table Tab | label: Str {
  entries | "Entries"
  totals  | "Totals by food"
}

// No link gives a `part_size`. It lets a test see parts without making 10,000 entries.
view LogScreen(
  edit month: YearMonth? = none,
  edit part: Size = 1,
  part_size: PartSize? = none,
) at "/log" in KitchenLayout {
  live page = await Server.log.for_month(@month, @part, part_size)
  live name = "{locale.month_name(@page.month.month)} {@page.month.year}"
  var shown = Tab.entries
  var undoing: LoggedEntry? = none

  <title>"Log"</title>
  <header>
    <hgroup><h1>"Log"</h1><p>{@name}</p></hgroup>
    if @page.month.plus_months(-1) is some(earlier) {
      <a class="button ghost" href="/log?month={earlier}">
        <Icon name={icons.chevron_left}/>{locale.month_name(earlier.month)}
      </a>
    }
    if not @page.is_latest and @page.month.plus_months(1) is some(later) {
      <a class="button ghost" href="/log?month={later}">
        {locale.month_name(later.month)}<Icon name={icons.chevron_right}/>
      </a>
    }
  </header>
  if @undoing is some(entry) { <UndoDialog entry={entry} on.close={@undoing = none}/> }
  <tabs.Tabs id="log" aria-label="Log" items={Tab.all} selected={@shown} on.select={@shown = value}>
    view label(tab) { {tab.label} }
  </tabs.Tabs>
  <tabs.Panel id="log">
    match @shown {
      :entries => {
        if @page.part_count > 1 {
          <PartChooser
            page={@page}
            part={@part}
            on.choose={(@month, @part) = (@page.month, value)}
          />
        }
        <EntriesTable
          entries={@page.entries}
          part={@part}
          time_zone={@page.time_zone}
          on.undo={@undoing = value}
        />
      }
      :totals => <TotalsTable totals={@page.totals}/>
    }
  </tabs.Panel>
}

view PartChooser(page: MonthLog, part: Size, on.choose: Size) {
  (first, last) = (page.newer_count + 1, page.newer_count + page.entries.size)

  <div class="parts stack">
    <p class="alert" role="status">
      "This month comes in {page.part_count.with_commas()} parts, newest first. "
      "This one has entries {first.with_commas()} to {last.with_commas()} of {page.entry_count.with_commas()}. "
      "Search, filters and sorting cover only this part. The totals cover the whole month."
    </p>
    <pagination.Pagination
      page={part}
      page_count={page.part_count}
      label="Parts of the month"
      on.change={on.choose(value)}
    />
  </div>
}
