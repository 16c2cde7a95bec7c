// What several scenes do in a tab, or read from it.
import test_tabs { BrowserTab, css }

pub fn table_rows(tab: BrowserTab) -> List<Text> {
  List.filled_by(tab.count(css("tbody tr")), i => {
    tab.texts(css("tbody tr:nth-child({i + 1}) > *")).filter(it => not it.is_empty()).join(" | ")
  })
}

pub fn shopping_list(tab: BrowserTab) -> List<Text> {
  tab.texts(css("#short a, #short small, #short strong")).chunks(3).map(it => it.join(" | "))
}

// The names, badges and foods of one day's meals.
pub fn meals_shown(tab: BrowserTab, day: Str) -> List<Text> {
  meal = "[aria-label='{day}'] .meal"
  tab.texts(css("{meal} h3, {meal} > .row > .badge, {meal} li"))
}
