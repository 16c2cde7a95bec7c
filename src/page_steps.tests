// What several scenes do in a tab, or read from it.
import test_tabs { BrowserTab, css }
import time { Date }

// ## Steps

pub fn choose(tab: BrowserTab, menu: Str, item: Str) {
  tab.click(menu)
  tab.click(item)
}

// Opens Record a delivery and fills it in. A food's own screen has named the food already, and only
// a new food is asked what it's counted in.
pub fn fill_in_delivery(
  tab: BrowserTab,
  food: Str?,
  quantity: Int,
  use_by: Date,
  counted_in: Str? = none,
) {
  open_record(tab, food)
  if counted_in is some(unit) { tab.type("Counted in", unit) }
  fill_in_details(tab, quantity, use_by)
}

pub fn open_record(tab: BrowserTab, food: Str?) {
  tab.click("Record a delivery")
  if food is some(name) { tab.type("Which food", name) }
}

pub fn fill_in_details(tab: BrowserTab, quantity: Int, use_by: Date) {
  tab.type("How much", "{quantity}")
  tab.type(css("[type=date]"), "{use_by}")
}

pub fn fill_in_meal(tab: BrowserTab, day: Str, name: Str, food: Str, amount: Str) {
  tab.click("Plan a meal for {day}")
  tab.type("Name", name)
  fill_in_line(tab, 1, food, amount)
}

pub fn fill_in_line(tab: BrowserTab, number: Int, food: Str, amount: Str) {
  tab.type("Food {number}", food)
  tab.click(css("[role=option]", text: food))
  tab.type("Amount {number}", amount)
}

// ## Readings

pub fn table_rows(tab: BrowserTab) -> List<Text> {
  List.filled_by(tab.count(css("tbody tr")), i => {
    tab.texts(css("tbody tr:nth-child({i + 1}) > *")).filter(it => not it.is_empty()).join(" | ")
  })
}

pub fn shopping_list(tab: BrowserTab) -> List<Text> {
  tab.texts(css("#short a, #short small, #short strong")).chunks(3).map(it => it.join(" | "))
}

// The names, badges and foods of one day's meals.
pub fn meals_shown(tab: BrowserTab, day: Str) -> List<Text> {
  meal = "[aria-label='{day}'] .meal"
  tab.texts(css("{meal} h3, {meal} > .row > .badge, {meal} li"))
}
