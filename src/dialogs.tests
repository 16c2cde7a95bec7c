// Describes each of the page's dialogs, for the tests that try them all: open_dialogs.tests and
// amount_fields.tests. To add one, give it a row in `Dialog` and its steps in `fill_in`.
import test_tabs { BrowserTab, css }
import server/scenarios { TestClient }
import ../share/units { Unit }
import ./giving
import ./log { LoggedEntry }
import ./meals { PlannedMeal }
import ./page_steps { choose, fill_in_delivery, fill_in_meal }
import ./people { invited }
import ./plan
import ./sample_kitchen { Sample, add_food, march, milk_kitchen, stew, taking }

// Bo, a second manager, has taken 2 of Friday's 9 liters, and 1 is set aside. So 6 are free, of
// which 2 will be left over. There's no rice, a stew is planned for Saturday, and Cy is invited.
pub data Scene {
  kitchen: Sample,
  bo: TestClient,
  bo_id: Text,
  take_id: Text,
  rice: Text,
  meal: PlannedMeal,
}

pub fn Scene.new() -> Scene {
  (kitchen, (bo, bo_id)) = (milk_kitchen(), invited("bo", :manager))
  bo.send(Server.giving.set_aside(kitchen.late, 1))
  take_id = bo.send(taking(kitchen.late, 2))[0]
  bo.send(Server.people.invite("Cy", "cy@example.com", :cook))
  details = stew(kitchen.milk, 1, march(6))
  meal = PlannedMeal { id: bo.send(Server.meals.add(details)), details }
  Scene { kitchen, bo, bo_id, take_id, rice: add_food(bo, "Rice", :bag, 3), meal }
}

// A `question` is asked by `dialog.confirm`, and has closed by the time that it's refused.
pub type Kind = question | form | amount(Unit)

// A dialog is tried on each of its `screens`, where "/milk" stands for that food's. `saves` is in
// the words of `Facts`.
pub table Dialog  | screens: Str     | kind: Kind      | accept: Str           | saves: Str {
  take_milk       | "/ /milk"        | :amount(:liter) | "Take it"             | "Taken 3 liters of Milk"
  record_milk     | "/ /milk"        | :amount(:liter) | "Record"              | "Delivered 12 liters of Milk"
  record_rice     | "/milk"          | :amount(:bag)   | "Record"              | "Delivered 12 bags of Rice"
  record_kale     | "/milk"          | :amount(:bunch) | "Record"              | "Delivered 12 bunches of Kale"
  correct         | "/milk"          | :amount(:liter) | "Save the correction" | "Corrected 10 liters of Milk"
  remove_delivery | "/milk"          | :question       | "Remove it"           | "Corrected -5 liters of Milk"
  throw_out       | "/milk"          | :amount(:liter) | "Throw it out"        | "Thrown out 6 liters of Milk"
  put_back        | "/milk"          | :amount(:liter) | "Put it back"         | "Put back 1 liter of Milk"
  set_aside       | "/milk /surplus" | :amount(:liter) | "Set it aside"        | "Set aside 2 liters of Milk"
  hand_over       | "/milk /surplus" | :amount(:liter) | "Hand it over"        | "Given away 1 liter of Milk"
  uncollected     | "/surplus"       | :amount(:liter) | "Throw it out"        | "Thrown out 1 liter of Milk, Put back 1 liter of Milk"
  new_food        | "/week"          | :form           | "Add"                 | "Kale is a food"
  rename_food     | "/week"          | :form           | "Save"                | "Risotto is a food"
  remove_food     | "/week"          | :question       | "Remove it"           | "Rice is removed"
  plan_meal       | "/plan"          | :amount(:liter) | "Save the meal"       | "Custard needs 4, 2 planned"
  change_meal     | "/plan"          | :amount(:liter) | "Save the meal"       | "Stew needs 7"
  remove_meal     | "/plan"          | :question       | "Remove it"           | "0 planned"
  close_dates     | "/plan"          | :form           | "Close them"          | "1 closed"
  undo            | "/log"           | :form           | "Undo it"             | "Taken 2 liters of Milk is undone"
  rename_person   | "/people"        | :form           | "Change name"         | "cy@example.com is Cyril"
}

fn fill_in(tab: BrowserTab, dialog: Dialog) {
  match dialog {
    :take_milk => {
      tab.click("Take Milk")
      tab.type("Delivery 2, use by Fri, Mar 5", "3")
    }
    :record_milk => {
      fill_in_delivery(tab, if tab.address() == "/" { "Milk" } else { none }, 12, march(9))
    }
    :record_rice => fill_in_delivery(tab, "Rice", 12, march(9))
    :record_kale => fill_in_delivery(tab, "Kale", 12, march(9), counted_in: "bunches")
    :correct => {
      choose(tab, "Fix the delivery for Fri, Mar 5", "Correct the details")
      tab.type("How much came", "19")
    }
    :remove_delivery => choose(tab, "Fix the delivery for Wed, Mar 3", "Recorded by mistake")
    :throw_out => tab.click("Throw out Milk, use by Fri, Mar 5")
    :put_back => tab.click("Put back Milk, use by Fri, Mar 5")
    :set_aside => tab.click("Set aside Milk, use by Fri, Mar 5")
    :hand_over => tab.click("Hand over Milk, use by Fri, Mar 5")
    :uncollected => tab.click("Throw out uncollected Milk, use by Fri, Mar 5")
    :new_food => {
      tab.click("Add a food")
      tab.type("Name", "Kale")
    }
    :rename_food => {
      choose(tab, "More for Rice", "Change name or unit")
      tab.type("Name", "Risotto")
    }
    :remove_food => choose(tab, "More for Rice", "Remove")
    :plan_meal => fill_in_meal(tab, "Sun, Mar 7", "Custard", "Milk", "4")
    :change_meal => {
      choose(tab, "More for Stew on Sat, Mar 6", "Change")
      tab.type("Amount 1", "7")
    }
    :remove_meal => choose(tab, "More for Stew on Sat, Mar 6", "Remove")
    :close_dates => {
      tab.click("Close dates")
      tab.type("First date", "2027-03-07")
    }
    :undo => tab.click("Undo 2 liters of Milk")
    :rename_person => {
      tab.click("Rename cy@example.com")
      tab.type("Name", "Cyril")
    }
  }
}

pub const on_each_screen: List<(Dialog, Text)> =
  Dialog.all.flat_map(dialog => dialog.screens.words().list().map(screen => (dialog, Text(screen))))

// Every field for an amount is in one of these, so a new dialog's amount should be of milk too.
pub const with_milk: List<(Dialog, Text)> =
  on_each_screen.filter(it => it.0.kind == :amount(:liter))

// Returns a tab where the dialog is filled in and ready to save. It's Bo's, unless `by` is given.
pub fn Scene.open(
  self,
  dialog: Dialog,
  screen: Str,
  by: TestClient? = none,
  browser: Str = "",
) -> BrowserTab {
  address = screen.replace("/milk", "/foods/{@kitchen.milk}")
  tab = (by else @bo).open_tab(address, browser: browser)
  fill_in(tab, dialog)
  expect (dialog.kind is :amount(_)) == (tab.count(css("dialog [inputmode=numeric]")) > 0)
  tab
}

// All that a dialog could change, with a line for each thing. The newest entry comes first.
pub data Facts { entries: List<Text>, others: List<Text> }

pub fn Scene.facts(self) -> Facts {
  manager = @kitchen.manager
  (logged, week) =
    (manager.send(Server.log.for_month(none)).entries, manager.send(Server.plan.week()))
  Facts {
    entries: logged.map(it => worded(it)),
    others: logged.filter(it => it.undone_by is not none).map(it => "{worded(it)} is undone")
      + week.foods.map(it => "{it.name} is {if it.is_removed { "removed" } else { "a food" }}")
      + week.meals.map(it => "{it.details.name} needs {it.details.lines[0].amount}")
      + ["{week.meals.size} planned", "{week.days.count(it => it.is_closed)} closed"]
      + manager.send(Server.people.list()).map(it => "{it.email} is {it.name}"),
  }
}

fn worded(entry: LoggedEntry) -> Text {
  "{entry.kind.label} {entry.unit.amount(entry.quantity)} of {entry.food}"
}

// The entries that have been added, or if there are none, the other facts that are new.
pub fn Facts.since(self, earlier: Facts) -> Text {
  added = @entries.size - earlier.entries.size
  expect @entries[added..] == earlier.entries
  if added > 0 { return @entries[..added].join(", ") }
  @others.filter(it => not earlier.others.has(it)).join(", ")
}
