// Tries every dialog with the changes that take away whatever opened it, and with a change of its
// food's unit. Add any new one here.
import calls { Seen }
import test_tabs { BrowserTab, css }
import server/scenarios { TestClient, wait }
import ./foods
import ./giving
import ./log
import ./main { play }
import ./meals { PlannedMeal }
import ./page_steps { choose, fill_in_delivery, fill_in_meal }
import ./people { invited }
import ./plan
import ./sample_kitchen { Sample, add_a_page_of_foods, add_food, change_unit, march, milk_kitchen, stew, taking }
import ./shelves

with scenarios, test_tabs

// Bo, a second manager, has taken 2 of Friday's milk, and 1 is set aside. There's no rice, a stew
// is planned for Saturday, and Cy is invited.
pub data Scene { kitchen: Sample, bo: TestClient, bo_id: Text, rice: Text, meal: PlannedMeal }

pub fn Scene.new() -> Scene {
  (kitchen, (bo, bo_id)) = (milk_kitchen(), invited("bo", :manager))
  bo.send(Server.giving.set_aside(kitchen.late, 1))
  _ = bo.send(taking(kitchen.late, 2))
  bo.send(Server.people.invite("Cy", "cy@example.com", :cook))
  details = stew(kitchen.milk, 1, march(6))
  meal = PlannedMeal { id: bo.send(Server.meals.add(details)), details }
  Scene { kitchen, bo, bo_id, rice: add_food(bo, "Rice", :bag, 3), meal }
}

// All that a dialog could change, with a line for each thing.
fn Scene.facts(self) -> List<Text> {
  manager = @kitchen.manager
  (entries, week) =
    (manager.send(Server.log.for_month(none)).entries, manager.send(Server.plan.week()))
  entries.map(it => {
    undone = if it.undone_by is none { "" } else { ", undone" }
    "{it.kind.label} {it.unit.amount(it.quantity)} of {it.food}{undone}"
  })
    + week.foods.map(it => "{it.name} is {if it.is_removed { "removed" } else { "a food" }}")
    + week.meals.map(it => "{it.details.name} needs {it.details.lines[0].amount}")
    + ["{week.meals.size} planned", "{week.days.count(it => it.is_closed)} closed"]
    + manager.send(Server.people.list()).map(it => "{it.email} is {it.name}")
}

pub table Dialog   | screen: Str | accept: Str           | fact: Str {
  take_in_pantry   | "/"         | "Take it"             | "Taken 3 liters of Milk"
  record_in_pantry | "/"         | "Record"              | "Delivered 12 liters of Milk"
  take_milk        | "/foods/ID" | "Take it"             | "Taken 3 liters of Milk"
  record_milk      | "/foods/ID" | "Record"              | "Delivered 12 liters of Milk"
  correct          | "/foods/ID" | "Save the correction" | "Corrected 10 liters of Milk"
  remove_delivery  | "/foods/ID" | "Remove it"           | "Corrected -5 liters of Milk"
  throw_out        | "/foods/ID" | "Throw it out"        | "Thrown out 6 liters of Milk"
  put_back         | "/foods/ID" | "Put it back"         | "Put back 1 liter of Milk"
  set_aside        | "/surplus"  | "Set it aside"        | "Set aside 2 liters of Milk"
  hand_over        | "/surplus"  | "Hand it over"        | "Given away 1 liter of Milk"
  uncollected      | "/surplus"  | "Throw it out"        | "Thrown out 1 liter of Milk"
  add_food         | "/week"     | "Add"                 | "Kale is a food"
  rename_food      | "/week"     | "Save"                | "Basmati is a food"
  remove_food      | "/week"     | "Remove it"           | "Rice is removed"
  plan_meal        | "/plan"     | "Save the meal"       | "Custard needs 4"
  change_meal      | "/plan"     | "Save the meal"       | "Stew needs 7"
  remove_meal      | "/plan"     | "Remove it"           | "0 planned"
  close_dates      | "/plan"     | "Close them"          | "1 closed"
  undo             | "/log"      | "Undo it"             | "Taken 2 liters of Milk, undone"
  rename_person    | "/people"   | "Change name"         | "cy@example.com is Cyril"
}

pub const with_amounts: List<Dialog> = [
  :take_in_pantry, :record_in_pantry, :take_milk, :record_milk, :correct, :throw_out, :put_back,
  :set_aside, :hand_over, :uncollected, :plan_meal, :change_meal,
]

// Returns Bo's tab, where the dialog is filled in and ready to save.
pub fn Scene.open(self, dialog: Dialog, browser: Str = "") -> BrowserTab {
  tab = @bo.open_tab(dialog.screen.replace("ID", @kitchen.milk), browser: browser)
  match dialog {
    :take_in_pantry | :take_milk => {
      tab.click("Take Milk")
      tab.type("Delivery 2, use by Fri, Mar 5", "3")
    }
    :record_in_pantry | :record_milk => {
      fill_in_delivery(tab, if dialog is :record_in_pantry { "Milk" } else { none }, 12, march(9))
    }
    :correct => {
      choose(tab, "Fix the delivery for Fri, Mar 5", "Correct the details")
      tab.type("How much came", "19")
    }
    :remove_delivery => choose(tab, "Fix the delivery for Wed, Mar 3", "Recorded by mistake")
    :throw_out => tab.click("Throw out Milk, use by Fri, Mar 5")
    :put_back => tab.click("Put back Milk, use by Fri, Mar 5")
    :set_aside => tab.click("Set aside Milk, use by Fri, Mar 5")
    :hand_over => tab.click("Hand over Milk, use by Fri, Mar 5")
    :uncollected => tab.click("Throw out uncollected Milk, use by Fri, Mar 5")
    :add_food => {
      tab.click("Add a food")
      tab.type("Name", "Kale")
    }
    :rename_food => {
      choose(tab, "More for Rice", "Change name or unit")
      tab.type("Name", "Basmati")
    }
    :remove_food => choose(tab, "More for Rice", "Remove")
    :plan_meal => fill_in_meal(tab, "Sun, Mar 7", "Custard", "Milk", "4")
    :change_meal => {
      choose(tab, "More for Stew on Sat, Mar 6", "Change")
      tab.type("Amount 1", "7")
    }
    :remove_meal => choose(tab, "More for Stew on Sat, Mar 6", "Remove")
    :close_dates => {
      tab.click("Close dates")
      tab.type("First date", "2027-03-07")
    }
    :undo => tab.click("Undo 2 liters of Milk")
    :rename_person => {
      tab.click("Rename cy@example.com")
      tab.type("Name", "Cyril")
    }
  }

  expect with_amounts.has(dialog) == (tab.count(css("dialog [inputmode=numeric]")) > 0)
  tab
}

type Upheaval = rows_are_pushed_off_the_page | everything_is_removed | bo_is_made_a_cook

fn Scene.let_happen(self, upheaval: Upheaval) {
  Sample { manager, milk, early, late, .. } = @kitchen
  match upheaval {
    :rows_are_pushed_off_the_page => add_a_page_of_foods(manager, use_by: 2)
    :everything_is_removed => {
      manager.send(Server.meals.remove(Seen.of(@meal)))
      manager.send(Server.giving.throw_out(late, 1, ""))
      manager.send(Server.shelves.throw_out(late, 6, ""))
      manager.send(Server.shelves.throw_out(early, 5, ""))
      for food in [milk, @rice] { manager.send(Server.foods.remove(food)) }
      for person in manager.send(Server.people.list()).filter(it => it.is_invited) {
        manager.send(Server.people.withdraw(person.id))
      }
    }
    :bo_is_made_a_cook => manager.send(Server.people.set_role(@bo_id, :cook))
  }

  wait(10s)
}

table refusal(upheaval: Upheaval, dialog: Dialog) -> Str? {
  :rows_are_pushed_off_the_page | _                                 => none
  _                             | :add_food                         => none
  :everything_is_removed        | :close_dates                      => none
  :everything_is_removed        | :change_meal or :remove_meal      => "That meal has been removed."
  :everything_is_removed        | :plan_meal                        => "Milk isn't in the pantry any more."
  :everything_is_removed        | :rename_person                    => "That person doesn't have an account."
  :everything_is_removed        | _                                 => "That food isn't in the pantry any more."
  _                             | :take_in_pantry or :take_milk     => none
  _                             | :record_in_pantry or :record_milk => none
  _                             | :throw_out or :undo               => none
  _                             | _                                 => "Only a manager can"
}

test "every dialog stays open whatever becomes of its button, and then saves or says why not" {
  set_time_limit(8m)
  (dialog, upheaval) = (each(Dialog.all), each(Upheaval.all))

  // A cook may not see People at all, so that whole screen is taken away.
  if dialog is :rename_person and upheaval is :bo_is_made_a_cook { return }
  play(() => {
    scene = Scene()
    tab = scene.open(dialog)
    scene.let_happen(upheaval)
    expect tab.count(css("dialog[open]")) == 1
    earlier = scene.facts()
    tab.click(css("dialog button", text: dialog.accept))

    if refusal(upheaval, dialog) is some(reason) {
      expect scene.facts() == earlier
      expect tab.has_text(css("[role=alert], .field-error"), reason)
    } else {
      expect scene.facts().has(dialog.fact) and not earlier.has(dialog.fact)
      expect tab.count(css("dialog[open]")) == 0
    }
  })
}

fn in_kg(fact: Str) -> Text { fact.replace("liters", "kg").replace("liter", "kg") }

test "no amount is saved in a unit that its dialog didn't show" {
  set_time_limit(5m)
  (dialog, has_heard) = (each(with_amounts), each(true, false))
  play(() => {
    scene = Scene()
    tab = scene.open(dialog)
    earlier = scene.facts()
    change_unit(scene.kitchen.manager, scene.kitchen.milk, :kg)
    if has_heard { wait(10s) }
    is_stale = tab.texts(css("dialog .input")).has("liters")
    expect is_stale or has_heard

    if is_stale {
      tab.click(dialog.accept)
      expect scene.facts() == earlier.map(in_kg)
      expect tab.has_text(css("dialog"), "Milk is counted in kg now.")
    }

    expect tab.texts(css("dialog .input")).all(it => it == "kg")
    tab.click(dialog.accept)
    expect scene.facts().has(in_kg(dialog.fact)) and not tab.screen().contains("liter")
  })
}
