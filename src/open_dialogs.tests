// The page follows other people's changes, even behind an open dialog. These tests try every dialog
// in dialogs.tests with each change that could arrive meanwhile.
import calls { Edit, Seen }
import test_tabs { css }
import server/scenarios { wait }
import ./deliveries { Details }
import ./dialogs { Dialog, Scene, on_each_screen, with_milk }
import ./foods { Naming }
import ./giving
import ./log
import ./main { play }
import ./meals
import ./people
import ./sample_kitchen {
  Sample, add_a_page_of_foods, add_food, change_unit, march, shelved, taking,
}
import ./shelves

with scenarios, test_tabs

table Meanwhile                | takes_away_buttons: Bool {
  more_is_set_aside            | false
  a_take_is_undone             | false
  the_need_falls               | false
  the_date_is_corrected        | false
  rice_is_renamed              | false
  rice_is_removed              | false
  kale_is_added_in_bunches     | false
  kale_is_added_in_crates      | false
  rows_are_pushed_off_the_page | true
  everything_is_removed        | true
  bo_is_made_a_cook            | true
}

fn let_happen(scene: Scene, meanwhile: Meanwhile) {
  Sample { manager, milk, late, .. } = scene.kitchen
  match meanwhile {
    :more_is_set_aside => manager.send(Server.giving.set_aside(late, 1))
    :a_take_is_undone => manager.send(Server.log.undo(scene.take_id))
    :the_need_falls => _ = manager.send(Server.foods.set_weekly_need(milk, Edit.of(14, 7)))
    :the_date_is_corrected => {
      was = Details { quantity: 9, use_by: march(5), source: "Hill Dairy" }
      change = Edit.of(was, Details { ..was, use_by: march(4) })
      _ = manager.send(Server.deliveries.correct(late, change))
    }
    :rice_is_renamed => {
      change = Edit.of(Naming { name: "Rice", unit: :bag }, Naming { name: "Basmati", unit: :bag })
      _ = manager.send(Server.foods.rename(scene.rice, change))
    }
    :rice_is_removed => manager.send(Server.foods.remove(scene.rice))
    :kale_is_added_in_bunches => _ = add_food(manager, "Kale", :bunch, 3)
    :kale_is_added_in_crates => _ = add_food(manager, "Kale", :crate, 3)
    :rows_are_pushed_off_the_page => add_a_page_of_foods(manager, use_by: 2)
    :everything_is_removed => remove_everything(scene)
    :bo_is_made_a_cook => manager.send(Server.people.set_role(scene.bo_id, :cook))
  }

  wait(10s)
}

fn remove_everything(scene: Scene) {
  Sample { manager, milk, early, late, .. } = scene.kitchen
  manager.send(Server.meals.remove(Seen.of(scene.meal)))
  manager.send(Server.giving.throw_out(late, 1, ""))
  manager.send(Server.shelves.throw_out(late, 6, ""))
  manager.send(Server.shelves.throw_out(early, 5, ""))
  for food in [milk, scene.rice] { manager.send(Server.foods.remove(food)) }
  for person in manager.send(Server.people.list()).filter(it => it.is_invited) {
    manager.send(Server.people.withdraw(person.id))
  }
}

// The first row that matches wins.
table refusal(meanwhile: Meanwhile, dialog: Dialog) -> Str? {
  :more_is_set_aside        | :set_aside                        => "leaves only 1 liter of that over"
  :more_is_set_aside        | :throw_out                        => "which leaves 5 liters"
  :a_take_is_undone         | :undo                             => "That has already been undone."
  :the_date_is_corrected    | :correct                          => "this has changed since you opened it"
  :rice_is_renamed          | :rename_food                      => "this has changed since you opened it"
  :rice_is_removed          | :record_rice                      => "isn't in the pantry any more"
  :rice_is_removed          | :rename_food or :remove_food      => "isn't in the pantry any more"
  :kale_is_added_in_bunches | :new_food                         => "already has Kale"
  :kale_is_added_in_crates  | :new_food or :record_kale         => "already has Kale"
  _                         | :new_food or :record_kale         => none
  :everything_is_removed    | :close_dates                      => none
  :everything_is_removed    | :change_meal or :remove_meal      => "That meal has been removed."
  :everything_is_removed    | :plan_meal                        => "Milk isn't in the pantry any more."
  :everything_is_removed    | :rename_person                    => "That person doesn't have an account."
  :everything_is_removed    | _                                 => "That food isn't in the pantry any more."
  :bo_is_made_a_cook        | :record_milk or :record_rice      => none
  :bo_is_made_a_cook        | :take_milk or :throw_out or :undo => none
  :bo_is_made_a_cook        | _                                 => "Only a manager can"
  _                         | _                                 => none
}

test "every dialog stays open, and saves just what it showed or says why it can't" {
  set_time_limit(30m)
  ((dialog, screen), meanwhile) = (each(on_each_screen), each(Meanwhile.all))

  // A cook may not see People at all, so that whole screen is taken away.
  if dialog is :rename_person and meanwhile is :bo_is_made_a_cook { return }
  play(() => {
    scene = Scene()
    tab = scene.open(dialog, screen)
    let_happen(scene, meanwhile)
    expect tab.count(css("dialog[open]")) == 1
    earlier = scene.facts()
    tab.click(css("dialog button", text: dialog.accept))

    if refusal(meanwhile, dialog) is some(reason) {
      expect scene.facts() == earlier
      expect tab.has_text(css("[role=alert], .field-error"), reason)
      expect dialog.kind is :question or tab.has_text(css("dialog[open]"), reason)
    } else {
      rice = if meanwhile is :rice_is_renamed { "Basmati" } else { "Rice" }
      expect scene.facts().since(earlier) == dialog.saves.replace("Rice", rice)
      expect tab.count(css("dialog[open]")) == 0
    }
  })
}

fn in_kg(fact: Str) -> Text { fact.replace("liters", "kg").replace("liter", "kg") }

test "no amount is saved in a unit that its dialog didn't show" {
  set_time_limit(5m)
  ((dialog, screen), has_heard) = (each(with_milk), each(true, false))
  play(() => {
    scene = Scene()
    tab = scene.open(dialog, screen)
    change_unit(scene.kitchen.manager, scene.kitchen.milk, :kg)
    earlier = scene.facts()
    if has_heard { wait(10s) }
    is_stale = tab.texts(css("dialog .input")).has("liters")
    expect is_stale or has_heard

    if is_stale {
      tab.click(dialog.accept)
      expect scene.facts() == earlier
      expect tab.has_text(css("dialog"), "Milk is counted in kg now.")
    }

    expect tab.texts(css("dialog .input")).all(it => it == "kg")
    tab.click(dialog.accept)
    expect scene.facts().since(earlier) == in_kg(dialog.saves)
    expect not tab.screen().contains("liter")
  })
}

test "an open Take dialog says of each delivery what a new one would" {
  set_time_limit(2m)
  meanwhile = each(Meanwhile.all.filter(it => not it.takes_away_buttons))
  play(() => {
    scene = Scene()
    (early_tab, late_tab) = (scene.open(:take_milk, "/"), scene.bo.open_tab("/"))
    let_happen(scene, meanwhile)
    late_tab.click("Take Milk")
    expect late_tab.count(css(".pick")) == 2
    expect early_tab.texts(css(".pick")) == late_tab.texts(css(".pick"))
  })
}

// ## A cook's dialogs, when an everyday change takes away their buttons

test "Take stays open when its food is sorted onto the Pantry's next page" {
  play(() => {
    scene = Scene()
    Sample { manager, ann, early, late, .. } = scene.kitchen
    add_a_page_of_foods(manager, use_by: 4)
    tab = scene.open(:take_milk, "/", by: ann)
    _ = manager.send(taking(early, 5))
    wait(10s)
    expect tab.count(css(".food-name", text: "Milk")) == 0
    tab.click("Take it")
    expect shelved(ann, late)?.free == 3
  })
}

test "a cook's correction stays open when some is set aside, and is refused" {
  play(() => {
    scene = Scene()
    Sample { manager, ann, late, .. } = scene.kitchen
    manager.send(Server.giving.put_back(late, 1))
    tab = scene.open(:correct, "/milk", by: ann)
    let_happen(scene, :more_is_set_aside)
    tab.click("Save the correction")
    expect tab.has_text(css("dialog"), "Some of that was set aside, so only a manager can correct")
    expect shelved(ann, late)?.received == 9
  })
}

test "the question about an Undo stays when a new entry pushes its row off the page" {
  play(() => {
    scene = Scene()
    let_happen(scene, :bo_is_made_a_cook)
    tab = scene.open(:undo, "/log")
    let_happen(scene, :rows_are_pushed_off_the_page)
    expect tab.count(css("tbody button")) == 0
    tab.click("Undo it")
    expect shelved(scene.bo, scene.kitchen.late)?.free == 8
  })
}
