// The page follows other people's changes, even behind an open dialog. These tests try each dialog
// that adds to the log with each change that could arrive while it's open.
import calls { Edit }
import test_tabs { BrowserTab, css }
import server/scenarios { TestClient, wait }
import ./deliveries { Details }
import ./foods { Naming }
import ./giving
import ./log
import ./main { play }
import ./page_steps { fill_in_delivery }
import ./sample_kitchen { Sample, add_food, march, milk_kitchen, taking }

with scenarios, test_tabs

// Of Friday's 9 liters, 2 are taken, 1 is set aside and 6 are free, of which 2 will be left over.
data Scene { manager: TestClient, milk: Text, rice: Text, late: Text, take_id: Text }

fn Scene.new() -> Scene {
  Sample { manager, milk, late, .. } = milk_kitchen()
  manager.send(Server.giving.set_aside(late, 1))
  (take_id, rice) = (manager.send(taking(late, 2))[0], add_food(manager, "Rice", :bag, 3))
  Scene { manager, milk, rice, late, take_id }
}

type Meanwhile =
  | more_is_set_aside
  | a_take_is_undone
  | the_need_falls
  | the_date_is_corrected
  | rice_is_renamed
  | rice_is_removed
  | kale_is_added_in_bunches
  | kale_is_added_in_crates

fn Scene.let_happen(self, meanwhile: Meanwhile) {
  match meanwhile {
    :more_is_set_aside => @manager.send(Server.giving.set_aside(@late, 1))
    :a_take_is_undone => @manager.send(Server.log.undo(@take_id))
    :the_need_falls => _ = @manager.send(Server.foods.set_weekly_need(@milk, Edit.of(14, 7)))
    :the_date_is_corrected => {
      was = Details { quantity: 9, use_by: march(5), source: "Hill Dairy" }
      change = Edit.of(was, Details { ..was, use_by: march(4) })
      _ = @manager.send(Server.deliveries.correct(@late, change))
    }
    :rice_is_renamed => {
      change = Edit.of(Naming { name: "Rice", unit: :bag }, Naming { name: "Basmati", unit: :bag })
      _ = @manager.send(Server.foods.rename(@rice, change))
    }
    :rice_is_removed => @manager.send(Server.foods.remove(@rice))
    :kale_is_added_in_bunches => _ = add_food(@manager, "Kale", :bunch, 3)
    :kale_is_added_in_crates => _ = add_food(@manager, "Kale", :crate, 3)
  }

  wait(5s)
}

// The newest comes first.
fn Scene.entries(self) -> List<Text> {
  logged = @manager.send(Server.log.for_month(none)).entries
  logged.map(it => "{it.kind.label} {it.unit.amount(it.quantity)} of {it.food}")
}

table Dialog  | accept: Str    | entry: Str {
  set_aside   | "Set it aside" | "Set aside 2 liters of Milk"
  put_back    | "Put it back"  | "Put back 1 liter of Milk"
  hand_over   | "Hand it over" | "Given away 1 liter of Milk"
  throw_out   | "Throw it out" | "Thrown out 6 liters of Milk"
  take_milk   | "Take it"      | "Taken 3 liters of Milk"
  record_rice | "Record"       | "Delivered 12 bags of Rice"
  record_kale | "Record"       | "Delivered 12 bunches of Kale"
}

fn fill_in(tab: BrowserTab, dialog: Dialog) {
  match dialog {
    :set_aside => tab.click("Set aside Milk, use by Fri, Mar 5")
    :put_back => tab.click("Put back Milk, use by Fri, Mar 5")
    :hand_over => tab.click("Hand over Milk, use by Fri, Mar 5")
    :throw_out => tab.click("Throw out Milk, use by Fri, Mar 5")
    :take_milk => {
      tab.click("Take Milk")
      tab.type("Delivery 2, use by Fri, Mar 5", "3")
    }
    :record_rice => fill_in_delivery(tab, "Rice", 12, march(9))
    :record_kale => fill_in_delivery(tab, "Kale", 12, march(9), counted_in: "bunches")
  }
}

table refusal(dialog: Dialog, meanwhile: Meanwhile) -> Str? {
  :set_aside   | :more_is_set_aside       => "leaves only 1 liter of that over"
  :throw_out   | :more_is_set_aside       => "which leaves 5 liters"
  :record_rice | :rice_is_removed         => "isn't in the pantry any more"
  :record_kale | :kale_is_added_in_crates => "already has Kale"
  _            | _                        => none
}

test "a dialog saves just what it showed when it was filled in, or says why it can't" {
  set_time_limit(5m)
  (dialog, meanwhile) = (each(Dialog.all), each(Meanwhile.all))
  play(() => {
    scene = Scene()
    tab = scene.manager.open_tab("/foods/{scene.milk}")
    fill_in(tab, dialog)
    scene.let_happen(meanwhile)
    earlier = scene.entries()
    tab.click(dialog.accept)

    if refusal(dialog, meanwhile) is some(reason) {
      expect scene.entries() == earlier and tab.has_text(css("dialog"), reason)
    } else {
      rice = if meanwhile is :rice_is_renamed { "Basmati" } else { "Rice" }
      expect scene.entries() == [dialog.entry.replace("Rice", rice)] + earlier
    }
  })
}

test "an open Take dialog says of each delivery what a new one would" {
  set_time_limit(2m)
  meanwhile = each(Meanwhile.all)
  play(() => {
    scene = Scene()
    (early_tab, late_tab) = (scene.manager.open_tab("/"), scene.manager.open_tab("/"))
    early_tab.click("Take Milk")
    scene.let_happen(meanwhile)
    late_tab.click("Take Milk")
    expect late_tab.count(css(".pick")) == 2
    expect early_tab.texts(css(".pick")) == late_tab.texts(css(".pick"))
  })
}
