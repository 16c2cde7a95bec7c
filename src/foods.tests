import test_tabs { css, role }
import server/saved_state
import server/scenarios { TestClient, wait }
import ./account { signed_in }
import ./main { play }
import ./meals
import ./page_steps { choose, fill_in_details, open_record }
import ./people { invited }
import ./plan
import ./roles { Role }
import ./sample_kitchen { add_food, march, stew }

with scenarios

test "the manager adds a food, enters its need, renames it and removes it" with test_tabs {
  play(() => {
    manager = signed_in("admin")
    tab = manager.open_tab("/week")
    tab.click("Add a food")
    tab.type("Name", "Bred")
    tab.click("Add")
    tab.type("Weekly need for Bred", "-4")
    tab.click("Save the need for Bred")
    expect tab.is_visible("Enter a whole number from 0 to 100,000.")
    tab.type("Weekly need for Bred", "40")
    tab.click("Save the need for Bred")

    choose(tab, "More for Bred", "Change name or unit")
    tab.type("Name", "Bread")
    tab.type("Counted in", "loaves")
    tab.click("Save")
    cooks_tab = invited("ann").0.open_tab("/week")
    expect cooks_tab.texts(css("tbody td, tbody th")) == ["Bread", "40 loaves", "0 loaves"]

    choose(tab, "More for Bread", "Remove")
    tab.click("Remove it")
    expect manager.send(Server.foods.list()).is_empty()
  })
}

test "two foods can't share a name, whatever its capitals, until one is removed" {
  play(() => {
    manager = signed_in("admin")
    id = add_food(manager, " Crème fraîche ", :tub, none)
    expect add_food(manager, "CRÈME FRAÎCHE", :kg, none) fails e
      and e.message == "The pantry already has Crème fraîche."
    manager.send(Server.foods.remove(id))
    _ = add_food(manager, "CRÈME FRAÎCHE", :kg, none)
  })
}

test "a name with two spaces is the same food as with one" with test_tabs {
  play(() => {
    manager = signed_in("admin")
    _ = add_food(manager, "Oat milk", :liter, none)
    rice = add_food(manager, "Rice", :kg, none)
    spaced = Naming { name: "oat  milk" }
    expect manager.send(Server.foods.add(spaced)) fails e
      and e.message == "The pantry already has Oat milk."
    expect manager.send(Server.foods.rename(rice, Edit.of(Naming { name: "Rice" }, spaced))) fails e
      and e.message == "The pantry already has Oat milk."

    tab = manager.open_tab("/")
    open_record(tab, "oat  milk")
    expect tab.texts(role(:option)) == ["Oat milk"]
    fill_in_details(tab, 3, march(2))
    tab.click("Record")
    expect tab.is_visible("Recorded 3 liters of Oat milk.")
  })
}

test "a name with a phone's curly apostrophe is the same food as with a straight one"
    with test_tabs {
  play(() => {
    (manager, ann) = (signed_in("admin"), invited("ann").0)
    cheese = add_food(manager, "Goat's cheese", :kg, 0)
    _ = manager.send(Server.meals.add(stew(cheese, 7, march(3))))
    tab = ann.open_tab("/")
    open_record(tab, "goat’s cheese")
    expect not tab.has_text(css("dialog"), "will be added")
    expect tab.texts(role(:option)) == ["Goat's cheese"]
    fill_in_details(tab, 7, march(6))
    tab.click("Record")
    expect tab.is_visible("Recorded 7 kg of Goat's cheese.")
    expect ann.send(Server.foods.list()).map(it => it.name) == ["Goat's cheese"]
    expect ann.send(Server.plan.week()).short_foods.is_empty()

    (rice, curly) = (add_food(manager, "Rice", :kg, none), Naming { name: "Goat’s cheese" })
    expect manager.send(Server.foods.add(curly)) fails e
      and e.message == "The pantry already has Goat's cheese."
    expect manager.send(Server.foods.rename(rice, Edit.of(Naming { name: "Rice" }, curly))) fails e
      and e.message == "The pantry already has Goat's cheese."
    _ = add_food(manager, "Goats cheese", :kg, none)

    tab.type("Find a food", "goat’s")
    wait(1s)
    expect tab.texts(css("tbody .food-name")) == ["Goat's cheese"]
  })
}

test "a need from an old screen doesn't overwrite a newer one" {
  play(() => {
    manager = signed_in("admin")
    milk = add_food(manager, "Milk", :liter, 14)
    expect manager.send(Server.foods.set_weekly_need(milk, Edit<Count?>.of(none, 7))) fails e
      and e.code == "changed_elsewhere"
  })
}

test "a cook can add a food, but can't set its need, change it or remove it" {
  play(() => {
    (ann, milk) = (invited("ann").0, Naming { name: "Milk", unit: :liter })
    id = ann.send(Server.foods.add(milk))
    expect ann.send(Server.foods.set_weekly_need(id, Edit<Count?>.of(none, 7))) fails e
      and e.message == "Only a manager can say what a week needs."
    expect ann.send(Server.foods.rename(id, Edit.of(milk, Naming { name: "Oat milk" }))) fails e
      and e.message == "Only a manager can change a food."
    expect ann.send(Server.foods.remove(id)) fails e
      and e.message == "Only a manager can remove a food."
  })
}

// ## Generated names

table Gap  | text: Str {
  one      | " "
  two      | "  "
  three    | "   "
  no_break | " \u{a0}"
}

table Product     | first: Str | second: Str {
  oat_milk        | "Oat"      | "milk"
  oat_bran        | "Oat"      | "bran"
  split_elsewhere | "Oatm"     | "ilk"
  goats_cheese    | "Goat's"   | `"cheese"`
  goats_plural    | "Goats"    | `"cheese"`
}

table Marks | apostrophe: Str | quote: Str {
  straight  | "'"             | `"`
  opening   | "‘"             | "“"
  closing   | "’"             | "”"
  mixed     | "’"             | `"`
}

data Spelling { product: Product, gap: Gap, marks: Marks, is_in_capitals: Bool }

fn Spelling.name(self) -> FoodName {
  name = "{@product.first}{@gap.text}{@product.second}"
    .replace("'", @marks.apostrophe)
    .replace(`"`, @marks.quote)
  if @is_in_capitals { name.upper_ascii() } else { name }
}

fn Spelling.differs_only_in_capitals(self, other: Spelling) -> Bool {
  @name().equals_no_case_ascii(other.name())
}

// Earlier releases saved names as they were typed, so some may differ only in spaces or in marks.
fn as_saved(earlier: [Spelling]) -> List<Spelling> {
  var saved = List<Spelling>()
  for it in earlier {
    if not saved.any(other => other.differs_only_in_capitals(it)) { saved.push(it) }
  }

  saved
}

test "a typed name has single spaces and makes no twin, whatever names are saved" (
  earlier: List<Spelling>,
  typed: Spelling,
  is_new: Bool,
) {
  var db = State {}
  saved = as_saved(earlier)
  for i, it in saved { db.foods.put("{i}", Food { name: it.name(), unit: :kg }) }

  var tx = saved_state.fake_tx("mo", Moment.epoch(), Role.manager.rank())
  (naming, plain) = (Naming { name: typed.name(), unit: :tub }, Spelling { ..typed, gap: :one })
  twins = saved.filter(it => it.product == typed.product)
  if is_new or saved.is_empty() {
    id = add(edit db, edit tx, naming) catch _ { "" }
    expect db.foods.get(id)?.name == if twins.is_empty() { plain.name() } else { none }
    return
  }

  own = saved[0]
  change = Edit.of(Naming { name: own.name() }, naming)
  renamed = some(rename(edit db, edit tx, "0", change).name) catch _ { none }
  has_that_name = own.differs_only_in_capitals(plain)
  expect renamed
    == if typed.name() == own.name() {
      own.name()
    } else if has_that_name or twins.all(it => it == own) {
      plain.name()
    } else {
      none
    }
}

test "a delivery goes to the food of that exact name, or else to the most plainly written" (
  earlier: List<Spelling>,
  typed: Spelling,
) {
  saved = as_saved(earlier)
  twins = saved.filter(it => it.product == typed.product)
  found = food_names.find(saved.map(it => Text(it.name())), typed.name()).map(i => copy saved[i])
  expect found?.product == twins.first()?.product
  chosen = found else return
  if twins.any(it => it.name() == typed.name()) {
    expect chosen.name() == typed.name()
    return
  }

  for plainer in [Spelling { ..chosen, marks: :straight }, Spelling { ..chosen, gap: :one }] {
    expect twins.all(it => it == chosen or not it.differs_only_in_capitals(plainer))
  }
}
