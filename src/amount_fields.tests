// A field for an amount shows all of its digits. These tests run in Chromium.
import test_tabs { BrowserTab, css, open_blank_tab }
import server/scenarios { TestClient }
import ../share/units { Unit }
import ./dialogs { Scene, with_milk }
import ./main { play }
import ./page_steps { open_record }
import ./sample_kitchen { Larder, add_food, change_unit }

with scenarios, test_tabs

test "a manager can read a whole weekly need, on Normal week and on its food's screen" {
  set_time_limit(2m)
  width = each(360, 390, 1280)
  play(() => {
    rolls = Larder("Rolls", :portion, 100_000, 2_000, use_by: 9)
    dill = add_food(rolls.manager, "Dill", :bunch, 12)
    chicken = add_food(rolls.manager, "Chicken", :portion, 150)
    tab = rolls.manager.open_tab("/week")
    tab.resize(width, 800)
    for (name, id) in [("Dill", dill), ("Chicken", chicken), ("Rolls", copy rolls.food)] {
      for screen in ["/week", "/foods/{id}"] {
        tab.visit(screen)
        expect not tab.overflows_horizontally("Weekly need for {name}")
      }
    }
  })
}

test "the Take dialog shows all of 1200 portions on a wide screen" {
  play(() => {
    tab = Larder("Rolls", :portion, 0, 2_000, use_by: 9).ann.open_tab("/")
    tab.click("Take Rolls")
    tab.type("Delivery 1, use by Tue, Mar 9", "1200")
    expect not tab.overflows_horizontally(css("dialog [inputmode=numeric]"))
  })
}

// ## Every field, with the longest amount and the widest unit

// Which one that is depends on the font.
fn widest_unit(client: TestClient) -> Unit {
  tab = client.open_tab("/")
  open_record(tab, "Kale")
  widths = Unit.all.map(unit => {
    tab.type("Counted in", unit.many)
    tab.bounding_box(css("dialog .input > span")).width
  })

  tab.click("Cancel")
  Unit.all.max_by(unit => widths[Int(unit)]) else panic("there are units")
}

// Returns a browser's name. Controls are larger on a touch screen.
fn device(has_touch_screen: Bool) -> Text {
  if has_touch_screen { open_blank_tab(browser: "device").add_touch_screen() }
  "device"
}

// The widths are those of common screens, and the narrowest of each layout. `frame` is around the
// fields, and mustn't have to be scrolled to see one.
fn expect_whole_amounts(tab: BrowserTab, frame: Str) {
  fields = "{frame} [inputmode=numeric]"
  typed_in =
    css(if tab.count(css(".pick")) > 0 { ".pick + .pick [inputmode=numeric]" } else { fields })
  for amount in ["1200", "100000", "100,000"] {
    tab.type(typed_in, amount)
    for width in [360, 390, 1280] { expect_all_in_sight(tab, frame, width) }
  }

  tab.press("tab")
  for width in [360, 390, 480, 640, 769, 960, 1024, 1280] { expect_all_in_sight(tab, frame, width) }
}

fn expect_all_in_sight(tab: BrowserTab, frame: Str, width: Int) {
  tab.resize(width, 800)
  expect not tab.overflows_horizontally(css("{frame} [inputmode=numeric], {frame} .input, {frame}"))
}

test "every dialog shows all of an amount, with the cursor in its field and after" {
  set_time_limit(12m)
  ((dialog, screen), has_touch_screen) = (each(with_milk), each(false, true))
  play(() => {
    scene = Scene()
    change_unit(scene.bo, scene.kitchen.milk, widest_unit(scene.bo))
    expect_whole_amounts(scene.open(dialog, screen, browser: device(has_touch_screen)), "dialog")
  })
}

test "every screen shows all of a weekly need, with the cursor in its field and after" {
  set_time_limit(2m)
  (screen, has_touch_screen): (Str, Bool) = (each("/week", "/foods/ID"), each(false, true))
  play(() => {
    Larder { manager, food, .. } = Larder("Wholemeal rolls", :kg, 100_000, 2_000, use_by: 9)
    change_unit(manager, food, widest_unit(manager))
    tab = manager.open_tab(screen.replace("ID", food), browser: device(has_touch_screen))
    expect_whole_amounts(tab, "main")
  })
}
