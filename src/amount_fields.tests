// A field for an amount shows all of its digits. These tests run in Chromium.
import test_tabs { css }
import server/scenarios
import ./main { play }
import ./planned { Larder }
import ./foods { add_food }

with scenarios, test_tabs

test "a manager can read a whole weekly need, on Normal week and on its food's screen" {
  set_time_limit(2m)
  width = each(360, 390, 1280)
  play(() => {
    rolls = Larder("Rolls", :portion, 100_000, 2_000, use_by: 9)
    dill = add_food(rolls.manager, "Dill", :bunch, 12)
    chicken = add_food(rolls.manager, "Chicken", :portion, 150)
    tab = rolls.manager.open_tab("/week")
    tab.resize(width, 800)
    for (name, id) in [("Dill", dill), ("Chicken", chicken), ("Rolls", copy rolls.food)] {
      for screen in ["/week", "/foods/{id}"] {
        tab.visit(screen)
        expect not tab.overflows_horizontally("Weekly need for {name}")
      }
    }
  })
}

test "the Take dialog shows all of 1200 portions on a wide screen" {
  play(() => {
    tab = Larder("Rolls", :portion, 0, 2_000, use_by: 9).ann.open_tab("/")
    tab.click("Take Rolls")
    tab.type("Delivery 1, use by Tue, Mar 9", "1200")
    expect not tab.overflows_horizontally(css("dialog [inputmode=numeric]"))
  })
}
