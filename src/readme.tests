// Follows the example in README.md, step by step.
import test_tabs { BrowserTab, css, open_tab }
import server/scenarios { wait }
import ./account { sign_in_by_form }
import ./main { play }
import ./page_steps { fill_in_delivery }
import ./sample_kitchen { march }

test "the README's example gives its figures on any day of the week" with scenarios, test_tabs {
  set_time_limit(2m)
  today = each(1..=7)
  play(() => {
    wait(24h * (today - 1))
    tab = open_tab("/")
    sign_in_by_form(tab, "admin", "a-password")
    expect tab.is_visible("The shelves are empty")

    tab.click("Normal week")
    tab.click("Add a food")
    tab.type("Name", "Milk")
    tab.type("Counted in", "liters")
    tab.click("Add")
    tab.type("Weekly need for Milk", "14")
    tab.click("Save the need for Milk")

    tab.click("Pantry")
    for (liters, days) in [(5, 2), (9, 4)] {
      fill_in_delivery(tab, "Milk", liters, march(today + days))
      tab.click("Record")
    }

    expect figures(tab) == ["14 liters", "10 will be used", "4 left over"]
    tab.click("Take Milk")
    tab.type(css("[aria-label^='Delivery 1']"), "2")
    tab.click("Take it")
    expect figures(tab) == ["12 liters", "8 will be used", "4 left over"]

    tab.click("Surplus")
    expect tab.is_visible("4 liters of 9 on the shelf")
    tab.click(css("#surplus button", text: "Set aside"))
    tab.click("Set it aside")
    expect tab.texts(css("#aside h2, #aside strong")) == ["Set aside to give away", "4 liters"]
    tab.click("Pantry")
    expect figures(tab) == ["8 liters", "8 will be used", "4 set aside"]
  })
}

fn figures(tab: BrowserTab) -> List<Text> {
  tab.texts(css("tbody tr > :nth-child(2), tbody .fate-key li"))
}
