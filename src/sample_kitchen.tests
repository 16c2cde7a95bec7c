// A kitchen for scenes to start from. It's Monday, March 1, and the kitchen cooks every day.
import test_tabs { BrowserTab, css }
import time { Date }
import server/scenarios { TestClient }
import ../share/shelf { ShelvedDelivery }
import ../share/units { Quantity }
import ./account { signed_in }
import ./deliveries { Details, Note }
import ./foods { add_food }
import ./pantry
import ./people { invited }

pub data Sample { manager: TestClient, ann: TestClient, milk: Text, early: Text, late: Text }

// The kitchen needs 2 liters of milk a day, and Ann, a cook, has recorded two deliveries.
// - `early` has 5 liters until Wednesday. It gives 2, 2 and 1, and none is left over.
// - `late` has 9 until Friday. It gives 1 on Wednesday and then 2 and 2, so 4 are left over.
pub fn milk_kitchen() -> Sample {
  (manager, ann) = (signed_in("admin"), invited("ann").0)
  milk = add_food(manager, "Milk", :liter, 14)
  late = deliver(ann, milk, 9, march(5), "Hill Dairy")
  early = deliver(ann, milk, 5, march(3), "Food bank")
  Sample { manager, ann, milk, early, late }
}

pub fn march(day: Int) -> Date { Date.of(2027, 3, day) else panic("March has no such day") }

pub fn deliver(
  cook: TestClient,
  food_id: Str,
  quantity: Quantity,
  use_by: Date,
  source: Note = "",
) -> Text {
  cook.send(Server.deliveries.record(:known(food_id), Details { quantity, use_by, source }))
}

pub fn shelved(cook: TestClient, id: Str) -> ShelvedDelivery? {
  cook.send(Server.pantry.all()).flat_map(it => it.deliveries).first_where(it => it.id == id)
}

pub fn table_rows(tab: BrowserTab) -> List<Text> {
  List.filled_by(tab.count(css("tbody tr")), i => {
    tab.texts(css("tbody tr:nth-child({i + 1}) > *")).filter(it => not it.is_empty()).join(" | ")
  })
}
