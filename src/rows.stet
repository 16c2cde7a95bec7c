// The rows that the server saves. A form shows the message that follows each `where`.
import time { Date }
import unicode
import server/store
import ../share/entry_kinds { EntryKind }
import ../share/pace { CookingDays }
import ../share/units { Count, Unit }

pub type UserName = Text
  where not it.is_blank() and it.char_count() <= 100, "Enter a name of up to 100 characters."

pub type FoodName = Text
  where not it.is_blank() and it.char_count() <= 60, "Enter a name of up to 60 characters."

pub type Note = Text where it.char_count() <= 120, "Keep this to 120 characters."

pub data Schedule {
  cooking_days: CookingDays = [
    :monday, :tuesday, :wednesday, :thursday, :friday, :saturday, :sunday,
  ],
  time_zone: Text = "UTC",
}

// A food that's removed keeps its row, since the log still names it.
pub data Food { name: FoodName, unit: Unit, weekly_need: Count? = none, is_removed: Bool = false }

pub data FoodIndexes { name: store.Index<Text> }

pub FoodIndexes is store.Indexes<Text, Food> {
  fn add_keys(edit self, _id: Text, food: Food) {
    if not food.is_removed { @name.add_unique(unicode.name_key(food.name)) }
  }
}

// Each unit that was received is free or is in just one of the other four counts. So a unit that's
// set aside can't also be taken.
pub data Delivery {
  food_id: Text,
  use_by: Date,
  source: Note,
  recorded_by: Text,
  received: Count,
  taken: Count = 0,
  set_aside: Count = 0,
  given_away: Count = 0,
  thrown_out: Count = 0,
} where taken + set_aside + given_away + thrown_out <= received

pub fn Delivery.on_shelf(self) -> Count { @received - @taken - @given_away - @thrown_out }
pub fn Delivery.free(self) -> Count { @on_shelf() - @set_aside }

// What has been marked for giving away, whether or not it's been collected.
pub fn Delivery.promised(self) -> Int { @set_aside + @given_away }

// `on_shelf` finds a food's deliveries that aren't all gone.
pub data DeliveryIndexes { on_shelf: store.Index<Text> }

pub DeliveryIndexes is store.Indexes<Text, Delivery> {
  fn add_keys(edit self, _id: Text, delivery: Delivery) {
    if delivery.on_shelf() > 0 { @on_shelf.add(delivery.food_id) }
  }
}

pub type Difference = Int where -100_000 <= it <= 100_000

// A line of the log. `day` is the date that it was in the kitchen.
pub data Entry {
  kind: EntryKind,
  delivery_id: Text,
  food_id: Text,
  quantity: Difference,
  note: Text,
  author_id: Text,
  at: Moment,
  day: Date,
  undone_by: Text? = none,
} where quantity > 0 or kind is :corrected

pub fn Entry.amount_of(self, kind: EntryKind) -> Int {
  if @kind == kind and @undone_by is none { @quantity } else { 0 }
}

pub fn Entry.amount_received(self) -> Int { @amount_of(:delivered) + @amount_of(:corrected) }
pub fn Entry.amount_promised(self) -> Int { @amount_of(:set_aside) - @amount_of(:put_back) }

pub data EntryIndexes { day: store.Index<Date>, food_and_day: store.Index<(Text, Date)> }

pub EntryIndexes is store.Indexes<Text, Entry> {
  fn add_keys(edit self, _id: Text, entry: Entry) {
    @day.add(entry.day)
    @food_and_day.add((entry.food_id, entry.day))
  }
}
