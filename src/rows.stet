// The rows that the server saves. A form shows the message that follows each `where`.
import time { Date }
import server/store
import ../share/entry_kinds { EntryKind }
import ../share/food_names
import ../share/food_plan { MealDay, Timing }
import ../share/pace { CookingDays }
import ../share/units { Count, Quantity, Unit }

pub type UserName = Text
  where not it.is_blank() and it.char_count() <= 100, "Enter a name of up to 100 characters."

pub type FoodName = Text
  where not it.is_blank() and it.char_count() <= 60, "Enter a name of up to 60 characters."

pub type Note = Text where it.char_count() <= 120, "Keep this to 120 characters."

pub data Schedule {
  cooking_days: CookingDays = [
    :monday, :tuesday, :wednesday, :thursday, :friday, :saturday, :sunday,
  ],
  time_zone: Text = "UTC",
}

// A food that's removed keeps its row, since the log still names it.
pub data Food { name: FoodName, unit: Unit, weekly_need: Count? = none, is_removed: Bool = false }

// share/food_names.stet says what these keys are, and why only the spelling can be unique. Foods
// are listed in its order.
pub data FoodIndexes { spelling: store.Index<Text>, identity: store.Index<Text> }

pub FoodIndexes is store.Indexes<Text, Food> {
  fn add_keys(edit self, _id: Text, food: Food) {
    if food.is_removed { return }
    @spelling.add_unique(food_names.spelling(food.name))
    @identity.add(food_names.identity(food.name))
  }
}

pub type Delivery {
  pub readonly food_id: Text,
  pub use_by: Date,
  pub source: Note,
  pub readonly recorded_by: Text,
  pub readonly received: Count,
  pub readonly taken: Count = 0,
  pub readonly set_aside: Count = 0,
  pub readonly given_away: Count = 0,
  pub readonly thrown_out: Count = 0,
  pub readonly uncollected: Count = 0,  // the part of `thrown_out` that Undo would set aside again
}
  // Each unit that was received is free or is in just one of the other four counts. So a unit
  // that's set aside can't also be taken. All code that changes a Delivery has to prove this.
  claim @taken + @set_aside + @given_away + @thrown_out <= @received

pub Delivery is store.Row

pub fn Delivery.new(
  food_id: Str,
  use_by: Date,
  source: Note,
  recorded_by: Str,
  received: Count,
) -> Delivery {
  Delivery { food_id, use_by, source, recorded_by, received }
}

// Changes the counts as an entry of this kind says.
pub fn Delivery.apply(edit self, kind: EntryKind, quantity: Difference) {
  // Every route has to prove that it has refused an amount that isn't there.
  proved require match kind {
    :delivered | :corrected => -quantity <= @free()
    :taken | :set_aside | :thrown_out => 0 < quantity <= @free()
    :put_back | :given_away => 0 < quantity <= @set_aside
  }

  match kind {
    :delivered | :corrected => @received += quantity
    :taken => @taken += quantity
    :set_aside => @set_aside += quantity
    :thrown_out => @thrown_out += quantity
    :put_back => @set_aside -= quantity
    :given_away => {
      @set_aside -= quantity
      @given_away += quantity
    }
  }
}

// For units that were put back only to be thrown out.
pub fn Delivery.throw_out_uncollected(edit self, quantity: Difference) {
  proved require 0 < quantity <= @free()

  @thrown_out += quantity
  @uncollected += quantity
}

// The units go back to where they were, so what was set aside is still out of the cooks' reach.
pub fn Delivery.undo(edit self, entry: Entry) {
  match entry.kind {
    :taken => @taken -= entry.quantity
    :thrown_out => {
      @thrown_out -= entry.quantity
      if entry.put_back_id is not none {
        @uncollected -= entry.quantity
        @set_aside += entry.quantity
      }
    }
    :given_away => {
      @given_away -= entry.quantity
      @set_aside += entry.quantity
    }
    else => panic("entry_to_undo refuses the other kinds")
  }
}

pub fn Delivery.on_shelf(self) -> Count { @received - @taken - @given_away - @thrown_out }
pub fn Delivery.free(self) -> Count { @on_shelf() - @set_aside }

// What has been marked for giving away, whether or not it's been collected.
pub fn Delivery.promised(self) -> Int { @set_aside + @given_away }

// What's set aside, or would be again after an Undo. Only a new setting aside adds to this.
pub fn Delivery.earmarked(self) -> Int { @promised() + @uncollected }

// `on_shelf` finds a food's deliveries that aren't all gone.
pub data DeliveryIndexes { on_shelf: store.Index<Text> }

pub DeliveryIndexes is store.Indexes<Text, Delivery> {
  fn add_keys(edit self, _id: Text, delivery: Delivery) {
    if delivery.on_shelf() > 0 { @on_shelf.add(delivery.food_id) }
  }
}

pub type Difference = Int where -100_000 <= it <= 100_000

// A line of the log. `day` is the date that it was in the kitchen, which keeps the entry in its
// month. The forecast goes by `at`, since the time zone may have changed.
pub data Entry {
  kind: EntryKind,
  delivery_id: Text,
  food_id: Text,
  quantity: Difference,
  note: Text,
  author_id: Text,
  at: Moment,
  day: Date,
  undone_by: Text? = none,

  // If this threw out food that was set aside, the entry that put it back in the same change.
  put_back_id: Text? = none,

  // If this is a take for a meal, `note` has the name that the meal had then.
  for_meal: MealDay? = none,
} where quantity > 0 or kind is :corrected

pub fn Entry.amount_of(self, kind: EntryKind) -> Int {
  if @kind == kind and @undone_by is none { @quantity } else { 0 }
}

pub fn Entry.amount_received(self) -> Int { @amount_of(:delivered) + @amount_of(:corrected) }
pub fn Entry.amount_promised(self) -> Int { @amount_of(:set_aside) - @amount_of(:put_back) }

pub fn Entry.amount_uncollected(self) -> Int {
  if @put_back_id is none { 0 } else { @amount_of(:thrown_out) }
}

pub data EntryIndexes {
  day: store.Index<Date>,
  food_and_utc_day: store.Index<(Text, Int)>,
  food_and_meal_day: store.Index<(Text, Int)>,
}

pub EntryIndexes is store.Indexes<Text, Entry> {
  fn add_keys(edit self, _id: Text, entry: Entry) {
    @day.add(entry.day)
    @food_and_utc_day.add((entry.food_id, utc_day(entry.at)))
    if entry.for_meal is some(meal) {
      @food_and_meal_day.add((entry.food_id, meal.date.day_number()))
    }
  }
}

pub fn utc_day(at: Moment) -> Int { at.ms().floor_div(24h.ms()) }

// ## The plan

pub type MealName = Text
  where not it.is_blank() and it.char_count() <= 60, "Enter a name of up to 60 characters."

pub data Ingredient { food_id: Text, amount: Quantity }
pub type Ingredients = List<Ingredient> where 1 <= it.size <= 20
pub data Meal { name: MealName, timing: Timing, ingredients: Ingredients }

pub fn Meal.is_to_come(self, today: Date) -> Bool { @timing.is_weekly or today <= @timing.date }

pub data MealIndexes { food: store.Index<Text> }

pub MealIndexes is store.Indexes<Text, Meal> {
  fn add_keys(edit self, _id: Text, meal: Meal) {
    claim every id: Text {
      @food.has(id) == ((old @food).has(id) or any it in meal.ingredients { it.food_id == id })
    }

    for done, ingredient in meal.ingredients {
      invariant every id: Text {
        @food.has(id)
          == ((old @food).has(id) or any it in meal.ingredients[..done] { it.food_id == id })
      }

      @food.add(ingredient.food_id)
    }
  }
}

// Its key is the date, and there's no more to say about it.
pub data Closing {}
