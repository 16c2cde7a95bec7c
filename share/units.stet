// Amounts of food, and what they're counted in.

pub type Count = Int where 0 <= it <= 100_000, "Enter a whole number from 0 to 100,000."
pub type Quantity = Int where 1 <= it <= 100_000, "Enter a whole number from 1 to 100,000."

pub table Unit | one: Str  | many: Str {
  kg           | "kg"      | "kg"
  lb           | "lb"      | "lb"
  liter        | "liter"   | "liters"
  gallon       | "gallon"  | "gallons"
  bag          | "bag"     | "bags"
  bottle       | "bottle"  | "bottles"
  box          | "box"     | "boxes"
  bunch        | "bunch"   | "bunches"
  can          | "can"     | "cans"
  carton       | "carton"  | "cartons"
  crate        | "crate"   | "crates"
  dozen        | "dozen"   | "dozen"
  head         | "head"    | "heads"
  jar          | "jar"     | "jars"
  loaf         | "loaf"    | "loaves"
  pack         | "pack"    | "packs"
  piece        | "piece"   | "pieces"
  portion      | "portion" | "portions"
  tray         | "tray"    | "trays"
  tub          | "tub"     | "tubs"
}

pub fn Unit.amount(self, count: Int) -> Text {
  "{count.with_commas()} {if count.abs() == 1 { @one } else { @many }}"
}

expect Unit.loaf.amount(1) == "1 loaf"
expect Unit.loaf.amount(1_200) == "1,200 loaves"
