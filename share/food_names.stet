// How a food's name is read, by the server and by the page.
import unicode

// Trims a name, and makes each run of spaces into one.
pub fn tidy(typed: Str) -> Text { unicode.words(typed).join(" ") }

// Names that have the same key are the same food's.
pub fn key_of(name: Str) -> Text { unicode.name_key(tidy(name)) }

// Finds the name that was meant. An earlier release may have saved several that differ only in
// their spaces. Each is found by its exact name, and otherwise the one with single spaces wins.
pub fn find(names: [Text], typed: Str) -> Size? {
  if names.find(Text(typed)) is some(exact) { return exact }
  wanted = key_of(typed)
  if names.find_where(name => unicode.name_key(name) == wanted) is some(plain) { return plain }
  names.find_where(name => key_of(name) == wanted)
}

expect find(["Oat milk", "Oat  milk"], "Oat  milk") == 1
expect find(["Oat  milk", "Oat milk"], each("Oat milk", "oat  milk", " OAT   MILK")) == 1
expect find(["Rice", "Oat  milk"], each("Oat milk", "oat  milk")) == 1
expect find(["Oat milk"], each("Oatmilk", "")) is none
