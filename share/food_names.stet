// How a food's name is read, by the server and by the page.
import text_search
import unicode

// Trims a name, and makes each run of spaces into one.
pub fn tidy(typed: Str) -> Text { unicode.words(typed).join(" ") }

// Names that have the same key are the same food's. A phone types curly marks for straight ones.
pub fn key_of(name: Str) -> Text {
  unicode.name_key(tidy(name))
    .replace("‘", "'")
    .replace("’", "'")
    .replace("“", `"`)
    .replace("”", `"`)
}

// Whether a field for a food offers this name, given what has been typed in it so far.
pub fn is_suggested(name: Str, typed: Str) -> Bool { text_search.contains(tidy(name), tidy(typed)) }

// Finds the name that was meant. An earlier release may have saved several that have one key. Each
// is found by its exact name, and otherwise straight marks win, and then single spaces.
pub fn find(names: [Text], typed: Str) -> Size? {
  if names.find(Text(typed)) is some(exact) { return exact }
  wanted = key_of(typed)
  names.find(try names.filter(name => key_of(name) == wanted).min_by(name => oddness(name)))
}

fn oddness(name: Str) -> (Int, Bool) {
  curly_marks = ["‘", "’", "“", "”"].count(mark => name.contains(mark))
  (curly_marks, unicode.name_key(name) != unicode.name_key(tidy(name)))
}

expect find(["Oat milk", "Oat  milk"], "Oat  milk") == 1
expect find(["Oat  milk", "Oat milk"], each("Oat milk", "oat  milk", " OAT   MILK")) == 1
expect find(["Rice", "Oat  milk"], each("Oat milk", "oat  milk")) == 1
expect find(["Oat milk"], each("Oatmilk", "")) is none
expect find(["Goat’s cheese", "Goat's cheese"], "Goat’s cheese") == 0
expect find(["Goat’s cheese", "Goat's cheese"], each("goat’s cheese", "Goat‘s cheese")) == 1
