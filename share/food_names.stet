// When two names are the same food's, for the server and for the page. They are if they have the
// same `identity`, and no name is accepted if another food has its identity.
//
// Earlier releases only compared each name's `spelling`. So the pantry may have twins, which share
// an identity but never a spelling. They all stay usable.
import text_search
import unicode

// A name without regard to its capitals, its runs of spaces or its curly marks, which a phone types
// for straight ones.
pub fn identity(name: Str) -> Text {
  spelling(tidy(name)).replace("‘", "'").replace("’", "'").replace("“", `"`).replace("”", `"`)
}

// A name without regard to its capitals.
pub fn spelling(name: Str) -> Text { unicode.name_key(name) }

// Trims a name, and makes each run of spaces into one.
pub fn tidy(typed: Str) -> Text { unicode.words(typed).join(" ") }

// What's saved when a name is typed for a food. One that's left as it was isn't tidied.
pub fn to_save(typed: Str, saved: Str?) -> Text {
  if saved == typed { Text(typed) } else { tidy(typed) }
}

// A food may keep its own spelling in any capitals, even if it has a twin.
pub fn keeps_spelling(name: Str, saved: Str?) -> Bool {
  saved is some(own) and spelling(own) == spelling(name)
}

// Whether a field for a food offers this name, given what has been typed in it so far.
pub fn is_suggested(name: Str, typed: Str) -> Bool { text_search.contains(tidy(name), tidy(typed)) }

// Finds the name that was meant. Of twins, that's the one that was typed exactly, or else the one
// that's written most plainly.
pub fn find(names: [Text], typed: Str) -> Size? {
  if names.find(Text(typed)) is some(exact) { return exact }
  wanted = identity(typed)
  names.find(try names.filter(name => identity(name) == wanted).min_by(name => Oddness(name)))
}

// How far a name is from plain. The fields are compared in order, so straight marks come before
// single spaces.
data Oddness { kinds_of_curly_mark: Int, has_extra_spaces: Bool }

Oddness is Ordered

fn Oddness.new(name: Str) -> Oddness {
  Oddness {
    kinds_of_curly_mark: ["‘", "’", "“", "”"].count(mark => name.contains(mark)),
    has_extra_spaces: spelling(name) != spelling(tidy(name)),
  }
}

expect find(["Oat milk", "Oat  milk"], "Oat  milk") == 1
expect find(["Oat  milk", "Oat milk"], each("Oat milk", "oat  milk", " OAT   MILK")) == 1
expect find(["Rice", "Oat  milk"], each("Oat milk", "oat  milk")) == 1
expect find(["Oat milk"], each("Oatmilk", "")) is none
expect find(["Goat’s cheese", "Goat's cheese"], "Goat’s cheese") == 0
expect find(["Goat’s cheese", "Goat's cheese"], each("goat’s cheese", "Goat‘s cheese")) == 1
expect find(["Goat’s cheese", "Goat's  cheese"], "goat's cheese") == 1
