// How the server refuses a hand-over whose shortfall isn't confirmed, so that the page can ask.
import calls { CallError }

const code_prefix: Str = "shortfall_of_"

pub fn of(units: Int) -> CallError {
  calls.invalid("That leaves the kitchen {units} short, so it has to be confirmed.")
    .with_code("{code_prefix}{units}")
}

// Returns none for any other refusal.
pub fn units_in(refusal: CallError) -> Size? {
  digits = try refusal.code?.strip_prefix(code_prefix)
  Size.of(try digits.to_int())
}

expect units_in(of(100_000)) == 100_000
expect units_in(calls.invalid("That delivery has only 4 liters set aside.")) is none
