// How the server refuses an amount that was entered in a unit which its food no longer has, so that
// the page can show the new one.
import calls { CallError }
import ./units { Unit }

const code_prefix: Str = "unit_is_now_"

pub fn of(food_name: Str, unit: Unit) -> CallError {
  calls.invalid("{food_name} is counted in {unit.many} now. Check the amount, and save again.")
    .with_code("{code_prefix}{unit.name}")
}

// Returns none for any other refusal.
pub fn unit_in(refusal: CallError) -> Unit? {
  Unit.from_name(try refusal.code?.strip_prefix(code_prefix))
}

expect unit_in(of("Bread", :loaf)) == :loaf
expect unit_in(calls.invalid("That date has already passed.")) is none
