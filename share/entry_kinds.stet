// What can happen to a delivery, as the log words it.

pub table EntryKind | label: Str {
  delivered         | "Delivered"
  corrected         | "Corrected"
  taken             | "Taken"
  set_aside         | "Set aside"
  put_back          | "Put back"
  given_away        | "Given away"
  thrown_out        | "Thrown out"
}
