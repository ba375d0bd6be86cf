// What every pasted list of blades has in common, whether it's to register or to renumber them.
import calls

const max_blades = 1_000

// Call this as the list grows, so that one that's far too long isn't read to its end.
pub fn check_not_too_long(count: Int) {
  if count > max_blades { fail refusal("Paste up to 1,000 blades at a time.") }
}

pub fn check_not_empty(count: Int) {
  if count == 0 { fail refusal("Enter a line for each blade.") }
}

// The form shows this under the list.
pub fn refusal(message: Str) -> calls.CallError { calls.invalid(message, field: "text") }
