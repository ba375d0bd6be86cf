// Why a swap can't move a blade. The server refuses the swap with this, and the page says it
// beforehand.
import ./measures { Tolerance, Weight, are_matched, difference }
import ./rotor_layout { Slot }

// `across` is the serial number and weight of the blade that it would face in its new slot.
pub fn why_not_swapped(
  serial: Str,
  weight: Weight,
  is_damaged: Bool,
  new_slot: Slot,
  across: (Text, Weight)?,
  tolerance: Tolerance,
) -> Text? {
  claim (result is none)
    == (not is_damaged and if across is some((_, other)) { are_matched(weight, other, tolerance) })

  if is_damaged {
    return "{serial} is damaged, so it can't be moved to another slot."
  }

  (other_serial, other_weight) = try across
  if are_matched(weight, other_weight, tolerance) { return none }
  gap = difference(weight, other_weight)
  "In slot {new_slot}, {serial} would be opposite {other_serial}, and they differ by {gap} g. The tolerance is {tolerance} g."
}
