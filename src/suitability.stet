// The reasons why a blade can't be fitted in a slot. A fitting is refused with these, and "Choose a
// spare" gives them beforehand.
import calls
import ../share/measures { Weight, are_matched, difference, read_serial }
import ../share/parts { describe_blade, describe_list, is_taken }
import ../share/rotor_layout { Slot, opposite }
import ./state { Blade, Member, Rotor, State }

// If there are several reasons, the first of these is the one that's given.
pub fn check_fit(db: State, member: Member, rotor_id: Str, slot: Slot, serial: Str) {
  rotor = db.rotor(member, rotor_id)
  check_has_slot(rotor, slot)
  if db.fitting(member, rotor_id, slot) is some(other) {
    fail calls.invalid("Slot {slot} already holds {other.serial}.")
  }

  blade = spare_blade(db, member, serial)
  check_is_taken(rotor, serial, blade.part_number)
  if db.fitting(member, rotor_id, opposite(slot, rotor.slot_count)) is some(across) {
    check_match(rotor, serial, blade.weight, across.serial, db.blade(member, across.serial).weight)
  }
}

// If `typed` names a registered blade, these are the words that `check_fit` would refuse it with.
pub fn why_not_fitted(db: State, member: Member, rotor_id: Str, slot: Slot, typed: Str) -> Text? {
  named = read_serial(typed)
  if not db.has_blade(member, named) { return none }
  check_fit(db, member, rotor_id, slot, named) catch refusal { return refusal.message }
  none
}

// Refuses `picked` if `typed` names another registered blade. Any reason against that one is given.
pub fn check_is_as_typed(
  db: State,
  member: Member,
  rotor_id: Str,
  slot: Slot,
  picked: Str,
  typed: Str,
) {
  named = read_serial(typed)
  if named == picked or not db.has_blade(member, named) { return }
  check_fit(db, member, rotor_id, slot, named)
  fail calls.invalid("You typed {named}, but {picked} was picked. Choose the spare again.")
}

fn spare_blade(db: State, member: Member, serial: Str) -> Blade {
  blade = db.blade(member, serial)
  if blade.is_damaged() {
    fail calls.invalid("{serial} is damaged, so it can't be fitted.")
  }

  if db.place_of(member, serial) is some((rotor_id, slot)) {
    fail calls.invalid("{serial} is already in slot {slot} of {db.rotor(member, rotor_id).name}.")
  }

  blade
}

pub fn check_has_slot(rotor: Rotor, slot: Slot) {
  if slot > rotor.slot_count { fail calls.invalid("{rotor.name} has no slot {slot}.") }
}

pub fn check_is_taken(rotor: Rotor, serial: Str, part_number: Text?) {
  if is_taken(part_number, rotor.takes) { return }
  fail calls.invalid(
    "{describe_blade(serial, part_number)}, and {rotor.name} takes {describe_list(rotor.takes)}."
  )
}

fn check_match(rotor: Rotor, serial: Str, weight: Weight, other_serial: Str, other_weight: Weight) {
  if are_matched(weight, other_weight, rotor.tolerance) { return }
  gap = difference(weight, other_weight)
  fail calls.invalid(
    "{serial} differs from {other_serial}, in the opposite slot, by {gap} g. The tolerance is {rotor.tolerance} g."
  )
}
