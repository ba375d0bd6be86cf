// Swapping two slots of a rotor. This is a part of fitting.stet so that the call's address is
// fitting/swap.
part of fitting

// Two slots of one rotor, with the blades that they were shown to hold. The other may be empty.
pub data Swap { rotor_id: Text, slot: Slot, serial: Text, other_slot: Slot, other_serial: Text? }

// The two blades change places, or if the other slot is empty, the one blade moves there.
export mutation swap(edit db: State, edit tx: Tx, seen: Seen<Swap>) {
  spec shown = seen.value
  claim succeeds
    == (roles.with_rank(old tx.role) is :technician | :admin and is_possible(old db, shown))
  claim if fails { identical(db, old db) }
  claim if succeeds {
    db.is_swap_of(old db, shown.rotor_id, shown.slot, shown.other_slot, old tx)
  }

  claim if succeeds {
    db.records_swap(old db, shown.rotor_id, shown.slot, shown.other_slot)
  }

  // The rules are proved from this summary.
  claim if succeeds { db.is_refit_of(old db, shown.rotor_id, old tx) }
  claim if succeeds { db.has_refitted_slot(old db, shown.rotor_id) }

  // No blade enters or leaves any rotor, or the stock.
  claim every id: Text {
    every serial: Text { holds(db, id, serial) == holds(old db, id, serial) }
  }

  claim every spare: Spare { db.is_spare(spare) == (old db).is_spare(spare) }

  member = state.permit(tx, :fit)
  check_swap(db, member, seen)
  Swap { rotor_id, slot, serial, other_slot, other_serial } = seen.value

  // Both come out first, since a blade can't be in two slots even for a moment.
  db.remove_fitting(rotor_id, slot)
  db.remove_fitting(rotor_id, other_slot)
  put_in_new_slot(edit db, edit tx, member, rotor_id, serial, slot, other_slot)
  if other_serial is some(other) {
    put_in_new_slot(edit db, edit tx, member, rotor_id, other, other_slot, slot)
  }

  db.cancel_approval(edit tx, rotor_id)
}

fn put_in_new_slot(
  edit db: State,
  edit tx: Tx,
  member: Member,
  rotor_id: Str,
  serial: Str,
  was: Slot,
  now: Slot,
) {
  claim (old db).is_in_no_slot(serial)

  if db.place_of(member, serial) is not none { panic("it's been taken out of its only slot") }
  db.put_fitting(rotor_id, now, Fitting { serial, fitted_by: tx.user_id, fitted_at: tx.now })
  db.record(edit tx, :moved(was, now), serial: serial, rotor_id: rotor_id)
}

// ## Why a swap is refused

fn check_swap(db: State, member: Member, seen: Seen<Swap>) {
  claim succeeds == is_possible(db, seen.value)

  Swap { rotor_id, slot, serial, other_slot, other_serial } = seen.value
  rotor = db.rotor(member, rotor_id)
  suitability.check_has_slot(rotor, slot)
  suitability.check_has_slot(rotor, other_slot)
  if slot == other_slot {
    fail calls.invalid("Slot {slot} can't be swapped with itself.")
  }

  if db.fitting(member, rotor_id, slot)?.serial != serial {
    fail calls.invalid("{serial} is no longer in slot {slot}.")
  }

  held = db.fitting(member, rotor_id, other_slot)?.serial
  seen.check_unchanged(
    Swap { ..seen.value, other_serial: held },
    message: "Slot {other_slot} has changed since you saw it. It now holds {held else "no blade"}.",
  )
  check_new_slot(db, member, rotor_id, serial, slot, other_slot)
  if other_serial is some(other) {
    check_new_slot(db, member, rotor_id, other, other_slot, slot)
  }
}

// A blade that's swapped has to suit its new slot, just as a spare would.
fn check_new_slot(db: State, member: Member, rotor_id: Str, serial: Str, was: Slot, now: Slot) {
  (rotor, blade) = (db.rotor(member, rotor_id), db.blade(member, serial))
  suitability.check_is_taken(rotor, serial, blade.part_number)

  // If it's going straight across, it will face the blade that it changes places with.
  facing = opposite(now, rotor.slot_count)
  var across: (Text, Weight)? = none
  if db.fitting(member, rotor_id, if facing == was { now } else { facing }) is some(other) {
    across = (other.serial, db.blade(member, other.serial).weight)
  }

  reason = why_not_swapped(serial, blade.weight, blade.is_damaged(), now, across, rotor.tolerance)
  if reason is some(message) { fail calls.invalid(message) }
}

// ## What the claims mean

// They're two of the rotor's slots, they hold what was shown, and each blade suits its new slot.
spec fn is_possible(db: State, swap: Swap) -> Bool {
  db.rotor_row(swap.rotor_id) is some(rotor)
    and swap.slot <= rotor.slot_count
    and swap.other_slot <= rotor.slot_count
    and swap.slot != swap.other_slot
    and db.serial_in(swap.rotor_id, swap.slot) == swap.serial
    and db.serial_in(swap.rotor_id, swap.other_slot) == swap.other_serial
    and would_suit(db, swap, rotor, swap.slot)
    and would_suit(db, swap, rotor, swap.other_slot)
}

// Whether the slot would end up empty, or with a blade that could be fitted there.
spec fn would_suit(db: State, swap: Swap, rotor: Rotor, slot: Slot) -> Bool {
  serial = serial_after(db, swap, slot) else return true
  blade = db.blade_row(serial) else return false
  if blade.is_damaged() or not is_taken(blade.part_number, rotor.takes) { return false }
  across = serial_after(db, swap, opposite(slot, rotor.slot_count)) else return true
  db.blade_row(across) is some(other) and are_matched(blade.weight, other.weight, rotor.tolerance)
}

spec fn serial_after(db: State, swap: Swap, slot: Slot) -> Text? {
  if slot == swap.slot { return swap.other_serial }
  if slot == swap.other_slot { return swap.serial }
  db.serial_in(swap.rotor_id, slot)
}

spec fn holds(db: State, rotor_id: Str, serial: Text) -> Bool {
  any slot: Int { db.serial_in(rotor_id, slot) == serial }
}
