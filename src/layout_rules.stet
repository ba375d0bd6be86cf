// What has to be true of the blades in a rotor, whoever changes them. rules.stet applies these.
part of state

// An approval covers which blade is in each slot, the state of each blade, the tolerance, and the
// part numbers that the rotor takes.
fn cancels_approvals(before: State, after: State) -> Bool {
  for_slots = all_touched_slots(before, after, place => not after.is_approved(place.0))
  for_limits = after.rotors.all_changes(before.rotors, (id, old_rotor, rotor) => {
    has_same_limits(old_rotor, rotor) or not after.is_approved(id)
  })

  for_slots and for_limits
}

fn has_same_limits(old_rotor: Rotor?, rotor: Rotor?) -> Bool {
  old_rotor?.tolerance == rotor?.tolerance and old_rotor?.takes == rotor?.takes
}

// Whether anything that an approval covers has changed, for this one rotor.
fn State.has_new_layout(self, earlier: State, rotor_id: Str) -> Bool {
  claim if @has_edited_blade(earlier, rotor_id) { result }
  claim if @has_refitted_slot(earlier, rotor_id) { result }

  same_slots = @fittings.all_changes(earlier.fittings, (place, _, _) => place.0 != rotor_id)
  same_blades = @fittings.all().under(rotor_id).values().all(fitting => {
    @blades.get(fitting.serial) == earlier.blades.get(fitting.serial)
  })

  same_limits = has_same_limits(earlier.rotors.get(rotor_id), @rotors.get(rotor_id))
  not (same_slots and same_blades and same_limits)
}

// A fitting can be left hanging by a change to itself, to its blade or to its rotor.
fn keeps_fittings_real(before: State, after: State) -> Bool {
  fittings_are_real = after.fittings.all_changes(before.fittings, (place, _, new_fitting) => {
    fitting = new_fitting else return true
    rotor = after.rotors.get(place.0) else return false
    after.blades.has(fitting.serial) and 1 <= place.1 <= rotor.slot_count
  })

  blades_stay = after.blades.all_changes(before.blades, (serial, _, blade) => {
    blade is not none or not after.is_fitted(serial)
  })

  slots_stay = after.rotors.all_changes(before.rotors, (id, old_rotor, rotor) => {
    old_rotor is none
      or old_rotor?.slot_count == rotor?.slot_count
      or after.fittings.count_under(id) == 0
  })

  fittings_are_real and blades_stay and slots_stay
}

// A match can be spoiled by a new blade, a new weight or a new tolerance.
fn keeps_pairs_matched(before: State, after: State) -> Bool {
  blades_match = after.fittings.all_changes(before.fittings, (place, _, _) => {
    rotor = after.rotors.get(place.0) else return true
    after.is_matched(place.0, place.1, rotor.slot_count, rotor.tolerance)
  })

  weights_stay = after.blades.all_changes(before.blades, (serial, old_blade, blade) => {
    old_blade is none or old_blade?.weight == blade?.weight or not after.is_fitted(serial)
  })

  tolerances_fit = after.rotors.all_changes(before.rotors, (id, old_rotor, new_rotor) => {
    rotor = new_rotor else return true
    previous = old_rotor else return true
    rotor.tolerance >= previous.tolerance or after.are_all_matched(id, rotor)
  })

  blades_match and weights_stay and tolerances_fit
}

// A rotor can be left with the wrong blade by a new fitting, a new part number or a new list.
fn keeps_blades_taken(before: State, after: State) -> Bool {
  for_slots = all_touched_slots(before, after, counts: is_renumbered, place => {
    rotor = after.rotors.get(place.0) else return true
    not after.has_wrong_blade_in(place.0, place.1, rotor.takes)
  })

  for_lists = after.rotors.all_changes(before.rotors, (id, old_rotor, new_rotor) => {
    rotor = new_rotor else return true
    previous = old_rotor else return true
    rotor.takes == previous.takes or after.are_all_taken(id, rotor)
  })

  for_slots and for_lists
}

fn is_renumbered(was: Blade, now: Blade?) -> Bool { was.part_number != now?.part_number }

// Tests each slot that has been filled, emptied or refitted, or whose blade has had an edit that
// `counts`.
fn all_touched_slots(
  before: State,
  after: State,
  counts: fn(Blade, Blade?) -> Bool = is_any_edit,
  is_fine: fn(Place) -> Bool,
) -> Bool {
  for_fittings = after.fittings.all_changes(before.fittings, (place, _, _) => is_fine(place))
  for_blades = after.blades.all_changes(before.blades, (serial, old_blade, blade) => {
    // A blade that's only now being registered is in no slot.
    previous = old_blade else return true
    if not counts(previous, blade) { return true }
    (place, _) = after.fittings.find(it => it.serial, serial) else return true
    is_fine(place)
  })

  for_fittings and for_blades
}

fn is_any_edit(_was: Blade, _now: Blade?) -> Bool { true }
