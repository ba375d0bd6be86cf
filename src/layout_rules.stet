// What has to be true of the blades in a rotor, whoever changes them. rules.stet applies these.
part of state

// An approval covers which blade is in each slot, the state of each blade, the tolerance, and the
// part numbers that the rotor takes.
fn cancels_approvals(before: State, after: State) -> Bool {
  for_slots =
    after.fittings.all_changes(before.fittings, (place, _, _) => { not after.is_approved(place.0) })

  for_blades = after.blades.all_changes(before.blades, (serial, old_blade, _) => {
    if old_blade is none { return true }  // A blade that's only now being registered is in no slot.
    (place, _) = after.fittings.find(it => it.serial, serial) else return true
    not after.is_approved(place.0)
  })

  for_limits = after.rotors.all_changes(before.rotors, (id, old_rotor, rotor) => {
    has_same_limits(old_rotor, rotor) or not after.is_approved(id)
  })

  for_slots and for_blades and for_limits
}

fn has_same_limits(old_rotor: Rotor?, rotor: Rotor?) -> Bool {
  old_rotor?.tolerance == rotor?.tolerance and old_rotor?.takes == rotor?.takes
}

// Whether anything that an approval covers has changed, for this one rotor.
fn State.has_new_layout(self, earlier: State, rotor_id: Str) -> Bool {
  claim if @has_edited_blade(earlier, rotor_id) { result }
  claim if @has_refitted_slot(earlier, rotor_id) { result }

  same_slots = @fittings.all_changes(earlier.fittings, (place, _, _) => place.0 != rotor_id)
  same_blades = @fittings.all().under(rotor_id).values().all(fitting => {
    @blades.get(fitting.serial) == earlier.blades.get(fitting.serial)
  })

  same_limits = has_same_limits(earlier.rotors.get(rotor_id), @rotors.get(rotor_id))
  not (same_slots and same_blades and same_limits)
}

fn State.has_withdrawal(self, earlier: State, rotor_id: Str) -> Bool {
  not @history.all_changes(earlier.history, (_, _, new_entry) => {
    entry = new_entry else return true
    entry.rotor?.id != rotor_id or entry.event is not :approval_withdrawn(_)
  })
}

fn State.has_pass(self, earlier: State, serial: Str) -> Bool {
  not @history.all_changes(earlier.history, (_, _, new_entry) => {
    entry = new_entry else return true
    entry.serial != serial or entry.event != :passed
  })
}

// An engineer approves a revision, which is the number of entries about the rotor. So a change
// that added none could be approved unseen.
fn records_changes(before: State, after: State) -> Bool {
  for_slots = after.fittings.all_changes(before.fittings, (place, _, _) => {
    after.has_new_entry(before, place.0)
  })

  for_blades = after.blades.all_changes(before.blades, (serial, old_blade, _) => {
    if old_blade is none { return true }
    (place, _) = after.fittings.find(it => it.serial, serial) else return true
    after.has_new_entry(before, place.0)
  })

  for_rotors =
    after.rotors.all_changes(before.rotors, (id, _, _) => after.has_new_entry(before, id))

  for_slots and for_blades and for_rotors
}

fn State.has_new_entry(self, earlier: State, rotor_id: Str) -> Bool {
  claim if @history.has_same_origin(earlier.history) and @adds_entry_about(earlier, rotor_id) {
    result
  }

  not @history.all_changes(earlier.history, (_, _, entry) => entry?.rotor?.id != rotor_id)
}

// This goes by the index, since one change may register a thousand blades.
fn State.has_new_blade_entry(self, earlier: State, serial: Str) -> Bool {
  claim if @adds_entry_about_blade(earlier, serial) { result }

  @history.all_with_key(it => it.serial, serial).keys().any(id => not earlier.history.has(id))
}

// A fitting can be left hanging by a change to itself, to its blade or to its rotor.
fn keeps_fittings_real(before: State, after: State) -> Bool {
  fittings_are_real = after.fittings.all_changes(before.fittings, (place, _, new_fitting) => {
    fitting = new_fitting else return true
    rotor = after.rotors.get(place.0) else return false
    after.blades.has(fitting.serial) and 1 <= place.1 <= rotor.slot_count
  })

  blades_stay = after.blades.all_changes(before.blades, (serial, _, blade) => {
    blade is not none or not after.is_fitted(serial)
  })

  slots_stay = after.rotors.all_changes(before.rotors, (id, old_rotor, rotor) => {
    old_rotor is none
      or old_rotor?.slot_count == rotor?.slot_count
      or after.fittings.count_under(id) == 0
  })

  fittings_are_real and blades_stay and slots_stay
}

// A match can be spoiled by a new blade, a new weight or a new tolerance.
fn keeps_pairs_matched(before: State, after: State) -> Bool {
  blades_match = after.fittings.all_changes(before.fittings, (place, _, _) => {
    rotor = after.rotors.get(place.0) else return true
    after.is_matched(place.0, place.1, rotor.slot_count, rotor.tolerance)
  })

  weights_stay = after.blades.all_changes(before.blades, (serial, old_blade, blade) => {
    old_blade is none or old_blade?.weight == blade?.weight or not after.is_fitted(serial)
  })

  tolerances_fit = after.rotors.all_changes(before.rotors, (id, old_rotor, new_rotor) => {
    rotor = new_rotor else return true
    previous = old_rotor else return true
    rotor.tolerance >= previous.tolerance or after.are_all_matched(id, rotor)
  })

  blades_match and weights_stay and tolerances_fit
}

// A rotor can be left with the wrong blade by a new fitting, a new part number or a new list.
fn keeps_blades_taken(before: State, after: State) -> Bool {
  for_slots = after.fittings.all_changes(before.fittings, (place, _, _) => {
    rotor = after.rotors.get(place.0) else return true
    after.is_taken_at(place.0, place.1, rotor.takes)
  })

  for_blades = after.blades.all_changes(before.blades, (serial, old_blade, blade) => {
    if old_blade is none or old_blade?.part_number == blade?.part_number { return true }
    (place, _) = after.fittings.find(it => it.serial, serial) else return true
    rotor = after.rotors.get(place.0) else return true
    after.is_taken_at(place.0, place.1, rotor.takes)
  })

  for_lists = after.rotors.all_changes(before.rotors, (id, old_rotor, new_rotor) => {
    rotor = new_rotor else return true
    previous = old_rotor else return true
    rotor.takes == previous.takes or after.are_all_taken(id, rotor)
  })

  for_slots and for_blades and for_lists
}

// ## Reading a layout

fn State.is_fitted(self, serial: Str) -> Bool {
  @fittings.find(it => it.serial, serial) is not none
}

fn State.blade_at(self, rotor_id: Str, slot: Int) -> Blade? {
  @blades.get((try @fittings.get((rotor_id, slot))).serial)
}

// A slot counts as matched while it or its opposite is empty.
fn State.is_matched(
  self,
  rotor_id: Str,
  number: Int,
  slot_count: SlotCount,
  tolerance: Tolerance,
) -> Bool {
  slot = Slot.of(number) else return true
  blade = @blade_at(rotor_id, slot) else return true
  across = @blade_at(rotor_id, opposite(slot, slot_count)) else return true
  are_matched(blade.weight, across.weight, tolerance)
}

fn State.are_all_matched(self, rotor_id: Str, rotor: Rotor) -> Bool {
  claim result == @has_matched_pairs(rotor_id, rotor.slot_count, rotor.tolerance)

  for slot in 1..=rotor.slot_count {
    if not @is_matched(rotor_id, slot, rotor.slot_count, rotor.tolerance) { return false }
  }

  true
}

// An empty slot counts.
fn State.is_taken_at(self, rotor_id: Str, slot: Int, takes: [Text]) -> Bool {
  blade = @blade_at(rotor_id, slot) else return true
  is_taken(blade.part_number, takes)
}

fn State.are_all_taken(self, rotor_id: Str, rotor: Rotor) -> Bool {
  claim result == @holds_only(rotor_id, rotor.slot_count, rotor.takes)

  for slot in 1..=rotor.slot_count {
    if not @is_taken_at(rotor_id, slot, rotor.takes) { return false }
  }

  true
}

fn State.is_approved(self, rotor_id: Str) -> Bool { @rotors.get(rotor_id)?.approval is not none }

fn State.is_finished(self, rotor_id: Str, rotor: Rotor) -> Bool {
  claim result == @has_sound_blades(rotor_id, rotor.slot_count)

  for slot in 1..=rotor.slot_count {
    blade = @blade_at(rotor_id, slot) else return false
    if blade.is_damaged() { return false }
  }

  true
}

// ## What the mutations claim, so that the rules can be proved

pub spec fn State.revision_of(self, rotor_id: Str) -> Int {
  @history.count_by(it => it.rotor, rotor_id)
}

pub spec fn State.revision_of_blade(self, serial: Str) -> Int {
  @history.count_by(it => it.serial, serial)
}

pub spec fn State.blade_row(self, serial: Str) -> Blade? { @blades.row(serial) }

pub spec fn State.rotor_row(self, id: Str) -> Rotor? { @rotors.row(id) }

pub spec fn State.serial_in(self, rotor_id: Str, slot: Int) -> Text? {
  @fittings.row((rotor_id, slot))?.serial
}

pub spec fn State.blade_in(self, rotor_id: Str, slot: Int) -> Blade? {
  @blades.row(try @serial_in(rotor_id, slot))
}

pub spec fn State.has_edited_blade(self, earlier: State, rotor_id: Str) -> Bool {
  any place: Place {
    place.0 == rotor_id
      and @fittings.row(place) is some(fitting)
      and @blades.row(fitting.serial) != earlier.blades.row(fitting.serial)
  }
}

pub spec fn State.has_refitted_slot(self, earlier: State, rotor_id: Str) -> Bool {
  opaque
  @fittings.has_same_origin(earlier.fittings) and any slot: Int {
    @serial_in(rotor_id, slot) != earlier.serial_in(rotor_id, slot)
  }
}

pub spec fn State.has_sound_blades(self, rotor_id: Str, slot_count: Int) -> Bool {
  every slot in 1..=slot_count {
    @fittings.row((rotor_id, slot)) is some(fitting)
      and @blades.row(fitting.serial) is some(blade)
      and not blade.is_damaged()
  }
}

pub spec fn State.has_matched_pairs(
  self,
  rotor_id: Str,
  slot_count: SlotCount,
  tolerance: Tolerance,
) -> Bool {
  every slot in 1..=slot_count { @is_matched(rotor_id, slot, slot_count, tolerance) }
}

// No rotor holds a blade that it doesn't take.
spec fn State.has_right_blades(self) -> Bool {
  every place: Place {
    if @fittings.row(place) is some(fitting) {
      @rotors.row(place.0) is some(rotor)
        and 1 <= place.1 <= rotor.slot_count
        and @blades.row(fitting.serial) is some(blade)
        and (rotor.takes.size == 0 or any listed in rotor.takes { blade.part_number == listed })
    }
  }
}

pub proof fn starts_with_right_blades() { claim State {}.has_right_blades() }

pub spec fn State.holds_only(self, rotor_id: Str, slot_count: SlotCount, takes: [Text]) -> Bool {
  every slot in 1..=slot_count { @is_taken_at(rotor_id, slot, takes) }
}

pub spec fn State.keeps_blades_of(self, other: State) -> Bool {
  every serial: Text {
    if other.blades.row(serial) is some(blade) { @blades.row(serial) == blade }
  }
}

pub spec fn State.keeps_damage_of(self, other: State) -> Bool {
  every serial: Text {
    if other.blades.row(serial) is none and @blades.row(serial) is some(blade) {
      blade.damage == other.damage_on_record(serial)
    }
  }
}

// Each blade that has changed has a new entry, and no entry has been lost.
pub spec fn State.records_blades_since(self, earlier: State) -> Bool {
  keeps_entries = every id: Text {
    earlier.history.row(id) is none or @history.row(id) == earlier.history.row(id)
  }

  keeps_entries and every serial: Text {
    @blades.row(serial) == earlier.blades.row(serial) or @adds_entry_about_blade(earlier, serial)
  }
}

// A new entry has the report, in the history of the blade and of any rotor that it's in.
pub spec fn State.records_report(self, earlier: State, serial: Str, note: Note) -> Bool {
  any id: Text {
    earlier.history.row(id) is none
      and @history.row(id) is some(entry)
      and entry.event == :damaged(note)
      and entry.serial == serial
      and every place: Place {
        if @serial_in(place.0, place.1) == serial { entry.rotor?.id == place.0 }
      }
  }
}

pub proof fn records_add_up(first: State, second: State, third: State) {
  require second.records_blades_since(first), third.records_blades_since(second)
  claim third.records_blades_since(first)
}

spec fn State.adds_entry_about_blade(self, earlier: State, serial: Str) -> Bool {
  any id: Text {
    earlier.history.row(id) is none and @history.row(id)?.serial == serial
  }
}
