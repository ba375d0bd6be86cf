// Questions about the saved blades, rotors and slots, which the rules and the claims ask.
part of state

fn State.is_fitted(self, serial: Str) -> Bool {
  @fittings.find(it => it.serial, serial) is not none
}

fn State.blade_at(self, rotor_id: Str, slot: Int) -> Blade? {
  @blades.get((try @fittings.get((rotor_id, slot))).serial)
}

// A slot counts as matched while it or its opposite is empty.
fn State.is_matched(
  self,
  rotor_id: Str,
  number: Int,
  slot_count: SlotCount,
  tolerance: Tolerance,
) -> Bool {
  slot = Slot.of(number) else return true
  blade = @blade_at(rotor_id, slot) else return true
  across = @blade_at(rotor_id, opposite(slot, slot_count)) else return true
  are_matched(blade.weight, across.weight, tolerance)
}

fn State.are_all_matched(self, rotor_id: Str, rotor: Rotor) -> Bool {
  claim result == @has_matched_pairs(rotor_id, rotor.slot_count, rotor.tolerance)

  for slot in 1..=rotor.slot_count {
    if not @is_matched(rotor_id, slot, rotor.slot_count, rotor.tolerance) { return false }
  }

  true
}

fn State.has_wrong_blade_in(self, rotor_id: Str, slot: Int, takes: [Text]) -> Bool {
  @blade_at(rotor_id, slot) is some(blade) and not is_taken(blade.part_number, takes)
}

fn State.are_all_taken(self, rotor_id: Str, rotor: Rotor) -> Bool {
  claim result == @holds_only(rotor_id, rotor.slot_count, rotor.takes)

  for slot in 1..=rotor.slot_count {
    if @has_wrong_blade_in(rotor_id, slot, rotor.takes) { return false }
  }

  true
}

fn State.is_approved(self, rotor_id: Str) -> Bool { @rotors.get(rotor_id)?.approval is not none }

fn State.is_finished(self, rotor_id: Str, rotor: Rotor) -> Bool {
  claim result == @has_sound_blades(rotor_id, rotor.slot_count)

  for slot in 1..=rotor.slot_count {
    blade = @blade_at(rotor_id, slot) else return false
    if blade.is_damaged() { return false }
  }

  true
}

// ## What the claims mean

pub spec fn State.blade_row(self, serial: Str) -> Blade? { @blades.row(serial) }

pub spec fn State.rotor_row(self, id: Str) -> Rotor? { @rotors.row(id) }

pub spec fn State.serial_in(self, rotor_id: Str, slot: Int) -> Text? {
  @fittings.row((rotor_id, slot))?.serial
}

pub spec fn State.blade_in(self, rotor_id: Str, slot: Int) -> Blade? {
  @blades.row(try @serial_in(rotor_id, slot))
}

pub spec fn State.has_edited_blade(self, earlier: State, rotor_id: Str) -> Bool {
  any place: Place {
    place.0 == rotor_id
      and @fittings.row(place) is some(fitting)
      and @blades.row(fitting.serial) != earlier.blades.row(fitting.serial)
  }
}

pub spec fn State.has_refitted_slot(self, earlier: State, rotor_id: Str) -> Bool {
  opaque
  @fittings.has_same_origin(earlier.fittings) and any slot: Int {
    @serial_in(rotor_id, slot) != earlier.serial_in(rotor_id, slot)
  }
}

pub spec fn State.has_sound_blades(self, rotor_id: Str, slot_count: Int) -> Bool {
  every slot in 1..=slot_count {
    @fittings.row((rotor_id, slot)) is some(fitting)
      and @blades.row(fitting.serial) is some(blade)
      and not blade.is_damaged()
  }
}

pub spec fn State.has_matched_pairs(
  self,
  rotor_id: Str,
  slot_count: SlotCount,
  tolerance: Tolerance,
) -> Bool {
  every slot in 1..=slot_count { @is_matched(rotor_id, slot, slot_count, tolerance) }
}

// No rotor holds a blade that it doesn't take.
spec fn State.has_right_blades(self) -> Bool {
  every place: Place {
    if @fittings.row(place) is some(fitting) {
      @rotors.row(place.0) is some(rotor)
        and 1 <= place.1 <= rotor.slot_count
        and @blades.row(fitting.serial) is some(blade)
        and (rotor.takes.size == 0 or any listed in rotor.takes { blade.part_number == listed })
    }
  }
}

pub proof fn starts_with_right_blades() { claim State {}.has_right_blades() }

pub spec fn State.holds_only(self, rotor_id: Str, slot_count: SlotCount, takes: [Text]) -> Bool {
  every slot in 1..=slot_count { not @has_wrong_blade_in(rotor_id, slot, takes) }
}

pub spec fn State.keeps_blades_of(self, other: State) -> Bool {
  every serial: Text {
    if other.blades.row(serial) is some(blade) { @blades.row(serial) == blade }
  }
}
