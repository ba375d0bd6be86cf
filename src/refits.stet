// What fitting and removing blades does to the saved rows. fitting.stet and moves.stet claim this
// of their loops, so that the rules are proved from one summary instead of from every path.
part of state

// Whether the only work since `earlier` has been the caller's, on this rotor's slots.
pub spec fn State.is_refit_of(self, earlier: State, rotor_id: Str, tx: Tx) -> Bool {
  opaque
  roles.with_rank(tx.role) is :technician | :admin
    and identical(@names, earlier.names)
    and identical(@blades, earlier.blades)
    and @keeps_rotors_of(earlier, rotor_id)
    and @refits_slots_of(earlier, rotor_id, tx)
    and @keeps_pairs_of(earlier)
    and @doubles_no_blade_of(earlier)
    and @adds_to_history_of(earlier, tx)
    and @records_refit_of(earlier, rotor_id)
}

// One refit after another is a refit.
pub proof fn refits_add_up(first: State, second: State, third: State, rotor_id: Str, tx: Tx) {
  require second.is_refit_of(first, rotor_id, tx), third.is_refit_of(second, rotor_id, tx)
  claim third.is_refit_of(first, rotor_id, tx)

  // Each part of the summary that a step can change carries over by itself.
  prove third.keeps_rotors_of(first, rotor_id)
  prove third.refits_slots_of(first, rotor_id, tx)
  prove third.keeps_pairs_of(first)
  prove third.doubles_no_blade_of(first)
  prove third.adds_to_history_of(first, tx)
  prove third.records_refit_of(first, rotor_id)
}

// The slot now has this blade, or none, and every other slot is as it was.
pub spec fn State.changes_only_slot(
  self,
  earlier: State,
  rotor_id: Str,
  slot: Slot,
  serial: Str?,
) -> Bool {
  @serial_in(rotor_id, slot) == serial
    and @fittings.differs_only_at(earlier.fittings, (rotor_id, slot))
}

// Each of the two slots has what the other had, in the caller's name, and the rotor isn't approved.
// Apart from the history, nothing else has changed.
pub spec fn State.is_swap_of(
  self,
  earlier: State,
  rotor_id: Str,
  a: Slot,
  b: Slot,
  tx: Tx,
) -> Bool {
  @serial_in(rotor_id, a) == earlier.serial_in(rotor_id, b)
    and @serial_in(rotor_id, b) == earlier.serial_in(rotor_id, a)
    and @is_well_fitted((rotor_id, a), tx)
    and @is_well_fitted((rotor_id, b), tx)
    and identical(@names, earlier.names)
    and identical(@blades, earlier.blades)
    and @keeps_rotors_of(earlier, rotor_id)
    and not @is_approved(rotor_id)
    and every place: Place {
      @fittings.row(place) == earlier.fittings.row(place)
        or (place.0 == rotor_id and (place.1 == a or place.1 == b))
    }
}

// Each blade that moved has one new entry, which says from where to where. Any other is a
// cancelled approval, and they're all in this rotor's history.
pub spec fn State.records_swap(self, earlier: State, rotor_id: Str, a: Slot, b: Slot) -> Bool {
  (from_a, from_b) = (earlier.serial_in(rotor_id, a), earlier.serial_in(rotor_id, b))
  says_so = every id: Text {
    if earlier.history.row(id) is none and @history.row(id) is some(entry) {
      entry.rotor?.id == rotor_id
        and ((entry.event == :moved(a, b) and entry.serial == from_a)
          or (entry.event == :moved(b, a) and entry.serial == from_b and from_b is not none)
          or (entry.event == :approval_cancelled and entry.serial is none))
    }
  }

  says_so
    and @adds_one_entry_about_blade(earlier, from_a)
    and @adds_one_entry_about_blade(earlier, from_b)
}

// At most, this rotor has lost its approval.
spec fn State.keeps_rotors_of(self, earlier: State, rotor_id: Str) -> Bool {
  (was, now) = (earlier.rotors.row(rotor_id), @rotors.row(rotor_id))
  @rotors.differs_only_at(earlier.rotors, rotor_id)
    and has_same_set_up(was, now)
    and (now?.approval is none or now?.approval == was?.approval)
}

spec fn State.refits_slots_of(self, earlier: State, rotor_id: Str, tx: Tx) -> Bool {
  @fittings.has_same_origin(earlier.fittings) and every place: Place {
    if @fittings.row(place) != earlier.fittings.row(place) {
      place.0 == rotor_id and not @is_approved(rotor_id) and @is_well_fitted(place, tx)
    }
  }
}

// An empty slot counts.
spec fn State.is_well_fitted(self, place: Place, tx: Tx) -> Bool {
  fitting = @fittings.row(place) else return true
  blade = @blades.row(fitting.serial) else return false
  rotor = @rotors.row(place.0) else return false
  fitting.fitted_by == tx.user_id
    and fitting.fitted_at == tx.now
    and not blade.is_damaged()
    and is_taken(blade.part_number, rotor.takes)
    and 1 <= place.1 <= rotor.slot_count
}

spec fn State.keeps_pairs_of(self, earlier: State) -> Bool {
  every place: Place {
    if @fittings.row(place) != earlier.fittings.row(place) and @rotors.row(place.0) is some(rotor) {
      @is_matched(place.0, place.1, rotor.slot_count, rotor.tolerance)
    }
  }
}

spec fn State.doubles_no_blade_of(self, earlier: State) -> Bool {
  every place: Place {
    if @fittings.row(place) is some(fitting) and earlier.fittings.row(place) != fitting {
      @is_only_at(fitting.serial, place)
    }
  }
}

spec fn State.is_only_at(self, serial: Text, place: Place) -> Bool {
  opaque
  every other: Place { other == place or @fittings.row(other)?.serial != serial }
}

// The rule counts a blade's slots by the index.
proof fn is_counted_once(db: State, serial: Text, place: Place) {
  about db.is_only_at(serial, place)

  require db.is_only_at(serial, place)

  claim db.fittings.count_by(it => it.serial, serial) <= 1

  places = db.fittings.rows_with(it => it.serial, serial).keys()
  if places.size > 1 { prove places[0] == place and places[1] == place }
}

spec fn State.records_refit_of(self, earlier: State, rotor_id: Str) -> Bool {
  @adds_entry_about_rotor(earlier, rotor_id)
    or (identical(@rotors, earlier.rotors) and identical(@fittings, earlier.fittings))
}
