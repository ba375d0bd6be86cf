// The rules that every change has to follow, whichever mutation made it. If one is broken, nothing
// is saved. Mutations check first, so that they can explain a refusal.
part of state

pub State is saved_state.Stored {
  keeps_members = true
  keeps_jobs = true
  staff_role = Role.admin.rank()  // The lowest rank for an export that takes `Staff`.

  fn rules(before: State, after: State, edit tx: saved_state.Tx) {
    // A new table won't compile until it's listed here.
    State { names, blades, rotors, fittings, history } = after
    role = roles.with_rank(tx.role)

    only_own_name = names.all_changes(before.names, (member_id, _, _) => member_id == tx.user_id)
    tx.guard_rule("only an admin can set someone else's name", only_own_name or role == :admin)

    only_the_team = role != :waiting or blades.all_changes(before.blades, (_, _, _) => false)
    kept_only_the_team = tx.keeps_rule("only the team changes the register", only_the_team)
    proved require kept_only_the_team

    only_inspectors = blades.all_changes(before.blades, (_, old_blade, blade) => {
      previous = old_blade else return true
      is_struck_off_or_passed =
        blade is none or (previous.damage is not none and blade?.damage != previous.damage)
      role is :engineer | :admin or not is_struck_off_or_passed
    })

    kept_only_inspectors =
      tx.keeps_rule("only an engineer passes or strikes off a blade", only_inspectors)
    proved require kept_only_inspectors

    only_sound = fittings.all_changes(before.fittings, (place, _, _) => {
      after.blade_at(place.0, place.1)?.damage is none
    })

    kept_only_sound = tx.keeps_rule("a damaged blade is never fitted", only_sound)
    proved require kept_only_sound

    only_fitters = fittings.all_changes(before.fittings, (_, _, fitting) => {
      role is :technician | :admin and (fitting is none or fitting?.fitted_by == tx.user_id)
    })

    kept_only_fitters = tx.keeps_rule("only a technician fits and removes blades", only_fitters)
    proved require kept_only_fitters

    only_designers = rotors.all_changes(before.rotors, (_, old_rotor, rotor) => {
      role is :engineer | :admin or has_same_set_up(old_rotor, rotor)
    })

    kept_only_designers = tx.keeps_rule("only an engineer sets up a rotor", only_designers)
    proved require kept_only_designers

    only_approvers = rotors.all_changes(before.rotors, (_, old_rotor, rotor) => {
      approval = rotor?.approval else return true
      old_rotor?.approval == approval or (role == :engineer and approval.engineer_id == tx.user_id)
    })

    kept_only_approvers = tx.keeps_rule("only an engineer approves a rotor", only_approvers)
    proved require kept_only_approvers

    kept_cancelling =
      tx.keeps_rule("any change cancels a rotor's approval", cancels_approvals(before, after))
    proved require kept_cancelling

    only_added_to = history.all_changes(before.history, (_, old_entry, entry) => {
      old_entry is none and entry?.author_id == tx.user_id and entry?.at == tx.now
    })

    kept_history = tx.keeps_rule("nobody rewrites or forges the history", only_added_to)
    proved require kept_history
  }

  // A release also tests these on all the rows that it starts with.
  fn invariants(before: State, after: State, edit checks: saved_state.Checks) {
    one_slot_each = after.fittings.all_new_values(
      before.fittings,
      fitting => fitting.serial,
      serial => after.fittings.count_by(it => it.serial, serial) <= 1,
    )
    kept_one_slot_each = checks.keeps_rule("a blade is in one slot at most", one_slot_each)
    proved require kept_one_slot_each

    kept_references = checks.keeps_rule(
      "a fitted blade and its slot both exist",
      keeps_fittings_real(before, after),
    )
    proved require kept_references

    kept_matches = checks.keeps_rule(
      "blades in opposite slots are within tolerance",
      keeps_pairs_matched(before, after),
    )
    proved require kept_matches

    // This only looks at new approvals, since any later change cancels one.
    only_finished = after.rotors.all_changes(before.rotors, (id, old_rotor, new_rotor) => {
      rotor = new_rotor else return true
      rotor.approval is none
        or old_rotor?.approval == rotor.approval
        or after.is_finished(id, rotor)
    })

    kept_only_finished =
      checks.keeps_rule("an approved rotor has a sound blade in every slot", only_finished)
    proved require kept_only_finished
  }
}

fn has_same_set_up(old_rotor: Rotor?, rotor: Rotor?) -> Bool {
  old_rotor?.name == rotor?.name
    and old_rotor?.slot_count == rotor?.slot_count
    and old_rotor?.tolerance == rotor?.tolerance
}

// An approval covers which blade is in each slot, the state of each blade, and the tolerance.
fn cancels_approvals(before: State, after: State) -> Bool {
  for_slots =
    after.fittings.all_changes(before.fittings, (place, _, _) => { not after.is_approved(place.0) })

  for_blades = after.blades.all_changes(before.blades, (serial, old_blade, _) => {
    if old_blade is none { return true }  // A blade that's only now being registered is in no slot.
    (place, _) = after.fittings.find(it => it.serial, serial) else return true
    not after.is_approved(place.0)
  })

  for_tolerances = after.rotors.all_changes(before.rotors, (id, old_rotor, rotor) => {
    old_rotor?.tolerance == rotor?.tolerance or not after.is_approved(id)
  })

  for_slots and for_blades and for_tolerances
}

// A fitting can be left hanging by a change to itself, to its blade or to its rotor.
fn keeps_fittings_real(before: State, after: State) -> Bool {
  fittings_are_real = after.fittings.all_changes(before.fittings, (place, _, new_fitting) => {
    fitting = new_fitting else return true
    rotor = after.rotors.get(place.0) else return false
    after.blades.has(fitting.serial) and 1 <= place.1 <= rotor.slot_count
  })

  blades_stay = after.blades.all_changes(before.blades, (serial, _, blade) => {
    blade is not none or not after.is_fitted(serial)
  })

  slots_stay = after.rotors.all_changes(before.rotors, (id, old_rotor, rotor) => {
    old_rotor is none
      or old_rotor?.slot_count == rotor?.slot_count
      or after.fittings.count_under(id) == 0
  })

  fittings_are_real and blades_stay and slots_stay
}

// A match can be spoiled by a new blade, a new weight or a new tolerance.
fn keeps_pairs_matched(before: State, after: State) -> Bool {
  blades_match = after.fittings.all_changes(before.fittings, (place, _, _) => {
    rotor = after.rotors.get(place.0) else return true
    after.is_matched(place.0, place.1, rotor.slot_count, rotor.tolerance)
  })

  weights_stay = after.blades.all_changes(before.blades, (serial, old_blade, blade) => {
    old_blade is none or old_blade?.weight == blade?.weight or not after.is_fitted(serial)
  })

  tolerances_fit = after.rotors.all_changes(before.rotors, (id, old_rotor, new_rotor) => {
    rotor = new_rotor else return true
    previous = old_rotor else return true
    rotor.tolerance >= previous.tolerance or after.are_all_matched(id, rotor)
  })

  blades_match and weights_stay and tolerances_fit
}

fn State.is_fitted(self, serial: Str) -> Bool {
  @fittings.find(it => it.serial, serial) is not none
}

fn State.blade_at(self, rotor_id: Str, slot: Int) -> Blade? {
  @blades.get((try @fittings.get((rotor_id, slot))).serial)
}

// A slot counts as matched while it or its opposite is empty.
fn State.is_matched(
  self,
  rotor_id: Str,
  number: Int,
  slot_count: SlotCount,
  tolerance: Tolerance,
) -> Bool {
  slot = Slot.of(number) else return true
  blade = @blade_at(rotor_id, slot) else return true
  across = @blade_at(rotor_id, opposite(slot, slot_count)) else return true
  are_matched(blade.weight, across.weight, tolerance)
}

fn State.are_all_matched(self, rotor_id: Str, rotor: Rotor) -> Bool {
  claim result == @has_matched_pairs(rotor_id, rotor.slot_count, rotor.tolerance)

  for slot in 1..=rotor.slot_count {
    if not @is_matched(rotor_id, slot, rotor.slot_count, rotor.tolerance) { return false }
  }

  true
}

fn State.is_approved(self, rotor_id: Str) -> Bool { @rotors.get(rotor_id)?.approval is not none }

fn State.is_finished(self, rotor_id: Str, rotor: Rotor) -> Bool {
  claim result == @has_sound_blades(rotor_id, rotor.slot_count)

  for slot in 1..=rotor.slot_count {
    blade = @blade_at(rotor_id, slot) else return false
    if blade.damage is not none { return false }
  }

  true
}

pub spec fn State.has_sound_blades(self, rotor_id: Str, slot_count: Int) -> Bool {
  every slot in 1..=slot_count {
    @fittings.row((rotor_id, slot)) is some(fitting)
      and @blades.row(fitting.serial) is some(blade)
      and blade.damage is none
  }
}

pub spec fn State.has_same_slots_as(self, other: State) -> Bool {
  every id: Text {
    @rotors.row(id)?.slot_count == other.rotors.row(id)?.slot_count
  }
}

pub spec fn State.has_matched_pairs(
  self,
  rotor_id: Str,
  slot_count: SlotCount,
  tolerance: Tolerance,
) -> Bool {
  every slot in 1..=slot_count { @is_matched(rotor_id, slot, slot_count, tolerance) }
}

pub spec fn State.keeps_blades_of(self, other: State) -> Bool {
  every serial: Text {
    if other.blades.row(serial) is some(blade) { @blades.row(serial) == blade }
  }
}
