// The rules that every change has to follow, whichever mutation made it. If one is broken, nothing
// is saved. Mutations check first, so that they can explain a refusal, and each `proved require`
// shows that none of them can break its rule.
part of state

pub State is saved_state.Stored {
  keeps_members = true
  keeps_jobs = true
  staff_role = Role.admin.rank()  // The lowest rank for an export that takes `Staff`.

  fn rules(before: State, after: State, edit tx: saved_state.Tx) {
    // A new table won't compile until it's listed here.
    State { names, blades, rotors, fittings, history } = after
    role = roles.with_rank(tx.role)

    only_own_name = names.all_changes(before.names, (member_id, _, _) => member_id == tx.user_id)
    kept_own_name =
      tx.keeps_rule("only an admin can set someone else's name", only_own_name or role == :admin)
    proved require kept_own_name

    only_the_team = role != :waiting
      or (blades.all_changes(before.blades, (_, _, _) => false)
        and rotors.all_changes(before.rotors, (_, _, _) => false)
        and history.all_changes(before.history, (_, _, _) => false))
    kept_only_the_team = tx.keeps_rule("only the team changes the register", only_the_team)
    proved require kept_only_the_team

    only_inspectors = blades.all_changes(before.blades, (_, old_blade, blade) => {
      previous = old_blade else return true
      is_struck_off_or_passed =
        blade is none or (previous.is_damaged() and blade?.is_damaged() == false)
      role is :engineer | :admin or not is_struck_off_or_passed
    })

    kept_only_inspectors =
      tx.keeps_rule("only an engineer passes or strikes off a blade", only_inspectors)
    proved require kept_only_inspectors

    only_renumberers = blades.all_changes(before.blades, (_, old_blade, blade) => {
      is_kept = old_blade is none or blade is none or old_blade?.part_number == blade?.part_number
      role is :engineer | :admin or is_kept
    })

    kept_only_renumberers =
      tx.keeps_rule("only an engineer changes a blade's part number", only_renumberers)
    proved require kept_only_renumberers

    // Reports are only added at the end, until a pass clears them all together.
    keeps_reports = blades.all_changes(before.blades, (serial, old_blade, new_blade) => {
      previous = old_blade else return true
      blade = new_blade else return true
      blade.has_reports(previous.damage)
        or (not blade.is_damaged() and after.has_pass(before, serial))
    })

    kept_reports = tx.keeps_rule("no report of damage is dropped", keeps_reports)
    proved require kept_reports

    stays_damaged = blades.all_changes(before.blades, (serial, old_blade, new_blade) => {
      blade = new_blade else return true
      old_blade is not none or blade.has_reports(before.damage_on_record(serial))
    })

    kept_damage = tx.keeps_rule("a blade's damage outlasts being struck off", stays_damaged)
    proved require kept_damage

    only_sound = fittings.all_changes(before.fittings, (place, _, _) => {
      after.blade_at(place.0, place.1)?.is_damaged() != true
    })

    kept_only_sound = tx.keeps_rule("a damaged blade is never fitted", only_sound)
    proved require kept_only_sound

    only_fitters = fittings.all_changes(before.fittings, (_, _, fitting) => {
      is_signed =
        fitting is none or (fitting?.fitted_by == tx.user_id and fitting?.fitted_at == tx.now)
      role is :technician | :admin and is_signed
    })

    kept_only_fitters = tx.keeps_rule("only a technician fits and removes blades", only_fitters)
    proved require kept_only_fitters

    only_designers = rotors.all_changes(before.rotors, (_, old_rotor, rotor) => {
      role is :engineer | :admin or has_same_set_up(old_rotor, rotor)
    })

    kept_only_designers = tx.keeps_rule("only an engineer sets up a rotor", only_designers)
    proved require kept_only_designers

    // A unique index would refuse to load the look-alikes that an earlier release let in.
    own_names = rotors.all_new_values(
      before.rotors,
      rotor => rotor.name,
      name => rotors.count_by(it => it.name, name_key(name)) <= 1,
    )
    tx.guard_rule("a rotor isn't given another's name", own_names)

    same_slots = rotors.all_changes(before.rotors, (_, old_rotor, rotor) => {
      old_rotor is none or rotor is none or old_rotor?.slot_count == rotor?.slot_count
    })

    kept_same_slots = tx.keeps_rule("a rotor's number of slots never changes", same_slots)
    proved require kept_same_slots

    only_approvers = rotors.all_changes(before.rotors, (_, old_rotor, rotor) => {
      approval = rotor?.approval else return true
      is_signed = approval.engineer_id == tx.user_id and approval.at == tx.now
      old_rotor?.approval == approval or (role == :engineer and is_signed)
    })

    kept_only_approvers = tx.keeps_rule("only an engineer approves a rotor", only_approvers)
    proved require kept_only_approvers

    only_withdrawers = rotors.all_changes(before.rotors, (id, old_rotor, rotor) => {
      if old_rotor?.approval is none or rotor?.approval is not none { return true }
      after.has_new_layout(before, id) or (role == :engineer and after.has_withdrawal(before, id))
    })

    kept_only_withdrawers =
      tx.keeps_rule("only an engineer withdraws an approval, and with a reason", only_withdrawers)
    proved require kept_only_withdrawers

    kept_cancelling =
      tx.keeps_rule("any change cancels a rotor's approval", cancels_approvals(before, after))
    proved require kept_cancelling

    kept_recording =
      tx.keeps_rule("any change to a rotor is in its history", records_changes(before, after))
    proved require kept_recording

    // A blade's revision counts its entries, so a change that added none could be passed unseen.
    blades_recorded =
      blades.all_changes(before.blades, (serial, _, _) => after.has_new_blade_entry(before, serial))
    kept_blades_recorded = tx.keeps_rule("any change to a blade is in its history", blades_recorded)
    proved require kept_blades_recorded

    only_added_to = history.all_changes(before.history, (_, old_entry, entry) => {
      old_entry is none and entry?.author_id == tx.user_id and entry?.at == tx.now
    })

    kept_history = tx.keeps_rule("nobody rewrites or forges the history", only_added_to)
    proved require kept_history
  }

  // A release also tests these on all the rows that it starts with.
  fn invariants(before: State, after: State, edit checks: saved_state.Checks) {
    one_slot_each = after.fittings.all_new_values(
      before.fittings,
      fitting => fitting.serial,
      serial => after.fittings.count_by(it => it.serial, serial) <= 1,
    )
    kept_one_slot_each = checks.keeps_rule("a blade is in one slot at most", one_slot_each)
    proved require kept_one_slot_each

    kept_references = checks.keeps_rule(
      "a fitted blade and its slot both exist",
      keeps_fittings_real(before, after),
    )
    proved require kept_references

    kept_matches = checks.keeps_rule(
      "blades in opposite slots are within tolerance",
      keeps_pairs_matched(before, after),
    )
    proved require kept_matches

    kept_parts = checks.keeps_rule(
      "a rotor holds only blades that it takes",
      keeps_blades_taken(before, after),
    )
    proved require kept_parts

    // This only looks at new approvals, since any later change cancels one.
    only_finished = after.rotors.all_changes(before.rotors, (id, old_rotor, new_rotor) => {
      rotor = new_rotor else return true
      rotor.approval is none
        or old_rotor?.approval == rotor.approval
        or after.is_finished(id, rotor)
    })

    kept_only_finished =
      checks.keeps_rule("an approved rotor has a sound blade in every slot", only_finished)
    proved require kept_only_finished

    // Those only look at what has changed, but that's enough for every slot of every rotor.
    proved require if before.has_right_blades() and checks.have_passed() {
      after.has_right_blades()
    }
  }
}

fn has_same_set_up(old_rotor: Rotor?, rotor: Rotor?) -> Bool {
  old_rotor?.name == rotor?.name
    and old_rotor?.slot_count == rotor?.slot_count
    and old_rotor?.tolerance == rotor?.tolerance
    and old_rotor?.takes == rotor?.takes
}
