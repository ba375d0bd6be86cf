// Creating, editing and deleting rotors.
import calls { Edit, Seen }
import server/backend { Tx }
import ../share/measures { Tolerance, are_matched, difference }
import ../share/rotor_layout { SlotCount, opposite }
import ./rotors
import ./rotors { Revision }
import ./state { Member, Rotor, RotorName, State }

pub data Settings { name: RotorName, tolerance: Tolerance }

// Returns the new rotor's id.
export mutation create(
  edit db: State,
  edit tx: Tx,
  name: RotorName,
  slot_count: SlotCount,
  tolerance: Tolerance,
) -> Text {
  member = state.permit(tx, :set_up)
  id = tx.new_id()
  check_name_is_free(db, member, id, name)
  db.add_rotor(id, Rotor { name, slot_count, tolerance })
  db.record(edit tx, :set_up(slot_count, tolerance), rotor_id: id)
  id
}

export mutation update(edit db: State, edit tx: Tx, id: Text, change: Edit<Settings>) -> Settings {
  member = state.permit(tx, :set_up)
  rotor = db.rotor(member, id)
  Settings { name, tolerance } =
    change.over(Settings { name: rotor.name, tolerance: rotor.tolerance })
  if name != rotor.name { check_name_is_free(db, member, id, name) }
  db.put_rotor(id, Rotor { ..rotor, name, tolerance })
  if name != rotor.name { db.record(edit tx, :renamed(rotor.name), rotor_id: id) }
  if tolerance != rotor.tolerance {
    db.record(edit tx, :tolerance_changed(rotor.tolerance, tolerance), rotor_id: id)
    db.cancel_approval(edit tx, id)
    check_pairs(db, member, id, rotor.slot_count, tolerance)
  }

  Settings { name, tolerance }
}

export mutation delete(edit db: State, edit tx: Tx, seen: Seen<Revision>) {
  member = state.permit(tx, :set_up)
  id = seen.value.rotor_id
  rotor = db.rotor(member, id)
  if db.fitted_count(member, id) > 0 {
    fail calls.invalid("A technician has to remove the blades from {rotor.name} first.")
  }

  seen.check_unchanged(rotors.revision(db, member, id))
  db.record(edit tx, :deleted, rotor_id: id)
  db.remove_rotor(id)
}

fn check_name_is_free(db: State, member: Member, id: Str, name: Str) {
  if db.rotors_named(member, name).any(other_id => other_id != id) {
    fail calls.invalid("Another rotor has that name.", field: "name")
  }
}

fn check_pairs(db: State, member: Member, id: Str, slot_count: SlotCount, tolerance: Tolerance) {
  claim if succeeds { db.has_matched_pairs(id, slot_count, tolerance) }

  for slot in 1..=slot_count {
    far_slot = opposite(slot, slot_count)
    near = db.blade(member, db.fitting(member, id, slot)?.serial else continue)
    far = db.blade(member, db.fitting(member, id, far_slot)?.serial else continue)
    if are_matched(near.weight, far.weight, tolerance) { continue }
    gap = difference(near.weight, far.weight)
    fail calls.invalid(
      "The blades in slots {slot} and {far_slot} are {gap} g apart. One of them has to come out first.",
      field: "tolerance",
    )
  }
}
