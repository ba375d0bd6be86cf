// Creating, editing and deleting rotors.
import calls { Edit, Seen }
import server/backend { Tx }
import ../share/measures { Tolerance, are_matched, difference, tidy_serial }
import ../share/parts { PartList, TypedPartNumber, describe_blade, is_taken }
import ../share/rotor_layout { SlotCount, opposite }
import ./rotors
import ./rotors { Revision }
import ./state { Event, Member, Rotor, RotorName, State }

// `takes` has the part numbers as they're typed.
pub data Settings { name: RotorName, tolerance: Tolerance, takes: List<Text> = [] }

// Returns the new rotor's id.
export mutation create(
  edit db: State,
  edit tx: Tx,
  name: RotorName,
  slot_count: SlotCount,
  tolerance: Tolerance,
  takes: List<Text> = [],
) -> Text {
  member = state.permit(tx, :set_up)
  id = tx.new_id()
  check_name_is_free(db, member, id, name)
  rotor = Rotor { name, slot_count, tolerance, takes: read_list(takes) }
  db.add_rotor(id, rotor)
  db.record(edit tx, setting_up(rotor), rotor_id: id)
  id
}

fn setting_up(rotor: Rotor) -> Event {
  if rotor.takes.is_empty() { return :set_up(rotor.slot_count, rotor.tolerance) }
  :set_up_for(rotor.slot_count, rotor.tolerance, rotor.takes)
}

export mutation update(edit db: State, edit tx: Tx, id: Text, change: Edit<Settings>) -> Settings {
  claim if succeeds { db.rotor_row(id)?.takes == result.takes }

  // Unless the list or the tolerance is new, the approval stands. With no new name either, nothing
  // is recorded.
  claim if succeeds
      and (old db).rotor_row(id) is some(was)
      and result.takes == was.takes
      and result.tolerance == was.tolerance {
    db.rotor_row(id)?.approval == was.approval
      and (result.name != was.name or db.revision_of(id) == (old db).revision_of(id))
  }

  member = state.permit(tx, :set_up)
  rotor = db.rotor(member, id)
  typed = change.over(Settings { name: rotor.name, tolerance: rotor.tolerance, takes: rotor.takes })
  (name, tolerance, takes) = (typed.name, typed.tolerance, read_list(typed.takes))
  if name != rotor.name { check_name_is_free(db, member, id, name) }
  db.put_rotor(id, Rotor { ..rotor, name, tolerance, takes })
  if name != rotor.name { db.record(edit tx, :renamed(rotor.name), rotor_id: id) }
  if tolerance != rotor.tolerance {
    check_pairs(db, member, id, rotor.slot_count, tolerance)
    db.record(edit tx, :tolerance_changed(rotor.tolerance, tolerance), rotor_id: id)
  }

  if takes != rotor.takes {
    check_blades(db, member, id, rotor.slot_count, takes)
    db.record(edit tx, :list_changed(rotor.takes, takes), rotor_id: id)
  }

  if tolerance != rotor.tolerance or takes != rotor.takes { db.cancel_approval(edit tx, id) }
  Settings { name, tolerance, takes }
}

export mutation delete(edit db: State, edit tx: Tx, seen: Seen<Revision>) {
  member = state.permit(tx, :set_up)
  id = seen.value.rotor_id
  rotor = db.rotor(member, id)
  if db.fitted_count(member, id) > 0 {
    fail calls.invalid("A technician has to remove the blades from {rotor.name} first.")
  }

  seen.check_unchanged(rotors.revision(db, member, id))
  db.record(edit tx, :deleted, rotor_id: id)
  db.remove_rotor(id)
}

fn check_name_is_free(db: State, member: Member, id: Str, name: Str) {
  if db.rotors_named(member, name).any(other_id => other_id != id) {
    fail calls.invalid("Another rotor has that name.", field: "name")
  }
}

fn check_pairs(db: State, member: Member, id: Str, slot_count: SlotCount, tolerance: Tolerance) {
  claim if succeeds { db.has_matched_pairs(id, slot_count, tolerance) }

  for slot in 1..=slot_count {
    far_slot = opposite(slot, slot_count)
    near = db.blade(member, db.fitting(member, id, slot)?.serial else continue)
    far = db.blade(member, db.fitting(member, id, far_slot)?.serial else continue)
    if are_matched(near.weight, far.weight, tolerance) { continue }
    gap = difference(near.weight, far.weight)
    fail calls.invalid(
      "The blades in slots {slot} and {far_slot} are {gap} g apart. One of them has to come out first.",
      field: "tolerance",
    )
  }
}

fn read_list(typed: [Text]) -> PartList {
  if typed.first_where(it => TypedPartNumber.of(it) is none) is some(wrong) {
    fail calls.invalid(
      "“{wrong}” isn't a part number. One has up to 32 letters, digits and - . / _ marks, and starts with a letter or a digit.",
      field: "takes",
    )
  }

  PartList.of(Set.of(typed.map(it => tidy_serial(it))).into_list().sorted())
    else fail calls.invalid("List up to 8 different part numbers.", field: "takes")
}

fn check_blades(db: State, member: Member, id: Str, slot_count: SlotCount, takes: [Text]) {
  claim if succeeds { db.holds_only(id, slot_count, takes) }

  for slot in 1..=slot_count {
    fitting = db.fitting(member, id, slot) else continue
    part_number = db.blade(member, fitting.serial).part_number
    if is_taken(part_number, takes) { continue }
    fail calls.invalid(
      "{describe_blade(fitting.serial, part_number)}, and is in slot {slot}. The rotor has to take every blade that's in it.",
      field: "takes",
    )
  }
}
