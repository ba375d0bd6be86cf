// An engineer's approval of a finished layout. `State.cancel_approval` ends one when that changes.
import calls { Seen }
import server/backend { Tx }
import ./account
import ./roles
import ./rotors
import ./rotors { Revision }
import ./state { Approval, Member, Note, Rotor, State }

export mutation approve(edit db: State, edit tx: Tx, seen: Seen<Revision>) {
  spec shown = seen.value
  spec is_ready = old db.rotor_row(shown.rotor_id) is some(rotor)
    and rotor.approval is none
    and old db.has_sound_blades(shown.rotor_id, rotor.slot_count)
  spec is_unchanged = shown.number == old db.revision_of(shown.rotor_id)

  // A finished layout can always be approved, but only as the engineer saw it.
  claim succeeds == (roles.with_rank(old tx.role) == :engineer and is_ready and is_unchanged)
  claim if succeeds {
    db.rotor_row(shown.rotor_id)?.approval?.engineer_id == old tx.user_id
  }

  member = state.permit(tx, :approve)
  id = seen.value.rotor_id
  rotor = db.rotor(member, id)
  if rotor.approval is some(earlier) {
    fail calls.invalid(
      "{account.name_of(db, earlier.engineer_id)} has already approved this rotor."
    )
  }

  seen.check_unchanged(
    rotors.revision(db, member, id),
    message: "This rotor has changed since you saw it. Check the layout, and then approve it again.",
  )
  check_is_finished(db, member, id, rotor)
  db.put_rotor(id, Rotor { ..rotor, approval: Approval { engineer_id: tx.user_id, at: tx.now } })
  db.record(edit tx, :approved, rotor_id: id)
}

fn check_is_finished(db: State, member: Member, id: Str, rotor: Rotor) {
  claim succeeds == db.has_sound_blades(id, rotor.slot_count)

  for slot in 1..=rotor.slot_count {
    fitting = db.fitting(member, id, slot) else fail calls.invalid("Slot {slot} is still empty.")
    if db.blade(member, fitting.serial).is_damaged() {
      fail calls.invalid("The blade in slot {slot} is damaged.")
    }
  }
}

export mutation withdraw(edit db: State, edit tx: Tx, seen: Seen<Revision>, reason: Note) {
  member = state.permit(tx, :approve)
  id = seen.value.rotor_id
  rotor = db.rotor(member, id)
  if rotor.approval is none { fail calls.invalid("This rotor is no longer approved.") }
  seen.check_unchanged(rotors.revision(db, member, id))
  db.put_rotor(id, Rotor { ..rotor, approval: none })
  db.record(edit tx, :approval_withdrawn(reason), rotor_id: id)
}
