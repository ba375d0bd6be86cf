// Reporting that a blade is damaged, and passing it as sound again.
import calls { Seen }
import server/backend { Tx }
import ./blades
import ./blades { ShownBlade }
import ./roles
import ./state { Blade, Event, Member, Note, State }

// A fitted blade stays in its slot, since nobody has taken it out yet.
export mutation report(edit db: State, edit tx: Tx, serial: Text, note: Note) {
  // Nobody on the team is turned away, whatever has been reported before.
  claim succeeds
    == (roles.with_rank(old tx.role) != :waiting and (old db).blade_row(serial) is not none)

  // The report follows the earlier ones, and has its own entry in the history.
  claim if succeeds and (old db).blade_row(serial) is some(earlier) {
    db.blade_row(serial)?.damage == earlier.damage + [note]
      and db.records_report(old db, serial, note)
  }

  member = state.permit(tx, :record)
  damage = db.blade(member, serial).damage + [note]
  set_damage(edit db, edit tx, member, serial, damage, :damaged(note))
}

// For a blade that's been repaired, or was reported by mistake.
export mutation pass_as_sound(edit db: State, edit tx: Tx, seen: Seen<ShownBlade>) {
  claim if succeeds { blades.is_saved_blade(old db, seen.value) }
  claim if succeeds { db.blade_row(seen.value.serial)?.is_damaged() == false }

  member = state.permit(tx, :inspect)
  serial = seen.value.serial
  blade = db.blade(member, serial)
  if not blade.is_damaged() { fail calls.invalid("{serial} isn't marked as damaged.") }
  seen.check_unchanged(blades.show(db, member, serial))
  set_damage(edit db, edit tx, member, serial, [], :passed)
}

fn set_damage(
  edit db: State,
  edit tx: Tx,
  member: Member,
  serial: Str,
  take damage: List<Note>,
  event: Event,
) {
  rotor_id = db.place_of(member, serial)?.0
  db.put_blade(serial, Blade { ..db.blade(member, serial), damage })
  db.record(edit tx, event, serial: serial, rotor_id: rotor_id)
  if rotor_id is some(id) { db.cancel_approval(edit tx, id) }
}
