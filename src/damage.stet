// Reporting that a blade is damaged, and passing it as sound again.
import calls { Seen }
import server/backend { Tx }
import ./blades
import ./blades { ShownBlade }
import ./state { Blade, Note, State }

// A fitted blade stays in its slot, since nobody has taken it out yet.
export mutation report(edit db: State, edit tx: Tx, serial: Text, note: Note) {
  member = state.permit(tx, :record)
  blade = db.blade(member, serial)
  if blade.damage is some(earlier) {
    fail calls.invalid("{serial} has already been reported as damaged: {earlier}")
  }

  rotor_id = db.place_of(member, serial)?.0
  db.put_blade(serial, Blade { ..blade, damage: note })
  db.record(edit tx, :damaged(note), serial: serial, rotor_id: rotor_id)
}

// For a blade that's been repaired, or was reported by mistake.
export mutation pass_as_sound(edit db: State, edit tx: Tx, seen: Seen<ShownBlade>) {
  member = state.permit(tx, :inspect)
  serial = seen.value.serial
  blade = db.blade(member, serial)
  if blade.damage is none { fail calls.invalid("{serial} isn't marked as damaged.") }
  seen.check_unchanged(blades.show(db, member, serial))
  db.put_blade(serial, Blade { ..blade, damage: none })
  db.record(edit tx, :passed, serial: serial, rotor_id: db.place_of(member, serial)?.0)
}
