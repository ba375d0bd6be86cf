// Recording that blades have been fitted and removed. Every change to a layout goes through
// `put_in` or `take_out`, or through `swap` in swaps.stet.
part swaps

import calls { Seen }
import server/backend { Tx }
import ../share/measures { Spare, Weight, are_matched, read_serial }
import ../share/parts { is_taken }
import ../share/rotor_layout { Slot, opposite }
import ../share/swapping { why_not_swapped }
import ./roles
import ./rotors
import ./rotors { Revision }
import ./state { Fitting, Member, Rotor, State }
import ./suitability

// `typed` is the text that the page took to mean `serial`. It may be the whole serial number of
// another blade, which the page didn't list or hadn't heard of.
export mutation fit(
  edit db: State,
  edit tx: Tx,
  rotor_id: Text,
  slot: Slot,
  serial: Text,
  typed: Text = "",
) {
  claim if succeeds { db.changes_only_slot(old db, rotor_id, slot, serial) }
  claim if succeeds and (old db).blade_row(read_serial(typed)) is not none {
    serial == read_serial(typed)
  }

  suitability.check_is_as_typed(db, state.permit(tx, :fit), rotor_id, slot, serial, typed)
  put_in(edit db, edit tx, rotor_id, slot, serial)
}

// This takes the serial number too, so that a screen that's out of date can't remove another blade.
export mutation remove(edit db: State, edit tx: Tx, rotor_id: Text, slot: Slot, serial: Text) {
  claim if succeeds {
    old db.serial_in(rotor_id, slot) == serial
      and db.changes_only_slot(old db, rotor_id, slot, none)
  }

  member = state.permit(tx, :fit)
  if db.fitting(member, rotor_id, slot)?.serial != serial {
    fail calls.invalid("{serial} is no longer in slot {slot}.")
  }

  take_out(edit db, edit tx, rotor_id, slot)
}

// Returns all of a rotor's blades to the stock.
export mutation strip(edit db: State, edit tx: Tx, seen: Seen<Revision>) {
  member = state.permit(tx, :fit)
  rotor_id = seen.value.rotor_id
  slot_count = db.rotor(member, rotor_id).slot_count
  seen.check_unchanged(rotors.revision(db, member, rotor_id))
  for slot in 1..=slot_count {
    invariant db.is_refit_of(old db, rotor_id, old tx) and state.is_same_change(tx, old tx)

    // An approval is only lost along with a blade.
    invariant identical(db, old db) or any emptied in 1..slot {
      (old db).serial_in(rotor_id, emptied) is not none and db.serial_in(rotor_id, emptied) is none
    }

    spec before = db
    take_out(edit db, edit tx, rotor_id, slot)
    proof state.refits_add_up(old db, before, db, rotor_id, old tx)
  }
}

pub fn put_in(edit db: State, edit tx: Tx, rotor_id: Str, slot: Slot, serial: Str) {
  claim if succeeds {
    db.is_refit_of(old db, rotor_id, old tx) and state.is_same_change(tx, old tx)
  }

  claim if succeeds {
    old db.serial_in(rotor_id, slot) is none
      and db.changes_only_slot(old db, rotor_id, slot, serial)
  }

  suitability.check_fit(db, state.permit(tx, :fit), rotor_id, slot, serial)
  db.put_fitting(rotor_id, slot, Fitting { serial, fitted_by: tx.user_id, fitted_at: tx.now })
  db.record(edit tx, :fitted(slot), serial: serial, rotor_id: rotor_id)
  db.cancel_approval(edit tx, rotor_id)
}

// Does nothing if the slot is empty.
pub fn take_out(edit db: State, edit tx: Tx, rotor_id: Str, slot: Slot) {
  claim if succeeds {
    db.is_refit_of(old db, rotor_id, old tx) and state.is_same_change(tx, old tx)
  }

  claim if succeeds { db.changes_only_slot(old db, rotor_id, slot, none) }
  claim if old db.serial_in(rotor_id, slot) is none { identical(db, old db) }

  member = state.permit(tx, :fit)
  fitting = db.fitting(member, rotor_id, slot) else return
  db.remove_fitting(rotor_id, slot)
  db.record(edit tx, :removed(slot), serial: fitting.serial, rotor_id: rotor_id)
  db.cancel_approval(edit tx, rotor_id)
}
