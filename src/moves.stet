// Carrying out an offer or a plan, each of which is a list of moves.
import server/backend { Tx }
import ../share/measures { Spare }
import ../share/rotor_layout { Slot }
import ./fitting
import ./state { State }

// Putting a spare in a slot, in place of the blade that's there, if any.
pub data Move { slot: Slot, outgoing: Text?, incoming: Spare }

// All the old blades come out first, or the first of a pair would have to match one that's leaving.
pub fn make_moves(edit db: State, edit tx: Tx, rotor_id: Str, moves: [Move]) {
  claim if succeeds { db.is_refit_of(old db, rotor_id, old tx) }
  claim if succeeds { are_made(old db, db, rotor_id, moves) }

  // A blade can't be replaced by itself, so an approval is only lost along with a real change.
  proved require are_spares(db, moves)
  claim if succeeds {
    if moves.first() is some(move) {
      db.serial_in(rotor_id, move.slot) != (old db).serial_in(rotor_id, move.slot)
        and db.has_refitted_slot(old db, rotor_id)
    } else {
      identical(db, old db)
    }
  }

  _ = state.permit(tx, :fit)
  for move in moves {
    invariant db.is_refit_of(old db, rotor_id, old tx) and state.is_same_change(tx, old tx)
    invariant keeps_other_slots(old db, db, rotor_id, moves)

    spec before = db
    fitting.take_out(edit db, edit tx, rotor_id, move.slot)
    proof state.refits_add_up(old db, before, db, rotor_id, old tx)
  }

  for done, move in moves {
    invariant db.is_refit_of(old db, rotor_id, old tx) and state.is_same_change(tx, old tx)
    invariant keeps_other_slots(old db, db, rotor_id, moves) and are_in(db, rotor_id, moves[..done])

    spec before = db
    fitting.put_in(edit db, edit tx, rotor_id, move.slot, move.incoming.serial)
    proof state.refits_add_up(old db, before, db, rotor_id, old tx)
  }
}

// ## What the claims mean

// Each move's spare is in its slot, and no other slot of any rotor has changed.
pub spec fn are_made(before: State, after: State, rotor_id: Str, moves: [Move]) -> Bool {
  opaque
  are_in(after, rotor_id, moves) and keeps_other_slots(before, after, rotor_id, moves)
}

pub spec fn are_spares(db: State, moves: [Move]) -> Bool {
  opaque
  every move in moves { db.is_spare(move.incoming) }
}

spec fn are_in(db: State, rotor_id: Str, moves: [Move]) -> Bool {
  every move in moves { db.serial_in(rotor_id, move.slot) == move.incoming.serial }
}

spec fn keeps_other_slots(before: State, after: State, rotor_id: Str, moves: [Move]) -> Bool {
  every place: state.Place {
    after.serial_in(place.0, place.1) == before.serial_in(place.0, place.1)
      or (place.0 == rotor_id and any move in moves { move.slot == place.1 })
  }
}
