// Filling a rotor's empty slots from the stock, all at once.
import calls { Seen }
import server/backend { Tx, User }
import ./moves { Move, are_made, are_spares, make_moves }
import ./pairing
import ./rotors
import ./state { Member, State }

pub data Plan { rotor_id: Text, moves: List<Move> }

export query propose(user: User, db: State, rotor_id: Text) -> Plan {
  claim if succeeds { only_fills_gaps(db, rotor_id, result.moves) }

  plan_for(db, state.member(user), rotor_id)
}

export mutation accept(edit db: State, edit tx: Tx, seen: Seen<Plan>) {
  claim if succeeds {
    only_fills_gaps(old db, seen.value.rotor_id, seen.value.moves)
  }

  claim if succeeds { are_made(old db, db, seen.value.rotor_id, seen.value.moves) }

  plan = plan_for(db, state.permit(tx, :fit), seen.value.rotor_id)
  seen.check_unchanged(plan, message: "The plan has changed since you saw it. Check the new one.")
  make_moves(edit db, edit tx, plan.rotor_id, plan.moves)
}

fn plan_for(db: State, member: Member, rotor_id: Str) -> Plan {
  claim if succeeds {
    result.rotor_id == rotor_id and only_fills_gaps(db, rotor_id, result.moves)
  }

  layout = rotors.layout_of(db, member, rotor_id)
  Plan { rotor_id, moves: pairing.plan(layout, db.spares(member, layout.takes)) }
}

// A plan disturbs no blade that's fitted, in this rotor or another, and has only spares that the
// rotor takes.
spec fn only_fills_gaps(db: State, rotor_id: Str, moves: [Move]) -> Bool {
  are_spares(db, moves)
    and every move in moves { db.serial_in(rotor_id, move.slot) is none }
    and db.rotor_row(rotor_id) is some(rotor)
    and every move in moves { db.is_spare_for(rotor.takes, move.incoming) }
}
