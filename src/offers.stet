// What the app offers for a slot that's empty or has a damaged blade.
part offer_rules

import calls { Seen }
import server/backend { Tx, User }
import ../share/measures { Grams, Spare, Tolerance, Weight, are_matched, difference }
import ../share/rotor_layout { Layout, Slot, opposite }
import ./matching
import ./moves { Move, are_made, are_spares, make_moves }
import ./rotors
import ./state { Member, Rotor, State }

// The first move is for the slot itself. A pair has a second, for the opposite slot. `difference`
// is how far apart the two slots would then be.
pub data Offer { rotor_id: Text, slot: Slot, moves: List<Move>, difference: Grams }

// `closest` is the spare that's nearest to the opposite blade, even if it's out of tolerance. It
// lets the page say why no single spare would do. `is_pair_in_stock` says whether the slot would be
// offered a pair if the opposite one were empty.
pub data Advice { offer: Offer?, closest: Spare?, is_pair_in_stock: Bool = false }

export query advice(user: User, db: State, rotor_id: Text, slot: Slot) -> Advice {
  claim if succeeds { is_right_offer(db, rotor_id, slot, result.offer) }
  claim if succeeds { is_right_about_pairs(db, rotor_id, result) }

  advice_for(db, state.member(user), rotor_id, slot)
}

// This works the offer out again, so a pair isn't fitted if a single spare has turned up since.
export mutation accept(edit db: State, edit tx: Tx, seen: Seen<Offer>) {
  spec offered = seen.value
  claim if succeeds { are_made(old db, db, offered.rotor_id, offered.moves) }

  claim if succeeds {
    is_right_offer(old db, offered.rotor_id, offered.slot, offered)
  }

  member = state.permit(tx, :fit)
  offer = advice_for(db, member, seen.value.rotor_id, seen.value.slot).offer
    else fail calls.invalid("That offer no longer stands, since the slot or the stock has changed.")

  seen.check_unchanged(offer, message: "The offer has changed since you saw it. Check the new one.")
  make_moves(edit db, edit tx, offer.rotor_id, offer.moves)
}

fn advice_for(db: State, member: Member, rotor_id: Str, slot: Slot) -> Advice {
  claim if succeeds and result.offer is some(offer) {
    offer.rotor_id == rotor_id and offer.slot == slot and are_spares(db, offer.moves)
  }

  claim if succeeds { is_right_offer(db, rotor_id, slot, result.offer) }
  claim if succeeds { is_right_about_pairs(db, rotor_id, result) }

  layout = rotors.layout_of(db, member, rotor_id)
  if not layout.needs_blade(slot) { return Advice { offer: none, closest: none } }
  spares = db.spares(member, layout.takes)
  across = layout.blade_in(layout.opposite(slot))
  Advice {
    offer: offer_for(rotor_id, layout, slot, spares),
    closest: if across is some(blade) { matching.closest(spares, blade.weight) } else { none },
    is_pair_in_stock: matching.has_pair(spares, layout.tolerance),
  }
}

fn offer_for(rotor_id: Str, layout: Layout, slot: Slot, spares: [Spare]) -> Offer? {
  proved require matching.is_lightest_first(spares)

  // If any spare matches the opposite blade, the closest is offered, and that blade isn't
  // disturbed.
  claim if layout.blade_in(layout.opposite(slot)) is some(staying)
      and spares.any(spare => are_matched(spare.weight, staying.weight, layout.tolerance)) {
    result is some(offer)
      and offer.moves.size == 1
      and offer.moves[0].slot == slot
      and offer.difference == difference(offer.moves[0].incoming.weight, staying.weight)
      and spares.all(spare => offer.difference <= difference(spare.weight, staying.weight))
      and spares.all(spare => matching.is_as_close(offer.moves[0].incoming, spare, staying.weight))
  } else if result is some(offer) {
    // Otherwise it's the nearest pair, for this slot and its opposite.
    offer.moves.size == 2
      and offer.moves[0].slot == slot
      and offer.moves[1].slot == layout.opposite(slot)
      and offer.difference
        == difference(offer.moves[0].incoming.weight, offer.moves[1].incoming.weight)
      and target_for(layout, slot, spares) is some(target)
      and matching.is_best_pair(
        spares,
        offer.moves[0].incoming,
        offer.moves[1].incoming,
        target,
        layout.tolerance,
      )
  } else {
    matching.has_no_pair(spares, layout.tolerance)
  }

  // What's offered is in stock, and leaves the two slots within tolerance.
  claim if result is some(offer) {
    offer.moves.all(move => spares.has(move.incoming)) and offer.difference <= layout.tolerance
  }

  far_slot = layout.opposite(slot)
  across = layout.blade_in(far_slot)?.weight
  target = try target_for(layout, slot, spares)
  match try matching.choose(spares, across, target, layout.tolerance) {
    :single(spare) => Offer {
      rotor_id,
      slot,
      moves: [move_into(layout, slot, spare)],
      difference: difference(spare.weight, target),
    }
    :pair(lighter, heavier) => Offer {
      rotor_id,
      slot,
      moves: [move_into(layout, slot, lighter), move_into(layout, far_slot, heavier)],
      difference: difference(lighter.weight, heavier.weight),
    }
  }
}

// The weight that the incoming blades should be near.
fn target_for(layout: Layout, slot: Slot, spares: [Spare]) -> Weight? {
  layout.blade_in(layout.opposite(slot))?.weight
    else layout.blade_in(slot)?.weight
    else usual_weight(layout, spares)
}

fn move_into(layout: Layout, slot: Slot, spare: Spare) -> Move {
  Move { slot, outgoing: layout.blade_in(slot)?.serial, incoming: spare }
}

// The median weight of the rotor's blades, or of the spares while it has none.
pub fn usual_weight(layout: Layout, spares: [Spare]) -> Weight? {
  fitted = layout.fitted().map(blade => blade.weight).sorted()
  fitted.get(fitted.size / 2) else spares.get(spares.size / 2)?.weight
}
