// What pairing.stet's claims mean.
part of pairing

// Each move puts a different spare in a different empty slot, and leaves it matched.
pub spec fn is_sound_plan(layout: Layout, spares: [Spare], moves: [Move]) -> Bool {
  are_apart(moves) and every move in moves {
    fills_gap(layout, move)
      and spares.has(move.incoming)
      and (partners_fitted(layout, move) or is_paired_in(layout, moves, move))
  }
}

// A sound blade is only left without a partner if no spare that's left over would match it.
pub spec fn leaves_no_partner(layout: Layout, spares: [Spare], moves: [Move]) -> Bool {
  every slot in 1..=layout.slot_count {
    if layout.blade_in(slot) is none { is_served(layout, spares, moves, slot) }
  }
}

spec fn is_served(layout: Layout, spares: [Spare], moves: [Move], slot: Slot) -> Bool {
  every spare in spares {
    if partners_fitted(layout, Move { slot, outgoing: none, incoming: spare }) {
      any move in moves { move.slot == slot or move.incoming == spare }
    }
  }
}

spec fn are_apart(moves: [Move]) -> Bool {
  every j in 0..moves.size {
    every i in 0..j {
      moves[i].slot != moves[j].slot and moves[i].incoming.serial != moves[j].incoming.serial
    }
  }
}

spec fn fills_gap(layout: Layout, move: Move) -> Bool {
  move.slot <= layout.slot_count and layout.blade_in(move.slot) is none and move.outgoing is none
}

spec fn partners_fitted(layout: Layout, move: Move) -> Bool {
  layout.blade_in(layout.opposite(move.slot)) is some(across)
    and not across.is_damaged()
    and are_matched(move.incoming.weight, across.weight, layout.tolerance)
}

spec fn is_paired_in(layout: Layout, moves: [Move], move: Move) -> Bool {
  any other in moves {
    other.slot == layout.opposite(move.slot)
      and are_matched(move.incoming.weight, other.incoming.weight, layout.tolerance)
  }
}

spec fn are_pairs_from(spares: [Spare], pairs: [Pair], tolerance: Tolerance) -> Bool {
  are_pairs(pairs, tolerance)
    and every pair in pairs { spares.has(pair.lighter) and spares.has(pair.heavier) }
}

// Each pair is matched, and no blade is in two.
spec fn are_pairs(pairs: [Pair], tolerance: Tolerance) -> Bool {
  are_matches = every pair in pairs {
    pair.lighter.serial != pair.heavier.serial
      and are_matched(pair.lighter.weight, pair.heavier.weight, tolerance)
  }

  are_matches and every j in 0..pairs.size {
    every i in 0..j { share_no_blade(pairs[i], pairs[j]) }
  }
}

spec fn share_no_blade(a: Pair, b: Pair) -> Bool {
  a.lighter.serial != b.lighter.serial
    and a.lighter.serial != b.heavier.serial
    and a.heavier.serial != b.lighter.serial
    and a.heavier.serial != b.heavier.serial
}

// Each is in the rotor's first half, and it and its opposite are empty.
spec fn are_open(layout: Layout, slots: [Slot]) -> Bool {
  are_empty = every slot in slots {
    2 * slot <= layout.slot_count
      and layout.blade_in(slot) is none
      and layout.blade_in(layout.opposite(slot)) is none
  }

  are_empty and every j in 0..slots.size {
    every i in 0..j { slots[i] < slots[j] }
  }
}

// The move uses neither of the pair's blades, and neither the slot nor its opposite.
spec fn is_clear_of(layout: Layout, move: Move, pair: Pair, slot: Slot) -> Bool {
  move.slot != slot
    and move.slot != layout.opposite(slot)
    and move.incoming.serial != pair.lighter.serial
    and move.incoming.serial != pair.heavier.serial
}
