// The brief's rule on replacements, in terms of the saved rows. `advice` and `accept` claim it.
// Only the spares that the rotor takes count.
part of offers

// Whether `found` is just what this slot should be offered.
spec fn is_right_offer(db: State, rotor_id: Str, slot: Slot, found: Offer?) -> Bool {
  opaque
  rotor = db.rotor_row(rotor_id) else return false
  if found is some(offer) and (offer.rotor_id != rotor_id or offer.slot != slot) { return false }
  own = db.blade_in(rotor_id, slot)
  if slot > rotor.slot_count or own?.is_damaged() == false { return found is none }

  far_slot = opposite(slot, rotor.slot_count)
  across = db.blade_in(rotor_id, far_slot)?.weight
  if across is some(weight) and has_single(db, weight, rotor) {
    return found is some(offer)
      and offer.moves.size == 1
      and offer.moves[0].slot == slot
      and is_closest_spare(db, offer.moves[0].incoming, weight, rotor)
      and offer.difference == difference(offer.moves[0].incoming.weight, weight)
  }

  offer = found else return not has_pair(db, rotor)
  if offer.moves.size != 2 { return false }
  (a, b) = (offer.moves[0].incoming, offer.moves[1].incoming)

  // If both slots are empty, the pair goes by a median, which only `offer_for` claims.
  target = if across is none { own?.weight } else { across }
  offer.moves[0].slot == slot
    and offer.moves[1].slot == far_slot
    and is_pair(db, a, b, rotor)
    and offer.difference == difference(a.weight, b.weight)
    and if target is some(weight) { is_nearest_pair(db, a, b, weight, rotor) }
}

// An offer comes with word of a pair just if the rotor's spares have one.
spec fn is_right_about_pairs(db: State, rotor_id: Str, advice: Advice) -> Bool {
  rotor = db.rotor_row(rotor_id) else return false
  advice.offer is none or advice.is_pair_in_stock == has_pair(db, rotor)
}

spec fn has_single(db: State, weight: Weight, rotor: Rotor) -> Bool {
  any spare: Spare {
    db.is_spare_for(rotor.takes, spare) and are_matched(spare.weight, weight, rotor.tolerance)
  }
}

spec fn is_closest_spare(db: State, chosen: Spare, weight: Weight, rotor: Rotor) -> Bool {
  db.is_spare_for(rotor.takes, chosen) and every other: Spare {
    if db.is_spare_for(rotor.takes, other) { matching.is_as_close(chosen, other, weight) }
  }
}

spec fn is_pair(db: State, a: Spare, b: Spare, rotor: Rotor) -> Bool {
  db.is_spare_for(rotor.takes, a)
    and db.is_spare_for(rotor.takes, b)
    and a.serial != b.serial
    and are_matched(a.weight, b.weight, rotor.tolerance)
}

spec fn has_pair(db: State, rotor: Rotor) -> Bool {
  any a: Spare {
    any b: Spare { is_pair(db, a, b, rotor) }
  }
}

spec fn is_nearest_pair(db: State, a: Spare, b: Spare, target: Weight, rotor: Rotor) -> Bool {
  every c: Spare {
    every d: Spare {
      if is_pair(db, c, d, rotor) { matching.is_as_near(a, b, c, d, target) }
    }
  }
}
