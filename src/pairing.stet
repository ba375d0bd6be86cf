// Planning which spares go in a rotor's empty slots. A plan is only a proposal, and each of its
// moves is checked like any other when it's fitted.
part plan_rules

import ../share/balance { Imbalance }
import ../share/measures { Grams, Spare, Tolerance, Weight, are_matched, difference }
import ../share/rotor_layout { Layout, Slot }
import ./fullest
import ./fullest { Fullness }
import ./matching
import ./moves { Move }
import ./offers

data Pair { lighter: Spare, heavier: Spare }

fn Pair.difference(self) -> Grams { difference(@lighter.weight, @heavier.weight) }

// A blade that's already fitted is never moved. Those that are waiting for a partner get the
// closest spares, unless another choice would make the rotor fuller.
pub fn plan(layout: Layout, spares: [Spare]) -> List<Move> {
  proved require matching.are_distinct(spares) and matching.is_lightest_first(spares)
  claim is_sound_plan(layout, spares, result)
  claim leaves_no_partner(layout, spares, result)

  closest = plan_with(layout, spares, Map())
  full = plan_with(layout, spares, fullest.partners(layout, spares))
  if fullness(layout, full) > fullness(layout, closest) { full } else { closest }
}

fn fullness(layout: Layout, moves: [Move]) -> Fullness {
  partners = moves.count(move => layout.blade_in(layout.opposite(move.slot)) is not none)
  (partners, (moves.size - partners) / 2)
}

// The partners have the first pick of the stock. Each is the matching spare that's closest to its
// slot's weight in `aims`, or else to the opposite blade's.
fn plan_with(layout: Layout, spares: [Spare], aims: Map<Slot, Weight>) -> List<Move> {
  proved require matching.are_distinct(spares)
  claim is_sound_plan(layout, spares, result)
  claim leaves_no_partner(layout, spares, result)

  target = offers.usual_weight(layout, spares) else return []
  var left = copy spares
  var moves = find_partners(layout, edit left, aims)
  open_slots = layout.empty_slots().filter(slot => {
    slot < layout.opposite(slot) and layout.blade_in(layout.opposite(slot)) is none
  })

  pairs = nearest_pairs(left, layout.tolerance, target, open_slots.size)
  moves.append(arrange(layout, pairs, open_slots, imbalance_to_offset(layout, moves)))
  moves.sorted_by(move => move.slot)
}

// Takes the partners out of `spares`. A damaged blade gets none, since it's going to be replaced.
// If the aims are the fullest choice, a slot with none can only match a spare that's meant for a
// later slot. That one then goes without, so the plan is just as full and leaves the same stock.
fn find_partners(layout: Layout, edit spares: List<Spare>, aims: Map<Slot, Weight>) -> List<Move> {
  proved require matching.are_distinct(spares)
  claim matching.are_distinct(spares) and are_apart(result)
  claim every spare in spares { (old spares).has(spare) }
  claim every move in result {
    fills_gap(layout, move)
      and partners_fitted(layout, move)
      and (old spares).has(move.incoming)
      and spares.all(it => it.serial != move.incoming.serial)
  }

  claim leaves_no_partner(layout, old spares, result)

  var moves = List<Move>()
  slots = layout.empty_slots()
  for done, slot in slots {
    // No blade or slot is used twice.
    invariant matching.are_distinct(spares) and are_apart(moves)
    invariant every spare in spares { (old spares).has(spare) }
    invariant every spare in old spares {
      spares.has(spare) or moves.any(it => it.incoming == spare)
    }

    invariant every move in moves {
      slots[..done].has(move.slot) and spares.all(it => it.serial != move.incoming.serial)
    }

    invariant every earlier in slots[..done] { is_served(layout, old spares, moves, earlier) }

    across = layout.blade_in(layout.opposite(slot)) else continue
    aim = aims.get(slot) else across.weight
    spare = spares.min_by(it => {
      is_too_far = not are_matched(it.weight, across.weight, layout.tolerance)
      (is_too_far, difference(it.weight, aim))
    }) else break

    if not across.is_damaged() and are_matched(spare.weight, across.weight, layout.tolerance) {
      spares.retain(other => other != spare)
      moves.push(Move { slot, outgoing: none, incoming: spare })
    }
  }

  moves
}

// Pairing neighbors from the lightest up makes as many pairs as there can be. Taking the best pair
// first wouldn't, since it can strand the blades on each side of it.
fn nearest_pairs(spares: [Spare], tolerance: Tolerance, target: Weight, count: Size) -> List<Pair> {
  proved require matching.are_distinct(spares)
  claim result.size <= count and are_pairs_from(spares, result, tolerance)

  var pairs = List<Pair>(), at = 1
  while at < spares.size {
    invariant at <= spares.size + 1 and are_pairs_from(spares[..at - 1], pairs, tolerance)

    if are_matched(spares[at - 1].weight, spares[at].weight, tolerance) {
      pairs.push(Pair { lighter: spares[at - 1], heavier: spares[at] })
      at += 2
    } else {
      at += 1
    }
  }

  pairs.sort_by(pair => max(target - pair.lighter.weight, pair.heavier.weight - target))
  pairs.truncate(count)
  pairs
}

// Turns each pair so that its heavier blade pulls against the imbalance so far. The worst matched
// go first, which leaves the others to make up for them.
fn arrange(layout: Layout, pairs: [Pair], slots: [Slot], start: Imbalance) -> List<Move> {
  proved require pairs.size <= slots.size
    and are_open(layout, slots)
    and are_pairs(pairs, layout.tolerance)
  claim are_apart(result)
  claim every move in result {
    fills_gap(layout, move)
      and layout.blade_in(layout.opposite(move.slot)) is none
      and is_paired_in(layout, result, move)
      and pairs.any(pair => move.incoming == pair.lighter or move.incoming == pair.heavier)
  }

  var moves = List<Move>(), imbalance = start
  worst_first = pairs.sorted_by(it => -it.difference())
  for index, pair in worst_first {
    invariant are_apart(moves)
    invariant every move in moves {
      every later in index..worst_first.size {
        is_clear_of(layout, move, worst_first[later], slots[later])
      }
    }

    (near, far) = (slots[index], layout.opposite(slots[index]))
    if_near = imbalance.plus(pair.difference(), near, layout.slot_count)
    if_far = imbalance.plus(pair.difference(), far, layout.slot_count)
    (heavy_slot, light_slot) = if if_near.grams() <= if_far.grams() {
      (near, far)
    } else {
      (far, near)
    }

    imbalance = if heavy_slot == near { if_near } else { if_far }
    moves.push(Move { slot: heavy_slot, outgoing: none, incoming: pair.heavier })
    moves.push(Move { slot: light_slot, outgoing: none, incoming: pair.lighter })
  }

  moves
}

// The finished rotor's imbalance, apart from its new pairs. A blade that gets no partner now will
// have one by then, so it stands in for that partner too.
fn imbalance_to_offset(layout: Layout, partners: [Move]) -> Imbalance {
  var with_stand_ins = copy layout
  for slot in layout.empty_slots() {
    if partners.any(move => move.slot == slot) { continue }
    with_stand_ins.blades[slot - 1] = layout.blade_in(layout.opposite(slot))
  }

  var imbalance = Imbalance.of(with_stand_ins)
  for move in partners {
    imbalance = imbalance.plus(move.incoming.weight, move.slot, layout.slot_count)
  }

  imbalance
}
