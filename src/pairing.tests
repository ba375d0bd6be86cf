import ../share/rotor_layout { Fitted, SlotCount }
import ./matching { stock }

// A rotor with a tolerance of 1 g, which has a blade of each weight that's given.
fn rotor(weights: [Weight?]) -> Layout {
  blades = weights.map(slot => slot.map(weight => {
    Fitted { serial: "F", weight, damage: [], fitted_by: "", fitted_at: Moment.epoch() }
  }))

  Layout { slot_count: weights.size, tolerance: 1, blades }
}

fn planned(layout: Layout, weights: [Weight]) -> Text {
  plan(layout, stock(weights)).map(move => "{move.slot}={move.incoming.weight}").join(" ")
}

test "a stock that's just enough is all used, though its best pair would strand the rest" {
  expect planned(rotor([none, none, none, none]), [100, 101, 101.1, 102]).words().list().size == 4
}

test "a blade that's waiting for a partner gets the closest, before any pair is made" {
  layout = rotor([100, none, none, none])
  expect planned(layout, [99.5, 99.5, 100.1]) == "2=99.50 3=100.10 4=99.50"
  expect planned(layout, [100.1, 100.2]) == "3=100.10"
}

test "a blade does without its closest spare if another needs it" {
  expect planned(rotor([100, 101, none, none]), [99.2, 100.5]) == "3=99.20 4=100.50"
}

test "a blade does without its closest spare if a new pair needs it" {
  expect planned(rotor([100, none, none, none]), [
    99.1, 100.2, 101.1,
  ]) is "2=100.20 3=99.10 4=101.10" | "2=101.10 3=99.10 4=100.20"
}

test "a partner comes before a new pair" {
  expect planned(rotor([100, none, none, none]), [100.5, 101.2]) == "3=100.50"
}

test "a blade keeps its closest spare if no other would make the rotor fuller" {
  expect planned(rotor([100, none, none, none]), [99.6, 100, 100.4]) == "2=99.60 3=100.00 4=100.40"
}

test "a damaged blade doesn't compete with the sound ones for spares" {
  var layout = rotor([100, 101, 100, none, none, none])
  if edit layout.blades[2] is some(blade) { blade.damage = ["Cracked"] }
  expect planned(layout, [99.2, 100.5]) == "4=99.20 5=100.50"
}

test "a damaged blade gets no partner" {
  var layout = rotor([100, none])
  if edit layout.blades[0] is some(blade) { blade.damage = ["Cracked"] }
  expect planned(layout, [100]) == ""
}

test "the pairs that are nearest to the rotor's blades are used" {
  expect planned(rotor([100, none, 100, none]), [40, 40, 103, 103, 200, 200]) == "2=103.00 4=103.00"
}

test "a new pair is turned to offset the one beside it" {
  expect planned(rotor([101, none, 100, 100, 100, none, 100, 100]), [100, 101])
    == "2=100.00 6=101.00"
  expect planned(rotor([100, none, 100, 100, 101, none, 100, 100]), [100, 101])
    == "2=101.00 6=100.00"
}

type Step = Int where 0 <= it <= 12

// Tries every way of pairing the weights.
fn most_pairs(weights: [Weight]) -> Int {
  first = weights.first() else return 0
  var most = most_pairs(weights[1..])
  for at in 1..weights.size {
    if (first - weights[at]).abs() > 1 { continue }
    most = max(most, 1 + most_pairs(weights[1..at] + weights[at + 1..]))
  }

  most
}

test "an empty rotor gets as many matched pairs as the stock allows" (steps: List<Step>) {
  weights = steps[..min(steps.size, 9)].map(weight_of)
  moves = plan(rotor([none, none, none, none, none, none]), stock(weights))
  expect moves.size == 2 * min(3, most_pairs(weights))
  expect Set.of(moves.map(move => copy move.incoming.serial)).size == moves.size
  for move in moves {
    across =
      moves.first_where(it => (it.slot - move.slot).abs() == 3) else panic("it has no partner")
    expect (across.incoming.weight - move.incoming.weight).abs() <= 1
  }
}

type Holding = empty | sound(Step) | damaged(Step)

// What a slot and its opposite hold.
type Opening = neither | near(Holding) | far(Holding) | both(Step)

fn weight_of(step: Step) -> Weight { Weight(Grams.units(10_000 + 50 * step)) }

fn held(holding: Holding) -> Fitted? {
  (step, damage): (Step, List<Text>) = match holding {
    :empty => return none
    :sound(step) => (step, [])
    :damaged(step) => (step, ["Cracked"])
  }

  Fitted { serial: "F", weight: weight_of(step), damage, fitted_by: "", fitted_at: Moment.epoch() }
}

fn partly_built(openings: [Opening]) -> Layout {
  var blades = List<Fitted?>.filled(2 * openings.size, none)
  for at, opening in openings {
    (blades[at], blades[at + openings.size]) = match opening {
      :neither => (none, none)
      :near(holding) => (held(holding), none)
      :far(holding) => (none, held(holding))
      :both(step) => (held(:sound(step)), held(:sound(step)))
    }
  }

  Layout { slot_count: blades.size, tolerance: 1, blades }
}

// The weights of the sound blades that have an empty opposite, by the index of that empty slot.
fn waiting_in(layout: Layout) -> List<(Int, Weight)> {
  [0, 1, 2, 3, 4, 5, 6, 7].filter_map(at => {
    across = try layout.blades[(at + 4) % 8]
    if layout.blades[at] is none and across.damage.is_empty() { (at, across.weight) } else { none }
  })
}

// Tries every choice of partners. Gives the most that there can be, and then the most new pairs.
fn most_filled(waiting: [(Int, Weight)], weights: [Weight], open_count: Int) -> (Int, Int) {
  (_, across) = waiting.first() else return (0, min(open_count, most_pairs(weights)))
  var most = most_filled(waiting[1..], weights, open_count)
  for at, weight in weights {
    if (weight - across).abs() > 1 { continue }
    (partners, pairs) = most_filled(waiting[1..], weights[..at] + weights[at + 1..], open_count)
    most = max(most, (partners + 1, pairs))
  }

  most
}

// Gives each waiting blade in turn the closest spare that matches it, and takes that out of `left`.
fn closest_partners(waiting: [(Int, Weight)], edit left: List<Weight>) -> List<Weight?> {
  var partners = List<Weight?>()
  for (_, across) in waiting {
    partner = left.filter(it => (it - across).abs() <= 1).min_by(it => (it - across).abs())
    if partner is some(weight) { left.remove(left.find(weight) else never) }
    partners.push(partner)
  }

  partners
}

fn check_plan(layout: Layout, weights: [Weight]) {
  moves = plan(layout, stock(weights))
  planned_at = Map.of(moves, move => (Int(move.slot) - 1, move.incoming.weight))
  waiting = waiting_in(layout)
  partners = waiting.map(((at, _)) => planned_at.get(at))
  open = [0, 1, 2, 3].filter(at => layout.blades[at] is none and layout.blades[at + 4] is none)
  filled = open.filter(at => planned_at.has(at) or planned_at.has(at + 4))
  for at in filled { expect (planned_at[at] - planned_at[at + 4]).abs() <= 1 }

  // No other slot gets a blade, and no other plan is fuller.
  most = most_filled(waiting, weights, open.size)
  expect (partners.count(it => it is not none), filled.size) == most
  expect moves.size == most.0 + 2 * most.1

  var left: List<Weight> = weights.sorted()
  closest = closest_partners(waiting, edit left)
  if (closest.count(it => it is not none), min(open.size, most_pairs(left))) == most {
    expect partners == closest
  }
}

test "a partly built rotor is made as full as it can be, and by the closest partners if they'll do" (
  openings: [Opening; 4],
  steps: List<Step>,
) {
  check_plan(partly_built(openings), steps[..min(steps.size, 9)].map(weight_of))
}

// Drawn weights are often too far apart to compete.
test "a rotor whose blades compete for spares is made as full as each small stock allows" {
  set_time_limit(2m)
  waiting = [each(1, 3), each(2, 3, 5), each(0, 4)].map(step => Opening.near(:sound(step)))
  layout = partly_built([waiting[0], waiting[1], each(waiting[2], :neither), :neither])
  for chosen in 0..256 {
    check_plan(
      layout,
      [0, 1, 2, 3, 4, 5, 6, 7]
        .filter(step => (chosen >> step) & 1 == 1)
        .map(step => weight_of(step)),
    )
  }
}

type Gap = Int where -2 <= it <= 2

// Two opposite blades of a finished rotor, and which of them have been taken out.
data Emptied { step: Step, gap: Gap, is_near_out: Bool, is_far_out: Bool }

test "a rotor of any size is finished again from the blades that came out of it" (
  pairs: [Emptied; 60],
  slot_count: SlotCount,
  others: List<Step>,
) {
  half = slot_count / 2
  var fitted = List<Weight?>.filled(slot_count, none), weights = others.map(weight_of)
  for at, pair in pairs[..half] {
    near = weight_of(pair.step)
    far = Weight(near + Grams.units(50 * pair.gap))
    if pair.is_near_out { weights.push(near) } else { fitted[at] = near }
    if pair.is_far_out { weights.push(far) } else { fitted[at + half] = far }
  }

  for move in plan(rotor(fitted), stock(weights)) { fitted[move.slot - 1] = move.incoming.weight }
  expect not fitted.has(none)
}

// The square of the imbalance of these weights, each of which is at its index's slot.
fn squared_imbalance(weights: [F64]) -> F64 {
  var right = 0.0, up = 0.0
  for at, weight in weights {
    angle = (360.0 * F64(at) / F64(weights.size)).to_radians()
    right += weight * angle.sin()
    up += weight * angle.cos()
  }

  right * right + up * up
}

// Averaged over every way of turning the new pairs, the squared imbalance is that of the other
// blades plus each new pair's squared difference. `extra` makes the spares heavier than the rotor's
// blades, so that only some of those get a partner.
test "once it's finished, a planned rotor is balanced at least as well as by turning at random" (
  openings: [Opening; 60],
  slot_count: SlotCount,
  steps: [Step; 30],
  extra: Step,
) {
  half = slot_count / 2
  layout = partly_built(openings[..half])
  var planned = layout.blades.map(blade => blade?.weight)
  weights = steps.map(step => Weight(weight_of(step) + Grams.units(50 * extra + step * step)))
  for move in plan(layout, stock(weights)) { planned[move.slot - 1] = move.incoming.weight }

  // A blade that's still alone gets a partner of its own weight.
  finished = List.filled_by(slot_count, at => {
    F64(planned[at] else planned[(at + half) % slot_count] else 100)
  })

  var others = copy finished, from_new_pairs = 0.0
  for at in 0..half {
    if layout.blades[at] is not none or layout.blades[at + half] is not none { continue }
    gap = finished[at] - finished[at + half]
    from_new_pairs += gap * gap
    others[at] = others[at + half]
  }

  expect squared_imbalance(finished) <= squared_imbalance(others) + from_new_pairs + 0.000_001
}
