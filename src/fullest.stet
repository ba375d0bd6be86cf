// Choosing the partners that let a rotor be as full as its stock allows.
//
// With the waiting blades and the spares both in order of weight, some fullest plan gives heavier
// blades heavier partners, and makes each new pair from neighbors. Any other can be put in that
// form by swapping spares, and no swap widens the largest gap. So the fullest plan for some blades
// and spares is a step that deals with the heaviest, after the fullest plan for the rest.
import ../share/measures { Spare, Tolerance, Weight, are_matched }
import ../share/rotor_layout { Layout, Slot }
import ./matching

// The number of partners, and then of new pairs. More is better, and the partners count first.
pub type Fullness = (Int, Int)

// An empty slot, and the weight of the sound blade that's opposite it.
data Waiting { slot: Slot, across: Weight }

// What can be done with the heaviest blade and spares, and how many of each that deals with.
table Step   | blades: Int | spares: Int | gain: Fullness {
  partner    | 1           | 1           | (1, 0)
  pair       | 0           | 2           | (0, 1)
  skip_blade | 1           | 0           | (0, 0)
  skip_spare | 0           | 1           | (0, 0)
}

// Gives the weight of the spare for each slot that gets a partner. No other choice has more
// partners, and no other with as many leaves more pairs in the stock.
pub fn partners(layout: Layout, spares: [Spare]) -> Map<Slot, Weight> {
  proved require matching.is_lightest_first(spares)

  waiting = waiting_in(layout).sorted_by(it => it.across)

  // most[b][s] is how full a plan can be with just the b lightest blades and s lightest spares.
  var most = List.filled(waiting.size + 1, List<Fullness>.filled(spares.size + 1, (0, 0)))
  for b in 0..=waiting.size {
    for s in 1..=spares.size {
      most[b][s] = best_step(waiting[..b], spares[..s], layout.tolerance, most).1
    }
  }

  var chosen = Map<Slot, Weight>(), blades_left: Int = waiting.size, spares_left: Int = spares.size
  while blades_left > 0 and spares_left > 0 {
    (step, _) = best_step(waiting[..blades_left], spares[..spares_left], layout.tolerance, most)
    if step == :partner {
      chosen[waiting[blades_left - 1].slot] = spares[spares_left - 1].weight
    }

    blades_left -= step.blades
    spares_left -= step.spares
  }

  chosen
}

fn waiting_in(layout: Layout) -> List<Waiting> {
  layout.empty_slots().filter_map(slot => {
    across = try layout.blade_in(layout.opposite(slot))
    if across.is_damaged() { none } else { Waiting { slot, across: across.weight } }
  })
}

// `most` has to be filled in for any fewer blades or spares than these.
fn best_step(
  waiting: [Waiting],
  spares: [Spare],
  tolerance: Tolerance,
  most: [List<Fullness>],
) -> (Step, Fullness) {
  require spares.size > 0

  (b, s) = (waiting.size, spares.size)
  heaviest = spares[s - 1].weight
  var best = (Step.skip_spare, most[b][s - 1])
  for step in [Step.partner, :pair, :skip_blade] {
    if step.blades > b or step.spares > s { continue }
    if step == :partner and not are_matched(waiting[b - 1].across, heaviest, tolerance) { continue }
    if step == :pair and not are_matched(spares[s - 2].weight, heaviest, tolerance) { continue }
    rest = most[b - step.blades][s - step.spares]
    fullness = (rest.0 + step.gain.0, rest.1 + step.gain.1)
    if fullness > best.1 { best = (step, fullness) }
  }

  best
}
