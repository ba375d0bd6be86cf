// The blades that an offer or a plan would fit.
import ../../share/rotor_layout { Fitted, Layout }
import ../../src/moves { Move }
import ./blade_parts { BladeLink, PartNumber }

pub view MoveList(layout: Layout, moves: [Move]) {
  <ul class="moves">
    for move in moves key move.slot {
      <li>
        <span class="muted">"Slot {move.slot}"</span>
        <span>
          if move.outgoing is some(serial) {
            <del class="serial">{serial}</del>
            " → "
          }
          <span class="incoming">
            <BladeLink serial={move.incoming.serial}/>
            <PartNumber number={move.incoming.part_number}/>
          </span>
        </span>
        <strong>"{move.incoming.weight} g"</strong>
      </li>
    }
  </ul>
  if weight_warning(layout, moves) is some(warning) {
    <p class="warning">"{warning} Check that these are the right kind."</p>
  }
}

// A rotor with no list takes any blade, and two that were made for a different rotor still match
// each other.
fn weight_warning(layout: Layout, moves: [Move]) -> Str? {
  fitted = layout.fitted()
  staying = fitted.filter(blade => moves.all(move => move.outgoing != blade.serial))
  if are_uneven(staying, moves) {
    return "The rotor's blades would differ in weight by over a tenth."
  }

  // If no blade stays, those that come out are all that there is to go by.
  if staying.is_empty() and are_uneven(fitted, moves) {
    return "The new blades differ in weight from the old by over a tenth."
  }

  none
}

fn are_uneven(fitted: [Fitted], moves: [Move]) -> Bool {
  weights = fitted.map(blade => blade.weight) + moves.map(move => move.incoming.weight)
  lightest = weights.min() else return false
  weights.any(weight => (weight - lightest) * 10 > lightest)
}
