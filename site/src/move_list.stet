// The blades that an offer or a plan would fit.
import ../../share/rotor_layout { Layout }
import ../../src/fitting { Move }
import ./blade_parts { BladeLink }

pub view MoveList(layout: Layout, moves: [Move]) {
  <ul class="moves">
    for move in moves key move.slot {
      <li>
        <span class="muted">"Slot {move.slot}"</span>
        <span>
          if move.outgoing is some(serial) {
            <del class="serial">{serial}</del>
            " → "
          }
          <BladeLink serial={move.incoming.serial}/>
        </span>
        <strong>"{move.incoming.weight} g"</strong>
      </li>
    }
  </ul>
  if has_odd_weights(layout, moves) {
    <p class="warning">
      "The rotor's blades would differ in weight by over a tenth. Check that these are the right kind."
    </p>
  }
}

// The register doesn't know one kind of blade from another, and two that were made for a different
// rotor still match each other.
fn has_odd_weights(layout: Layout, moves: [Move]) -> Bool {
  weights = layout.fitted().map(blade => blade.weight) + moves.map(move => move.incoming.weight)
  lightest = weights.min() else return false
  weights.any(weight => (weight - lightest) * 10 > lightest)
}
