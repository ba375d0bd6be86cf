// The replacement that the app offers for a slot, and why.
import calls
import icons { Icon }
import widgets/toasts
import ../../share/measures { Grams, Spare, difference }
import ../../share/parts { parts_that_would_do }
import ../../share/rotor_layout { Fitted, Layout, Slot }
import ../../src/offers { Offer }
import ../../src/rotors { ShownRotor }
import ./move_list { MoveList }

pub view OfferCard(rotor: ShownRotor, slot: Slot, may_fit: Bool) {
  live found = Server.offers.advice(rotor.id, slot)
  live layout = rotor.layout
  live across = @layout.blade_in(@layout.opposite(slot))

  advice = @found else return

  <div class="offer stack" class.lacking={advice.offer is none}>
    if advice.offer is some(offer) {
      if offer.moves.size == 1 {
        <h3>"Closest single spare"</h3>
        <p>"It's {offer.difference} g from the opposite blade, which stays where it is."</p>
      } else {
        <h3>"Matched pair"</h3>
        <p>
          "{why_no_single(@layout, @across, advice.closest)} These two are {offer.difference} g apart."
        </p>
      }
      <MoveList layout={@layout} moves={offer.moves}/>
      if offer.moves.size == 1 and @across?.is_damaged() == true {
        <p class="warning">
          if advice.is_pair_in_stock {
            "The opposite blade is damaged too. Remove it first to be offered a pair for both slots."
          } else {
            "The opposite blade is damaged too, and the stock has no matched pair."
          }
        </p>
      }
      if may_fit { <AcceptButton offer={offer}/> }
    } else {
      <h3>"Nothing in stock fits"</h3>
      <p>"{why_no_single(@layout, @across, advice.closest)} {what_would_do(@layout, @across)}"</p>
      if not @layout.takes.is_empty() { <p>{parts_that_would_do(@layout.takes)}</p> }
    }
  </div>
}

view AcceptButton(offer: Offer) {
  live decision = calls.deciding_on(offer)

  <button
    class="primary"
    on.click={
      news = offer.moves.map(move => "{move.incoming.serial} is in slot {move.slot}.").join(" ")
      await Server.offers.accept(@decision.seen)
      toasts.show(news, kind: :success)
    }
  >
    <Icon name={icons.wrench}/>
    if offer.moves.size == 1 { "Fit this spare" } else { "Fit this pair" }
  </button>
}

fn why_no_single(layout: Layout, across: Fitted?, closest: Spare?) -> Text {
  blade = across else return "The opposite slot is empty."
  if closest is none and not layout.takes.is_empty() {
    return "There are no spares that this rotor takes."
  }

  spare = closest else return "There are no spares."
  gap = difference(spare.weight, blade.weight)
  "No single spare is within {layout.tolerance} g of {blade.serial}. The closest, {spare.serial}, is {gap} g away."
}

fn what_would_do(layout: Layout, across: Fitted?) -> Text {
  any_pair: Text = "two spares within {layout.tolerance} g of each other"
  blade = across else return "It would take {any_pair}."
  lightest: Grams = max(blade.weight - layout.tolerance, 0.01)
  "It would take one blade of {lightest} to {blade.weight + layout.tolerance} g, or {any_pair}."
}
