// Choosing another slot of the same rotor to swap a blade with.
import calls
import widgets/dialog
import widgets/toasts
import ../../share/balance { Imbalance }
import ../../share/rotor_layout { Fitted, Layout, Slot }
import ../../share/swapping { why_not_swapped }
import ../../src/fitting { Swap }
import ../../src/rotors { ShownRotor }
import ./layout { FormButtons }

// Draw this apart from its button, which goes away if someone else removes the blade.
pub view SwapDialog(rotor: ShownRotor, slot: Slot, serial: Str, on.close) {
  live layout = rotor.layout
  var other_slot: Slot = @layout.opposite(slot)
  live swap = Swap {
    rotor_id: rotor.id,
    slot,
    serial,
    other_slot: @other_slot,
    other_serial: @layout.blade_in(@other_slot)?.serial,
  }

  <dialog.Dialog aria-label="Swap" on.close={on.close()}>
    <h2>"Swap {serial}, in slot {slot}"</h2>
    <label>
      "Other slot"
      <select value={edit @other_slot}>
        for choice in 1..=@layout.slot_count if choice != slot {
          <option value={choice}>"Slot {choice}: {contents(@layout.blade_in(choice))}"</option>
        }
      </select>
    </label>
    // The form starts over with each choice, so that it isn't taken for someone else's change.
    <SwapForm key={@other_slot} rotor={rotor} swap={@swap} on.close={on.close()}/>
  </dialog.Dialog>
}

view SwapForm(rotor: ShownRotor, swap: Swap, on.close) {
  live decision = calls.deciding_on(swap)

  <form
    on.submit={
      news = outcome(swap, "is in")
      await Server.fitting.swap(@decision.seen)
      toasts.show(news, kind: :success)
      await on.close()
    }
  >
    <div class="stack" role="status">
      if rotor.layout.blade_in(swap.slot)?.serial == swap.serial {
        <Forecast rotor={rotor} swap={swap}/>
      } else {
        <p class="alert warning">"{swap.serial} has left slot {swap.slot}."</p>
      }
    </div>
    <FormButtons submit="Swap" on.cancel={on.close()}/>
  </form>
}

view Forecast(rotor: ShownRotor, swap: Swap) {
  live swapped = rotor.layout.swapped(swap.slot, swap.other_slot)
  live objection = objection_at(@swapped, swap.other_slot) else objection_at(@swapped, swap.slot)

  if @objection is some(reason) {
    <p class="alert warning">{reason}</p>
  } else {
    <p>{outcome(swap, "goes to")}</p>
  }
  if rotor.layout.empty_slots().is_empty() {
    <dl class="stats">
      <Figure label="Net imbalance now" layout={rotor.layout}/>
      if @objection is none { <Figure label="After the swap" layout={@swapped}/> }
    </dl>
  }
  if @objection is none and rotor.stage == :approved {
    <p class="muted">"This cancels the rotor's approval."</p>
  }
}

view Figure(label: Str, layout: Layout) {
  <div><dt>{label}</dt><dd>"{Imbalance.of(layout).grams().to_fixed(2)} g"</dd></div>
}

// Why the blade that a swap has put in this slot, if any, can't go there.
fn objection_at(swapped: Layout, slot: Slot) -> Text? {
  blade = try swapped.blade_in(slot)
  across = swapped.blade_in(swapped.opposite(slot)).map(it => (copy it.serial, it.weight))
  why_not_swapped(blade.serial, blade.weight, blade.is_damaged(), slot, across, swapped.tolerance)
}

fn contents(fitted: Fitted?) -> Text {
  blade = fitted else return "empty"
  "{blade.serial} · {blade.weight} g{if blade.is_damaged() { " · damaged" } else { "" }}"
}

fn outcome(swap: Swap, verb: Str) -> Text {
  first: Text = "{swap.serial} {verb} slot {swap.other_slot}."
  other = swap.other_serial else return first
  "{first} {other} {verb} slot {swap.slot}."
}
