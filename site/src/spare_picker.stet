// A form for fitting a spare of the technician's own choosing.
import text_search
import widgets/combobox
import widgets/toasts
import ../../share/measures { Spare, Weight, are_matched, difference }
import ../../share/parts { either_of }
import ../../share/rotor_layout { Slot }
import ../../src/blades
import ../../src/fitting
import ../../src/rotors { ShownRotor }

const max_options = 50

pub view SparePicker(rotor: ShownRotor, slot: Slot) {
  live spares = Server.blades.spares(rotor.id)
  live across = rotor.layout.blade_in(rotor.layout.opposite(slot))?.weight

  // A pick empties `search`. Enter can pick before the server has answered, so `typed` stays and
  // goes with the fitting, unless they picked with the arrows or the pointer.
  var search = ""
  var typed = ""
  var is_choosing = false
  live answer = Server.blades.why_unsuitable(rotor.id, slot, @typed)
  live reason: Text? = @answer else none

  // The list would cover the reason.
  live is_list_hidden = @reason is not none and not @search.is_empty()
  live options = @spares.map(all => {
    if @is_list_hidden { [] } else { options_for(all, @search, @across, rotor) }
  })

  action fit(serial: Text) {
    skip if running

    await Server.fitting.fit(rotor.id, slot, serial, @typed)
    toasts.show("{serial} is in slot {slot}.", kind: :success)
  }

  <form class="picker" on.submit={fit(form)}>
    <div role="status">
      if @reason is some(shown) { <p class="alert warning">{shown}</p> }
    </div>
    // These hear the field's typing, and a press on its list but not on the field itself.
    <div
      on.input={(@typed, @is_choosing) = (copy @search, false)}
      on.pointerdown={@is_choosing = true}
    >
      <combobox.SearchableSelect
        aria-label="Choose a spare"
        name="serial"
        options={@options}
        mode={:auto_highlight}
        placeholder="Choose a spare by serial number"
        no_options={if @is_list_hidden { "" } else { nothing_found(@across, rotor.layout.takes) }}
        required
        on.pointerdown={event.stop_propagation()}
        on.keydown={if event.key is "ArrowDown" | "ArrowUp" { @is_choosing = true }}
        on.search={
          @search = value
          if @is_choosing and value.is_empty() { @typed = "" }
        }
      />
    </div>
    <button>"Fit"</button>
  </form>
}

fn nothing_found(across: Weight?, takes: [Text]) -> Text {
  kind: Text = if takes.is_empty() { "spare" } else { "{either_of(takes)} spare" }
  if across is none { "No such {kind}" } else { "No such {kind} within tolerance" }
}

// The spares that could go in the slot, with the best first. A serial number that's typed in full
// comes before any other, so that Enter never picks FB-12 for FB-1.
fn options_for(
  spares: [Spare],
  typed: Str,
  across: Weight?,
  rotor: ShownRotor,
) -> List<combobox.Option> {
  var fitting_spares = spares.filter(spare => {
    text_search.contains(spare.serial, typed.trim())
      and (across is not some(weight) or are_matched(spare.weight, weight, rotor.layout.tolerance))
  })

  fitting_spares.sort_by(
    spare => (
      not text_search.equals_no_case(spare.serial, typed.trim()),
      difference(spare.weight, across else spare.weight),
    )
  )
  fitting_spares.truncate(max_options)
  fitting_spares.map(spare => combobox.Option {
    value: spare.serial,
    label: "{spare.serial} · {spare.weight} g",
  })
}
