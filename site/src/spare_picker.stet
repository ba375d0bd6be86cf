// A form for fitting a spare of the technician's own choosing.
import text_search
import widgets/combobox
import widgets/toasts
import ../../share/measures { Spare, Weight, are_matched, difference }
import ../../share/parts { either_of }
import ../../share/rotor_layout { Slot }
import ../../src/blades
import ../../src/fitting
import ../../src/rotors { ShownRotor }
import ./spare_search { SpareSearch }

const max_options = 50

pub view SparePicker(rotor: ShownRotor, slot: Slot) {
  live spares = Server.blades.spares(rotor.id)
  live across = rotor.layout.blade_in(rotor.layout.opposite(slot))?.weight

  var search = SpareSearch()
  live words = @search.words
  live typed = @search.typed
  live answer = Server.blades.why_unsuitable(rotor.id, slot, @typed)
  live reason: Text? = @answer else none

  // The list would cover the reason.
  live is_list_hidden = @reason is not none and not @words.is_empty()
  live options = @spares.map(all => {
    if @is_list_hidden { [] } else { options_for(all, @words, @across, rotor) }
  })

  action fit(serial: Text) {
    skip if running

    await Server.fitting.fit(rotor.id, slot, serial, @typed)
    toasts.show("{serial} is in slot {slot}.", kind: :success)
  }

  <form class="picker" on.submit={fit(form)}>
    <div role="status">
      if @reason is some(shown) { <p class="alert warning">{shown}</p> }
    </div>
    // The handlers only report gestures. The field keeps its own presses from this div, which then
    // hears just those on the list.
    <div on.input={@search.hear(:typing)} on.pointerdown={@search.hear(:browsing)}>
      <combobox.SearchableSelect
        aria-label="Choose a spare"
        name="serial"
        options={@options}
        mode={:auto_highlight}
        placeholder="Choose a spare by serial number"
        no_options={if @is_list_hidden { "" } else { nothing_found(@across, rotor.layout.takes) }}
        required
        on.pointerdown={event.stop_propagation()}
        on.keydown={if event.key is "ArrowDown" | "ArrowUp" { @search.hear(:browsing) }}
        on.search={@search.hear(:search(value))}
      />
    </div>
    <button>"Fit"</button>
  </form>
}

fn nothing_found(across: Weight?, takes: [Text]) -> Text {
  kind: Text = if takes.is_empty() { "spare" } else { "{either_of(takes)} spare" }
  if across is none { "No such {kind}" } else { "No such {kind} within tolerance" }
}

// The spares that could go in the slot, with the best first. A serial number that's typed in full
// comes before any other, so that Enter never picks FB-12 for FB-1.
fn options_for(
  spares: [Spare],
  words: Str,
  across: Weight?,
  rotor: ShownRotor,
) -> List<combobox.Option> {
  var fitting_spares = spares.filter(spare => {
    text_search.contains(spare.serial, words.trim())
      and (across is not some(weight) or are_matched(spare.weight, weight, rotor.layout.tolerance))
  })

  fitting_spares.sort_by(
    spare => (
      not text_search.equals_no_case(spare.serial, words.trim()),
      difference(spare.weight, across else spare.weight),
    )
  )
  fitting_spares.truncate(max_options)
  fitting_spares.map(spare => combobox.Option {
    value: spare.serial,
    label: "{spare.serial} · {spare.weight} g",
  })
}
