// A form for fitting a spare of the technician's own choosing.
import text_search
import widgets/combobox
import widgets/toasts
import ../../share/measures { Spare, Weight, are_matched, difference }
import ../../share/parts { either_of }
import ../../share/rotor_layout { Slot }
import ../../src/blades
import ../../src/fitting
import ../../src/rotors { ShownRotor }

const max_options = 50

pub view SparePicker(rotor: ShownRotor, slot: Slot) {
  live spares = Server.blades.spares(rotor.id)
  live across = rotor.layout.blade_in(rotor.layout.opposite(slot))?.weight
  var typed = ""
  live options = @spares.map(all => options_for(all, @typed, @across, rotor))

  action fit(serial: Text) {
    skip if running

    await Server.fitting.fit(rotor.id, slot, serial)
    toasts.show("{serial} is in slot {slot}.", kind: :success)
  }

  <form class="picker" on.submit={fit(form)}>
    <div>
      <combobox.SearchableSelect
        aria-label="Choose a spare"
        name="serial"
        options={@options}
        mode={:auto_highlight}
        placeholder="Choose a spare by serial number"
        no_options={nothing_found(@across, rotor.layout.takes)}
        required
        on.search={@typed = value}
      />
    </div>
    <button>"Fit"</button>
  </form>
}

fn nothing_found(across: Weight?, takes: [Text]) -> Text {
  kind: Text = if takes.is_empty() { "spare" } else { "{either_of(takes)} spare" }
  if across is none { "No such {kind}" } else { "No such {kind} within tolerance" }
}

// The spares that could go in the slot, with the best first. A serial number that's typed in full
// comes before any other, so that Enter never picks FB-12 for FB-1.
fn options_for(
  spares: [Spare],
  typed: Str,
  across: Weight?,
  rotor: ShownRotor,
) -> List<combobox.Option> {
  var fitting_spares = spares.filter(spare => {
    text_search.contains(spare.serial, typed.trim())
      and (across is not some(weight) or are_matched(spare.weight, weight, rotor.layout.tolerance))
  })

  fitting_spares.sort_by(
    spare => (
      not text_search.equals_no_case(spare.serial, typed.trim()),
      difference(spare.weight, across else spare.weight),
    )
  )
  fitting_spares.truncate(max_options)
  fitting_spares.map(spare => combobox.Option {
    value: spare.serial,
    label: "{spare.serial} · {spare.weight} g",
  })
}
