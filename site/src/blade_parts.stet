// What several screens use to show a blade, or to report it as damaged.
import icons { Icon }
import widgets/dialog
import ../../src/blades { Position, Status }
import ../../src/damage
import ./layout { Field, FormButtons }

pub view BladeLink(serial: Str) { <a class="serial" href={address_of(serial)}>{serial}</a> }

// An address can't have `.` or `..` by itself after a slash, even one that's escaped. Such a serial
// number's slashes are written as `~`, which no serial number has.
fn address_of(serial: Str) -> Href {
  plain: Href = "/blades/{serial}"
  if plain.is_valid() { plain } else { "/blades/{serial.replace("/", "~")}" }
}

// `name` is what follows "/blades/" in a blade's address.
pub fn serial_named(name: Str) -> Text { name.replace("~", "/") }

pub view PartNumber(number: Text?) {
  if number is some(shown) { <span class="part-number">{shown}</span> }
}

pub view PositionLink(position: Position?) {
  if position is some(place) {
    <a href="/rotors/{place.rotor_id}?slot={place.slot}">"{place.rotor_name}, slot {place.slot}"</a>
  } else {
    <span class="muted">"In stock"</span>
  }
}

pub view BladeBadge(status: Status) {
  <span class="badge" class.success={status == :spare} class.danger={status == :damaged}>
    {status_label(status)}
  </span>
}

pub table status_label(status: Status) -> Str {
  :spare   => "Spare"
  :fitted  => "Fitted"
  :damaged => "Damaged"
}

// Two reports may have the same words, so they're told apart by their position.
pub view DamageReports(notes: [Text], prefix: Str = "Damaged: ") {
  if notes.is_empty() { return }

  <ol class="reports">
    for at, note in notes key at { <li>"{prefix}{note}"</li> }
  </ol>
}

pub view DamageButton(on.click) {
  <button on.click={on.click()}><Icon name={icons.triangle_alert}/>"Report damage"</button>
}

// Draw this apart from its button, which goes away if someone else removes the blade.
pub view DamageDialog(serial: Str, on.close) {
  <dialog.Dialog aria-label="Damage to {serial}" on.close={on.close()}>
    <h2>"Report damage to {serial}"</h2>
    <form
      key={serial}
      on.submit={
        await Server.damage.report(serial, form)
        await on.close()
      }
    >
      <Field
        label="What's wrong with it?"
        hint="This cancels any approval of the rotor that it's in. It can't be fitted again until an engineer passes it as sound."
        name="note"
        required
        autocomplete="off"
      />
      <FormButtons submit="Mark as damaged" on.cancel={on.close()}/>
    </form>
  </dialog.Dialog>
}
