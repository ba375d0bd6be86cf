// The chosen slot beside its opposite, with what can be done to it.
import icons { Icon }
import widgets/dialog
import widgets/relative_time { RelativeTime }
import widgets/toasts
import ../../share/rotor_layout { Fitted, Layout, Slot }
import ../../src/fitting
import ../../src/rotors { ShownRotor }
import ../../src/state { Action }
import ./blade_parts { BladeLink, DamageButton, DamageDialog, DamageReports, PartNumber }
import ./offer_card { OfferCard }
import ./spare_picker { SparePicker }
import ./swap_dialog { SwapDialog }

pub view SlotPanel(rotor: ShownRotor, slot: Slot, allowed: [Action], on.select: Slot) {
  live layout = rotor.layout
  live across = @layout.opposite(slot)
  live blade = @layout.blade_in(slot)
  var reported_serial: Text? = none
  var swapping: (Slot, Text)? = none

  fn step(by_slots: Int) {
    on.select((slot - 1 + by_slots).floor_mod(@layout.slot_count) + 1)
  }

  <section class="card stack slot-panel" aria-label="Slot {slot}" tabindex="-1">
    <div class="row">
      <button class="ghost small icon" aria-label="Previous slot" on.click={step(-1)}>
        <Icon name={icons.chevron_left}/>
      </button>
      <h2>"Slot {slot}"</h2>
      <button class="ghost small icon" aria-label="Next slot" on.click={step(1)}>
        <Icon name={icons.chevron_right}/>
      </button>
      <button class="ghost small end" on.click={on.select(@across)}>
        <Icon name={icons.arrow_left_right}/>"Go to slot {@across}"
      </button>
    </div>
    <div class="facing">
      <BladeTile heading="This slot" fitted={@blade}/>
      <BladeTile heading="Opposite" fitted={@layout.blade_in(@across)}/>
    </div>
    if @layout.needs_blade(slot) {
      <OfferCard key={slot} rotor={rotor} slot={slot} may_fit={allowed.has(:fit)}/>
    } else {
      <MatchGauge layout={@layout} slot={slot}/>
    }
    if @blade is some(blade) {
      <p class="muted fitted-by">
        "Fitted by {blade.fitted_by} · "
        <RelativeTime at={blade.fitted_at} is_past={true}/>
      </p>
      <div class="row">
        <DamageButton on.click={@reported_serial = blade.serial}/>
        if allowed.has(:fit) {
          <RemoveButton rotor={rotor} slot={slot} serial={blade.serial}/>
          <button on.click={@swapping = (slot, blade.serial)}>
            <Icon name={icons.repeat}/>"Swap with another slot"
          </button>
        }
      </div>
    } else if allowed.has(:fit) {
      <SparePicker key={slot} rotor={rotor} slot={slot}/>
    }
    if @reported_serial is some(serial) {
      <DamageDialog serial={serial} on.close={@reported_serial = none}/>
    }
    if @swapping is some((first_slot, serial)) {
      <SwapDialog
        key={rotor.id}
        rotor={rotor}
        slot={first_slot}
        serial={serial}
        on.close={@swapping = none}
      />
    }
  </section>
}

view BladeTile(heading: Str, fitted: Fitted?) {
  <div class="tile" class.vacant={fitted is none} class.damaged={fitted?.is_damaged() == true}>
    <small>{heading}</small>
    if fitted is some(blade) {
      <strong>"{blade.weight} g"</strong>
      <BladeLink serial={blade.serial}/>
      <PartNumber number={blade.part_number}/>
      <DamageReports notes={blade.damage}/>
    } else {
      <strong>"Empty"</strong>
    }
  </div>
}

view MatchGauge(layout: Layout, slot: Slot) {
  gap = layout.difference_at(slot) else return

  <div class="gauge">
    <p><strong>"{gap} g apart"</strong>", of {layout.tolerance} g allowed"</p>
    <meter
      aria-label="Share of the tolerance"
      max={layout.tolerance.units}
      value={gap.units}
    ></meter>
  </div>
}

view RemoveButton(rotor: ShownRotor, slot: Slot, serial: Str) {
  action remove(removed: Text) {
    skip if running

    question: Text = "Remove {removed} from slot {slot}?"
    detail = if rotor.stage == :approved { "This cancels the rotor's approval." } else { "" }
    if not await dialog.confirm(question, detail, accept: "Remove") { return }
    await Server.fitting.remove(rotor.id, slot, removed)
    toasts.show("{removed} is back in stock.", kind: :success)
  }

  <button on.click={remove(serial)}><Icon name={icons.minus}/>"Remove blade"</button>
}
