// A rotor drawn as a ring, seen from the front, with slot 1 at the top.
import widgets/list_keys
import ../../share/rotor_layout { Fitted, Layout, Slot, angle_of }

// These are distances from the center, in a drawing that's 520 wide.
const root_radius = 92.0
const tip_radius = 218.0
const number_radius = 243.0

// With more slots than this, a blade is too narrow to write on.
const max_labeled_slots = 36

// A ring whose slots can be chosen, by the pointer or the arrow keys. Its children go on the hub.
pub view Ring(layout: Layout, selected: Slot?, on.select: Slot, children: view()) {
  fn move_by_key(key: KeyEvent) {
    move = list_keys.move_for(key.key, :row) else list_keys.move_for(key.key, :column) else return
    current = (selected else 1) - 1
    index = list_keys.item_after(move, current, layout.slot_count, :wrap, _ => true) else return
    key.prevent_default()
    on.select(index + 1)
    Window.focus("slot-{index + 1}")
  }

  <div class="ring">
    <svg
      viewBox="-260 -260 520 520"
      role="group"
      aria-label="Slots"
      on.keydown={move_by_key(event)}
    >
      <circle class="casing" r={tip_radius + 7.0}/>
      if selected is some(slot) {
        <line
          class="axis"
          y1="-228"
          y2="228"
          transform="rotate({angle_of(slot, layout.slot_count)})"
        />
      }
      for slot in 1..=layout.slot_count {
        <SlotButton layout={layout} slot={slot} selected={selected} on.click={on.select(slot)}/>
      }
      <circle class="hub" r={root_radius - 4.0}/>
    </svg>
    <div class="hub-text">children()</div>
  </div>
}

// A small ring, for a list of rotors.
pub view MiniRing(layout: Layout) {
  <svg class="mini" viewBox="-230 -230 460 460" aria-hidden="true">
    <circle class="casing" r={tip_radius + 7.0}/>
    for slot in 1..=layout.slot_count { <BladeShape layout={layout} slot={slot}/> }
    <circle class="hub" r={root_radius - 4.0}/>
  </svg>
}

view SlotButton(layout: Layout, slot: Slot, selected: Slot?, on.click) {
  live is_selected = selected == slot
  live is_across = selected == layout.opposite(slot)
  live angle = angle_of(slot, layout.slot_count)

  <g
    id="slot-{slot}"
    class="slot"
    class.across={@is_across}
    role="button"
    tabindex={if slot == (selected else 1) { 0 } else { -1 }}
    aria-label="Slot {slot}: {describe(layout.blade_in(slot))}"
    aria-pressed={@is_selected}
    on.click={on.click()}
    on.keydown.enter={on.click()}
    on.keydown.space.prevent={on.click()}
  >
    <BladeShape layout={layout} slot={slot}/>
    if layout.blade_in(slot) is some(blade) and layout.slot_count <= max_labeled_slots {
      <BladeLabel blade={blade} angle={@angle}/>
    }
    if @is_selected or @is_across or is_numbered(layout, slot, selected) {
      <text
        class="slot-number"
        x={(number_radius * @angle.to_radians().sin()).round()}
        y={(-number_radius * @angle.to_radians().cos()).round()}
      >
        "{slot}"
      </text>
    }
  </g>
}

view BladeShape(layout: Layout, slot: Slot) {
  <path
    class="blade"
    class.vacant={layout.blade_in(slot) is none}
    class.damaged={layout.blade_in(slot)?.is_damaged() == true}
    d={outline(layout.slot_count)}
    transform="rotate({angle_of(slot, layout.slot_count)})"
  />
}

// The words run along the blade, and are turned over on the left side so that they stay upright.
view BladeLabel(blade: Fitted, angle: F64) {
  live turn = if angle < 180.0 { -90 } else { 90 }

  <g class="blade-label" transform="rotate({angle}) translate(0 -175) rotate({@turn})">
    <text y="-5.5" class="blade-serial">{shorten(blade.serial)}</text>
    <text y="5.5">"{blade.weight}"</text>
  </g>
}

// A crowded ring numbers every fifth slot, apart from those that would touch the chosen pair's.
fn is_numbered(layout: Layout, slot: Slot, selected: Slot?) -> Bool {
  if layout.slot_count <= 60 { return true }
  half = layout.slot_count / 2
  is_beside_chosen = selected is some(chosen) and (slot - chosen + 1).floor_mod(half) <= 2
  slot % 5 == 0 and not is_beside_chosen
}

// The shape of a blade that points straight up, as wide as its share of the ring allows.
fn outline(slot_count: Int) -> Text {
  share = (180.0 / F64(slot_count)).to_radians().sin()
  root = min(root_radius * share * 0.8, 20.0)
  tip = min(tip_radius * share * 0.84, 46.0)
  (base, top) = (root_radius - 12.0, tip_radius)
  corner = (top * top - tip * tip).sqrt()
  leading_edge = "M {-root} {-base} Q {-tip * 0.95} -150 {-tip} {-corner}"
  "{leading_edge} A {top} {top} 0 0 1 {tip} {-corner} Q {tip * 0.62} -150 {root} {-base} Z"
}

// Serial numbers tend to differ at their ends, so that's the part that's kept.
fn shorten(serial: Str) -> Text {
  if serial.size <= 13 { serial } else { "…{serial.bytes[serial.size - 12..].utf8_lossy()}" }
}

fn describe(fitted: Fitted?) -> Text {
  blade = fitted else return "empty"
  mark = if blade.is_damaged() { ", damaged" } else { "" }
  "{blade.serial}, {blade.weight} g{mark}"
}
