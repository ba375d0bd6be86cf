// A rotor's slots and the blades in them, as the server sends them to the page.
import ./measures { Grams, Tolerance, Weight, difference }
import ./parts { PartList }

pub const max_slots = 120

pub type SlotCount = Int
  where 2 <= it <= max_slots and it % 2 == 0, "Enter an even number of slots, from 2 to 120."

// Slots are numbered clockwise from the top.
pub type Slot = Int where 1 <= it <= max_slots

pub fn opposite(slot: Slot, slot_count: SlotCount) -> Slot {
  // The two slots are half a turn apart.
  claim if slot <= slot_count {
    result <= slot_count and 2 * (result - slot).abs() == slot_count
  }

  half = slot_count / 2
  if slot <= half { slot + half } else { slot - half }
}

// In degrees, clockwise from the top.
pub fn angle_of(slot: Slot, slot_count: SlotCount) -> F64 {
  F64(slot - 1) * 360.0 / F64(slot_count)
}

// `damage` has every report since the blade was last passed, oldest first.
pub data Fitted {
  serial: Text,
  weight: Weight,
  part_number: Text? = none,
  damage: List<Text>,
  fitted_by: Text,
  fitted_at: Moment,
}

pub fn Fitted.is_damaged(self) -> Bool { not @damage.is_empty() }

// `blades` has an item for each slot, which is none if that's empty.
pub data Layout {
  slot_count: SlotCount,
  tolerance: Tolerance,
  takes: PartList = [],
  blades: List<Fitted?>,
}

pub fn Layout.slot_numbered(self, number: Int) -> Slot? {
  if 1 <= number <= @slot_count { number } else { none }
}

pub fn Layout.blade_in(self, slot: Slot) -> Fitted? { try @blades.get(slot - 1) }

pub fn Layout.opposite(self, slot: Slot) -> Slot { opposite(slot, @slot_count) }

pub fn Layout.fitted(self) -> List<Fitted> { @blades.filter_map(blade => blade) }

// The rotor has to have both slots.
pub fn Layout.swapped(self, slot: Slot, other_slot: Slot) -> Layout {
  var layout = copy self
  layout.blades.swap(slot - 1, other_slot - 1)
  layout
}

pub fn Layout.needs_blade(self, slot: Slot) -> Bool {
  slot <= @slot_count and (@blade_in(slot) is none or @blade_in(slot)?.is_damaged() == true)
}

pub fn Layout.empty_slots(self) -> List<Slot> {
  claim every slot in result { slot <= @slot_count and @blade_in(slot) is none }
  claim every slot in 1..=@slot_count {
    if @blade_in(slot) is none { result.has(slot) }
  }

  claim every j in 0..result.size {
    every i in 0..j { result[i] < result[j] }
  }

  @slots_where(blade => blade is none)
}

pub fn Layout.damaged_slots(self) -> List<Slot> {
  @slots_where(blade => blade?.is_damaged() == true)
}

fn Layout.slots_where(self, is_wanted: fn(Fitted?) -> Bool) -> List<Slot> {
  var slots = List<Slot>()
  for slot in 1..=@slot_count {
    if is_wanted(@blade_in(slot)) { slots.push(slot) }
  }

  slots
}

// This is none unless the slot and its opposite both have a blade.
pub fn Layout.difference_at(self, slot: Slot) -> Grams? {
  difference((try @blade_in(slot)).weight, (try @blade_in(@opposite(slot))).weight)
}

pub fn Layout.largest_difference(self) -> Grams? {
  @slots_where(blade => blade is not none).filter_map(slot => @difference_at(slot)).max()
}
