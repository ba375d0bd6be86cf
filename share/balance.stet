// How far a ring of weights is from balancing about its center.
import ./measures { Grams }
import ./rotor_layout { Layout, Slot, SlotCount, angle_of }

// The sum of weights that each pull toward their own slot. It's in grams at the blades' radius, and
// takes every blade's center of mass to be at that same radius.
pub type Imbalance { right: F64 = 0.0, up: F64 = 0.0 }

pub fn Imbalance.of(layout: Layout) -> Imbalance {
  var total = Imbalance {}
  for slot in 1..=layout.slot_count {
    if layout.blade_in(slot) is some(blade) {
      total = total.plus(blade.weight, slot, layout.slot_count)
    }
  }

  total
}

pub fn Imbalance.plus(self, weight: Grams, slot: Slot, slot_count: SlotCount) -> Imbalance {
  angle = angle_of(slot, slot_count).to_radians()
  Imbalance { right: @right + F64(weight) * angle.sin(), up: @up + F64(weight) * angle.cos() }
}

pub fn Imbalance.grams(self) -> F64 { (@right * @right + @up * @up).sqrt() }
