// Swapping two slots of a rotor. The numbered cases are the ticket's.
import calls { ExportCall, Seen }
import tasks
import server/scenarios { kill, start, wait }
import ../share/rotor_layout { Slot }
import ./account { signed_in }
import ./fitting
import ./fitting { Swap }
import ./main { play }
import ./people { technician }
import ./rotor_set_up
import ./workshop { Workshop, bare_rig, empty_rig, full_rig }

with scenarios

// Any two of its four blades match, and an admin has fitted them.
pub fn even_rig() -> Workshop {
  shop = bare_rig(4, [])
  shop.register([("A", 100.6), ("B", 100.4), ("C", 100), ("D", 100.1)])
  admin = signed_in("admin")
  for index, serial in ["A", "B", "C", "D"] {
    admin.send(Server.fitting.fit(shop.rotor_id, index + 1, serial))
  }

  shop
}

// The call that a screen would make, going by what the two slots hold at this point.
fn swapping(shop: Workshop, slot: Slot, other_slot: Slot) -> ExportCall<()> {
  layout = shop.rotor().layout
  serial = layout.blade_in(slot)?.serial else panic("a swap starts from a blade")
  other_serial = layout.blade_in(other_slot)?.serial
  Server.fitting.swap(Seen.of(Swap {
    rotor_id: shop.rotor_id,
    slot,
    serial,
    other_slot,
    other_serial,
  }))
}

fn swap(shop: Workshop, slot: Slot, other_slot: Slot) {
  shop.tess.send(swapping(shop, slot, other_slot))
}

// The call has to be refused, and to leave the rotor and the history as they were.
fn refusal(shop: Workshop, call: ExportCall<()>) -> Text {
  (rotor, events) = (shop.rotor(), shop.events(:everything))
  shop.tess.send(call) catch failure {
    expect shop.rotor() == rotor and shop.events(:everything) == events
    return failure.message
  }

  panic("it was accepted")
}

test "two blades change places, and are then fitted by whoever swapped them, at that time" {
  play(() => {
    shop = even_rig()
    (before, events) = (shop.rotor().layout.fitted(), shop.events(:rotor(shop.rotor_id)))
    wait(2h)
    swap(shop, 2, 3)
    expect shop.slots() == "A C B D"
    expect shop.events(:rotor(shop.rotor_id)) == [:moved(3, 2), :moved(2, 3)] + events
    after = shop.rotor().layout.fitted()
    expect after[0] == before[0] and after[3] == before[3]
    for blade in after[1..3] {
      expect blade.fitted_by == "tess" and 2h <= blade.fitted_at - before[0].fitted_at < 121m
    }
  })
}

test "case 2: swapping back restores the layout, and is recorded too" {
  play(() => {
    shop = even_rig()
    swap(shop, 1, 2)
    swap(shop, 1, 2)
    expect shop.slots() == "A B C D"
    expect shop.events(:blade("A")) == [:moved(2, 1), :moved(1, 2), :fitted(1), :registered(100.6)]
    expect shop.events(:blade("B")) == [:moved(1, 2), :moved(2, 1), :fitted(2), :registered(100.4)]
    expect shop.events(:blade("C")) == [:fitted(3), :registered(100)]
    expect shop.events(:blade("D")) == [:fitted(4), :registered(100.1)]
  })
}

test "case 4: an engineer is refused, as is a slot with itself or a missing one, but not an admin" {
  play(() => {
    shop = even_rig()
    events = shop.events(:everything)
    expect shop.eve.send(swapping(shop, 1, 3)) fails e and e.kind is :forbidden
    expect refusal(shop, swapping(shop, 1, 1)) == "Slot 1 can't be swapped with itself."
    expect refusal(shop, swapping(shop, 1, 5)) == "Rig A has no slot 5."
    expect shop.events(:everything) == events
    signed_in("admin").send(swapping(shop, 1, 3))
    expect shop.slots() == "C B A D"
  })
}

test "a swap is refused if either of its slots has changed, but not if another has" {
  play(() => {
    shop = even_rig()
    shop.register([("S", 100)])
    (from_a, from_b) = (swapping(shop, 1, 2), swapping(shop, 2, 1))
    shop.remove(2, "B")
    expect refusal(shop, from_a) == "Slot 2 has changed since you saw it. It now holds no blade."
    expect refusal(shop, from_b) == "B is no longer in slot 2."
    to_empty = swapping(shop, 1, 2)
    shop.fit(2, "S")
    for call in [from_a, to_empty] {
      expect refusal(shop, call) == "Slot 2 has changed since you saw it. It now holds S."
    }

    expect refusal(shop, from_b) == "B is no longer in slot 2."
    current = swapping(shop, 1, 2)
    shop.remove(4, "D")
    shop.tess.send(current)
    expect shop.slots() == "S A C -"
  })
}

test "a blade moves to an empty slot, even the one opposite, with one entry" {
  play(() => {
    shop = empty_rig()
    shop.fit(1, "A")
    (slot, slots) = each((2, "- A - -"), (3, "- - A -"))
    swap(shop, 1, slot)
    expect shop.slots() == slots
    expect shop.events(:rotor(shop.rotor_id)) == [:moved(1, slot), :fitted(1), :set_up(4, 1)]
  })
}

test "either blade may end up a tolerance from its new opposite, but not a hundredth more" {
  play(() => {
    shop = bare_rig(4, [])
    shop.register([("A", 100), ("B", 100.5), ("C", 100.5), ("OVER", 101.01), ("EDGE", 101)])
    for index, serial in ["A", "B", "C", "OVER"] { shop.fit(index + 1, serial) }
    (slot, other_slot) = each((1, 2), (2, 1))
    expect refusal(shop, swapping(shop, slot, other_slot))
      == "In slot 2, A would be opposite OVER, and they differ by 1.01 g. The tolerance is 1.00 g."
    shop.remove(4, "OVER")
    shop.fit(4, "EDGE")
    swap(shop, slot, other_slot)
    expect shop.slots() == "B A C EDGE"
  })
}

test "a blade can't move to an empty slot that's opposite one that it doesn't match" {
  play(() => {
    shop = full_rig()
    shop.remove(2, "B")
    expect refusal(shop, swapping(shop, 1, 2))
      == "In slot 2, A would be opposite D, and they differ by 9.10 g. The tolerance is 1.00 g."
  })
}

test "a damaged blade can't be swapped, though the others can, even to face it" {
  play(() => {
    shop = even_rig()
    call = each(swapping(shop, 1, 2), swapping(shop, 2, 1))
    shop.damage("A")
    expect refusal(shop, call) == "A is damaged, so it can't be moved to another slot."
    swap(shop, 2, 3)
    expect shop.slots() == "A C B D"
  })
}

test "a swap cancels the approval for good, but one that's refused keeps it" {
  play(() => {
    shop = full_rig()
    shop.approve()
    _ = refusal(shop, swapping(shop, 1, 2))
    expect shop.rotor().stage == :approved
    swap(shop, 1, 3)
    expect shop.events(:rotor(shop.rotor_id))[..4]
      == [:approval_cancelled, :moved(3, 1), :moved(1, 3), :approved]
    swap(shop, 1, 3)
    expect shop.slots() == "A B C D" and shop.rotor().stage == :ready
  })
}

test "of two swaps that share a slot, one wins, and another rotor never gets their blades" {
  play(() => {
    shop = even_rig()
    other_id = shop.eve.send(Server.rotor_set_up.create("Rig B", 2, 1))
    racers = ["al", "bo", "cy"].map(name => technician(name))
    attempts = [swapping(shop, 1, 2), swapping(shop, 3, 2), Server.fitting.fit(other_id, 1, "B")]
    simulate(only: [], () => {
      are_accepted = tasks.map_index(3, i => racers[i].post_call(attempts[i]).status() == 200)
      expect are_accepted[0] != are_accepted[1] and not are_accepted[2]
      expect shop.slots() == if are_accepted[0] { "B A C D" } else { "A C B D" }
    })
  })
}

test "a swap happens whole or not at all, even if the server crashes or its disk fails" {
  play(() => {
    shop = even_rig()
    shop.approve()
    (call, entries) = (swapping(shop, 1, 2), shop.events(:everything).size)
    _ = simulate(() => shop.tess.post_call(call))
    added = shop.events(:everything).size - entries
    expect (shop.slots(), shop.rotor().stage, added) is ("A B C D", :approved, 0)
      | ("B A C D", :ready, 3)
  })
}

test "a swap that's sent again after a restart isn't made twice" {
  play(() => {
    shop = even_rig()
    (same_call, call) = (shop.tess.with_header("idempotency-key", "k1"), swapping(shop, 1, 2))
    same_call.send(call)
    kill()
    start([])
    same_call.send(call)
    expect refusal(shop, call) == "A is no longer in slot 1." and shop.slots() == "B A C D"
  })
}
