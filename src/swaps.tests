import calls { ExportCall, Seen }
import tasks
import test_tabs { BrowserTab, css }
import server/scenarios { kill, start, wait }
import ../share/measures { Grams }
import ../share/rotor_layout { Slot }
import ./account { signed_in }
import ./history { sentences }
import ./main { play }
import ./people { technician }
import ./workshop { Workshop, bare_rig, empty_rig, full_rig, open_history }

with scenarios

// Any two of its four blades match, and an admin has fitted them.
fn even_rig() -> Workshop {
  shop = bare_rig(4, [])
  shop.register([("A", 100.6), ("B", 100.4), ("C", 100), ("D", 100.1)])
  admin = signed_in("admin")
  for index, serial in ["A", "B", "C", "D"] {
    admin.send(Server.fitting.fit(shop.rotor_id, index + 1, serial))
  }

  shop
}

// The call that a screen would make, going by what the two slots hold at this point.
fn swapping(shop: Workshop, slot: Slot, other_slot: Slot) -> ExportCall<()> {
  layout = shop.rotor().layout
  serial = layout.blade_in(slot)?.serial else panic("a swap starts from a blade")
  other_serial = layout.blade_in(other_slot)?.serial
  Server.fitting.swap(Seen.of(Swap {
    rotor_id: shop.rotor_id,
    slot,
    serial,
    other_slot,
    other_serial,
  }))
}

fn make_swap(shop: Workshop, slot: Slot, other_slot: Slot) {
  shop.tess.send(swapping(shop, slot, other_slot))
}

// The call has to be refused, and to leave the rotor and the history as they were.
fn refusal(shop: Workshop, call: ExportCall<()>) -> Text {
  (rotor, events) = (shop.rotor(), shop.events(:everything))
  shop.tess.send(call) catch failure {
    expect shop.rotor() == rotor and shop.events(:everything) == events
    return failure.message
  }

  panic("it was accepted")
}

test "two blades change places, and are then fitted by whoever swapped them, at that time" {
  play(() => {
    shop = even_rig()
    (before, events) = (shop.rotor().layout.fitted(), shop.events(:rotor(shop.rotor_id)))
    wait(2h)
    make_swap(shop, 2, 3)
    expect shop.slots() == "A C B D"
    expect shop.events(:rotor(shop.rotor_id)) == [:moved(3, 2), :moved(2, 3)] + events
    after = shop.rotor().layout.fitted()
    expect after[0] == before[0] and after[3] == before[3]
    for blade in after[1..3] {
      expect blade.fitted_by == "tess" and 2h <= blade.fitted_at - before[0].fitted_at < 121m
    }
  })
}

test "swapping back restores the layout, and is recorded too" {
  play(() => {
    shop = even_rig()
    make_swap(shop, 1, 2)
    make_swap(shop, 1, 2)
    expect shop.slots() == "A B C D"
    expect shop.events(:blade("A")) == [:moved(2, 1), :moved(1, 2), :fitted(1), :registered(100.6)]
    expect shop.events(:blade("B")) == [:moved(1, 2), :moved(2, 1), :fitted(2), :registered(100.4)]
    expect shop.events(:blade("C")) == [:fitted(3), :registered(100)]
    expect shop.events(:blade("D")) == [:fitted(4), :registered(100.1)]
  })
}

test "an engineer is refused, as is a slot with itself or a missing one, but not an admin" {
  play(() => {
    shop = even_rig()
    events = shop.events(:everything)
    expect shop.eve.send(swapping(shop, 1, 3)) fails e and e.kind is :forbidden
    expect refusal(shop, swapping(shop, 1, 1)) == "Slot 1 can't be swapped with itself."
    expect refusal(shop, swapping(shop, 1, 5)) == "Rig A has no slot 5."
    expect shop.events(:everything) == events
    signed_in("admin").send(swapping(shop, 1, 3))
    expect shop.slots() == "C B A D"
  })
}

test "a swap is refused if either of its slots has changed, but not if another has" {
  play(() => {
    shop = even_rig()
    shop.register([("S", 100)])
    (from_a, from_b) = (swapping(shop, 1, 2), swapping(shop, 2, 1))
    shop.remove(2, "B")
    expect refusal(shop, from_a) == "Slot 2 has changed since you saw it. It now holds no blade."
    expect refusal(shop, from_b) == "B is no longer in slot 2."
    to_empty = swapping(shop, 1, 2)
    shop.fit(2, "S")
    for call in [from_a, to_empty] {
      expect refusal(shop, call) == "Slot 2 has changed since you saw it. It now holds S."
    }

    expect refusal(shop, from_b) == "B is no longer in slot 2."
    current = swapping(shop, 1, 2)
    shop.remove(4, "D")
    shop.tess.send(current)
    expect shop.slots() == "S A C -"
  })
}

test "a blade moves to an empty slot, even the one opposite, with one entry" {
  play(() => {
    shop = empty_rig()
    shop.fit(1, "A")
    (slot, slots) = each((2, "- A - -"), (3, "- - A -"))
    make_swap(shop, 1, slot)
    expect shop.slots() == slots
    expect shop.events(:rotor(shop.rotor_id)) == [:moved(1, slot), :fitted(1), :set_up(4, 1)]
  })
}

test "either blade may end up a tolerance from its new opposite, but not a hundredth more" {
  play(() => {
    shop = bare_rig(4, [])
    shop.register([("A", 100), ("B", 100.5), ("C", 100.5), ("OVER", 101.01), ("EDGE", 101)])
    for index, serial in ["A", "B", "C", "OVER"] { shop.fit(index + 1, serial) }
    (slot, other_slot) = each((1, 2), (2, 1))
    expect refusal(shop, swapping(shop, slot, other_slot))
      == "In slot 2, A would be opposite OVER, and they differ by 1.01 g. The tolerance is 1.00 g."
    shop.remove(4, "OVER")
    shop.fit(4, "EDGE")
    make_swap(shop, slot, other_slot)
    expect shop.slots() == "B A C EDGE"
  })
}

test "a blade can't move to an empty slot that's opposite one that it doesn't match" {
  play(() => {
    shop = full_rig()
    shop.remove(2, "B")
    expect refusal(shop, swapping(shop, 1, 2))
      == "In slot 2, A would be opposite D, and they differ by 9.10 g. The tolerance is 1.00 g."
  })
}

test "a damaged blade can't be swapped, though the others can, even to face it" {
  play(() => {
    shop = even_rig()
    call = each(swapping(shop, 1, 2), swapping(shop, 2, 1))
    shop.damage("A")
    expect refusal(shop, call) == "A is damaged, so it can't be moved to another slot."
    make_swap(shop, 2, 3)
    expect shop.slots() == "A C B D"
  })
}

test "a swap cancels the approval for good, but one that's refused keeps it" {
  play(() => {
    shop = full_rig()
    shop.approve()
    _ = refusal(shop, swapping(shop, 1, 2))
    expect shop.rotor().stage == :approved
    make_swap(shop, 1, 3)
    expect shop.events(:rotor(shop.rotor_id))[..4]
      == [:approval_cancelled, :moved(3, 1), :moved(1, 3), :approved]
    make_swap(shop, 1, 3)
    expect shop.slots() == "A B C D" and shop.rotor().stage == :ready
  })
}

test "of two swaps that share a slot, one wins, and another rotor never gets their blades" {
  play(() => {
    shop = even_rig()
    other_id = shop.add_rig().rotor_id
    racers = ["al", "bo", "cy"].map(name => technician(name))
    attempts = [swapping(shop, 1, 2), swapping(shop, 3, 2), Server.fitting.fit(other_id, 1, "B")]
    simulate(only: [], () => {
      are_accepted = tasks.map_index(3, i => racers[i].post_call(attempts[i]).status() == 200)
      expect are_accepted[0] != are_accepted[1] and not are_accepted[2]
      expect shop.slots() == if are_accepted[0] { "B A C D" } else { "A C B D" }
    })
  })
}

test "a swap happens whole or not at all, even if the server crashes or its disk fails" {
  play(() => {
    shop = even_rig()
    shop.approve()
    (call, entries) = (swapping(shop, 1, 2), shop.events(:everything).size)
    _ = simulate(() => shop.tess.post_call(call))
    added = shop.events(:everything).size - entries
    expect (shop.slots(), shop.rotor().stage, added) is ("A B C D", :approved, 0)
      | ("B A C D", :ready, 3)
  })
}

test "a swap that's sent again after a restart isn't made twice" {
  play(() => {
    shop = even_rig()
    (same_call, call) = (shop.tess.with_header("idempotency-key", "k1"), swapping(shop, 1, 2))
    same_call.send(call)
    kill()
    start([])
    same_call.send(call)
    expect refusal(shop, call) == "A is no longer in slot 1." and shop.slots() == "B A C D"
  })
}

// ## Through the page

fn open_swap(shop: Workshop, slot: Slot) -> BrowserTab {
  tab = shop.open_slot(shop.tess, slot)
  tab.click("Swap with another slot")
  tab
}

// The net imbalance as it is, and as it would be.
fn imbalances(tab: BrowserTab) -> List<Text> { tab.texts(css("dialog dd")) }

test "a technician sees what a swap does to the imbalance, and it outlasts a restart"
    with test_tabs {
  play(() => {
    shop = even_rig()
    tab = open_swap(shop, 2)
    expect tab.texts(css("option"))
      == ["Slot 1: A · 100.60 g", "Slot 3: C · 100.00 g", "Slot 4: D · 100.10 g"]
    expect tab.value("Other slot") == "4" and imbalances(tab) == ["0.67 g", "0.67 g"]
    tab.type("Other slot", "3")
    expect imbalances(tab) == ["0.67 g", "0.22 g"]
    expect tab.is_visible("B goes to slot 3. C goes to slot 2.")
    tab.click("Swap")
    expect tab.is_visible("B is in slot 3. C is in slot 2.") and tab.count(css("dialog")) == 0

    kill()
    start([])
    expect shop.slots() == "A C B D"
    for index, name in ["Admin", "tess", "tess", "Admin"] {
      tab.visit(shop.slot_address(index + 1))
      expect tab.has_text(css(".fitted-by"), "Fitted by {name}")
    }

    open_history(tab)
    expect sentences(tab)[..3] == [
      "C was moved from slot 3 to slot 2 of Rig A.",
      "B was moved from slot 2 to slot 3 of Rig A.",
      "D was fitted in slot 4 of Rig A.",
    ]

    tab.visit("/blades/B")
    expect sentences(tab)[..2]
      == ["B was moved from slot 2 to slot 3 of Rig A.", "B was fitted in slot 2 of Rig A."]
  })
}

test "a swap is refused if the other blade is removed, whether or not the page has heard"
    with test_tabs {
  play(() => {
    shop = even_rig()
    tab = open_swap(shop, 1)
    tab.type("Other slot", "2")
    if each(true, false) {
      shop.remove(2, "B")
      wait(15s)
      tab.click("Swap")
    } else {
      tab.set_network(:late_request(5s))
      tab.click("Swap")
      shop.remove(2, "B")
      tab.set_network(:ok)
      wait(15s)
    }

    expect shop.slots() == "A - C D" and tab.has_text(css("dialog [role=alert]"), "changed")

    // They can then confirm what the dialog now shows.
    expect tab.is_visible("A goes to slot 2.")
    tab.click("Swap")
    expect shop.slots() == "- A C D"
  })
}

test "a swap is accepted if a third slot is emptied while its dialog is open" with test_tabs {
  play(() => {
    shop = even_rig()
    tab = open_swap(shop, 1)
    tab.type("Other slot", "2")
    shop.remove(4, "D")
    wait(15s)
    expect imbalances(tab).is_empty()
    tab.click("Swap")
    expect shop.slots() == "B A C -"
  })
}

test "the dialog stays with its blade, and never swaps one that has taken its place"
    with test_tabs {
  play(() => {
    shop = even_rig()
    tab = open_swap(shop, 1)
    make_swap(shop, 1, 2)
    wait(15s)
    expect tab.is_visible("A has left slot 1.") and imbalances(tab).is_empty()
    for _ in 0..2 { tab.click("Swap") }
    expect tab.is_visible("A is no longer in slot 1.") and shop.slots() == "B A C D"
  })
}

test "the swap isn't shown to an engineer, or for an empty slot" with test_tabs {
  play(() => {
    shop = even_rig()
    shop.remove(2, "B")
    for (person, slot, is_shown) in [
      (copy shop.eve, 1, false),
      (copy shop.tess, 2, false),
      (signed_in("admin"), 1, true),
    ] {
      tab = shop.open_slot(person, slot)
      expect tab.is_visible("Swap with another slot") == is_shown
    }
  })
}

test "a swap balances a rotor of six slots, as it said it would" with test_tabs {
  play(() => {
    shop = bare_rig(6, [])
    for slot in 1..=6 {
      shop.register([("N{slot}", if slot <= 3 { 100.5 } else { 100 })])
      shop.fit(slot, "N{slot}")
    }

    tab = open_swap(shop, 2)
    expect tab.value("Other slot") == "5" and imbalances(tab) == ["1.00 g", "0.00 g"]
    tab.click("Swap")
    expect tab.texts(css(".figures dd")).last() == "0.00 g"
  })
}

test "a blade moves to a slot that was shown as empty, unless it's been filled" with test_tabs {
  play(() => {
    shop = bare_rig(4, [])
    shop.register([("A", 100), ("S", 100)])
    shop.fit(1, "A")
    tab = open_swap(shop, 1)
    tab.type("Other slot", "2")
    expect tab.texts(css("option")) == ["Slot 2: empty", "Slot 3: empty", "Slot 4: empty"]
    expect imbalances(tab).is_empty()
    if each(true, false) {
      shop.fit(2, "S")
      wait(15s)
      tab.click("Swap")
      expect shop.slots() == "A S - -" and tab.has_text(css("dialog [role=alert]"), "changed")
    } else {
      tab.click("Swap")
      expect shop.slots() == "- A - -"
      expect shop.events(:everything)[..2] == [:moved(1, 2), :fitted(1)]
      expect shop.spares() == ["S"]
    }
  })
}

test "the dialog says why a swap is refused, and starts afresh once it's cancelled" with test_tabs {
  play(() => {
    shop = full_rig()
    shop.approve()
    tab = open_swap(shop, 1)
    expect tab.is_visible("This cancels the rotor's approval.")
    tab.type("Other slot", "2")
    tab.click("Swap")
    expect tab.has_text(css("dialog [role=alert]"), "In slot 2, A would be opposite D")
    tab.click("Cancel")
    shop.damage("D")
    wait(15s)
    tab.click("Swap with another slot")
    expect tab.value("Other slot") == "3" and tab.count(css("dialog [role=alert]")) == 0
    expect tab.texts(css("option")).last() == "Slot 4: D · 109.10 g · damaged"
  })
}

test "a swap is made once on any network" with test_tabs {
  play(() => {
    shop = even_rig()
    tab = open_swap(shop, 1)
    tab.set_network(each(:lost_request(1), :lost_reply(1)))
    tab.click("Swap")
    wait(45s)
    expect shop.slots() == "C B A D" and tab.count(css("dialog")) == 0
  })
}

// ## A swap that would be refused

fn objection(tab: BrowserTab) -> Text { tab.texts(css("dialog [role=status] .alert")).join("") }

test "the dialog gives the reason against a swap in place of its forecast, and keeps up"
    with test_tabs {
  play(() => {
    shop = full_rig()
    tab = open_swap(shop, 1)
    expect imbalances(tab) == ["0.98 g", "0.98 g"] and objection(tab) == ""
    tab.type("Other slot", "2")
    expect imbalances(tab) == ["0.98 g"] and not tab.has_text(css("dialog"), "goes to")
    expect objection(tab)
      == "In slot 2, A would be opposite D, and they differ by 9.10 g. The tolerance is 1.00 g."
    tab.type("Other slot", "3")
    expect imbalances(tab) == ["0.98 g", "0.98 g"] and objection(tab) == ""

    shop.damage("C")
    wait(15s)
    expect objection(tab) == "C is damaged, so it can't be moved to another slot."
    expect imbalances(tab) == ["0.98 g"] and shop.slots() == "A B C D"
  })
}

test "it gives the reason at once, though the rotor isn't full" with test_tabs {
  play(() => {
    shop = empty_rig()
    shop.fit(1, "A")
    shop.fit(2, "B")
    tab = open_swap(shop, 1)
    tab.type("Other slot", "4")
    expect objection(tab)
      == "In slot 4, A would be opposite B, and they differ by 10.00 g. The tolerance is 1.00 g."
    tab.type("Other slot", "3")
    expect objection(tab) == ""
    tab.click("Swap")
    expect shop.slots() == "- B A -"
  })
}

test "if neither blade suits its new slot, the reason is about the one that the swap starts from"
    with test_tabs {
  play(() => {
    shop = full_rig()
    shop.damage("B")
    (slot, other_slot, reason) = each(
      (
        1,
        2,
        "In slot 2, A would be opposite D, and they differ by 9.10 g. The tolerance is 1.00 g.",
      ),
      (2, 1, "B is damaged, so it can't be moved to another slot."),
    )
    tab = open_swap(shop, slot)
    tab.type("Other slot", "{other_slot}")
    expect objection(tab) == reason and refusal(shop, swapping(shop, slot, other_slot)) == reason
    expect shop.slots() == "A B C D"
  })
}

type HalfGramsOver100 = Int where 0 <= it <= 4
type Gap = Int where -2 <= it <= 2
type Condition = sound | damaged | empty
type SlotOfSix = Int where 1 <= it <= 6
type StepsRound = Int where 1 <= it <= 5

// Two opposite slots. The second blade is `gap` half grams heavier than the first.
data Facing { half_grams: HalfGramsOver100, gap: Gap, first: Condition, second: Condition }

test "the dialog objects to a swap just if the server then refuses it, and in the same words" (
  facings: [Facing; 3],
  slot: SlotOfSix,
  steps_round: StepsRound,
  is_full: Bool,
  is_sound: Bool,
) with test_tabs {
  set_time_limit(2m)
  play(() => {
    shop = bare_rig(6, [])
    for at, facing in facings {
      for (place, gap, condition) in [
        (at + 1, 0, facing.first),
        (at + 4, facing.gap, facing.second),
      ] {
        if condition == :empty and place != slot and not is_full { continue }
        shop.register([("N{place}", Grams.units(10_000 + 50 * (facing.half_grams + gap)))])
        shop.fit(place, "N{place}")
        if condition == :damaged and not is_sound { shop.damage("N{place}") }
      }
    }

    other_slot = (slot - 1 + steps_round) % 6 + 1
    tab = open_swap(shop, slot)
    tab.type("Other slot", "{other_slot}")
    (reason, has_forecast) = (objection(tab), tab.is_visible("After the swap"))
    if reason.is_empty() {
      expect has_forecast == shop.rotor().layout.empty_slots().is_empty()
      expect make_swap(shop, slot, other_slot) succeeds
    } else {
      expect not has_forecast and refusal(shop, swapping(shop, slot, other_slot)) == reason
    }
  })
}
