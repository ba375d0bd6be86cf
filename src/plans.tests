import test_tabs { css }
import server/scenarios
import ../share/measures { Grams, Weight }
import ../share/rotor_layout { Slot, SlotCount }
import ./main { play }
import ./workshop { Workshop, bare_rig, empty_rig }

with scenarios, test_tabs

test "a technician fills a rotor from the stock, and reads off its figures" {
  play(() => {
    shop = empty_rig()
    shop.fit(1, "A")
    shop.fit(2, "B")
    tab = shop.open_rotor(shop.tess)
    expect tab.texts(css(".figures dd")) == ["2 of 4", "210.00 g", "—", "—"]
    expect not shop.eve.open_tab(tab.address()).is_visible("Pair up from stock")
    tab.click("Pair up from stock")
    expect tab.texts(css("dialog .moves li > *"))
      == ["Slot 3", "C", "100.40 g", "Slot 4", "D", "109.10 g"]
    tab.click("Fit 2 blades")
    expect shop.slots() == "A B C D"

    // The pairs are 0.4 g and 0.9 g apart and at right angles, which comes to the root of 0.97.
    expect tab.texts(css(".figures dd")) == ["4 of 4", "419.50 g", "0.90 g", "0.98 g"]
  })
}

test "a rotor is finished if the stock can finish it" {
  play(() => {
    shop = empty_rig()
    shop.damage("C")
    shop.register([("E", 101), ("F", 99.2), ("G", 100.5)])
    shop.fit(1, "A")
    shop.fit(2, "E")
    tab = shop.open_rotor(shop.tess)
    tab.click("Pair up from stock")
    expect tab.texts(css("dialog .moves li > *"))
      == ["Slot 3", "F", "99.20 g", "Slot 4", "G", "100.50 g"]
    tab.click("Fit 2 blades")
    expect shop.slots() == "A E F G" and shop.rotor().stage == :ready
  })
}

test "the plan says how many slots it can't fill" {
  play(() => {
    shop = empty_rig()
    shop.damage("D")
    tab = shop.open_rotor(shop.tess)
    tab.click("Pair up from stock")
    expect tab.has_text(css("dialog .alert"), "2 slots would stay empty.")
    expect tab.is_visible("Fit 2 blades")
  })
}

test "a plan is refused whole if a slot or a blade in it has been taken" {
  play(() => {
    shop = empty_rig()
    accepting = shop.accepting_plan()
    expect shop.eve.send(accepting) fails e and e.kind is :forbidden
    shop.register([("E", 300)])
    shop.fit(4, "E")
    expect shop.tess.send(accepting) fails e and e.message.starts_with("The plan has changed")
    expect shop.slots() == "- - - E"
  })
}

// Fits the plan and then B, and returns the net imbalance that the rotor's screen shows.
fn imbalance_once_finished(shop: Workshop, last_slot: Slot, last_weight: Weight) -> Text {
  tab = shop.open_rotor(shop.tess)
  tab.click("Pair up from stock")
  tab.click(css("dialog button.primary"))
  shop.register([("B", last_weight)])
  shop.fit(last_slot, "B")
  tab.reload()
  tab.texts(css(".figures dd"))[3]
}

test "pairs are turned for the finished rotor, though a blade is left without a partner" {
  play(() => {
    (slot_count, imbalance): (SlotCount, Text) = each((8, "0.41 g"), (24, "0.13 g"))
    shop = bare_rig(slot_count, [])
    shop.register([("A", 4500)])
    shop.fit(1, "A")
    if each(false, true) { shop.damage("A") }
    for extra in 2..slot_count {
      shop.register([("S{extra}", Grams.units(450_000 + 100 * extra))])
    }

    expect imbalance_once_finished(shop, slot_count / 2 + 1, 4500) == imbalance
  })
}

test "a new pair offsets the fitted pairs, and not a blade that's waiting for its partner" {
  play(() => {
    shop = bare_rig(6, [])
    shop.register([("A", 100), ("C", 103.8), ("D", 103), ("LIGHT", 106), ("HEAVY", 106.8)])
    (second, fifth, slots) =
      each(("C", "D", "A C LIGHT B D HEAVY"), ("D", "C", "A D HEAVY B C LIGHT"))
    for (slot, serial) in [(1, "A"), (2, second), (5, fifth)] { shop.fit(slot, serial) }
    expect imbalance_once_finished(shop, 4, 100) == "0.80 g" and shop.slots() == slots
  })
}
