import tasks
import test_tabs { BrowserTab, css }
import server/scenarios { becomes_true, wait }
import ./main { play }
import ./people { technician }
import ./workshop { Workshop, bare_rig, empty_rig, full_rig }

with scenarios

// A weighs 100 g and is damaged. C, which is opposite it, weighs 100.4 g.
fn damaged_rig() -> Workshop {
  shop = full_rig()
  shop.damage("A")
  shop
}

test "the single spare is the one that's closest to the opposite blade, not to the damaged one" {
  play(() => {
    shop = damaged_rig()
    shop.register([("LIKE-A", 100), ("LIKE-C", 100.6), ("P1", 105), ("P2", 105)])
    expect shop.offer(1)?.difference == 0.2
    shop.tess.send(shop.accepting_offer(1))
    expect shop.slots() == "LIKE-C B C D"
    expect shop.blade("A").position is none and shop.blade("A").status == :damaged
  })
}

test "a pair replaces both blades, and the sound one becomes a spare" {
  play(() => {
    shop = damaged_rig()
    shop.register([("LIKE-A", 99.39), ("P1", 105), ("P2", 105.3)])
    expect shop.offer(1)?.difference == 0.3
    shop.tess.send(shop.accepting_offer(1))
    expect shop.slots() == "P1 B P2 D" and shop.blade("C").status == :spare
  })
}

test "a blade that's damaged, or in another rotor, isn't offered" {
  play(() => {
    shop = damaged_rig()
    shop.register([("BENT", 100.4), ("BUSY", 100.4), ("FREE", 101.4)])
    shop.damage("BENT")
    shop.add_rig().fit(1, "BUSY")
    expect shop.offered(1) == ["1 FREE"]
  })
}

test "nothing is offered for a sound blade, or for a slot that doesn't exist" {
  play(() => {
    shop = damaged_rig()
    shop.register([("P1", 100), ("P2", 100)])
    expect shop.offer(each(2, 3, 5, 120)) is none
  })
}

test "the offer stands if the damaged blade is taken out first" {
  play(() => {
    shop = damaged_rig()
    shop.register([("S", 100.5)])
    shop.remove(1, "A")
    expect shop.offered(1) == ["1 S"]
  })
}

test "with both blades damaged, a pair is offered once the opposite one is out" {
  play(() => {
    shop = damaged_rig()
    shop.damage("C")
    shop.register([("S", 100.5), ("P1", 102), ("P2", 102), ("FAR1", 109), ("FAR2", 109)])
    expect shop.offered(1) == ["1 S"]
    shop.remove(3, "C")
    expect shop.offered(1) == ["1 P1", "3 P2"]
  })
}

test "two empty slots are offered a pair that's like the rotor's other blades" {
  play(() => {
    shop = empty_rig()
    shop.register([("E", 110.5)])
    shop.fit(2, "B")
    expect shop.offered(1) == ["1 A", "3 C"]
    shop.register([("F", 110.6)])
    expect shop.offered(1) == ["1 E", "3 F"]
  })
}

test "a pair is refused if a single spare has turned up since it was offered" {
  play(() => {
    shop = damaged_rig()
    shop.register([("P1", 105), ("P2", 105)])
    stale = shop.accepting_offer(1)
    shop.register([("S", 100.5)])
    expect shop.tess.send(stale) fails e and e.message.starts_with("The offer has changed")
    expect shop.eve.send(shop.accepting_offer(1)) fails e and e.kind is :forbidden
    expect shop.slots() == "A B C D"
  })
}

test "two technicians race for the same pair, and the loser's slots are left as they were" {
  play(() => {
    (shop, bo) = (damaged_rig(), technician("bo"))
    shop.damage("B")
    shop.register([("P1", 105), ("P2", 105)])
    (for_a, for_b) = (shop.accepting_offer(1), shop.accepting_offer(2))
    simulate(only: [], () => {
      _ = tasks.map_index(2, i => if i == 0 {
        shop.tess.post_call(for_a)
      } else {
        bo.post_call(for_b)
      })

      expect shop.slots() is "P1 B P2 D" | "A P1 C P2"
    })
  })
}

test "a pair is fitted whole or not at all, even if the server crashes or its disk fails" {
  play(() => {
    shop = damaged_rig()
    shop.register([("P1", 105), ("P2", 105)])
    (call, same_call) = (shop.accepting_offer(1), shop.tess.with_header("idempotency-key", "k1"))
    _ = simulate(() => same_call.post_call(call))
    expect shop.slots() is "A B C D" | "P1 B P2 D"
    same_call.send(call)
    expect shop.slots() == "P1 B P2 D"
  })
}

// ## Through the page

fn card(tab: BrowserTab) -> List<Text> { tab.texts(css(".offer h3, .offer p, .moves li > *")) }

test "a technician reports damage, and fits the spare that's offered" with test_tabs {
  play(() => {
    shop = full_rig()
    shop.register([("S", 109.35)])
    shop.approve()
    tab = shop.open_slot(shop.tess, 2)
    expect card(tab).is_empty()
    tab.click("Report damage")
    tab.type("What's wrong with it?", "Bird strike")
    tab.click("Mark as damaged")
    expect card(tab) == [
      "Closest single spare",
      "It's 0.25 g from the opposite blade, which stays where it is.",
      "Slot 2",
      "B → S",
      "109.35 g",
    ]

    desk = shop.eve.open_tab(tab.address())
    expect card(desk) == card(tab) and not desk.is_visible("Fit this spare")
    tab.set_network(each(:ok, :lost_reply(1)))
    tab.click("Fit this spare")
    wait(45s)
    expect shop.slots() == "A S C D" and tab.is_visible("Awaiting approval")
    expect not tab.has_text(css("body"), "no longer stands")
  })
}

test "a pair comes with the reason that no single spare would do" with test_tabs {
  play(() => {
    shop = damaged_rig()
    shop.register([("NEAR", 99.1), ("P1", 105), ("P2", 105.3)])
    tab = shop.open_rotor(shop.tess)
    expect card(tab) == [
      "Matched pair",
      "No single spare is within 1.00 g of C. The closest, NEAR, is 1.30 g away. These two are 0.30 g apart.",
      "Slot 1",
      "A → P1",
      "105.00 g",
      "Slot 3",
      "C → P2",
      "105.30 g",
    ]

    tab.click("Fit this pair")
    expect shop.slots() == "P1 B P2 D" and tab.is_visible("P1 is in slot 1. P2 is in slot 3.")
  })
}

test "if nothing fits, the card says what would, and follows the stock" with test_tabs {
  play(() => {
    shop = damaged_rig()
    shop.damage("C")
    tab = shop.open_rotor(shop.tess)
    expect card(tab) == [
      "Nothing in stock fits",
      "There are no spares. It would take one blade of 99.40 to 101.40 g, or two spares within 1.00 g of each other.",
    ]

    shop.register([("S", 101.4)])
    expect becomes_true(15s, () => tab.is_visible("Closest single spare"))
    expect tab.has_text(css(".offer"), no_pair)
  })
}

test "a press is stopped once if the offer changed while the screen was open" with test_tabs {
  play(() => {
    shop = damaged_rig()
    shop.register([("S1", 101)])
    tab = shop.open_rotor(shop.tess)
    shop.register([("S2", 100.4)])
    expect becomes_true(15s, () => card(tab).has("A → S2"))
    tab.click("Fit this spare")
    expect shop.slots() == "A B C D" and tab.has_text(css("body"), "changed since")
    tab.click("Fit this spare")
    expect shop.slots() == "S2 B C D"
  })
}

test "a pair that's far from the rotor's other blades comes with a warning" with test_tabs {
  play(() => {
    shop = damaged_rig()
    weight: Weight = each(99, 120.02)
    shop.register([("P1", weight), ("P2", weight)])
    tab = shop.open_rotor(shop.tess)
    expect card(tab)[0] == "Matched pair" and tab.has_text(css(".offer"), "over a tenth")
  })
}

test "a pair that evens the rotor out has no warning" with test_tabs {
  play(() => {
    shop = damaged_rig()
    shop.register([("P1", 110.01), ("P2", 110.01)])
    tab = shop.open_rotor(shop.tess)
    expect card(tab)[0] == "Matched pair" and not tab.has_text(css(".offer"), "over a tenth")
  })
}

test "if no blade stays, a pair is compared with the one that it replaces" with test_tabs {
  play(() => {
    shop = damaged_rig()
    for (slot, serial) in [(2, "B"), (4, "D")] {
      shop.remove(slot, serial)
      shop.damage(serial)
    }

    weight: Weight = each(110, 110.01)
    shop.register([("P1", weight), ("P2", weight)])
    tab = shop.open_rotor(shop.tess)
    expect card(tab)[0] == "Matched pair"
    expect tab.has_text(css(".offer"), "from the old by over a tenth") == (weight > 110)
  })
}

type WholeGrams = Int where 85 <= it <= 125

test "an offer says that the blades would be uneven just if they then are" (grams: WholeGrams)
    with test_tabs {
  play(() => {
    shop = damaged_rig()
    weight = Weight(Grams.units(100 * grams))
    shop.register([("P1", weight), ("P2", weight)])
    tab = shop.open_rotor(shop.tess)
    has_warning = tab.has_text(css(".offer"), "would differ in weight by over a tenth")
    shop.tess.send(shop.accepting_offer(1))
    fitted = shop.rotor().layout.fitted().map(blade => Int(blade.weight.units)).sorted()
    expect has_warning == (10 * fitted[3] > 11 * fitted[0])
  })
}

// ## With the opposite blade damaged too

const advice_to_remove =
  "The opposite blade is damaged too. Remove it first to be offered a pair for both slots."

const no_pair = "The opposite blade is damaged too, and the stock has no matched pair."

// The rotor takes only P, and its two slots hold D and E, which weigh 100 g.
fn doubly_damaged_rig() -> Workshop {
  shop = bare_rig(2, ["P"])
  shop.register([("D", 100), ("E", 100)], part_number: "P")
  for at, serial in ["D", "E"] {
    shop.fit(at + 1, serial)
    shop.damage(serial)
  }

  shop
}

test "removing the opposite blade is only advised once the stock has a pair" with test_tabs {
  play(() => {
    shop = doubly_damaged_rig()
    shop.register([("S", 100.2)], part_number: "P")
    shop.register([("U", 100.3)], part_number: "Q")
    tab = shop.open_slot(shop.tess, 1)
    expect card(tab)[2..] == ["Slot 1", "D → S P", "100.20 g", no_pair]

    shop.register([("T", 100.9)], part_number: "P")
    wait(15s)
    expect card(tab)[2..] == ["Slot 1", "D → S P", "100.20 g", advice_to_remove]

    shop.remove(2, "E")
    wait(15s)
    expect card(tab)[0] == "Matched pair" and tab.texts(css(".offer a.serial")) == ["S", "T"]
  })
}

// A spare weighs 100.5 g, and half a gram more for each step.
type SpareStep = Int where 0 <= it <= 12
type Kind = sound | damaged | other_design
type Others = List<(SpareStep, Kind)> where it.size <= 4

test "an offer advises removing the opposite blade just if that then gets a pair" (
  others: Others,
  is_slot_empty: Bool,
) with test_tabs {
  set_time_limit(2m)
  play(() => {
    shop = doubly_damaged_rig()
    if is_slot_empty { shop.remove(1, "D") }
    shop.register([("S", 100)], part_number: "P")
    for at, (step, kind) in others {
      part_number = if kind == :other_design { "Q" } else { "P" }
      shop.register([("N{at}", Grams.units(10_050 + 50 * step))], part_number: part_number)
      if kind == :damaged { shop.damage("N{at}") }
    }

    shown = card(shop.open_slot(shop.tess, 1))
    expect shown[0] == "Closest single spare" and shop.offered(1) == ["1 S"]
    shop.remove(2, "E")
    expect shown[5..] == [if shop.offered(1).size == 2 { advice_to_remove } else { no_pair }]
  })
}
