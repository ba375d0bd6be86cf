import test_tabs { css }
import server/scenarios { becomes_true }
import ./history { sentences }
import ./main { play }
import ./people { engineer, technician }
import ./rotor_set_up
import ./workshop { Workshop, empty_rig, full_rig }
import ./damage

test "a serial number is registered once, however it's typed" with scenarios {
  play(() => {
    ann = technician()
    ann.send(Server.blades.register(" fb-1 ", 4512.3))
    expect ann.send(Server.blades.register("FB-1", 4000)) fails e
      and e.message == "FB-1 is already in the register."
    rotor_id = engineer().send(Server.rotor_set_up.create("Rig A", 2, 1))
    expect ann.send(Server.blades.spares(rotor_id)) == [Spare { serial: "FB-1", weight: 4512.3 }]
  })
}

test "a no-break space is trimmed from a pasted serial number, but from no single one"
    with scenarios {
  play(() => {
    shop = empty_rig()
    expect shop.tess.send(Server.blades.register_list("\u{a0}n-1\u{a0}\t100")) == 1
    expect shop.blade("N-1").weight == 100
    expect shop.blade("\u{a0}N-1") fails e and e.kind is :not_found

    // `Server.blades.register` can't be given text that its type rules out.
    reply = shop.tess.with_header("idempotency-key", "k1")
      .post("/_calls/blades/register", "\{\"serial\": \"\u{a0}n-2\", \"weight\": 100}")
    expect reply.status() == 400
      and reply.body.contains("Enter up to 32 letters, digits and the marks")
    expect shop.blade("N-2") fails e and e.kind is :not_found
  })
}

test "a mistake in a new blade is explained, and what was typed stays" with scenarios, test_tabs {
  play(() => {
    tab = technician().open_tab("/blades")
    tab.click("Register blades")
    tab.type(css("[name=serial]"), "FB-1")
    tab.type("Weight in grams", "0")
    tab.click("Register")
    expect tab.is_visible("Enter a weight from 0.01 to 100,000 grams.")
    tab.type("Weight in grams", "4512.3")
    tab.click("Register")
    expect tab.is_visible("1 blade registered") and tab.is_focused(css("[name=serial]"))
    tab.click("Done")
    expect tab.texts(css("tbody td")) == ["FB-1", "None", "4512.30", "Spare", "In stock", ""]
  })
}

test "a blade is only reweighed or struck off once it's out of its rotor" with scenarios {
  play(() => {
    shop = full_rig()
    reweighing = Server.blades.reweigh("A", Edit<Weight>.of(100, 99.5))
    refusal = "A has to be removed from slot 1 of Rig A first."
    expect shop.tess.send(reweighing) fails e and e.message == refusal
    expect shop.strike_off("A") fails e and e.message == refusal

    shop.remove(1, "A")
    _ = shop.tess.send(reweighing)
    expect shop.blade("A").weight == 99.5
    expect shop.eve.send(Server.blades.reweigh("A", Edit<Weight>.of(100, 98))) fails e
      and e.code == "changed_elsewhere"

    striking = shop.striking_off("A")
    expect shop.tess.send(striking) fails e and e.kind is :forbidden
    shop.eve.send(striking)
    expect shop.blade("A") fails e and e.kind is :not_found
  })
}

test "the register counts each blade once, and says where it is" with scenarios, test_tabs {
  play(() => {
    shop = full_rig()
    shop.register([("E", 90), ("F", 91)])
    shop.damage("B")
    shop.damage("F")
    tab = shop.eve.open_tab("/blades")
    expect tab.texts(css(".stats dt")) == ["Registered", "Spare", "Fitted", "Damaged"]
    expect tab.texts(css(".stats dd")) == ["6", "1", "3", "2"]
    cells = tab.texts(css("tbody td"))
    expect cells[6..12] == ["B", "None", "110.00", "Damaged", "Rig A, slot 2", "Cracked"]
    expect cells[12..18] == ["C", "None", "100.40", "Fitted", "Rig A, slot 3", ""]
    tab.type(css("input[type=search]"), "cracked")
    expect becomes_true(2s, () => tab.texts(css("tbody .serial")) == ["B", "F"])
    tab.click("F")
    tab.back()
    expect tab.texts(css("tbody .serial")) == ["B", "F"]
    tab.click("Rig A, slot 2")
    expect tab.name_of(css(".slot[aria-pressed=true]")) == "Slot 2: B, 110.00 g, damaged"
    expect tab.count(css(".ring .damaged")) == 1 and tab.count(css("#slot-2 .damaged")) == 1
  })
}

test "a blade is damaged, passed, reweighed and struck off from its screen"
    with scenarios, test_tabs {
  play(() => {
    shop = empty_rig()
    shop.register([("P/7", 80)])
    tab = shop.eve.open_tab("/blades")
    tab.click("P/7")
    tab.click("Report damage")
    tab.type("What's wrong with it?", "Nicked tip")
    tab.click("Mark as damaged")
    expect tab.is_visible("Damaged: Nicked tip")
    expect not shop.tess.open_tab(tab.address()).is_visible("Pass as sound")
    tab.click("Pass as sound")
    tab.click("Reweigh")
    tab.type("Weight in grams", "79.85")
    tab.click("Save")
    expect tab.texts(css(".stats dd")) == ["79.85 g", "None", "In stock"]
    expect sentences(tab) == [
      "P/7 was reweighed at 79.85 g, from 80.00 g.",
      "P/7 was passed as sound.",
      "P/7 was reported as damaged: Nicked tip",
      "P/7 was registered at 80.00 g.",
    ]

    tab.click("Strike off")
    tab.click("Strike it off")
    expect tab.address() == "/blades" and tab.texts(css("tbody .serial")) == ["A", "B", "C", "D"]
    expect tab.is_visible("P/7 has been struck off.")
    tab.visit("/history")
    expect sentences(tab)[..2]
      == ["P/7 was struck off the register.", "P/7 was reweighed at 79.85 g, from 80.00 g."]
  })
}

test "a pasted list is registered whole or not at all" with scenarios, test_tabs {
  play(() => {
    shop = empty_rig()
    tab = shop.tess.open_tab("/blades")
    tab.click("Register blades")
    tab.click("Paste a list")
    tab.type("Serial numbers and weights", "E\t90\nb\t91")
    tab.click("Register all")
    expect tab.is_visible("B is already in the register.")
    expect shop.blade("E") fails e and e.kind is :not_found
    tab.type("Serial numbers and weights", "E\t90\nF\t91")
    tab.click("Register all")
    expect tab.is_visible("2 blades registered.") and shop.blade("F").weight == 91
  })
}

type Work = damage | pass | reweigh(is_heavier: Bool) | fit | remove | register_again

// Does the work on blade A, if that's allowed and would change it. Returns whether it did.
fn try_work(shop: Workshop, work: Work) -> Bool {
  blade = shop.blade("A")
  (is_damaged, is_fitted) = (not blade.damage.is_empty(), blade.position is not none)
  match work {
    :damage => shop.damage("A")
    :pass if is_damaged => shop.pass("A")
    :reweigh(is_heavier) if not is_fitted and is_heavier != (blade.weight > 100) => {
      change = Edit<Weight>.of(blade.weight, if is_heavier { 101 } else { 100 })
      _ = shop.tess.send(Server.blades.reweigh("A", change))
    }
    :fit if not is_fitted and not is_damaged => shop.fit(1, "A")
    :remove if is_fitted => shop.remove(1, "A")
    :register_again if not is_fitted => {
      shop.strike_off("A")
      shop.register([("A", blade.weight)])
    }
    else => return false
  }

  true
}

test "no decision on a blade is taken from before any work on it, even if that was undone" (
  steps: [Work; 12],
) with scenarios {
  set_time_limit(2m)
  play(() => {
    shop = empty_rig()
    var old_screens = List<ShownBlade>()
    for work in steps {
      shown = shop.blade("A")
      if try_work(shop, work) { old_screens.push(shown) }
      for screen in old_screens {
        expect shop.eve.send(Server.damage.pass_as_sound(Seen.of(screen))) fails e
          and e.kind is :invalid
        expect shop.eve.send(Server.blades.strike_off(Seen.of(screen))) fails e
          and e.kind is :invalid
      }
    }
  })
}

// ## Part numbers

test "a pasted list's part number is tidied, and goes to every line" with scenarios, test_tabs {
  play(() => {
    shop = empty_rig()
    tab = shop.tess.open_tab("/blades")
    tab.click("Register blades")
    tab.click("Paste a list")
    tab.type("Serial numbers and weights", "P-1 100\nP-2 100.5")
    tab.type(css("[name=part_number]"), "FAN A")
    tab.click("Register all")
    expect tab.has_text(css(".field-error"), "Enter up to 32 letters, digits and the marks")
    expect shop.blade("P-1") fails e and e.kind is :not_found
    tab.type(css("[name=part_number]"), " fan-a ")
    tab.click("Register all")
    expect shop.blade("P-1").part_number == "FAN-A" and shop.blade("P-2").part_number == "FAN-A"
    expect shop.tess.send(Server.blades.register_list("P-3 100 FAN-A")) fails e
      and e.message.starts_with("Line 1: Write a serial number and a weight")
  })
}

test "a blade that's registered again has the part number that's given then, and its damage"
    with scenarios, test_tabs {
  play(() => {
    shop = empty_rig()
    shop.register([("P-1", 100)], part_number: "FAN-A")
    shop.damage("P-1")
    expect shop.blade("P-1").part_number == "FAN-A"
    shop.strike_off("P-1")
    given: Text? = each("NOISE", none)
    shop.register([("P-1", 100)], part_number: given)
    expect shop.blade("P-1").part_number == given and shop.blade("P-1").status == :damaged

    tab = shop.tess.open_tab("/blades/P-1")
    expect tab.texts(css(".stats dd")) == ["100.00 g", given else "None", "In stock"]
    expect sentences(tab)[3] == "P-1 was registered at 100.00 g, with the part number FAN-A."
  })
}

test "the form for one blade keeps the part number for the next" with scenarios, test_tabs {
  play(() => {
    tess = technician()
    tab = tess.open_tab("/blades")
    tab.click("Register blades")
    for (serial, typed) in [
      ("A", some("fan")), ("B", none), ("C", none), ("D", some(" ")), ("E", none),
    ] {
      tab.type(css("[name=serial]"), serial)
      tab.type("Weight in grams", "100")
      if typed is some(number) { tab.type(css("[name=part_number]"), number) }
      tab.click("Register")
      expect tab.value(css("[name=serial]")) == "" and tab.value("Weight in grams") == ""
    }

    expect tess.send(Server.blades.list()).map(blade => blade.part_number else "-")
      == ["FAN", "FAN", "FAN", "-", "-"]
  })
}

test "the register is searched and filtered by part number, or for none" with scenarios, test_tabs {
  play(() => {
    shop = empty_rig()
    shop.register([("E", 90), ("F", 91)], part_number: "NOISE")
    shop.register([("G", 92)], part_number: "NONE")
    tab = shop.tess.open_tab("/blades")
    expect tab.texts(css("tbody td"))[24..27] == ["E", "NOISE", "90.00"]
    tab.type(css("input[type=search]"), "noise")
    expect becomes_true(2s, () => tab.texts(css("tbody .serial")) == ["E", "F"])
    tab.type(css("input[type=search]"), "none")
    expect becomes_true(2s, () => tab.texts(css("tbody .serial")) == ["A", "B", "C", "D", "G"])

    tab.visit("/blades")
    tab.click("Filter by Part number")
    tab.click("None")
    expect tab.texts(css("tbody .serial")) == ["A", "B", "C", "D"]
    tab.click("NOISE")
    tab.reload()
    expect tab.texts(css("tbody .serial")) == ["A", "B", "C", "D", "E", "F"]
    tab.click("Filter by Part number (2)")
    tab.click("None")
    expect tab.texts(css("tbody .serial")) == ["E", "F"]
  })
}

test "a slot's panel, an offer and a plan show each blade's part number" with scenarios, test_tabs {
  play(() => {
    shop = empty_rig()
    shop.register([("E", 90)], part_number: "FAN-A")
    shop.register([("F", 90.5)], part_number: "FAN-B")
    shop.fit(1, "E")
    tab = shop.open_slot(shop.tess, 3)
    expect tab.texts(css(".tile .part-number")) == ["FAN-A"]
    expect tab.texts(css(".offer .part-number")) == ["FAN-B"]
    tab.click("Pair up from stock")
    expect tab.texts(css("dialog .moves .part-number")) == ["FAN-B"]
  })
}
