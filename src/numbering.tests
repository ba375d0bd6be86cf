import tasks
import test_tabs { css }
import server/scenarios { kill, start }
import ./account { signed_in }
import ./fitting
import ./history { sentences }
import ./main { play }
import ./people { engineer }
import ./rotor_set_up
import ./rotor_set_up { Settings }
import ./workshop { Workshop, bare_rig }

with scenarios

// The rotor is approved, and holds F-1 and F-2. F-3 is a spare, and all three are FAN.
fn approved_rig(takes: List<Text> = ["FAN"]) -> Workshop {
  shop = bare_rig(2, takes)
  shop.register([("F-1", 100), ("F-2", 100), ("F-3", 100)], part_number: "FAN")
  shop.fit(1, "F-1")
  shop.fit(2, "F-2")
  shop.approve()
  shop
}

fn part_numbers(shop: Workshop) -> Text {
  ["F-1", "F-2", "F-3"].map(serial => Text(shop.blade(serial).part_number else "-")).join(" ")
}

fn renumbering(serial: Str, was: Text?, now: Text?) -> calls.ExportCall<Numbering> {
  change = Edit.of(Numbering { part_number: was }, Numbering { part_number: now })
  Server.numbering.update(serial, change)
}

test "a change that's refused, or that changes nothing, leaves no trace" {
  play(() => {
    shop = approved_rig()
    before = shop.events(:everything)
    refusal = "F-1 is in slot 1 of Rig A, which takes only FAN."
    expect shop.renumber("F-3\nF-1", "NOISE") fails e and e.message == refusal
    expect shop.renumber("F-3\nX-9", "NOISE") fails e and e.message == "X-9 isn't in the register."
    expect shop.eve.send(renumbering("F-1", "FAN", none)) fails e and e.message == refusal
    expect shop.tess.send(renumbering("F-3", "FAN", "NOISE")) fails e and e.kind is :forbidden
    expect shop.tess.send(Server.numbering.update_list("F-3", "NOISE")) fails e
      and e.message == "Only an engineer can change a blade's part number."

    expect shop.eve.send(renumbering("F-1", "FAN", "fan")).part_number == "FAN"
    shop.renumber("F-1", "fan")
    expect part_numbers(shop) == "FAN FAN FAN" and shop.rotor().stage == :approved
    expect shop.events(:everything) == before
  })
}

test "an approved rotor's blades are numbered in one list, and it can then be given a list" {
  play(() => {
    shop = bare_rig(2, [])
    shop.register([("A-1", 100), ("A-2", 100)])
    shop.fit(1, "A-1")
    shop.fit(2, "A-2")
    shop.approve()
    expect shop.set_list(["FAN"]) fails e
      and e.message.starts_with("A-1 has no part number, and is in slot 1.")
    shop.renumber("A-1\nA-2", "FAN")
    expect shop.rotor().stage == :ready
    shop.set_list(["FAN"])

    kill()
    start([])
    change = state.Event.renumbered(none, "FAN")
    for serial in ["A-1", "A-2"] {
      expect shop.blade(serial).part_number == "FAN" and shop.events(:blade(serial))[0] == change
    }

    expect shop.rotor().layout.takes == ["FAN"]
    expect shop.events(:rotor(shop.rotor_id))[..5]
      == [:list_changed([], ["FAN"]), change, :approval_cancelled, change, :approved]
  })
}

test "a spare's part number is changed or cleared, even if it's damaged, and approvals stand" {
  play(() => {
    shop = approved_rig()
    shop.damage("F-3")
    _ = signed_in("admin").send(renumbering("F-3", "FAN", " noise "))
    expect shop.eve.send(renumbering("F-3", "FAN", "FAN-B")) fails e
      and e.code == "changed_elsewhere"
    shop.renumber("F-3", none)
    expect shop.events(:blade("F-3"))[..2]
      == [:renumbered("NOISE", none), :renumbered("FAN", "NOISE")]
    expect shop.blade("F-3").damage == ["Cracked"] and shop.rotor().stage == :approved
  })
}

test "a fitted blade can become another design that its rotor takes, which cancels the approval" {
  play(() => {
    shop = approved_rig(["FAN", "FAN-B"])
    _ = shop.eve.send(renumbering("F-2", "FAN", "FAN-B"))
    expect part_numbers(shop) == "FAN FAN-B FAN" and shop.rotor().stage == :ready
  })
}

expect serials_in(" f-2\t\r\n\n\u{a0}\nF-1\u{a0}\nF-2\n") == ["F-2", "F-1"]
expect serials_in(" \n") fails e and e.message == "Enter a line for each blade."

test "a list has up to 1,000 blades, apart from blank lines and repeats" {
  var text = ""
  for number in 1..=1_000 { text.add("B-{number}\n\nb-{number}\n") }
  expect serials_in(text).size == 1_000
  expect serials_in(text + "B-0") fails e and e.message == "Paste up to 1,000 blades at a time."
}

test "a fitting, a new part number and a new list race, and the rotor takes what it ends with" {
  play(() => {
    (shop, ed) = (bare_rig(2, ["FAN", "NOISE"]), engineer("ed"))
    shop.register([("X", 100)], part_number: "FAN")
    was = Settings { name: "Rig A", tolerance: 1, takes: ["FAN", "NOISE"] }
    narrowing = Edit.of(was, Settings { ..was, takes: ["FAN"] })
    simulate(only: [], () => {
      replies = tasks.map_index(3, i => match i {
        0 => shop.tess.post_call(Server.fitting.fit(shop.rotor_id, 1, "X"))
        1 => shop.eve.post_call(Server.numbering.update_list("X", "NOISE"))
        else => ed.post_call(Server.rotor_set_up.update(shop.rotor_id, narrowing))
      })

      // Any two go together, so just the last is refused.
      done = [
        shop.slots() == "X -",
        shop.blade("X").part_number == "NOISE",
        shop.rotor().layout.takes == ["FAN"],
      ]
      expect done.count(it => it) == 2
      for i, reply in replies { expect (reply.status() == 400) != done[i] }
    })
  })
}

test "a list is done whole or not at all, even if the server crashes or its disk fails" {
  play(() => {
    shop = approved_rig([])
    call = Server.numbering.update_list("F-1\nF-2\nF-3", "NOISE")
    _ = simulate(() => shop.eve.post_call(call))
    expect (part_numbers(shop), shop.rotor().stage) is ("FAN FAN FAN", :approved)
      | ("NOISE NOISE NOISE", :ready)
  })
}

// ## Through the page

test "an engineer changes and clears a part number on the blade's screen" with test_tabs {
  play(() => {
    shop = approved_rig()
    expect not shop.tess.open_tab("/blades/F-3").is_visible("Change part number")
    tab = shop.eve.open_tab("/blades/F-3")
    for (typed, shown) in [(" noise", "NOISE"), (" ", "None"), ("fan-b", "FAN-B"), ("", "None")] {
      tab.click("Change part number")
      tab.type("Part number", typed)
      tab.click("Save")
      expect tab.texts(css(".stats dd"))[1] == shown
    }

    expect sentences(tab)[1..4] == [
      "The part number of F-3 was changed from none to FAN-B.",
      "The part number of F-3 was changed from NOISE to none.",
      "The part number of F-3 was changed from FAN to NOISE.",
    ]

    tab.visit("/blades/F-2")
    tab.click("Change part number")
    expect tab.value("Part number") == "FAN"
    tab.type("Part number", "NOISE")
    tab.click("Save")
    expect tab.texts(css(".field-error")) == ["F-2 is in slot 2 of Rig A, which takes only FAN."]
  })
}

test "an engineer pastes serial numbers, to set their part numbers or clear them" with test_tabs {
  play(() => {
    shop = approved_rig([])
    expect not shop.tess.open_tab("/blades").is_visible("Set part numbers")
    tab = shop.eve.open_tab("/blades")
    tab.click("Set part numbers")
    tab.type("Serial numbers", "f-3\nx-9")
    tab.type("Their part number", "noise")
    tab.click("Set them all")
    expect tab.texts(css(".field-error")) == ["X-9 isn't in the register."]
    tab.type("Serial numbers", "f-3\n\nF-1\nF-3\n")
    tab.click("Set them all")
    expect tab.is_visible("Saved for 2 blades.") and part_numbers(shop) == "NOISE FAN NOISE"

    tab.click("Set part numbers")
    tab.type("Serial numbers", "F-2")
    tab.click("Clear them all")
    expect part_numbers(shop) == "NOISE - NOISE"
  })
}
