// A rotor's list of the part numbers that it takes, and what that does to fitting, offers and
// plans.
import test_tabs { BrowserTab, css, role }
import server/scenarios { becomes_true, wait }
import ../share/measures { Grams, Spare }
import ./history { sentences }
import ./main { play }
import ./offers
import ./plans
import ./workshop { Workshop, bare_rig, open_history, open_settings }

with scenarios

// The rotor is empty and takes FAN. The spares all match, but only F-1 and F-2 are FAN.
fn mixed_stock() -> Workshop {
  shop = bare_rig(4, ["FAN"])
  shop.register([("F-1", 100), ("F-2", 100.4)], part_number: "FAN")
  shop.register([("N-1", 100.1), ("N-2", 100.2)], part_number: "NOISE")
  shop.register([("U-1", 100.3)])
  shop
}

test "a rotor is only planned or fitted with blades that it takes, until its list is emptied" {
  play(() => {
    shop = mixed_stock()
    expect shop.planned() == ["1 F-2", "3 F-1"]
    expect shop.fit(1, "N-1") fails e and e.message == "N-1 is NOISE, and Rig A takes only FAN."
    expect shop.fit(1, "U-1") fails e
      and e.message == "U-1 has no part number, and Rig A takes only FAN."

    shop.set_list([])
    shop.tess.send(shop.accepting_plan())
    expect shop.rotor().stage == :ready
  })
}

test "listed designs mix, and only a real change to the list is recorded or cancels the approval" {
  play(() => {
    shop = bare_rig(2, ["fan-b", "FAN-A"])
    shop.register([("A-1", 100), ("A-2", 100.8)], part_number: "FAN-A")
    shop.register([("B-1", 100.3)], part_number: "FAN-B")
    shop.fit(1, "A-1")
    expect shop.offered(2) == ["2 B-1"]
    shop.fit(2, "B-1")
    shop.approve()

    approved = shop.rotor()
    shop.set_list(["FAN-A", "FAN-B", "fan-a"])
    expect shop.set_list(["FAN-A"]) fails e
      and e.message.starts_with("B-1 is FAN-B, and is in slot 2.")
    expect shop.rotor() == approved and approved.stage == :approved

    shop.set_list(["FAN-C", "FAN-A", "FAN-B"])
    expect shop.rotor().stage == :ready
    expect shop.events(:rotor(shop.rotor_id))[..2]
      == [:approval_cancelled, :list_changed(["FAN-A", "FAN-B"], ["FAN-A", "FAN-B", "FAN-C"])]
  })
}

test "a list has to take a damaged blade too, and one with no part number" {
  play(() => {
    shop = bare_rig(4, [])
    shop.register([("X", 100)], part_number: each(some("NOISE"), none))
    shop.fit(4, "X")
    if each(true, false) { shop.damage("X") }
    expect shop.set_list(["FAN"]) fails e
      and e.message.starts_with("X ")
      and e.message.contains("slot 4")
  })
}

test "a list has up to 8 different part numbers, each written as a serial number is" {
  play(() => {
    eight: List<Text> = ["A", "B", "C", "D", "E", "F", "G", "H"]
    shop = bare_rig(2, eight.reversed() + [" a ", "h"])
    expect shop.rotor().layout.takes == eight
    expect shop.set_list(eight + ["I"]) fails e
      and e.message == "List up to 8 different part numbers."
    wrong: Text = each("FAN A", "", "-A", "A".repeat(33))
    expect shop.set_list(["A", wrong]) fails e
      and e.message.starts_with("“{wrong}” isn't a part number.")
  })
}

test "a first pair goes by the median of the spares that the rotor takes" {
  play(() => {
    shop = bare_rig(2, ["NOISE"])
    shop.register(
      [("N-1", 300), ("N-2", 300.5), ("N-3", 310), ("N-4", 310.4), ("N-5", 320), ("N-6", 320.2)],
      part_number: "NOISE",
    )
    for number in 1..=7 { shop.register([("F-{number}", 4500)], part_number: "FAN") }
    expect shop.offered(1) == ["1 N-3", "2 N-4"]
  })
}

test "a pair is offered if no spare that's taken is close, and refused once one is" with test_tabs {
  play(() => {
    shop = bare_rig(2, ["FAN"])
    shop.register([("F-1", 100), ("F-2", 100), ("F-3", 103), ("F-4", 103.5)], part_number: "FAN")
    shop.register([("N-1", 100)], part_number: "NOISE")
    shop.fit(1, "F-1")
    shop.fit(2, "F-2")
    shop.damage("F-1")
    expect shop.offered(1) == ["1 F-3", "2 F-4"]
    tab = shop.open_rotor(shop.tess)
    expect tab.has_text(css(".offer"), "The closest, F-3, is 3.00 g away.")

    accepting = shop.accepting_offer(1)
    shop.renumber("N-1", "FAN")
    expect shop.tess.send(accepting) fails e and e.message.starts_with("The offer has changed")
    expect shop.offered(1) == ["1 N-1"] and shop.slots() == "F-1 F-2"
  })
}

test "a plan is the fullest of the spares that are taken, and is refused once one of them isn't" {
  play(() => {
    shop = bare_rig(4, ["FAN"])
    shop.register([("F-1", 100), ("F-2", 101), ("F-3", 99.2), ("F-4", 100.5)], part_number: "FAN")
    shop.register([("N-1", 100), ("N-2", 101)], part_number: "NOISE")
    shop.fit(1, "F-1")
    shop.fit(2, "F-2")
    accepting = shop.accepting_plan()
    expect shop.planned() == ["3 F-3", "4 F-4"]
    shop.renumber("F-3", "NOISE")
    expect shop.tess.send(accepting) fails e and e.message.starts_with("The plan has changed")
    expect shop.slots() == "F-1 F-2 - -"
  })
}

test "a tie goes by serial number, and a new part number outdates an offer even if it's taken" {
  play(() => {
    shop = bare_rig(2, ["P", "Q"])
    shop.register([("A", 100), ("S-9", 100.2), ("S-10", 100.2)], part_number: "P")
    shop.fit(1, "A")
    expect shop.offered(2) == ["2 S-10"] and shop.planned() == ["2 S-10"]
    (old_offer, old_plan) = (shop.accepting_offer(2), shop.accepting_plan())
    shop.renumber("S-10", "Q")
    expect shop.tess.send(old_offer) fails e and e.message.starts_with("The offer has changed")
    expect shop.tess.send(old_plan) fails e and e.message.starts_with("The plan has changed")

    expect (shop.offer(2)?.moves else []).map(move => copy move.incoming)
      == [Spare { serial: "S-10", weight: 100.2, part_number: "Q" }]
    shop.tess.send(shop.accepting_offer(2))
    expect shop.slots() == "A S-10"
  })
}

type Tenths = Int where 0 <= it <= 40

data Weighed { tenths: Tenths, is_taken: Bool }

fn everything_offered(shop: Workshop) -> (List<offers.Advice>, plans.Plan) {
  (List.filled_by(6, at => shop.advice(at + 1)), shop.plan())
}

// The serial numbers of the two kinds are interleaved, since those settle ties.
test "spares that a rotor doesn't take make no difference to its offers or its plan" (
  stock: [Weighed; 14],
  fitted_count: u8,
  is_damaged: Bool,
) {
  set_time_limit(2m)
  play(() => {
    shop = bare_rig(6, ["FAN-A", "FAN-B"])
    for slot in 1..=fitted_count % 3 {
      shop.register([("IN-{slot}", Grams.units(10_000 + 120 * slot))], part_number: "FAN-A")
      shop.fit(slot, "IN-{slot}")
      if is_damaged and slot == 1 { shop.damage("IN-1") }
    }

    register_some(shop, stock, true, ["FAN-A", "FAN-B"])
    alone = everything_offered(shop)
    register_some(shop, stock, false, ["FAN", none])
    expect everything_offered(shop) == alone
  })
}

fn register_some(shop: Workshop, stock: [Weighed], is_taken: Bool, part_numbers: List<Text?>) {
  for at, blade in stock {
    if blade.is_taken != is_taken { continue }
    shop.register([("S-{at}", Grams.units(10_000 + 10 * blade.tenths))], part_numbers[at % 2])
  }
}

// ## Through the page

const list_field = "Part numbers that it takes"

fn heading(tab: BrowserTab) -> List<Text> { tab.texts(css(".takes span")) }

test "a rotor's screen counts and lists only the spares that it takes" with test_tabs {
  play(() => {
    shop = mixed_stock()
    tab = shop.open_rotor(shop.tess)
    expect heading(tab) == ["Takes only FAN", "2 suitable spares in stock"]
    tab.press_in("Choose a spare", "down")
    expect tab.texts(role(:option)) == ["F-1 · 100.00 g", "F-2 · 100.40 g"]
    tab.type("Choose a spare", "N-")
    expect tab.is_visible("No such FAN spare")
    tab.type("Choose a spare", "N-1")
    expect tab.is_visible("N-1 is NOISE, and Rig A takes only FAN.")

    shop.set_list([])
    expect becomes_true(
      15s,
      () => heading(tab) == ["Takes any blade", "5 suitable spares in stock"],
    )
    shop.fit(2, "N-1")
    shop.damage("U-1")
    expect becomes_true(15s, () => heading(tab)[1] == "3 suitable spares in stock")
  })
}

test "an engineer sets up a rotor with a list, even if its last entry has no comma" with test_tabs {
  play(() => {
    tab = mixed_stock().eve.open_tab("/")
    tab.click("New rotor")
    tab.type("Name", "Rig B")
    tab.type("Slots", "2")
    tab.type("Tolerance in grams", "1")
    tab.type(list_field, "noise, fan a,")
    tab.click("Create rotor")
    expect tab.has_text(css(".form-error"), "“fan a” isn't a part number.")
    tab.click("Remove: fan a")
    tab.type(list_field, "fan")
    tab.click("Create rotor")
    expect heading(tab) == ["Takes only FAN or NOISE", "4 suitable spares in stock"]
    open_history(tab)
    expect sentences(tab)
      == ["Rig B was set up with 2 slots and a tolerance of 1.00 g, to take only FAN or NOISE."]
  })
}

test "an engineer edits a list, and is told of a blade that it would leave out" with test_tabs {
  play(() => {
    shop = mixed_stock()
    shop.fit(2, "F-1")
    tab = shop.open_rotor(shop.eve)
    open_settings(tab)
    tab.click("Remove: FAN")
    tab.type(list_field, "noise")
    tab.click("Save")
    expect tab.has_text(css(".field-error"), "F-1 is FAN, and is in slot 2.")
    tab.type(list_field, "fan")
    tab.click("Save")
    expect heading(tab)[0] == "Takes only FAN or NOISE"

    open_settings(tab)
    for number in ["FAN", "NOISE"] { tab.click("Remove: {number}") }
    tab.click("Save")
    open_history(tab)
    expect sentences(tab)[..2] == [
      "Rig A was changed from taking only FAN or NOISE to taking any blade.",
      "Rig A was changed from taking only FAN to taking only FAN or NOISE.",
    ]
  })
}

test "renaming a rotor doesn't undo someone else's change to its list" with test_tabs {
  play(() => {
    shop = mixed_stock()
    tab = shop.open_rotor(shop.eve)
    open_settings(tab)
    tab.type("Name", "Rig One")
    shop.set_list(["NOISE"])
    wait(each(0s, 15s))
    tab.click("Save")
    tab.click("Save")
    expect shop.rotor().name == "Rig One" and shop.rotor().layout.takes == ["NOISE"]
  })
}

test "when nothing fits, the offer and the plan say which part numbers would do" with test_tabs {
  play(() => {
    shop = bare_rig(2, ["FAN-B", "FAN-A"])
    shop.register([("A-1", 100)], part_number: "FAN-A")
    shop.register([("N-1", 100)], part_number: "NOISE")
    shop.fit(1, "A-1")
    tab = shop.open_rotor(shop.tess)
    expect tab.texts(css(".offer p")) == [
      "There are no spares that this rotor takes. It would take one blade of 99.00 to 101.00 g, or two spares within 1.00 g of each other.",
      "A spare needs the part number FAN-A or FAN-B.",
    ]

    tab.click("Pair up from stock")
    expect tab.has_text(css("dialog .alert"), "A spare needs the part number FAN-A or FAN-B.")
  })
}
