// A rotor's list of the part numbers that it takes, and what that does to fitting, offers and
// plans.
import calls { Seen }
import server/scenarios
import ../share/rotor_layout { Slot }
import ./fitting { Move }
import ./history
import ./main { play }
import ./offers
import ./plans
import ./state { Event }
import ./workshop { Workshop, bare_rig }

with scenarios

fn listing(moves: [Move]) -> List<Text> { moves.map(move => "{move.slot} {move.incoming.serial}") }

fn planned(shop: Workshop) -> List<Text> {
  listing(shop.tess.send(Server.plans.propose(shop.rotor_id)).moves)
}

fn offered(shop: Workshop, slot: Slot) -> List<Text> {
  listing(shop.tess.send(Server.offers.advice(shop.rotor_id, slot)).offer?.moves else [])
}

fn events(shop: Workshop) -> List<Event> {
  shop.eve.send(Server.history.page(:rotor(shop.rotor_id), none)).entries.map(it => copy it.event)
}

// The rotor is empty and takes FAN. The spares all match, but only F-1 and F-2 are FAN.
fn mixed_stock() -> Workshop {
  shop = bare_rig(4, ["FAN"])
  shop.register([("F-1", 100), ("F-2", 100.4)], part_number: "FAN")
  shop.register([("N-1", 100.1), ("N-2", 100.2)], part_number: "NOISE")
  shop.register([("U-1", 100.3)])
  shop
}

test "a rotor is only planned or fitted with blades that it takes, until its list is emptied" {
  play(() => {
    shop = mixed_stock()
    expect planned(shop) == ["1 F-2", "3 F-1"]
    expect shop.fit(1, "N-1") fails e and e.message == "N-1 is NOISE, and Rig A takes only FAN."
    expect shop.fit(1, "U-1") fails e
      and e.message == "U-1 has no part number, and Rig A takes only FAN."

    shop.set_list([])
    shop.tess.send(
      Server.plans.accept(Seen.of(shop.tess.send(Server.plans.propose(shop.rotor_id))))
    )
    expect shop.rotor().stage == :ready
  })
}

test "listed designs mix, and only a real change to the list is recorded or cancels the approval" {
  play(() => {
    shop = bare_rig(2, ["fan-b", "FAN-A"])
    shop.register([("A-1", 100), ("A-2", 100.8)], part_number: "FAN-A")
    shop.register([("B-1", 100.3)], part_number: "FAN-B")
    shop.fit(1, "A-1")
    expect offered(shop, 2) == ["2 B-1"]
    shop.fit(2, "B-1")
    shop.approve()

    approved = shop.rotor()
    shop.set_list(["FAN-A", "FAN-B", "fan-a"])
    expect shop.set_list(["FAN-A"]) fails e
      and e.message.starts_with("B-1 is FAN-B, and is in slot 2.")
    expect shop.rotor() == approved and approved.stage == :approved

    shop.set_list(["FAN-C", "FAN-A", "FAN-B"])
    expect shop.rotor().stage == :ready
    expect events(shop)[..2]
      == [:approval_cancelled, :list_changed(["FAN-A", "FAN-B"], ["FAN-A", "FAN-B", "FAN-C"])]
  })
}

test "a list has to take a damaged blade too, and one with no part number" {
  play(() => {
    shop = bare_rig(4, [])
    shop.register([("X", 100)], part_number: each(some("NOISE"), none))
    shop.fit(4, "X")
    if each(true, false) { shop.damage("X") }
    expect shop.set_list(["FAN"]) fails e
      and e.message.starts_with("X ")
      and e.message.contains("slot 4")
  })
}

test "a list has up to 8 different part numbers, each written as a serial number is" {
  play(() => {
    eight: List<Text> = ["A", "B", "C", "D", "E", "F", "G", "H"]
    shop = bare_rig(2, eight.reversed() + [" a ", "h"])
    expect shop.rotor().layout.takes == eight
    expect shop.set_list(eight + ["I"]) fails e
      and e.message == "List up to 8 different part numbers."
    wrong: Text = each("FAN A", "", "-A", "A".repeat(33))
    expect shop.set_list(["A", wrong]) fails e
      and e.message.starts_with("{wrong} isn't a part number.")
  })
}

test "a first pair goes by the median of the spares that the rotor takes" {
  play(() => {
    shop = bare_rig(2, ["NOISE"])
    shop.register(
      [("N-1", 300), ("N-2", 300.5), ("N-3", 310), ("N-4", 310.4), ("N-5", 320), ("N-6", 320.2)],
      part_number: "NOISE",
    )
    for number in 1..=7 { shop.register([("F-{number}", 4500)], part_number: "FAN") }
    expect offered(shop, 1) == ["1 N-3", "2 N-4"]
  })
}
