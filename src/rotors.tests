import calls { Edit, Seen }
import test_tabs { BrowserTab, css }
import server/scenarios
import ../share/rotor_layout { SlotCount }
import ./account { signed_in }
import ./fitting
import ./history { sentences }
import ./main { play }
import ./people { technician }
import ./workshop { bare_rig, empty_rig, full_rig, open_history, open_settings }
import ./rotor_set_up
import ./rotor_set_up { Settings }
import ./blades

with scenarios, test_tabs

test "an engineer sets up a rotor, and is told what's wrong with their first tries" {
  play(() => {
    tab = empty_rig().eve.open_tab("/")
    tab.click("New rotor")
    tab.type("Name", "rig a")
    tab.type("Slots", "7")
    tab.type("Tolerance in grams", "0.5")
    tab.click("Create rotor")
    expect tab.is_visible("Enter an even number of slots, from 2 to 120.")
    tab.type("Slots", "6")
    tab.click("Create rotor")
    expect tab.is_visible("Another rotor has that name.")
    tab.type("Name", "Rig B")
    tab.click("Create rotor")
    expect tab.is_visible("6 slots · opposite blades within 0.50 g")
    expect tab.count(css(".ring .blade.vacant")) == 6
  })
}

test "a stray space doesn't make a rotor's name a new one" {
  play(() => {
    expect empty_rig().eve.send(Server.rotor_set_up.create("Rig  A", 4, 1)) fails e
      and e.message == "Another rotor has that name."
  })
}

const spaces: List<Text> = [" ", "  ", "\t", "\n", "\u{a0}", " \u{2009}"]
const invisibles: List<Text> = ["", "\u{ad}", "\u{200b}", "\u{200e}", "\u{2060}", "\u{feff}"]

type Pick = Int where 0 <= it <= 5

test "no rotor is given a name that looks like another's" (space: Pick, marks: [Pick; 4]) {
  play(() => {
    shop = empty_rig()
    hidden = marks.map(pick => copy invisibles[pick])
    name: Text = "{hidden[0]} Ri{hidden[1]}g{spaces[space]}{hidden[2]}{spaces[space]}a{hidden[3]}"
    refusal = "Another rotor has that name."
    expect shop.eve.send(Server.rotor_set_up.create(name, 4, 1)) fails e and e.message == refusal

    // A space that can be seen does count.
    was = Settings { name: "RigA", tolerance: 1 }
    id = shop.eve.send(Server.rotor_set_up.create(was.name, 4, 1))
    expect shop.eve.send(Server.rotor_set_up.update(id, Edit.of(was, Settings {
      ..was,
      name,
    }))) fails e and e.message == refusal
  })
}

test "a technician isn't offered a new rotor, and is refused one" {
  play(() => {
    tess = empty_rig().tess
    expect not tess.open_tab("/").is_visible("New rotor")
    expect tess.send(Server.rotor_set_up.create("Rig B", 4, 1)) fails e
      and e.message == "Only an engineer can set up or change a rotor."
  })
}

test "the ring shows each blade in its slot, clockwise from the top" {
  play(() => {
    shop = full_rig()
    shop.remove(2, "B")
    tab = shop.open_rotor(shop.tess)
    names = ["Slot 1: A, 100.00 g", "Slot 2: empty", "Slot 3: C, 100.40 g", "Slot 4: D, 109.10 g"]
    for index, name in names {
      expect tab.name_of(css("#slot-{index + 1}")) == name
      expect tab.attribute(css("#slot-{index + 1} .blade"), "transform") == "rotate({index * 90})"
    }

    expect tab.count(css(".ring .vacant")) == 1 and tab.count(css("#slot-2 .vacant")) == 1
    expect tab.texts(css("#slot-4 text")) == ["D", "109.10", "4"]
    expect tab.attribute(css("#slot-2 .slot-number"), "x") == "243"
    expect tab.attribute(css("#slot-3 .slot-number"), "y") == "243"
  })
}

// A ring with one blade, which has a long serial number and is in the chosen slot, 1.
fn ring_of(slot_count: SlotCount) -> BrowserTab {
  shop = bare_rig(slot_count, [])
  shop.register([("FAN-2027-000123", 100)])
  shop.fit(1, "FAN-2027-000123")
  shop.open_slot(shop.tess, 1)
}

test "blades have writing on them in a ring of up to 36 slots" {
  play(() => {
    (slot_count, writing): (SlotCount, List<Text>) =
      each((36, ["…-2027-000123", "100.00"]), (38, []))
    expect ring_of(slot_count).texts(css(".blade-label text")) == writing
  })
}

test "a ring of over 60 slots numbers only every fifth, and the chosen pair" {
  play(() => {
    (slot_count, numbers): (SlotCount, List<Int>) = each(
      (60, List.filled_by(60, at => at + 1)),
      (62, [1, 5, 10, 15, 20, 25, 30, 32, 35, 40, 45, 50, 55, 60]),
    )
    expect ring_of(slot_count).texts(css(".slot-number")) == numbers.map(it => Text("{it}"))
  })
}

test "choosing a slot marks its opposite, and shows how far apart the two are" {
  play(() => {
    shop = full_rig()
    tab = shop.open_rotor(shop.tess)
    tab.click("Slot 4: D, 109.10 g")
    expect tab.name_of(css(".across")) == "Slot 2: B, 110.00 g"
    expect tab.texts(css(".hub-text > *")) == ["Slots 4 and 2", "0.90 g", "apart"]
    tab.press("right")
    expect tab.texts(css(".hub-text > *")) == ["Slots 1 and 3", "0.40 g", "apart"]
    tab.click("Previous slot")
    expect tab.is_visible("Slots 4 and 2") and tab.is_focused("Previous slot")
    tab.click("Go to slot 2")
    tab.click("Next slot")
    expect tab.is_visible("Slots 3 and 1")
    tab.visit(shop.slot_address(each(0, 5, 999)))
    expect tab.is_visible("Slots 1 and 3")
  })
}

test "a new name keeps the approval, but a new tolerance has to fit and cancels it" {
  play(() => {
    shop = full_rig()
    shop.approve()
    tab = shop.open_rotor(shop.eve)
    open_settings(tab)
    tab.type("Name", "Rig One")
    tab.click("Save")
    expect shop.rotor().name == "Rig One" and shop.rotor().stage == :approved

    open_settings(tab)
    tab.type("Tolerance in grams", "0.89")
    tab.click("Save")
    expect tab.has_text(css(".field-error"), "The blades in slots 2 and 4 are 0.90 g apart.")
    expect shop.rotor().stage == :approved
    tab.type("Tolerance in grams", "0.9")
    tab.click("Save")
    open_history(tab)
    expect sentences(tab)[..3] == [
      "The approval of Rig One was cancelled by a change.",
      "The tolerance of Rig One was changed from 1.00 g to 0.90 g.",
      "Rig A was renamed Rig One.",
    ]
  })
}

test "a name, a tolerance and a list are saved together or not at all, and cancel one approval" {
  play(() => {
    shop = bare_rig(2, [])
    shop.register([("A", 100), ("B", 100.4)], part_number: "P")
    shop.fit(1, "A")
    shop.fit(2, "B")
    shop.approve()
    (approved, events) = (shop.rotor(), shop.events(:everything))
    expect shop.save_settings(Settings { name: "Rig One", tolerance: 0.3, takes: ["Q"] }) fails e
      and e.message.starts_with("The blades in slots 1 and 2 are 0.40 g apart.")
    expect shop.save_settings(Settings { name: "Rig One", tolerance: 0.5, takes: ["Q"] }) fails e
      and e.message.starts_with("A is P, and is in slot 1.")
    expect shop.rotor() == approved and approved.name == "Rig A" and approved.stage == :approved
    expect shop.events(:everything) == events

    settings = Settings { name: "Rig One", tolerance: 0.5, takes: ["P"] }
    shop.save_settings(settings)
    expect shop.settings() == settings
    expect shop.events(:everything)
      == [
        :approval_cancelled,
        :list_changed([], ["P"]),
        :tolerance_changed(1, 0.5),
        :renamed("Rig A"),
      ] + events
  })
}

test "a technician strips a rotor, and only then can an engineer delete it" {
  play(() => {
    shop = full_rig()
    deleting = Server.rotor_set_up.delete(Seen.of(shop.rotor().revision))
    expect shop.eve.send(deleting) fails e
      and e.message == "A technician has to remove the blades from Rig A first."

    bench = shop.open_rotor(shop.tess)
    bench.click("More for this rotor")
    expect bench.texts(css("[role=menuitem]")) == ["Print build sheet", "Remove all blades"]
    bench.click("Remove all blades")
    bench.click("Remove them")
    expect shop.slots() == "- - - -"

    desk = shop.eve.open_tab(bench.address())
    desk.click("More for this rotor")
    desk.click("Delete rotor")
    desk.click("Delete")
    expect desk.address() == "/" and desk.count(css(".rotor-card")) == 0
    expect shop.fit(1, "A") fails e and e.message == "That rotor isn't in the register."
    desk.click("History")
    expect sentences(desk)[0] == "Rig A was deleted."
  })
}

test "a rotor isn't stripped from a screen that hasn't seen its approval" {
  play(() => {
    shop = full_rig()
    stripping = Server.fitting.strip(Seen.of(shop.rotor().revision))
    shop.approve()
    expect shop.tess.send(stripping) fails e and e.code == "changed_elsewhere"
  })
}

test "the admin loads sample data, which shows both kinds of offer" {
  play(() => {
    tab = signed_in("admin").open_tab("/")
    tab.click("Load sample data")
    tab.click("Load it")
    expect tab.texts(css(".stats dd")) == ["1", "1", "2", "0"]
    for (serial, offer) in [("BS-101", "Closest single spare"), ("BS-107", "Matched pair")] {
      tab.visit("/blades/{serial}")
      tab.click(css(".stats a"))
      expect tab.is_visible(offer)
    }
  })
}

test "each sample rotor has its own part number, as do its blades and spares" {
  play(() => {
    admin = signed_in("admin")
    tab = admin.open_tab("/")
    tab.click("Load sample data")
    tab.click("Load it")
    (rigs, register) = (admin.send(Server.rotors.list()), admin.send(Server.blades.list()))
    expect rigs.map(rig => copy rig.layout.takes)
      == [["FAN-BS4"], ["FAN-CW2"], ["FAN-DM2"], ["FAN-NM1"]]
    expect rigs.map(rig => admin.send(Server.blades.spare_count(rig.id))) == [4, 8, 0, 0]
    expect register.all(blade => (blade.part_number else "").contains(blade.serial[..2]))
  })
}

test "sample data isn't offered once there's a real blade" {
  play(() => {
    technician().send(Server.blades.register("FB-1", 4500))
    expect not signed_in("admin").open_tab("/").is_visible("Load sample data")
  })
}
