import test_tabs { css }
import server/scenarios
import ./main { play }
import ./workshop { empty_rig, full_rig }

with scenarios, test_tabs

test "an engineer sets up a rotor, and is told what's wrong with their first tries" {
  play(() => {
    tab = empty_rig().eve.open_tab("/")
    tab.click("New rotor")
    tab.type("Name", "rig a")
    tab.type("Slots", "7")
    tab.type("Tolerance in grams", "0.5")
    tab.click("Create rotor")
    expect tab.is_visible("Enter an even number of slots, from 2 to 120.")
    tab.type("Slots", "6")
    tab.click("Create rotor")
    expect tab.is_visible("Another rotor has that name.")
    tab.type("Name", "Rig B")
    tab.click("Create rotor")
    expect tab.is_visible("6 slots · opposite blades within 0.50 g")
    expect tab.count(css(".ring .blade.vacant")) == 6
  })
}

test "a technician isn't offered a new rotor, and is refused one" {
  play(() => {
    tess = empty_rig().tess
    expect not tess.open_tab("/").is_visible("New rotor")
    expect tess.send(Server.rotors.create("Rig B", 4, 1)) fails e
      and e.message == "Only an engineer can set up or change a rotor."
  })
}

test "the ring shows each blade in its slot, clockwise from the top" {
  play(() => {
    shop = full_rig()
    shop.remove(2, "B")
    tab = shop.tess.open_tab("/rotors/{shop.rotor_id}")
    names = ["Slot 1: A, 100.00 g", "Slot 2: empty", "Slot 3: C, 100.40 g", "Slot 4: D, 109.10 g"]
    for index, name in names {
      expect tab.name_of(css("#slot-{index + 1}")) == name
      expect tab.attribute(css("#slot-{index + 1} .blade"), "transform") == "rotate({index * 90})"
    }

    expect tab.count(css(".ring .vacant")) == 1 and tab.count(css("#slot-2 .vacant")) == 1
    expect tab.attribute(css("#slot-2 .slot-number"), "x") == "243"
    expect tab.attribute(css("#slot-3 .slot-number"), "y") == "243"
  })
}

test "choosing a slot marks its opposite, and shows how far apart the two are" {
  play(() => {
    shop = full_rig()
    tab = shop.tess.open_tab("/rotors/{shop.rotor_id}")
    tab.click("Slot 4: D, 109.10 g")
    expect tab.name_of(css(".across")) == "Slot 2: B, 110.00 g"
    expect tab.texts(css(".hub-text > *")) == ["Slots 4 and 2", "0.90 g", "apart"]
    tab.press("right")
    expect tab.texts(css(".hub-text > *")) == ["Slots 1 and 3", "0.40 g", "apart"]
    tab.visit("/rotors/{shop.rotor_id}?slot={each(0, 5, 999)}")
    expect tab.is_visible("Slots 1 and 3")
  })
}
