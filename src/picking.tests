// Typing a serial number in "Choose a spare".
import test_server { NetworkMode }
import test_tabs { BrowserTab, css, role }
import server/scenarios { wait }
import ../share/measures { Grams, Weight }
import ./main { play }
import ./workshop { Workshop, bare_rig }

with scenarios, test_tabs

// FB-4 is in slot 1, and FB-2 is damaged. Neither they nor FB-3 can go in slot 3, but each one's
// serial number is the start of a spare's that can.
fn look_alikes() -> Workshop {
  shop = bare_rig(4, [])
  shop.register([("FB-4", 100), ("FB-2", 100), ("FB-3", 300)])
  shop.register([("FB-21", 100.1), ("FB-31", 100.3), ("FB-41", 100.2)])
  shop.fit(1, "FB-4")
  shop.damage("FB-2")
  shop
}

fn type_and_fit(tab: BrowserTab, typed: Str) {
  tab.type("Choose a spare", typed)
  tab.press("enter")
  tab.click("Fit")
}

fn reason(tab: BrowserTab) -> Text { tab.texts(css(".picker .alert")).join("") }

test "typing a blade that can't go in the slot says why, and records nothing" {
  play(() => {
    shop = look_alikes()
    (tab, events) = (shop.open_slot(shop.tess, 3), shop.events(:everything))
    (typed, why) = each(
      ("fb-2", "FB-2 is damaged, so it can't be fitted."),
      (
        " FB-3 ",
        "FB-3 differs from FB-4, in the opposite slot, by 200.00 g. The tolerance is 1.00 g.",
      ),
      ("\u{a0}FB-2", "FB-2 is damaged, so it can't be fitted."),
      ("FB-4", "FB-4 is already in slot 1 of Rig A."),
    )
    type_and_fit(tab, typed)
    expect shop.slots() == "FB-4 - - -" and shop.events(:everything) == events
    expect reason(tab) == why
  })
}

// The picker gives this reason against X in slot 3, and so does the server if it's fitted there.
fn expect_reason_against_x(shop: Workshop, why: Str) {
  tab = shop.open_slot(shop.tess, 3)
  tab.type("Choose a spare", "x")
  expect reason(tab) == why
  expect shop.fit(3, "X") fails e and e.message == why
  tab.close()
}

test "of several reasons, damage comes first, then a slot, the part number and the weight" {
  play(() => {
    shop = bare_rig(4, ["P"])
    rig_b = shop.add_rig()
    shop.register([("A", 100)], part_number: "P")
    shop.register([("X", 300)], part_number: "Q")
    shop.fit(1, "A")
    rig_b.fit(1, "X")
    shop.damage("X")
    expect_reason_against_x(shop, "X is damaged, so it can't be fitted.")
    shop.pass("X")
    expect_reason_against_x(shop, "X is already in slot 1 of Rig B.")
    rig_b.remove(1, "X")
    expect_reason_against_x(shop, "X is Q, and Rig A takes only P.")
    shop.renumber("X", "P")
    expect_reason_against_x(
      shop,
      "X differs from A, in the opposite slot, by 200.00 g. The tolerance is 1.00 g.",
    )
  })
}

test "only the best 50 spares are listed, and any other is found by typing" {
  play(() => {
    shop = bare_rig(2, [])
    shop.register([("A", 100)])
    shop.fit(1, "A")
    for number in 1..=60 {
      shop.register([("S-{number}", Grams.units(10_000 + number))])
    }

    tab = shop.open_slot(shop.tess, 2)
    tab.press_in("Choose a spare", "down")
    expect tab.texts(role(:option))
      == List.filled_by(50, at => Text("S-{at + 1} · 100.{(at + 1).zero_pad(2)} g"))
    type_and_fit(tab, "s-60")
    expect shop.slots() == "A S-60"
  })
}

test "a spare's whole serial number fits it, and other text fits the best spare that has it" {
  play(() => {
    shop = look_alikes()
    (typed, fitted) = each(("FB-21", "FB-21"), ("B-3", "FB-31"))
    type_and_fit(shop.open_slot(shop.tess, 3), typed)
    expect shop.slots() == "FB-4 - {fitted} -"
  })
}

test "typing a blade that the rotor doesn't take records nothing, even on a slow network" {
  play(() => {
    shop = bare_rig(4, ["P"])
    shop.register([("K-1", 100)], part_number: "Q")
    shop.register([("K-10", 100)], part_number: "P")
    tab = shop.open_slot(shop.tess, 1)
    tab.set_network(each(:ok, :late_request(3s), :late_reply(3s)), only: "K-1", optional: true)
    type_and_fit(tab, "K-1")
    wait(15s)
    expect shop.slots() == "- - - -" and tab.is_visible("K-1 is Q, and Rig A takes only P.")
  })
}

test "another blade that's listed can be chosen on purpose, with the pointer or the arrows" {
  play(() => {
    shop = look_alikes()
    shop.register([("FB-210", 100)])
    tab = shop.open_slot(shop.tess, 3)

    // FB-2's look-alikes are only listed until the reason comes.
    (typed, network): (Text, NetworkMode) = each(("FB-21", :ok), ("FB-2", :late_reply(3s)))
    tab.set_network(network, only: typed, optional: true)
    tab.type("Choose a spare", typed)
    second = tab.texts(role(:option))[1]
    if each(false, true) {
      tab.click(second)
    } else {
      for key in ["down", "enter"] { tab.press(key) }
    }

    tab.click("Fit")
    wait(15s)
    expect shop.slots() == if typed == "FB-21" { "FB-4 - FB-210 -" } else { "FB-4 - FB-21 -" }
  })
}

test "typing on past a blade that can't go in finds the one that can" {
  play(() => {
    shop = look_alikes()
    tab = shop.open_slot(shop.tess, 3)
    tab.type("Choose a spare", "FB-2")
    expect reason(tab) != "" and tab.count(role(:option)) == 0
    for key in ["1", "enter"] { tab.press(key) }
    tab.click("Fit")
    expect shop.slots() == "FB-4 - FB-21 -"
  })
}

test "a blade that Enter picked before the reason came is refused until it's chosen on purpose" {
  play(() => {
    shop = look_alikes()
    tab = shop.open_slot(shop.tess, 3)
    tab.set_network(:late_reply(3s), only: "FB-2")
    tab.type("Choose a spare", "FB-2")
    if each(false, true) { tab.click("Choose a spare") }
    tab.press("enter")
    expect tab.value("Choose a spare") == "FB-21 · 100.10 g"
    tab.press("enter")
    wait(15s)
    for key in ["down", "escape"] { tab.press_in("Choose a spare", key) }
    tab.click("Fit")
    expect shop.slots() == "FB-4 - - -" and reason(tab) == "FB-2 is damaged, so it can't be fitted."

    tab.press_in("Choose a spare", "down")
    tab.click("FB-21 · 100.10 g")
    expect reason(tab) == ""
    wait(1s)
    tab.click("Fit")
    expect shop.slots() == "FB-4 - FB-21 -"
  })
}

test "the reason follows the typing and other people's work, and Enter then picks nothing" {
  play(() => {
    shop = look_alikes()
    shop.register([("FB-210", 100)])
    tab = shop.open_slot(shop.tess, 3)
    tab.type("Choose a spare", "FB-21")
    expect reason(tab) == ""
    shop.fit(2, "FB-21")
    wait(15s)
    expect reason(tab) == "FB-21 is already in slot 2 of Rig A."
    tab.press("enter")
    expect tab.value("Choose a spare") == "FB-21"
    tab.type("Choose a spare", "")
    expect reason(tab) == ""
  })
}

// What a blade is to slot 3 of a rotor that takes P, and has 100 g in slot 1.
table Standing | grams: Weight | part_number: Str | reason: Str {
  unregistered | 100           | "P"              | ""
  closest      | 100           | "P"              | ""
  suitable     | 100.9         | "P"              | ""
  too_heavy    | 101.1         | "P"              | "differs from BASE, in the opposite slot, by 1.10 g."
  other_design | 100           | "Q"              | "is Q, and Rig A takes only P."
  damaged      | 100           | "P"              | "is damaged, so it can't be fitted."
  in_other_rig | 100           | "P"              | "is already in slot"
}

// A `behind` page is offline until Fit is pressed, and meanwhile the typed blade is registered.
type Connection = quick | slow | behind

// Each of these has the first in it, and the last has the second too.
const serials: List<Text> = ["N-1", "N-12", "AN-1", "N-123"]

type Typed = Int where 0 <= it <= 1

fn add_blade(shop: Workshop, serial: Str, standing: Standing) {
  if standing == :unregistered { return }
  shop.register([(serial, standing.grams)], part_number: standing.part_number)
  if standing == :damaged { shop.damage(serial) }
  if standing == :in_other_rig { shop.add_rig("Rig {serial}").fit(1, serial) }
}

test "typing a registered blade's serial number fits that blade or none, whatever else is in stock" (
  standings: [Standing; 3],
  typed_at: Typed,
  connection: Connection,
  is_untidy: Bool,
) {
  set_time_limit(2m)
  play(() => {
    shop = bare_rig(4, ["P"])
    shop.register([("BASE", 100), (serials[3], 100.5)], part_number: "P")
    shop.fit(1, "BASE")
    (serial, standing) = (serials[typed_at], standings[typed_at])
    for at, other in standings {
      if at != typed_at or connection != :behind { add_blade(shop, serials[at], other) }
    }

    tab = shop.open_slot(shop.tess, 3)
    typed: Text = if is_untidy { " {serial.lower_ascii()} " } else { serial }
    if connection == :slow {
      tab.set_network(:late_reply(3s), only: typed, optional: true)
    }

    if connection == :behind {
      tab.set_network(:offline)
      add_blade(shop, serial, standing)
    }

    tab.type("Choose a spare", typed)
    tab.press("enter")
    if connection == :behind { tab.set_network(:ok) }
    tab.click("Fit")
    wait(15s)
    recorded = shop.rotor().layout.blade_in(3)?.serial
    if standing == :unregistered {
      expect recorded?.contains(serial) == true
    } else if not standing.reason.is_empty() {
      expect recorded is none and tab.has_text(css(".picker"), "{serial} {standing.reason}")
    } else if connection == :behind {
      expect recorded is none and tab.has_text(css(".picker"), "You typed {serial}")
    } else {
      expect recorded == serial
    }
  })
}
