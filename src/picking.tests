// Typing a serial number in "Choose a spare".
import test_tabs { BrowserTab, css }
import server/scenarios { wait }
import ./main { play }
import ./workshop { Workshop, bare_rig }

with scenarios, test_tabs

// FB-4 is in slot 1, and FB-2 is damaged. Neither they nor FB-3 can go in slot 3, but each one's
// serial number is the start of a spare's that can.
fn look_alikes() -> Workshop {
  shop = bare_rig(4, [])
  shop.register([("FB-4", 100), ("FB-2", 100), ("FB-3", 300)])
  shop.register([("FB-21", 100.1), ("FB-31", 100.3), ("FB-41", 100.2)])
  shop.fit(1, "FB-4")
  shop.damage("FB-2")
  shop
}

fn open_slot(shop: Workshop, slot: Int) -> BrowserTab {
  shop.tess.open_tab("/rotors/{shop.rotor_id}?slot={slot}")
}

fn type_and_fit(tab: BrowserTab, typed: Str) {
  tab.type("Choose a spare", typed)
  tab.press("enter")
  tab.click("Fit")
}

test "typing a blade that can't go in the slot says why, and records nothing" {
  play(() => {
    shop = look_alikes()
    (tab, events) = (open_slot(shop, 3), shop.events(:everything))
    (typed, reason) = each(
      ("fb-2", "FB-2 is damaged, so it can't be fitted."),
      (
        " FB-3 ",
        "FB-3 differs from FB-4, in the opposite slot, by 200.00 g. The tolerance is 1.00 g.",
      ),
      ("FB-4", "FB-4 is already in slot 1 of Rig A."),
    )
    type_and_fit(tab, typed)
    expect shop.slots() == "FB-4 - - -" and shop.events(:everything) == events
    expect tab.is_visible(reason)
  })
}

test "a spare's whole serial number fits it, and other text fits the best spare that has it" {
  play(() => {
    shop = look_alikes()
    (typed, fitted) = each(("FB-21", "FB-21"), ("B-3", "FB-31"))
    type_and_fit(open_slot(shop, 3), typed)
    expect shop.slots() == "FB-4 - {fitted} -"
  })
}

test "typing a blade that the rotor doesn't take records nothing, even on a slow network" {
  play(() => {
    shop = bare_rig(4, ["P"])
    shop.register([("K-1", 100)], part_number: "Q")
    shop.register([("K-10", 100)], part_number: "P")
    tab = open_slot(shop, 1)
    tab.set_network(each(:ok, :late_request(3s), :late_reply(3s)), only: "K-1", optional: true)
    type_and_fit(tab, "K-1")
    wait(15s)
    expect shop.slots() == "- - - -" and tab.is_visible("K-1 is Q, and Rig A takes only P.")
  })
}
