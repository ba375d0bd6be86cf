import test_tabs { css }
import server/scenarios
import ./main { play }
import ./workshop { empty_rig }

with scenarios, test_tabs

test "a technician fills a rotor from the stock, and reads off its figures" {
  play(() => {
    shop = empty_rig()
    shop.fit(1, "A")
    shop.fit(2, "B")
    tab = shop.tess.open_tab("/rotors/{shop.rotor_id}")
    expect tab.texts(css(".figures dd")) == ["2 of 4", "210.00 g", "—", "—"]
    expect not shop.eve.open_tab(tab.address()).is_visible("Pair up from stock")
    tab.click("Pair up from stock")
    expect tab.texts(css("dialog .moves li > *"))
      == ["Slot 3", "C", "100.40 g", "Slot 4", "D", "109.10 g"]
    tab.click("Fit 2 blades")
    expect shop.slots() == "A B C D"

    // The pairs are 0.4 g and 0.9 g apart and at right angles, which comes to the root of 0.97.
    expect tab.texts(css(".figures dd")) == ["4 of 4", "419.50 g", "0.90 g", "0.98 g"]
  })
}

test "a rotor is finished if the stock can finish it" {
  play(() => {
    shop = empty_rig()
    shop.damage("C")
    shop.register([("E", 101), ("F", 99.2), ("G", 100.5)])
    shop.fit(1, "A")
    shop.fit(2, "E")
    tab = shop.tess.open_tab("/rotors/{shop.rotor_id}")
    tab.click("Pair up from stock")
    expect tab.texts(css("dialog .moves li > *"))
      == ["Slot 3", "F", "99.20 g", "Slot 4", "G", "100.50 g"]
    tab.click("Fit 2 blades")
    expect shop.slots() == "A E F G" and shop.rotor().stage == :ready
  })
}

test "the plan says how many slots it can't fill" {
  play(() => {
    shop = empty_rig()
    shop.damage("D")
    tab = shop.tess.open_tab("/rotors/{shop.rotor_id}")
    tab.click("Pair up from stock")
    expect tab.has_text(css("dialog .alert"), "2 slots would stay empty.")
    expect tab.is_visible("Fit 2 blades")
  })
}

test "a plan is refused whole if a slot or a blade in it has been taken" {
  play(() => {
    shop = empty_rig()
    accepting = Server.plans.accept(Seen.of(shop.tess.send(Server.plans.propose(shop.rotor_id))))
    expect shop.eve.send(accepting) fails e and e.kind is :forbidden
    shop.register([("E", 300)])
    shop.fit(4, "E")
    expect shop.tess.send(accepting) fails e and e.message.starts_with("The plan has changed")
    expect shop.slots() == "- - - E"
  })
}
