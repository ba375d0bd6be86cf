import test_tabs { css }
import server/scenarios
import ./main { play }
import ./people { technician }
import ./workshop { full_rig }

test "a serial number is registered once, however it's typed" with scenarios {
  play(() => {
    ann = technician()
    ann.send(Server.blades.register(" fb-1 ", 4512.3))
    expect ann.send(Server.blades.register("FB-1", 4000)) fails e
      and e.message == "FB-1 is already in the register."
    expect ann.send(Server.blades.spares()) == [Spare { serial: "FB-1", weight: 4512.3 }]
  })
}

test "a mistake in a new blade is explained, and what was typed stays" with scenarios, test_tabs {
  play(() => {
    tab = technician().open_tab("/blades")
    tab.type("Serial number", "FB-1")
    tab.type("Weight in grams", "0")
    tab.click("Register")
    expect tab.is_visible("Enter a weight from 0.01 to 100,000 grams.")
    tab.type("Weight in grams", "4512.3")
    tab.click("Register")
    expect tab.texts(css("tbody td")) == ["FB-1", "4512.30"]
  })
}

test "a blade is only reweighed or struck off once it's out of its rotor" with scenarios {
  play(() => {
    shop = full_rig()
    reweighing = Server.blades.reweigh("A", Edit<Weight>.of(100, 99.5))
    refusal = "A has to be removed from slot 1 of Rig A first."
    expect shop.tess.send(reweighing) fails e and e.message == refusal
    expect shop.eve.send(Server.blades.strike_off(Seen.of(shop.blade("A")))) fails e
      and e.message == refusal

    shop.remove(1, "A")
    _ = shop.tess.send(reweighing)
    expect shop.blade("A").weight == 99.5
    expect shop.eve.send(Server.blades.reweigh("A", Edit<Weight>.of(100, 98))) fails e
      and e.code == "changed_elsewhere"

    striking = Server.blades.strike_off(Seen.of(shop.blade("A")))
    expect shop.tess.send(striking) fails e and e.kind is :forbidden
    shop.eve.send(striking)
    expect shop.blade("A") fails e and e.kind is :not_found
  })
}
