import test_tabs { css }
import server/scenarios { becomes_true }
import ./main { play }
import ./workshop { empty_rig, full_rig }
import ./offers

with scenarios

test "a damaged blade isn't a spare, and can't be fitted until an engineer passes it" {
  play(() => {
    shop = empty_rig()
    shop.damage("A")
    expect shop.tess.send(Server.blades.spares()).map(spare => spare.serial) == ["C", "D", "B"]
    expect shop.fit(1, "A") fails e and e.message == "A is damaged, so it can't be fitted."

    passing = Server.damage.pass_as_sound(Seen.of(shop.blade("A")))
    expect shop.tess.send(passing) fails e and e.kind is :forbidden
    shop.eve.send(passing)
    shop.fit(1, "A")
  })
}

test "a damaged blade stays in its slot, and a second report doesn't replace the first" {
  play(() => {
    shop = full_rig()
    shop.damage("B")
    expect shop.slots() == "A B C D" and shop.rotor().layout.damaged_slots() == [2]
    expect shop.eve.send(Server.damage.report("B", "Bent")) fails e
      and e.message == "B has already been reported as damaged: Cracked"
  })
}

test "passing a blade doesn't clear damage that the engineer hasn't seen" {
  play(() => {
    shop = empty_rig()
    shop.damage("A")
    passing = Server.damage.pass_as_sound(Seen.of(shop.blade("A")))
    shop.eve.send(passing)
    expect shop.eve.send(passing) fails e and e.message == "A isn't marked as damaged."
    shop.tess.send(Server.damage.report("A", "Bent"))
    expect shop.eve.send(passing) fails e and e.code == "changed_elsewhere"
  })
}

test "a blade that was scrapped is still damaged if an old list brings it back" {
  play(() => {
    shop = full_rig()
    shop.damage("A")
    shop.remove(1, "A")
    shop.eve.send(Server.blades.strike_off(Seen.of(shop.blade("A"))))
    _ = shop.tess.send(Server.blades.register_list("a 100\nE 50"))
    expect shop.tess.send(Server.offers.advice(shop.rotor_id, 1)).offer is none
    expect shop.blade("A").damage == "Cracked" and shop.blade("E").damage is none

    shop.eve.send(Server.damage.pass_as_sound(Seen.of(shop.blade("A"))))
    shop.fit(1, "A")
  })
}

test "passing a blade doesn't clear new damage that's described in the same words" {
  play(() => {
    shop = full_rig()
    shop.damage("A")
    passing = Server.damage.pass_as_sound(Seen.of(shop.blade("A")))
    shop.eve.send(passing)
    shop.damage("A")
    expect shop.eve.send(passing) fails e and e.code == "changed_elsewhere"
    expect shop.rotor().stage == :damaged
  })
}

test "a report that's being typed still goes in if someone takes the blade out" with test_tabs {
  play(() => {
    shop = full_rig()
    desk = shop.eve.open_tab("/rotors/{shop.rotor_id}?slot=1")
    desk.click("Report damage")
    desk.type("What's wrong with it?", "Root cracked")
    shop.remove(1, "A")
    expect becomes_true(15s, () => desk.has_text(css(".standing"), "1 slot is still empty."))
    desk.click("Mark as damaged")
    expect shop.blade("A").damage == "Root cracked"
  })
}
