import test_tabs { BrowserTab, css }
import server/scenarios { becomes_true, kill, start }
import ./account { signed_in }
import ./history { sentences }
import ./main { play }
import ./state { Topic }
import ./workshop { empty_rig, full_rig }
import ./offers

with scenarios

test "a damaged blade isn't a spare, and can't be fitted until an engineer passes it" {
  play(() => {
    shop = empty_rig()
    shop.damage("A")
    expect shop.tess.send(Server.blades.spares()).map(spare => spare.serial) == ["C", "D", "B"]
    expect shop.fit(1, "A") fails e and e.message == "A is damaged, so it can't be fitted."

    passing = Server.damage.pass_as_sound(Seen.of(shop.blade("A")))
    expect shop.tess.send(passing) fails e and e.kind is :forbidden
    shop.eve.send(passing)
    shop.fit(1, "A")
  })
}

test "a damaged blade stays in its slot, and a second report doesn't replace the first" {
  play(() => {
    shop = full_rig()
    shop.damage("B")
    expect shop.slots() == "A B C D" and shop.rotor().layout.damaged_slots() == [2]
    expect shop.eve.send(Server.damage.report("B", "Bent")) fails e
      and e.message == "B has already been reported as damaged: Cracked"
  })
}

test "passing a blade doesn't clear damage that the engineer hasn't seen" {
  play(() => {
    shop = empty_rig()
    shop.damage("A")
    passing = Server.damage.pass_as_sound(Seen.of(shop.blade("A")))
    shop.eve.send(passing)
    expect shop.eve.send(passing) fails e and e.message == "A isn't marked as damaged."
    shop.tess.send(Server.damage.report("A", "Bent"))
    expect shop.eve.send(passing) fails e and e.code == "changed_elsewhere"
  })
}

test "a blade that was scrapped is still damaged if an old list brings it back" {
  play(() => {
    shop = full_rig()
    shop.damage("A")
    shop.remove(1, "A")
    shop.eve.send(Server.blades.strike_off(Seen.of(shop.blade("A"))))
    _ = shop.tess.send(Server.blades.register_list("a 100\nE 50"))
    expect shop.tess.send(Server.offers.advice(shop.rotor_id, 1)).offer is none
    expect shop.blade("A").damage == ["Cracked"] and shop.blade("E").damage.is_empty()

    shop.eve.send(Server.damage.pass_as_sound(Seen.of(shop.blade("A"))))
    shop.fit(1, "A")
  })
}

test "passing a blade doesn't clear new damage that's described in the same words" {
  play(() => {
    shop = full_rig()
    shop.damage("A")
    passing = Server.damage.pass_as_sound(Seen.of(shop.blade("A")))
    shop.eve.send(passing)
    shop.damage("A")
    expect shop.eve.send(passing) fails e and e.code == "changed_elsewhere"
    expect shop.rotor().stage == :damaged
  })
}

test "a report that's being typed still goes in if someone takes the blade out" with test_tabs {
  play(() => {
    shop = full_rig()
    desk = shop.eve.open_tab("/rotors/{shop.rotor_id}?slot=1")
    desk.click("Report damage")
    desk.type("What's wrong with it?", "Root cracked")
    shop.remove(1, "A")
    expect becomes_true(15s, () => desk.has_text(css(".standing"), "1 slot is still empty."))
    desk.click("Mark as damaged")
    expect shop.blade("A").damage == ["Root cracked"]
  })
}

fn report_on_screen(tab: BrowserTab, note: Str) {
  tab.click("Report damage")
  tab.type("What's wrong with it?", note)
  tab.click("Mark as damaged")
}

fn reports_on_screen(tab: BrowserTab) -> List<Text> { tab.texts(css(".reports li")) }

test "a damaged blade is reported again, and every screen and history has both reports"
    with test_tabs {
  play(() => {
    shop = full_rig()
    shop.approve()
    slot: Text = "/rotors/{shop.rotor_id}?slot=1"
    report_on_screen(shop.tess.open_tab(slot), "Tip nicked")
    report_on_screen(signed_in("admin").open_tab(each(slot, "/blades/A")), "Root cracked")
    expect shop.rotor().stage == :damaged and shop.rotor().verdict?.event == :approval_cancelled

    tab = shop.eve.open_tab("/blades")
    expect reports_on_screen(tab) == ["Tip nicked", "Root cracked"]
    for address in [slot, "/rotors/{shop.rotor_id}?slot=3", "/blades/A"] {
      tab.visit(address)
      expect reports_on_screen(tab) == ["Damaged: Tip nicked", "Damaged: Root cracked"]
    }

    expect sentences(tab)[..2]
      == ["A was reported as damaged: Root cracked", "A was reported as damaged: Tip nicked"]
    for topic in [Topic.blade("A"), :rotor(shop.rotor_id)] {
      entries = shop.eve.send(Server.history.page(topic, none)).entries
      expect entries.filter(it => it.event is :damaged(_)).map(it => (it.author, it.event))
        == [("Admin", :damaged("Root cracked")), ("tess", :damaged("Tip nicked"))]
    }
  })
}

test "a pass is refused until the engineer has seen every report, and then clears them all"
    with test_tabs {
  play(() => {
    shop = empty_rig()
    shop.tess.send(Server.damage.report("A", "Tip nicked"))
    (desk, first_seen) = (shop.eve.open_tab("/blades/A"), Seen.of(shop.blade("A")))
    shop.tess.send(Server.damage.report("A", "Tip nicked"))
    expect shop.eve.send(Server.damage.pass_as_sound(first_seen)) fails e
      and e.code == "changed_elsewhere"
    expect shop.eve.send(Server.blades.strike_off(first_seen)) fails e
      and e.code == "changed_elsewhere"

    // The screen follows the change by itself, and the engineer may not have noticed.
    expect becomes_true(15s, () => reports_on_screen(desk).size == 2)
    desk.click("Pass as sound")
    expect shop.blade("A").status == :damaged
    expect reports_on_screen(desk) == ["Damaged: Tip nicked", "Damaged: Tip nicked"]
    desk.click("Pass as sound")
    expect shop.blade("A").status == :spare and reports_on_screen(desk).is_empty()

    report_on_screen(desk, "Dent")
    expect reports_on_screen(desk) == ["Damaged: Dent"]
  })
}

test "a blade that's struck off comes back with every report, even after a restart" with test_tabs {
  play(() => {
    shop = empty_rig()
    for note in ["Tip nicked", "Root cracked"] { shop.tess.send(Server.damage.report("A", note)) }
    shop.eve.send(Server.blades.strike_off(Seen.of(shop.blade("A"))))
    kill()
    start([])
    shop.register([("a", 100)])
    expect reports_on_screen(shop.eve.open_tab("/blades/A"))
      == ["Damaged: Tip nicked", "Damaged: Root cracked"]
    expect shop.blade("A").status == :damaged
    expect shop.tess.send(Server.blades.spares()).all(spare => spare.serial != "A")
  })
}
