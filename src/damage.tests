import tasks
import test_tabs { BrowserTab, css }
import server/scenarios { becomes_true, kill, start }
import ./account { signed_in }
import ./history { sentences }
import ./main { play }
import ./people { technician }
import ./state { Topic }
import ./workshop { empty_rig, full_rig }

with scenarios

test "a damaged blade isn't a spare, and can't be fitted until an engineer passes it" {
  play(() => {
    shop = empty_rig()
    shop.damage("A")
    expect shop.spares() == ["C", "D", "B"]
    expect shop.fit(1, "A") fails e and e.message == "A is damaged, so it can't be fitted."

    passing = shop.passing("A")
    expect shop.tess.send(passing) fails e and e.kind is :forbidden
    shop.eve.send(passing)
    shop.fit(1, "A")
  })
}

test "a damaged blade stays in its slot, and a second report doesn't replace the first" {
  play(() => {
    shop = full_rig()
    shop.damage("B")
    expect shop.slots() == "A B C D" and shop.rotor().layout.damaged_slots() == [2]
    shop.eve.send(Server.damage.report("B", "Bent"))
    expect shop.slots() == "A B C D" and shop.blade("B").damage == ["Cracked", "Bent"]
  })
}

test "passing a blade doesn't clear damage that the engineer hasn't seen" {
  play(() => {
    shop = empty_rig()
    shop.damage("A")
    passing = shop.passing("A")
    shop.eve.send(passing)
    expect shop.eve.send(passing) fails e and e.message == "A isn't marked as damaged."
    shop.tess.send(Server.damage.report("A", "Bent"))
    expect shop.eve.send(passing) fails e and e.code == "changed_elsewhere"
  })
}

test "a blade that was scrapped is still damaged if an old list brings it back" {
  play(() => {
    shop = full_rig()
    shop.damage("A")
    shop.remove(1, "A")
    shop.strike_off("A")
    _ = shop.tess.send(Server.blades.register_list("a 100\nE 50"))
    expect shop.offer(1) is none
    expect shop.blade("A").damage == ["Cracked"] and shop.blade("E").damage.is_empty()

    shop.pass("A")
    shop.fit(1, "A")
  })
}

test "passing a blade doesn't clear new damage that's described in the same words" {
  play(() => {
    shop = full_rig()
    shop.damage("A")
    passing = shop.passing("A")
    shop.eve.send(passing)
    shop.damage("A")
    expect shop.eve.send(passing) fails e and e.code == "changed_elsewhere"
    expect shop.rotor().stage == :damaged
  })
}

test "a report that's being typed still goes in if someone takes the blade out" with test_tabs {
  play(() => {
    shop = full_rig()
    desk = shop.open_slot(shop.eve, 1)
    desk.click("Report damage")
    desk.type("What's wrong with it?", "Root cracked")
    shop.remove(1, "A")
    expect becomes_true(15s, () => desk.has_text(css(".standing"), "1 slot is still empty."))
    desk.click("Mark as damaged")
    expect shop.blade("A").damage == ["Root cracked"]
  })
}

fn report_on_screen(tab: BrowserTab, note: Str) {
  tab.click("Report damage")
  tab.type("What's wrong with it?", note)
  tab.click("Mark as damaged")
}

fn reports_on_screen(tab: BrowserTab) -> List<Text> { tab.texts(css(".reports li")) }

test "a damaged blade is reported again, and every screen and history has both reports"
    with test_tabs {
  play(() => {
    shop = full_rig()
    shop.approve()
    slot = shop.slot_address(1)
    report_on_screen(shop.tess.open_tab(slot), "Tip nicked")
    report_on_screen(signed_in("admin").open_tab(each(slot, "/blades/A")), "Root cracked")
    expect shop.rotor().stage == :damaged and shop.rotor().verdict?.event == :approval_cancelled

    tab = shop.eve.open_tab("/blades")
    expect reports_on_screen(tab) == ["Tip nicked", "Root cracked"]
    tab.type(css("input[type=search]"), "root")
    expect becomes_true(2s, () => tab.texts(css("tbody .serial")) == ["A"])
    for address in [slot, shop.slot_address(3), "/blades/A"] {
      tab.visit(address)
      expect reports_on_screen(tab) == ["Damaged: Tip nicked", "Damaged: Root cracked"]
    }

    expect sentences(tab)[..2]
      == ["A was reported as damaged: Root cracked", "A was reported as damaged: Tip nicked"]
    for topic in [Topic.blade("A"), :rotor(shop.rotor_id)] {
      entries = shop.eve.send(Server.history.page(topic, none)).entries
      expect entries.filter(it => it.event is :damaged(_)).map(it => (it.author, it.event))
        == [("Admin", :damaged("Root cracked")), ("tess", :damaged("Tip nicked"))]
    }
  })
}

test "a pass is refused until the engineer has seen every report, and then clears them all"
    with test_tabs {
  play(() => {
    shop = empty_rig()
    shop.tess.send(Server.damage.report("A", "Tip nicked"))
    (desk, first_seen) = (shop.eve.open_tab("/blades/A"), Seen.of(shop.blade("A")))
    shop.tess.send(Server.damage.report("A", "Tip nicked"))
    expect shop.eve.send(Server.damage.pass_as_sound(first_seen)) fails e
      and e.code == "changed_elsewhere"
    expect shop.eve.send(Server.blades.strike_off(first_seen)) fails e
      and e.code == "changed_elsewhere"

    // The screen follows the change by itself, and the engineer may not have noticed.
    expect becomes_true(15s, () => reports_on_screen(desk).size == 2)
    desk.click("Pass as sound")
    expect shop.blade("A").status == :damaged
    expect reports_on_screen(desk) == ["Damaged: Tip nicked", "Damaged: Tip nicked"]
    desk.click("Pass as sound")
    expect shop.blade("A").status == :spare and reports_on_screen(desk).is_empty()

    report_on_screen(desk, "Dent")
    expect reports_on_screen(desk) == ["Damaged: Dent"]
  })
}

test "a blade that's struck off comes back with every report, even after a restart" with test_tabs {
  play(() => {
    shop = empty_rig()
    for note in ["Tip nicked", "Root cracked"] { shop.tess.send(Server.damage.report("A", note)) }
    shop.strike_off("A")
    kill()
    start([])
    shop.register([("a", 100)])
    expect reports_on_screen(shop.eve.open_tab("/blades/A"))
      == ["Damaged: Tip nicked", "Damaged: Root cracked"]
    expect shop.blade("A").status == :damaged
    expect not shop.spares().has("A")
  })
}

// Unlike a shift, this keeps to one blade, so that its reports pile up.
type Step = report(is_dent: Bool) | pass | register_again

test "a blade has just the reports since it was last passed, whatever is done to it" (
  steps: [Step; 16],
) {
  set_time_limit(2m)
  play(() => {
    shop = empty_rig()
    var notes = List<Text>()
    for step in steps {
      match step {
        :report(is_dent) => {
          note = if is_dent { "Dent" } else { "Nick" }
          shop.tess.send(Server.damage.report("A", note))
          notes.push(note)
        }
        :pass => if not notes.is_empty() {
          shop.pass("A")
          notes.clear()
        }
        :register_again => {
          shop.strike_off("A")
          shop.register([("a", 100)])
        }
      }

      expect shop.blade("A").damage == notes
    }
  })
}

test "reports that race with a pass are all kept" {
  play(() => {
    (shop, bo) = (full_rig(), technician("bo"))
    shop.damage("A")
    passing = shop.passing("A")
    simulate(only: [], () => {
      replies = tasks.map_index(3, i => match i {
        0 => shop.eve.post_call(passing)
        1 => shop.tess.post_call(Server.damage.report("A", "Dent"))
        else => bo.post_call(Server.damage.report("A", "Nick"))
      })

      // The pass only goes through if it's first.
      is_passed = replies[0].status() == 200
      expect replies[1].status() == 200 and replies[2].status() == 200
      expect shop.blade("A").damage.sorted()
        == if is_passed { ["Dent", "Nick"] } else { ["Cracked", "Dent", "Nick"] }
    })
  })
}

test "a report is saved once if its reply is lost" with test_tabs {
  play(() => {
    shop = empty_rig()
    tab = shop.tess.open_tab("/blades/A")
    tab.set_network(:lost_reply(1))
    report_on_screen(tab, "Dent")
    expect becomes_true(1m, () => tab.count(css("dialog")) == 0)
    expect shop.blade("A").damage == ["Dent"]
  })
}
