import tasks
import test_tabs { BrowserTab, css }
import server/scenarios { becomes_true, kill, start }
import ./account { signed_in }
import ./fitting
import ./history { sentences }
import ./main { play }
import ./people { engineer }
import ./workshop { empty_rig, full_rig, open_history }

with scenarios

test "only a finished layout can be approved" {
  play(() => {
    shop = empty_rig()
    for index, serial in ["A", "B", "C"] { shop.fit(index + 1, serial) }
    expect shop.rotor().stage == :building
    expect shop.approve() fails e and e.message == "Slot 4 is still empty."
    shop.fit(4, "D")
    shop.damage("D")
    expect shop.rotor().stage == :damaged
    expect shop.approve() fails e and e.message == "The blade in slot 4 is damaged."
    shop.pass("D")
    expect shop.rotor().stage == :ready
    shop.approve()
    kill()
    start([])
    expect shop.rotor().stage == :approved
  })
}

test "neither a technician nor an admin can give or withdraw an approval" {
  play(() => {
    shop = full_rig()
    other = if each(true, false) { copy shop.tess } else { signed_in("admin") }
    refusal = "Only an engineer can give or withdraw an approval."
    expect other.send(Server.approvals.approve(Seen.of(shop.rotor().revision))) fails e
      and e.message == refusal
    shop.approve()
    expect other.send(Server.approvals.withdraw(Seen.of(shop.rotor().revision), "No")) fails e
      and e.message == refusal
  })
}

test "a change cancels the approval, and undoing it doesn't bring that back" {
  play(() => {
    shop = full_rig()
    shop.approve()
    if each(true, false) {
      shop.remove(2, "B")
      shop.fit(2, "B")
    } else {
      shop.damage("B")
      shop.pass("B")
    }

    expect shop.slots() == "A B C D" and shop.rotor().stage == :ready
  })
}

test "work on the stock or on another rotor leaves an approval alone, and so does a refusal" {
  play(() => {
    shop = full_rig()
    shop.approve()
    shop.register([("E", 50), ("F", 50)])
    shop.damage("E")
    shop.add_rig().fit(1, "F")
    expect shop.remove(1, "B") fails _
    expect shop.rotor().stage == :approved
  })
}

test "an engineer can't approve a layout that changed after they saw it, even if it changed back" {
  play(() => {
    shop = full_rig()
    shop.register([("E", 100)])
    approving = Server.approvals.approve(Seen.of(shop.rotor().revision))
    shop.remove(1, "A")
    shop.fit(1, each("E", "A"))
    expect shop.eve.send(approving) fails e and e.message.contains("has changed since you saw it")
  })
}

test "a late approval doesn't undo another engineer's withdrawal" {
  play(() => {
    (shop, ed) = (full_rig(), engineer("ed"))
    late = Server.approvals.approve(Seen.of(shop.rotor().revision))
    shop.approve()
    expect ed.send(late) fails e and e.message == "eve has already approved this rotor."
    shop.eve.send(Server.approvals.withdraw(Seen.of(shop.rotor().revision), "Wrong rig"))
    expect ed.send(late) fails e and e.code == "changed_elsewhere"
    expect shop.rotor().stage == :ready
  })
}

test "if an approval races a removal, the rotor ends up unapproved whichever wins" {
  play(() => {
    shop = full_rig()
    approving = Server.approvals.approve(Seen.of(shop.rotor().revision))
    simulate(only: [], () => {
      _ = tasks.map_index(2, i => match i {
        0 => shop.eve.post_call(approving)
        else => shop.tess.post_call(Server.fitting.remove(shop.rotor_id, 1, "A"))
      })

      shop.fit(1, "A")
      expect shop.rotor().stage == :ready
    })
  })
}

// ## Through the page

fn banner(tab: BrowserTab) -> List<Text> { tab.texts(css(".standing strong, .standing p")) }

test "an engineer approves, and sees who cancelled that" with test_tabs {
  play(() => {
    shop = full_rig()
    (desk, bench) = (shop.open_rotor(shop.eve), shop.open_rotor(shop.tess))
    expect banner(bench) == ["The layout is finished, and needs an engineer's approval."]
    expect not bench.is_visible("Approve layout")
    desk.click("Approve layout")
    expect banner(desk)[1].starts_with("Approved by eve on Mar 1, 2027")
    expect becomes_true(15s, () => bench.is_visible("This layout is approved for test."))

    bench.click("Remove blade")
    expect bench.is_visible("This cancels the rotor's approval.")
    bench.click("Remove")
    expect becomes_true(15s, () => desk.is_visible("1 slot is still empty."))
    expect banner(desk)[1].starts_with("A change by tess cancelled the last approval")
    open_history(desk)
    expect sentences(desk)[..3] == [
      "The approval of Rig A was cancelled by a change.",
      "A was removed from slot 1 of Rig A.",
      "Rig A was approved.",
    ]
  })
}

test "Approve is stopped once if the layout changed while the screen was open" with test_tabs {
  play(() => {
    shop = full_rig()
    shop.register([("E", 100)])
    desk = shop.open_rotor(shop.eve)
    shop.remove(1, "A")
    shop.fit(1, "E")
    expect becomes_true(15s, () => desk.is_visible("Slot 1: E, 100.00 g"))
    desk.click("Approve layout")
    expect desk.has_text(css("body"), "changed since") and shop.rotor().stage == :ready
    desk.click("Approve layout")
    expect shop.rotor().stage == :approved
  })
}

test "an engineer withdraws an approval, and the team sees why" with test_tabs {
  play(() => {
    shop = full_rig()
    shop.approve()
    desk = shop.open_rotor(shop.eve)
    desk.click("Withdraw approval")
    desk.type("Reason", "Scales out of calibration")
    desk.click("Withdraw")
    news = banner(shop.tess.open_tab(desk.address()))[1]
    expect news.starts_with("eve withdrew") and news.ends_with(": Scales out of calibration")
  })
}

test "the first screen counts the rotors at each stage, and opens one at its damage"
    with test_tabs {
  play(() => {
    shop = full_rig()
    for name in ["Zed", "alpha"] { _ = shop.add_rig(name, 6, 2.5) }
    shop.damage("D")
    shop.damage("B")
    shop.remove(1, "A")
    tab = shop.tess.open_tab("/")
    expect tab.texts(css(".stats dd")) == ["2", "1", "0", "0"]
    expect tab.texts(css(".rotor-card h2")) == ["alpha", "Rig A", "Zed"]
    expect tab.texts(css(".rotor-card .badge")) == ["Being built", "Needs repair", "Being built"]
    expect tab.texts(css(".rotor-card p"))[2..4] == ["3 of 4 blades fitted", "Tolerance 1.00 g"]
    (blades, gaps) = (tab.count(css(".mini .blade")), tab.count(css(".mini .vacant")))
    expect blades == 16 and gaps == 13 and tab.count(css(".mini .damaged")) == 2
    tab.click("Rig A")
    expect banner(tab) == ["The blades in slots 2 and 4 are damaged."]
    expect tab.is_visible("Slots 2 and 4")
  })
}
