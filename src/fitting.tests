import tasks
import test_tabs { css, role }
import server/scenarios { becomes_true, kill, start, wait }
import ./main { play }
import ./people { technician }
import ./workshop { empty_rig, full_rig }

with scenarios

test "a blade is fitted, removed and fitted somewhere else" {
  play(() => {
    shop = empty_rig()
    shop.fit(1, "A")
    expect shop.slots() == "A - - -"
    shop.remove(1, "A")
    shop.fit(4, "A")
    expect shop.slots() == "- - - A"
  })
}

test "a fitted blade can't go in a second slot, of this rotor or another" {
  play(() => {
    shop = empty_rig()
    shop.fit(1, "A")
    rig_b = shop.add_rig()
    expect each(shop, rig_b).fit(2, "A") fails e and e.message == "A is already in slot 1 of Rig A."
  })
}

test "a slot that's taken or doesn't exist is refused, and so is an unknown blade" {
  play(() => {
    shop = empty_rig()
    shop.fit(1, "A")
    expect shop.fit(1, "C") fails e and e.message == "Slot 1 already holds A."
    expect shop.fit(5, "C") fails e and e.message == "Rig A has no slot 5."
    expect shop.fit(2, "Z") fails e and e.message == "That blade isn't in the register."
  })
}

test "opposite blades may differ by the tolerance, but not by a hundredth more" {
  play(() => {
    shop = empty_rig()
    shop.register([("OVER", each(101.01, 98.99)), ("EDGE", each(101, 99))])
    shop.fit(3, "A")
    expect shop.fit(1, "OVER") fails e
      and e.message
        == "OVER differs from A, in the opposite slot, by 1.01 g. The tolerance is 1.00 g."
    shop.fit(1, "EDGE")
    shop.fit(2, "B")  // Neighbors don't have to match.
  })
}

test "a screen that's out of date can't remove a blade that was fitted since" {
  play(() => {
    shop = full_rig()
    shop.register([("E", 100)])
    shop.remove(1, "A")
    shop.fit(1, "E")
    expect shop.remove(1, "A") fails e and e.message == "A is no longer in slot 1."
    expect shop.slots() == "E B C D"
  })
}

test "an engineer can't fit or remove a blade" {
  play(() => {
    shop = empty_rig()
    shop.fit(1, "A")
    refusal = "Only a technician can fit or remove blades."
    expect shop.eve.send(Server.fitting.fit(shop.rotor_id, 2, "B")) fails e and e.message == refusal
    expect shop.eve.send(Server.fitting.remove(shop.rotor_id, 1, "A")) fails e
      and e.message == refusal
  })
}

test "four technicians race to fit one blade, and exactly one succeeds" {
  play(() => {
    shop = empty_rig()
    racers = ["al", "bo", "cy", "di"].map(name => technician(name))
    simulate(only: [], () => {
      replies = tasks.map_index(4, i => {
        racers[i].post_call(Server.fitting.fit(shop.rotor_id, i + 1, "A"))
      })

      expect replies.count(reply => reply.status() == 200) == 1
      expect shop.rotor().layout.fitted().size == 1
    })
  })
}

test "two technicians race to fit mismatched opposites, and only one goes in" {
  play(() => {
    shop = empty_rig()
    bo = technician("bo")
    simulate(only: [], () => {
      _ = tasks.map_index(2, i => match i {
        0 => shop.tess.post_call(Server.fitting.fit(shop.rotor_id, 1, "A"))
        else => bo.post_call(Server.fitting.fit(shop.rotor_id, 3, "B"))
      })

      expect shop.slots() is "A - - -" | "- - B -"
    })
  })
}

test "a fitting survives a restart, and sending it again isn't an error" {
  play(() => {
    shop = empty_rig()
    same_call = shop.tess.with_header("idempotency-key", "k1")
    same_call.send(Server.fitting.fit(shop.rotor_id, 2, "B"))
    kill()
    start([])
    same_call.send(Server.fitting.fit(shop.rotor_id, 2, "B"))
    expect shop.slots() == "- B - -"
  })
}

// ## Through the page

test "the picker offers only spares within tolerance, closest first" with test_tabs {
  play(() => {
    shop = empty_rig()
    shop.register([("X1", 99.3), ("X2", 100.1), ("X3", 101.01)])
    shop.fit(1, "A")
    tab = shop.open_slot(shop.tess, 3)
    tab.press_in("Choose a spare", "down")
    expect tab.texts(role(:option)) == ["X2 · 100.10 g", "C · 100.40 g", "X1 · 99.30 g"]
    tab.click("X1 · 99.30 g")
    tab.click("Fit")
    expect shop.slots() == "A - X1 -"
    expect tab.texts(css(".tile strong")) == ["99.30 g", "100.00 g"]
    expect tab.is_visible("0.70 g apart, of 1.00 g allowed")
    expect tab.attribute(css("meter"), "max") == "100"
      and tab.attribute(css("meter"), "value") == "70"
    expect tab.has_text(css(".fitted-by"), "Fitted by tess")
  })
}

test "a serial number that's typed in full is picked, and fitted once on any network"
    with test_tabs {
  play(() => {
    shop = empty_rig()
    shop.register([("FB-1", 200), ("FB-12", 50)])
    tab = shop.open_slot(shop.tess, 2)
    tab.type("Choose a spare", "fb-1")
    tab.press("enter")
    tab.set_network(each(:ok, :lost_request(1), :lost_reply(1)))
    tab.click("Fit")
    wait(45s)
    expect shop.slots() == "- FB-1 - -" and not tab.has_text(css("body"), "already")
  })
}

test "a technician removes a blade after confirming, and an engineer sees it go" with test_tabs {
  play(() => {
    shop = full_rig()
    (bench, desk) = (shop.open_slot(shop.tess, 2), shop.open_slot(shop.eve, 2))
    expect not desk.is_visible("Remove blade")
    bench.click("Remove blade")
    bench.click("Cancel")
    expect shop.slots() == "A B C D"
    bench.click("Remove blade")
    bench.click("Remove")
    expect becomes_true(15s, () => desk.is_visible("Slot 2: empty"))
    expect not desk.is_visible("Choose a spare")
  })
}

test "the table has a row for each two opposite slots" with test_tabs {
  play(() => {
    shop = full_rig()
    shop.remove(4, "D")
    tab = shop.open_rotor(shop.eve)
    cells = tab.texts(css("tbody td"))
    expect cells[..7] == ["1", "A", "100.00", "3", "C", "100.40", "0.40"]
    expect cells[7..] == ["2", "B", "110.00", "4", "Empty", "", ""]
  })
}
