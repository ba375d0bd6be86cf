import tasks
import server/scenarios { kill, start }
import ./main { play }
import ./people { technician }
import ./rotors
import ./workshop { empty_rig, full_rig }

with scenarios

test "a blade is fitted, removed and fitted somewhere else" {
  play(() => {
    shop = empty_rig()
    shop.fit(1, "A")
    expect shop.slots() == "A - - -"
    shop.remove(1, "A")
    shop.fit(4, "A")
    expect shop.slots() == "- - - A"
  })
}

test "a fitted blade can't go in a second slot, of this rotor or another" {
  play(() => {
    shop = empty_rig()
    shop.fit(1, "A")
    other_id = shop.eve.send(Server.rotors.create("Rig B", 2, 1))
    expect shop.tess.send(Server.fitting.fit(each(shop.rotor_id, other_id), 2, "A")) fails e
      and e.message == "A is already in slot 1 of Rig A."
  })
}

test "a slot that's taken or doesn't exist is refused, and so is an unknown blade" {
  play(() => {
    shop = empty_rig()
    shop.fit(1, "A")
    expect shop.fit(1, "C") fails e and e.message == "Slot 1 already holds A."
    expect shop.fit(5, "C") fails e and e.message == "Rig A has no slot 5."
    expect shop.fit(2, "Z") fails e and e.message == "That blade isn't in the register."
  })
}

test "opposite blades may differ by the tolerance, but not by a hundredth more" {
  play(() => {
    shop = empty_rig()
    shop.register([("OVER", each(101.01, 98.99)), ("EDGE", each(101, 99))])
    shop.fit(3, "A")
    expect shop.fit(1, "OVER") fails e
      and e.message
        == "OVER differs from A, in the opposite slot, by 1.01 g. The tolerance is 1.00 g."
    shop.fit(1, "EDGE")
    shop.fit(2, "B")  // Neighbors don't have to match.
  })
}

test "a screen that's out of date can't remove a blade that was fitted since" {
  play(() => {
    shop = full_rig()
    shop.register([("E", 100)])
    shop.remove(1, "A")
    shop.fit(1, "E")
    expect shop.remove(1, "A") fails e and e.message == "A is no longer in slot 1."
    expect shop.slots() == "E B C D"
  })
}

test "an engineer can't fit or remove a blade" {
  play(() => {
    shop = empty_rig()
    shop.fit(1, "A")
    refusal = "Only a technician can fit or remove blades."
    expect shop.eve.send(Server.fitting.fit(shop.rotor_id, 2, "B")) fails e and e.message == refusal
    expect shop.eve.send(Server.fitting.remove(shop.rotor_id, 1, "A")) fails e
      and e.message == refusal
  })
}

test "four technicians race to fit one blade, and exactly one succeeds" {
  play(() => {
    shop = empty_rig()
    racers = ["al", "bo", "cy", "di"].map(name => technician(name))
    simulate(only: [], () => {
      replies = tasks.map_index(4, i => {
        racers[i].post_call(Server.fitting.fit(shop.rotor_id, i + 1, "A"))
      })

      expect replies.count(reply => reply.status() == 200) == 1
      expect shop.rotor().layout.fitted().size == 1
    })
  })
}

test "two technicians race to fit mismatched opposites, and only one goes in" {
  play(() => {
    shop = empty_rig()
    bo = technician("bo")
    simulate(only: [], () => {
      _ = tasks.map_index(2, i => match i {
        0 => shop.tess.post_call(Server.fitting.fit(shop.rotor_id, 1, "A"))
        else => bo.post_call(Server.fitting.fit(shop.rotor_id, 3, "B"))
      })

      expect shop.slots() is "A - - -" | "- - B -"
    })
  })
}

test "a fitting survives a restart, and sending it again isn't an error" {
  play(() => {
    shop = empty_rig()
    same_call = shop.tess.with_header("idempotency-key", "k1")
    same_call.send(Server.fitting.fit(shop.rotor_id, 2, "B"))
    kill()
    start([])
    same_call.send(Server.fitting.fit(shop.rotor_id, 2, "B"))
    expect shop.slots() == "- B - -"
  })
}
