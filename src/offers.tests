import tasks
import server/scenarios
import ./fitting
import ./main { play }
import ./people { technician }
import ./rotors
import ./workshop { Workshop, empty_rig, full_rig }

with scenarios

fn offer_at(shop: Workshop, slot: Slot) -> Offer? {
  shop.tess.send(Server.offers.advice(shop.rotor_id, slot)).offer
}

fn accepting(shop: Workshop, slot: Slot) -> calls.ExportCall<()> {
  Server.offers.accept(Seen.of(offer_at(shop, slot) else panic("nothing is offered")))
}

fn incoming(shop: Workshop, slot: Slot) -> List<Text> {
  (offer_at(shop, slot)?.moves else []).map(move => copy move.incoming.serial)
}

// A weighs 100 g and is damaged. C, which is opposite it, weighs 100.4 g.
fn damaged_rig() -> Workshop {
  shop = full_rig()
  shop.damage("A")
  shop
}

test "the single spare is the one that's closest to the opposite blade, not to the damaged one" {
  play(() => {
    shop = damaged_rig()
    shop.register([("LIKE-A", 100), ("LIKE-C", 100.6), ("P1", 105), ("P2", 105)])
    expect offer_at(shop, 1)?.difference == 0.2
    shop.tess.send(accepting(shop, 1))
    expect shop.slots() == "LIKE-C B C D"
    expect shop.blade("A").position is none and shop.blade("A").status == :damaged
  })
}

test "a pair replaces both blades, and the sound one becomes a spare" {
  play(() => {
    shop = damaged_rig()
    shop.register([("LIKE-A", 99.39), ("P1", 105), ("P2", 105.3)])
    expect offer_at(shop, 1)?.difference == 0.3
    shop.tess.send(accepting(shop, 1))
    expect shop.slots() == "P1 B P2 D" and shop.blade("C").status == :spare
  })
}

test "a blade that's damaged, or in another rotor, isn't offered" {
  play(() => {
    shop = damaged_rig()
    shop.register([("BENT", 100.4), ("BUSY", 100.4), ("FREE", 101.4)])
    shop.damage("BENT")
    other_id = shop.eve.send(Server.rotors.create("Rig B", 2, 1))
    shop.tess.send(Server.fitting.fit(other_id, 1, "BUSY"))
    expect incoming(shop, 1) == ["FREE"]
  })
}

test "nothing is offered for a sound blade, or for a slot that doesn't exist" {
  play(() => {
    shop = damaged_rig()
    shop.register([("P1", 100), ("P2", 100)])
    expect offer_at(shop, each(2, 3, 5, 120)) is none
  })
}

test "the offer stands if the damaged blade is taken out first" {
  play(() => {
    shop = damaged_rig()
    shop.register([("S", 100.5)])
    shop.remove(1, "A")
    expect incoming(shop, 1) == ["S"]
  })
}

test "with both blades damaged, a pair is offered once the opposite one is out" {
  play(() => {
    shop = damaged_rig()
    shop.damage("C")
    shop.register([("S", 100.5), ("P1", 102), ("P2", 102), ("FAR1", 109), ("FAR2", 109)])
    expect incoming(shop, 1) == ["S"]
    shop.remove(3, "C")
    expect incoming(shop, 1) == ["P1", "P2"]
  })
}

test "two empty slots are offered a pair that's like the rotor's other blades" {
  play(() => {
    shop = empty_rig()
    shop.register([("E", 110.5)])
    shop.fit(2, "B")
    expect incoming(shop, 1) == ["A", "C"]
    shop.register([("F", 110.6)])
    expect incoming(shop, 1) == ["E", "F"]
  })
}

test "a pair is refused if a single spare has turned up since it was offered" {
  play(() => {
    shop = damaged_rig()
    shop.register([("P1", 105), ("P2", 105)])
    stale = accepting(shop, 1)
    shop.register([("S", 100.5)])
    expect shop.tess.send(stale) fails e and e.message.starts_with("The offer has changed")
    expect shop.eve.send(accepting(shop, 1)) fails e and e.kind is :forbidden
    expect shop.slots() == "A B C D"
  })
}

test "two technicians race for the same pair, and the loser's slots are left as they were" {
  play(() => {
    (shop, bo) = (damaged_rig(), technician("bo"))
    shop.damage("B")
    shop.register([("P1", 105), ("P2", 105)])
    (for_a, for_b) = (accepting(shop, 1), accepting(shop, 2))
    simulate(only: [], () => {
      _ = tasks.map_index(2, i => if i == 0 {
        shop.tess.post_call(for_a)
      } else {
        bo.post_call(for_b)
      })

      expect shop.slots() is "P1 B P2 D" | "A P1 C P2"
    })
  })
}

test "a pair is fitted whole or not at all, even if the server crashes or its disk fails" {
  play(() => {
    shop = damaged_rig()
    shop.register([("P1", 105), ("P2", 105)])
    (call, same_call) = (accepting(shop, 1), shop.tess.with_header("idempotency-key", "k1"))
    _ = simulate(() => same_call.post_call(call))
    expect shop.slots() is "A B C D" | "P1 B P2 D"
    same_call.send(call)
    expect shop.slots() == "P1 B P2 D"
  })
}
