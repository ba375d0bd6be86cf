import calls { Seen }
import server/access_test { Customer }
import server/scenarios { TestClient, anonymous }
import server/two_worlds
import ./account { joined, signed_in }
import ./blades
import ./fitting
import ./fitting { Swap }
import ./main { play }
import ./people { engineer, invited, technician }
import ./rotor_set_up
import ./workshop { empty_rig }
import ./plans
import ./approvals
import ./rotors
import ./damage
import ./offers
import ./numbering

// The team shares all of its data, so this is about roles. It finds each export by itself, and
// fails if one serves someone who is `refused` it below.
test "each route refuses the people that it isn't for" with scenarios {
  set_time_limit(5m)
  access_test.run(play, set_up_users, [:shared("/*")])
}

// This plays a scene twice, changing only a secret, and fails if any route then sends an outsider
// something different.
test "only an admin can tell what a member's email address is" with scenarios {
  set_time_limit(5m)
  two_worlds.run(play, worlds => {
    (admin, shop) = (signed_in("admin"), empty_rig())
    _ = worlds.secretly_either(
      owner: admin,
      outsiders: [copy shop.tess, anonymous()],
      () => admin.post_call(Server.people.invite("Ann", "ann@example.com", :engineer)),
      () => admin.post_call(Server.people.invite("Ann", "amy@example.com", :engineer)),
    )
    shop.fit(1, "A")
    try_calls([copy shop.tess, anonymous()], shop.rotor_id, "A")
    accepting = shop.accepting_offer(1)
    for outsider in [copy shop.tess, anonymous()] {
      _ = outsider.post_call(shop.striking_off("B"))
      _ = outsider.post_call(shop.passing("B"))
      _ = outsider.post_call(accepting)
    }
  })
}

test "someone who hasn't been let in can't tell what a blade weighs" with scenarios {
  set_time_limit(5m)
  two_worlds.run(play, worlds => {
    (shop, outsiders) = (empty_rig(), [joined("mal"), anonymous()])
    _ = worlds.secretly_either(
      owner: shop.tess,
      outsiders: outsiders,
      () => shop.tess.post_call(Server.blades.register("X", 100)),
      () => shop.tess.post_call(Server.blades.register("X", 200)),
    )
    shop.fit(1, "X")
    try_calls(outsiders, shop.rotor_id, "X")
  })
}

// These are the calls that two_worlds can't make up by itself.
fn try_calls(outsiders: [TestClient], rotor_id: Str, serial: Str) {
  swap = Swap { rotor_id, slot: 1, serial, other_slot: 2, other_serial: none }
  for outsider in outsiders {
    _ = outsider.post_call(Server.blades.why_unsuitable(rotor_id, 3, "B"))
    _ = outsider.post_call(Server.blades.register_list("X 100"))
    _ = outsider.post_call(Server.numbering.update_list(serial, "FAN"))
    _ = outsider.post_call(Server.fitting.swap(Seen.of(swap)))
    _ = outsider.post_call(Server.fitting.swap(Seen.of(Swap { ..swap, slot: 2, other_slot: 1 })))
    _ = outsider.post_call(Server.fitting.remove(rotor_id, 1, serial))
    _ = outsider.post_call(Server.rotor_set_up.create("Rig A", 4, 1))
  }
}

// Each list has what a role may use after `except`, so that a route that's added later is refused
// until it's listed.
const not_for_newcomers = """
  /_calls/* except /_calls/account/* /_calls/reset/* /_calls/session /_calls/sign_out
  /_calls/follow_changes
  """

const not_for_technicians = """
  /_calls/approvals/* /_calls/rotor_set_up/* /_calls/damage/* /_calls/blades/strike_off
  /_calls/numbering/* except /_calls/damage/report
  """

const not_for_engineers = """
  /_calls/fitting/* /_calls/offers/* /_calls/plans/*
  except /_calls/offers/advice /_calls/plans/propose
  """

fn set_up_users(name: Str) -> Customer {
  (newcomer, signed_out, admin) = (joined("new-{name}"), joined("old-{name}"), signed_in("admin"))
  expect signed_out.post("/_calls/sign_out", "").status() == 204
  (tess, eve) = (technician("tess-{name}"), engineer("eve-{name}"))
  (leaver, leaver_id) = invited("left-{name}", :admin)
  admin.send(Server.people.set_disabled(leaver_id, true))
  work_through(tess, eve, name)
  Customer {
    people: [copy tess, copy eve],
    staff: [admin],
    staff_only: ["/_calls/people/*"],
    refused: [
      (signed_out, "/_calls/account/me /_calls/blades/*"),
      (leaver, "/_calls/account/me /_calls/blades/* /_calls/people/*"),
      (newcomer, not_for_newcomers),
      (tess, not_for_technicians),
      (eve, not_for_engineers),
    ],
  }
}

// Takes a small rotor through each of its stages, so that every route has a request that works.
fn work_through(tess: TestClient, eve: TestClient, name: Str) {
  prefix = name.upper_ascii()
  var text = ""

  // The two customers share one stock, so their blades are kept far apart in weight.
  for index, extra in [0, 0, 5, 5, 6] { text.add("{prefix}-{index} {100 * name.size + extra}\n") }
  _ = tess.send(Server.blades.register_list(text))
  _ = eve.send(Server.numbering.update_list("{prefix}-4", "FAN"))
  id = eve.send(Server.rotor_set_up.create("{name}'s rig", 2, 1))
  tess.send(Server.fitting.fit(id, 1, "{prefix}-0"))
  swap = Swap { rotor_id: id, slot: 1, serial: "{prefix}-0", other_slot: 2, other_serial: none }
  tess.send(Server.fitting.swap(Seen.of(swap)))
  tess.send(Server.plans.accept(Seen.of(tess.send(Server.plans.propose(id)))))
  eve.send(Server.approvals.approve(Seen.of(eve.send(Server.rotors.one(id)).revision)))
  tess.send(Server.damage.report("{prefix}-0", "Cracked"))
  offer = tess.send(Server.offers.advice(id, 2)).offer else panic("a pair is in stock")
  tess.send(Server.offers.accept(Seen.of(offer)))
  eve.send(Server.approvals.approve(Seen.of(eve.send(Server.rotors.one(id)).revision)))
}
