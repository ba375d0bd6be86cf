import server/access_test { Customer }
import server/scenarios { anonymous }
import server/two_worlds
import ./account { joined, signed_in }
import ./blades
import ./fitting
import ./main { play }
import ./people { engineer, invited, technician }
import ./rotor_set_up

// The team shares all of its data, so this is about roles. It finds each export by itself, and
// fails if one serves someone who is `refused` it below.
test "each route refuses the people that it isn't for" with scenarios {
  set_time_limit(5m)
  access_test.run(play, set_up_users, [:shared("/*")])
}

// This plays a scene twice, changing only a secret, and fails if any route then sends an outsider
// something different.
test "only an admin can tell what a member's email address is" with scenarios {
  set_time_limit(5m)
  two_worlds.run(play, worlds => {
    (admin, (bo, _)) = (signed_in("admin"), invited("bo"))
    _ = worlds.secretly_either(
      owner: admin,
      outsiders: [bo, anonymous()],
      () => admin.post_call(Server.people.invite("Ann", "ann@example.com", :engineer)),
      () => admin.post_call(Server.people.invite("Ann", "amy@example.com", :engineer)),
    )
  })
}

// Each list has what a role may use after `except`, so that a route that's added later is refused
// until it's listed.
const not_for_newcomers = """
  /_calls/* except /_calls/account/* /_calls/reset/* /_calls/session /_calls/sign_out
  /_calls/follow_changes
  """

const not_for_technicians = """
  /_calls/approvals/* /_calls/rotor_set_up/* /_calls/damage/* /_calls/blades/strike_off
  except /_calls/damage/report
  """

const not_for_engineers = """
  /_calls/fitting/* /_calls/offers/* /_calls/plans/*
  except /_calls/offers/advice /_calls/plans/propose
  """

fn set_up_users(name: Str) -> Customer {
  (newcomer, signed_out, admin) = (joined("new-{name}"), joined("old-{name}"), signed_in("admin"))
  expect signed_out.post("/_calls/sign_out", "").status() == 204
  (tess, eve) = (technician("tess-{name}"), engineer("eve-{name}"))
  (leaver, leaver_id) = invited("left-{name}", :admin)
  admin.send(Server.people.set_disabled(leaver_id, true))
  tess.send(Server.blades.register("{name}-1", 100))
  rotor_id = eve.send(Server.rotor_set_up.create("{name}'s rig", 4, 1))
  tess.send(Server.fitting.fit(rotor_id, 1, "{name}-1".upper_ascii()))
  Customer {
    people: [copy tess, copy eve],
    staff: [admin],
    staff_only: ["/_calls/people/*"],
    refused: [
      (signed_out, "/_calls/account/me /_calls/blades/*"),
      (leaver, "/_calls/account/me /_calls/blades/* /_calls/people/*"),
      (newcomer, not_for_newcomers),
      (tess, not_for_technicians),
      (eve, not_for_engineers),
    ],
  }
}
