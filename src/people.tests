import test_tabs { open_tab }
import server/scenarios { TestClient, anonymous, becomes_true, checkpoint }
import ./account { join_by_form, mailed_code, signed_in }
import ./blades
import ./main { play }
import ./people
import ./reset
import ./roles { Role }

// Returns someone whom the admin has invited, and their account's id.
pub fn invited(name: Str, role: Role = :technician) -> (TestClient, Text) {
  (admin, since) = (signed_in("admin"), checkpoint())
  admin.send(Server.people.invite(name, "{name}@example.com", role))
  anonymous().send(Server.reset.set_password(mailed_code(name, since), "a-password"))
  (signed_in(name), id_of(admin, name))
}

pub fn technician(name: Str = "tess") -> TestClient { invited(name, :technician).0 }
pub fn engineer(name: Str = "eve") -> TestClient { invited(name, :engineer).0 }

fn id_of(staff: TestClient, name: Str) -> Text {
  everyone = staff.send(Server.people.list())
  copy (everyone.first_where(it => it.email == "{name}@example.com") else panic("not listed")).id
}

test "an admin invites an engineer, changes their role, and disables them"
    with scenarios, test_tabs {
  play(() => {
    (office, since) = (signed_in("admin").open_tab("/people"), checkpoint())
    office.click("Invite someone")
    office.type("Their name", "ann")
    office.type("Their email", "ann@example.com")
    office.type("Their role", "engineer")
    office.click("Invite")
    anonymous().send(Server.reset.set_password(mailed_code("ann", since), "a-password"))

    ann = signed_in("ann")
    expect ann.send(Server.account.me()).role == :engineer
    office.click("Change ann@example.com")
    office.click("Make technician")
    expect ann.send(Server.account.me()).role == :technician
    office.click("Change ann@example.com")
    office.click("Disable")
    expect ann.send(Server.account.me()) fails e and e.kind is :signed_out
  })
}

test "someone who joins sees nothing until an admin lets them in" with scenarios, test_tabs {
  play(() => {
    technician().send(Server.blades.register("FB-1", 100))
    newcomer = open_tab("/blades")
    join_by_form(newcomer, "bo")
    expect newcomer.is_visible("You're on the list") and not newcomer.is_visible("FB-1")

    office = signed_in("admin").open_tab("/people")
    expect office.is_visible("1 person is waiting to be let in.")
    office.click("Change bo@example.com")
    office.click("Make technician")
    expect becomes_true(20s, () => newcomer.is_visible("FB-1"))
  })
}

test "only an admin can invite people or give roles" with scenarios {
  play(() => {
    (ann, ann_id) = invited("ann", each(Role.waiting, Role.technician, Role.engineer))
    inviting = Server.people.invite("cy", "cy@example.com", :engineer)
    expect ann.send(inviting) fails e and e.kind is :forbidden
    expect ann.send(Server.people.set_role(ann_id, :admin)) fails e and e.kind is :forbidden
  })
}

test "an admin can disable another, even the first, but not themselves" with scenarios {
  play(() => {
    ((ann, ann_id), first) = (invited("ann", :admin), signed_in("admin"))
    ann.send(Server.people.set_disabled(id_of(ann, "admin"), true))
    expect first.send(Server.people.list()) fails e and e.kind is :signed_out
    expect ann.send(Server.people.set_disabled(ann_id, true)) fails e and e.kind is :forbidden
  })
}
