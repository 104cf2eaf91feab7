import test_tabs { css, open_tab }
import server/scenarios { TestClient, anonymous, checkpoint }
import ../share/roles { Role }
import ./account { mailed_code, signed_in }
import ./main { play }
import ./people
import ./reset

// Returns someone whom the first manager has invited, and their account's id.
pub fn invited(name: Str, role: Role = :freelancer) -> (TestClient, Text) {
  (admin, since) = (signed_in("admin"), checkpoint())
  admin.send(Server.people.invite(name, "{name.lower_ascii()}@example.com", role))
  anonymous().send(Server.reset.set_password(mailed_code(name, since), "a-password"))
  (signed_in(name), id_of(admin, name))
}

pub fn id_of(staff: TestClient, name: Str) -> Text {
  everyone = staff.send(Server.people.list())
  email: Text = "{name}@example.com"
  copy (everyone.first_where(it => it.email.equals_no_case_ascii(email))
    else panic("not listed")).id
}

test "a manager invites another, demotes them, and disables them" with scenarios, test_tabs {
  play(() => {
    (office, since) = (signed_in("admin").open_tab("/account"), checkpoint())
    office.click("People")
    office.click("Invite someone")
    office.type("Their name", "ann")
    office.type("Their email", "ann@example.com")
    office.type("Their role", "Production manager")
    office.click("Invite")
    anonymous().send(Server.reset.set_password(mailed_code("ann", since), "a-password"))

    ann = signed_in("ann")
    expect ann.send(Server.people.list()).size == 2
    office.click("Change ann@example.com")
    office.click("Freelance converter")
    expect ann.send(Server.people.list()) fails e and e.kind is :forbidden
    office.click("Change ann@example.com")
    office.click("Disable account")
    expect ann.send(Server.people.list()) fails e and e.kind is :signed_out
  })
}

test "the list shows each person's role, and whether they can sign in" with scenarios, test_tabs {
  play(() => {
    (manager, (_, bo_id)) = (signed_in("admin"), invited("bo", :editor))
    manager.send(Server.people.set_disabled(bo_id, true))
    manager.send(Server.people.invite("cy", "cy@example.com", :converter))
    tab = manager.open_tab("/people")
    expect tab.texts(css("tbody td:nth-child(2)"))
      == ["admin", "bo", "cy"].map(name => "{name}@example.com")
    expect tab.texts(css("tbody td:nth-child(3)"))
      == ["Production manager", "Editor", "In-house converter"]
    expect tab.texts(css("tbody .status")) == ["Active", "Disabled", "Invited"]
  })
}

test "only a manager can invite someone, give a role or disable an account" with scenarios {
  play(() => {
    (_, fay_id) = invited("fay")
    for role in Role.all.filter(it => it is not :manager) {
      (ann, ann_id) = invited(role.name, role)
      expect ann.send(Server.people.invite("cy", "cy@example.com", :freelancer)) fails e
        and e.kind is :forbidden
      expect ann.send(Server.people.set_role(ann_id, :manager)) fails e and e.kind is :forbidden
      expect ann.send(Server.people.set_disabled(fay_id, true)) fails e and e.kind is :forbidden
    }
  })
}

test "a manager can disable another, even the first, but not themselves" with scenarios {
  play(() => {
    ((ann, ann_id), first) = (invited("ann", :manager), signed_in("admin"))
    ann.send(Server.people.set_disabled(id_of(ann, "admin"), true))
    expect first.send(Server.people.list()) fails e and e.kind is :signed_out
    expect ann.send(Server.people.set_disabled(ann_id, true)) fails e and e.kind is :forbidden
  })
}

test "a withdrawn invitation's link no longer works" with scenarios {
  play(() => {
    (manager, since) = (signed_in("admin"), checkpoint())
    manager.send(Server.people.invite("cy", "cy@example.com", :manager))
    code = mailed_code("cy", since)
    manager.send(Server.people.withdraw(id_of(manager, "cy")))
    expect anonymous().send(Server.reset.set_password(code, "a-password")) fails e
      and e.kind is :invalid
    expect manager.send(Server.people.list()).map(person => person.name) == ["Admin"]
  })
}
