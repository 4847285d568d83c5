import calls { Edit }
import tasks
import test_tabs { css, open_tab }
import server/scenarios { TestClient, anonymous, checkpoint, wait }
import ./account { mailed_code, signed_in }
import ./helpers { names_listed }
import ./main { play }
import ./people
import ./reset
import ./roles { Role }

// Returns someone whom the admin has invited, and their account's id.
pub fn invited(name: Str, role: Role = :member) -> (TestClient, Text) {
  (admin, since) = (signed_in("admin"), checkpoint())
  admin.send(Server.people.invite(name, "{name.lower_ascii()}@example.com", role))
  anonymous().send(Server.reset.set_password(mailed_code(name, since), "a-password"))
  (signed_in(name), id_of(admin, name))
}

pub fn id_of(staff: TestClient, name: Str) -> Text {
  everyone = staff.send(Server.people.list())
  copy (everyone.first_where(it => it.email == "{name.lower_ascii()}@example.com")
    else panic("not listed")).id
}

test "an admin invites someone as a moderator, demotes them, and disables them"
    with scenarios, test_tabs {
  play(() => {
    (office, since) = (signed_in("admin").open_tab("/account"), checkpoint())
    office.click("People")
    office.type("Their name", "ann")
    office.type("Their email", "ann@example.com")
    office.type("Their role", "moderator")
    office.click("Invite")
    anonymous().send(Server.reset.set_password(mailed_code("ann", since), "a-password"))

    ann = signed_in("ann")
    expect ann.send(Server.people.list()).size == 2
    wait(3s)
    expect office.texts(css("tbody td:nth-child(3)")) == ["admin", "moderator"]
    office.click("Change ann@example.com")
    office.click("Make member")
    expect ann.send(Server.people.list()) fails e and e.kind is :forbidden
    office.click("Change ann@example.com")
    office.click("Disable")
    expect office.is_visible("Disabled")
    expect ann.send(Server.people.list()) fails e and e.kind is :signed_out
  })
}

test "a moderator can't give a role, or change their equals or an admin" with scenarios {
  play(() => {
    ((ann, _), _) = (invited("ann", :moderator), invited("bo", :moderator))
    inviting = Server.people.invite("cy", "cy@example.com", :moderator)
    expect ann.send(inviting) fails e and e.kind is :forbidden
    for person in ann.send(Server.people.list()) {
      expect ann.send(Server.people.set_disabled(person.id, true)) fails e and e.kind is :forbidden
    }
  })
}

test "an admin can disable another, even the first, but not themselves" with scenarios {
  play(() => {
    ((ann, ann_id), first) = (invited("ann", :admin), signed_in("admin"))
    _ = ann.send(Server.people.set_disabled(id_of(ann, "admin"), true))
    expect first.send(Server.people.list()) fails e and e.kind is :signed_out
    expect ann.send(Server.people.set_disabled(ann_id, true)) fails e and e.kind is :forbidden
  })
}

test "an admin who is added later gets a name of their own" {
  var db = State {}
  db.names.put("first", admin_name(db, "first"))
  expect db.names.get("first") == "Admin" and admin_name(db, "second") == "Admin 2"
}

test "nobody is invited under a teammate's name" with scenarios {
  play(() => {
    expect signed_in("admin").send(Server.people.invite("admin", "cy@example.com", :member)) fails e
      and e.message.contains("already has that name")
  })
}

test "staff can mend or remove a name until its invitation is accepted, and not after"
    with scenarios {
  play(() => {
    (admin, (_, ann_id)) = (signed_in("admin"), invited("Ann"))
    for name in ["Bob", "Bo"] {
      admin.send(Server.people.invite(name, "bo@example.com", :member))
    }

    expect names_listed(admin) == ["Admin", "Ann", "Bo"]
    admin.send(Server.people.withdraw(id_of(admin, "Bo")))

    expect admin.post_call(Server.people.invite("Amy", "ann@example.com", :member)).status() == 409
    expect admin.post_call(Server.people.withdraw(ann_id)).status() == 409
    expect names_listed(admin) == ["Admin", "Ann"]
  })
}

test "of two members and an invitation that race for a name, one gets it" with scenarios {
  play(() => {
    clients = [invited("Ann").0, invited("Bo").0, signed_in("admin")]
    replies = simulate(only: [], () => tasks.map_index(3, i => match i {
      0 => clients[i].post_call(Server.account.rename(Edit.of("Ann", "Cy")))
      1 => clients[i].post_call(Server.account.rename(Edit.of("Bo", "Cy")))
      else => clients[i].post_call(Server.people.invite("Cy", "cy@example.com", :member))
    }))

    expect replies.count(reply => reply.contains("already has that name")) == 2
    expect names_listed(clients[2]).count(name => name == "Cy") == 1
  })
}
