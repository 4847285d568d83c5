// What becomes of someone's invitations when they're disabled or demoted.
import test_tabs { css }
import server/scenarios { TestClient, anonymous, checkpoint, kill, start, wait }
import ./account { mailed_code, signed_in }
import ./main { play }
import ./people { invited, names_listed }
import ./reset
import ./roles { Role }

with scenarios

fn address_of(name: Str) -> Text { "{name.lower_ascii()}@example.com" }

// Returns the code in the invitation's link.
fn invite(sender: TestClient, name: Str, role: Role = :member) -> Text {
  since = checkpoint()
  sender.send(Server.people.invite(name, address_of(name), role))
  mailed_code(name, since)
}

// Follows a link, and returns whether it worked.
fn accept(code: Str) -> Bool {
  anonymous().send(Server.reset.set_password(code, "a-password")) catch e {
    expect e.kind is :forbidden
    return false
  }

  true
}

// Asks for a password reset, and returns whether a link came.
fn is_sent_a_link(name: Str) -> Bool {
  wait(10m)  // A second link isn't sent any sooner.
  since = checkpoint()
  anonymous().send(Server.reset.send_link(address_of(name)))
  wait(20s)
  not since.outgoing_calls("MAIL {address_of(name)}").is_empty()
}

test "an admin who is disabled can't come back by an invitation of their own" with test_tabs {
  play(() => {
    ((ann, ann_id), (mo, _)) = (invited("Ann", :admin), invited("Mo", :moderator))
    spares_code = invite(ann, "Spare", :admin)
    expect accept(invite(ann, "Bo"))
    cys_code = invite(mo, "Cy")
    kill()
    start([])

    admin = signed_in("admin")
    tab = admin.open_tab("/people")
    tab.click("Change ann@example.com")
    tab.click("Disable")
    expect not accept(spares_code) and not is_sent_a_link("Spare")
    expect tab.is_visible("Ann's invitation to Spare (spare@example.com) was withdrawn.")
    expect tab.texts(css("tbody td:nth-child(2)"))
      == ["Admin", "Ann", "Bo", "Cy", "Mo"].map(name => address_of(name))
    expect signed_in("Bo").send(Server.account.my_name()) == "Bo"
    expect is_sent_a_link("Bo") and accept(cys_code)

    _ = admin.send(Server.people.set_disabled(ann_id, false))
    expect not accept(spares_code) and not is_sent_a_link("Spare")
  })
}

test "a demotion ends the invitations that they sent last, and frees those names and addresses" {
  play(() => {
    (admin, (mo, mo_id)) = (signed_in("admin"), invited("Mo", :moderator))
    (cys_code, _) = (invite(mo, "Cy"), invite(mo, "Di"))
    dis_code = invite(admin, "Di")
    _ = admin.send(Server.people.set_role(mo_id, :member))
    expect not accept(cys_code) and accept(dis_code)
    expect names_listed(admin) == ["Admin", "Di", "Mo"]
    expect accept(invite(admin, "Cy"))
  })
}

test "a promotion ends no invitation" {
  play(() => {
    (mo, mo_id) = invited("Mo", :moderator)
    code = invite(mo, "Cy")
    _ = signed_in("admin").send(Server.people.set_role(mo_id, :admin))
    expect accept(code)
  })
}
