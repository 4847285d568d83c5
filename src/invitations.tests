// What becomes of someone's invitations when they're disabled or demoted.
import tasks
import test_tabs { css }
import server/scenarios { TestClient, anonymous, checkpoint, kill, start, wait }
import ./account { mailed_code, signed_in }
import ./helpers { names_listed, set_disabled }
import ./main { play }
import ./people { id_of, invited }
import ./reset
import ./roles { Role }

with scenarios

fn address_of(name: Str) -> Text { "{name.lower_ascii()}@example.com" }

// Returns the code in the invitation's link.
fn invite(sender: TestClient, name: Str, role: Role = :member) -> Text {
  since = checkpoint()
  sender.send(Server.people.invite(name, address_of(name), role))
  mailed_code(name, since)
}

// Follows a link, and returns whether it worked.
fn accept(code: Str) -> Bool {
  anonymous().send(Server.reset.set_password(code, "a-password")) catch e {
    expect e.message == "This link has been used or has expired."
    return false
  }

  true
}

// Asks for a password reset, and returns whether a link came.
fn is_sent_a_link(name: Str) -> Bool {
  wait(10m)  // A second link isn't sent any sooner.
  since = checkpoint()
  anonymous().send(Server.reset.send_link(address_of(name)))
  wait(20s)
  not since.outgoing_calls("MAIL {address_of(name)}").is_empty()
}

test "an admin who is disabled can't come back by an invitation of their own" with test_tabs {
  play(() => {
    ((ann, ann_id), (mo, _)) = (invited("Ann", :admin), invited("Mo", :moderator))
    spares_code = invite(ann, "Spare", :admin)
    expect accept(invite(ann, "Bo"))
    cys_code = invite(mo, "Cy")
    kill()
    start([])

    admin = signed_in("admin")
    tab = admin.open_tab("/people")
    tab.click("Change ann@example.com")
    tab.click("Disable")
    expect not accept(spares_code) and not is_sent_a_link("Spare")
    expect tab.has_text(css(".withdrawal"), "These invitations from Ann were withdrawn.")
    expect tab.texts(css(".withdrawal li")) == ["Spare (spare@example.com)"]
    expect tab.texts(css("tbody td:nth-child(2)"))
      == ["Admin", "Ann", "Bo", "Cy", "Mo"].map(name => address_of(name))
    expect signed_in("Bo").send(Server.account.my_name()) == "Bo"
    expect is_sent_a_link("Bo") and accept(cys_code)

    _ = admin.send(Server.people.set_disabled(ann_id, false))
    expect not accept(spares_code) and not is_sent_a_link("Spare")
  })
}

test "a demotion ends the invitations that they sent last, and frees those names and addresses" {
  play(() => {
    (admin, (mo, mo_id)) = (signed_in("admin"), invited("Mo", :moderator))
    (cys_code, _) = (invite(mo, "Cy"), invite(mo, "Di"))
    dis_code = invite(admin, "Di")
    _ = admin.send(Server.people.set_role(mo_id, :member))
    expect not accept(cys_code) and accept(dis_code)
    expect names_listed(admin) == ["Admin", "Di", "Mo"]
    expect accept(invite(admin, "Cy"))
  })
}

test "a promotion ends no invitation" {
  play(() => {
    (mo, mo_id) = invited("Mo", :moderator)
    code = invite(mo, "Cy")
    _ = signed_in("admin").send(Server.people.set_role(mo_id, :admin))
    expect accept(code)
  })
}

test "the page names every invitation that ended, even one that had expired or been changed"
    with test_tabs {
  play(() => {
    (admin, (mo, _)) = (signed_in("admin"), invited("Mo", :moderator))
    for name in ["Cy", "Di", "Ed"] { _ = invite(mo, name) }
    _ = admin.send(Server.people.set_role(id_of(admin, "Cy"), :admin))
    set_disabled(admin, "Di", is_disabled: true)
    wait(each(0s, 200h))

    tab = admin.open_tab("/people")
    tab.click("Change mo@example.com")
    tab.set_network(each(:ok, :lost_reply(1)), only: "/_calls/people/set_role")
    tab.click("Make member")
    wait(5m)
    expect names_listed(admin) == ["Admin", "Mo"]

    // A later change that ends none leaves the notice as it is.
    tab.click("Change mo@example.com")
    tab.click("Disable")
    expect tab.texts(css(".withdrawal li"))
      == ["Cy (cy@example.com)", "Di (di@example.com)", "Ed (ed@example.com)"]
    tab.click("Dismiss")
    expect tab.count(css(".withdrawal")) == 0
  })
}

type Sender = ann | mo
type Guest = cy | di | ed

type Step =
  | invite(Sender, Guest)
  | accept(Guest)
  | withdraw(Guest)
  | set_role(Sender, Role)
  | set_disabled(Sender, Bool)
  | restart

// Who has joined, and who is invited, by the rule in NOTES.md.
type Team {
  roles: Map<Sender, Role>,
  disabled: Set<Sender> = Set(),
  senders: Map<Guest, Sender> = Map(),
  joined: Set<Guest> = Set(),
}

fn Team.can_invite(self, sender: Sender, guest: Guest) -> Bool {
  @roles.get(sender) != :member and not @disabled.has(sender) and not @joined.has(guest)
}

fn Team.end_invitations(edit self, leaver: Sender) {
  @senders.retain((_, sender) => sender != leaver)
}

fn Team.names(self) -> List<Text> {
  guests = Guest.all.filter(guest => @joined.has(guest) or @senders.has(guest))
  (guests.map(guest => Text(guest.name)) + ["Admin", "ann", "mo"]).sorted()
}

test "a link works until its last sender is disabled or demoted, whatever happens in between" (
  first_senders: [Sender; 3],
  steps: List<Step>,
) {
  set_time_limit(5m)
  play(() => {
    (admin, _, _) = (signed_in("admin"), invited("ann", :admin), invited("mo", :moderator))
    var team = Team { roles: Map.of([(Sender.ann, Role.admin), (:mo, :moderator)], pair => pair) }
    var codes = Map<Guest, Text>()
    opening = Guest.all.map(guest => Step.invite(first_senders[Int(guest)], guest))
    for step in opening + steps + Guest.all.map(guest => Step.accept(guest)) {
      match step {
        :invite(sender, guest) => if team.can_invite(sender, guest) {
          codes[guest] = invite(signed_in(sender.name), guest.name)
          team.senders[guest] = sender
        }
        :accept(guest) => {
          is_invited = team.senders.swap_remove(guest) is not none
          expect accept(codes.get(guest) else panic("each is invited first")) == is_invited
          if is_invited { team.joined.add(guest) }
        }
        :withdraw(guest) => if team.senders.swap_remove(guest) is not none {
          admin.send(Server.people.withdraw(id_of(admin, guest.name)))
        }
        :set_role(sender, role) => {
          _ = admin.send(Server.people.set_role(id_of(admin, sender.name), role))
          if (team.roles.get(sender), role) is (some(:admin), :moderator) | (_, :member) {
            team.end_invitations(sender)
          }

          team.roles[sender] = role
        }
        :set_disabled(sender, is_disabled) => {
          set_disabled(admin, sender.name, is_disabled)
          if is_disabled {
            team.disabled.add(sender)
            team.end_invitations(sender)
          } else {
            _ = team.disabled.swap_remove(sender)
          }
        }
        :restart => {
          kill()
          start([])
        }
      }

      expect names_listed(admin) == team.names()
    }
  })
}

test "an invitation that's sent or accepted as its sender is removed comes first, or not at all" {
  play(() => {
    (admin, (ann, ann_id)) = (signed_in("admin"), invited("Ann", :admin))
    code = invite(ann, "Spare", :admin)
    removal =
      each(Server.people.set_disabled(ann_id, true), Server.people.set_role(ann_id, :moderator))
    replies = simulate(only: [], () => tasks.map_index(3, i => match i {
      0 => admin.post_call(removal)
      1 => anonymous().post_call(Server.reset.set_password(code, "a-password"))
      else => ann.post_call(Server.people.invite("Late", address_of("Late"), :admin))
    }))

    has_joined = replies[1].status() == 200
    expect replies[0].status() == 200 and replies[0].contains("Spare") != has_joined
    expect replies[0].contains("Late") == (replies[2].status() == 200)
    expect names_listed(admin)
      == if has_joined { ["Admin", "Ann", "Spare"] } else { ["Admin", "Ann"] }
    signing_in = anonymous().post_call(Server.account.sign_in(address_of("Spare"), "a-password"))
    expect (signing_in.status() == 200) == has_joined and not accept(code)
  })
}
