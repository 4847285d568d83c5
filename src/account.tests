// Scenes get their users from `joined` and `signed_in`, and from people.tests.
import test_tabs { BrowserTab, open_tab }
import server/scenarios {
  Checkpoint, TestClient, anonymous, as_user, becomes_true, checkpoint, last_as_reply,
}
import ./main { play }
import ./people { invited }

// `Server.FILE.NAME(…)` makes the call that the page would. A client's `send` sends it and returns
// the result, or fails as it would on the page. `post_call` returns the whole reply.
pub fn joined(name: Str) -> TestClient { invited(name).0 }

// Returns the code in the newest mail to them, which starts with a link that ends in it.
pub fn mailed_code(name: Str, since: Checkpoint) -> Text {
  to_them: Text = "MAIL {name.lower_ascii()}@example.com"
  expect becomes_true(20s, () => not since.outgoing_calls(to_them).is_empty())
  line = copy last_as_reply(since.outgoing_calls(to_them)).body.lines()[0]
  Text(line.cut('#').1 else panic("it has no link"))
}

// The settings in `play` add an admin, who is `signed_in("admin")`.
pub fn signed_in(name: Str) -> TestClient {
  signing_in = Server.account.sign_in("{name}@example.com", "a-password")
  as_user(name).with_login(anonymous().post_call(signing_in))
}

pub fn sign_in_by_form(tab: BrowserTab, name: Str, password: Str) {
  tab.type("Email", "{name}@example.com")
  tab.type("Password", password)
  tab.click("Sign in")
}

test "signing in takes the right password, which its owner can change" with scenarios, test_tabs {
  play(() => {
    (_, tab) = (joined("ann"), open_tab("/"))
    sign_in_by_form(tab, "ann", "a-wrong-one")
    expect tab.is_visible("Those details don't match an account.")
    sign_in_by_form(tab, "ann", "a-password")
    tab.visit("/account")
    tab.type("Current password", "a-password")
    tab.type("New password", "another-password")
    tab.click("Change password")
    expect tab.is_visible("Your password has been changed.")
  })
}

test "nobody joins without an invitation" with scenarios {
  play(() => {
    // This is written out, so that it notices if the call's fields get other names.
    code = each("null", `""`, `"k7qm-2x9d-ht4b"`)
    fields = `"name": "bo", "email": "bo@example.com", "password": "a-password"`
    reply = anonymous().post("/_calls/account/join", "\{{fields}, \"code\": {code}}")
    expect reply.status() == 403 and reply.text_at("message") == "You need an invitation to join."
    expect anonymous().send(Server.account.sign_in("bo@example.com", "a-password")) fails _
  })
}

test "a member changes their name, but not to a teammate's, and signs out"
    with scenarios, test_tabs {
  play(() => {
    (tab, _) = (joined("ann").open_tab("/"), joined("bo"))
    tab.click("Your account")
    tab.click("Name and password")
    tab.type("The name that your teammates see", " Bo")
    tab.click("Change name")
    expect tab.is_visible("Someone on the team already has that name.")
    tab.type("The name that your teammates see", "Ann Lee")
    tab.click("Change name")
    expect tab.has_text("Your account", "Ann Lee")

    tab.click("Your account")
    tab.click("Sign out")
    expect tab.is_visible("Sign in") and not tab.is_visible("Create an account")
  })
}

test "a name that only differs from a teammate's in spacing or unseen characters is taken"
    with scenarios {
  play(() => {
    (ann, bo) = (joined("Ann"), joined("Bo"))
    _ = ann.send(Server.account.rename(Edit.of("Ann", "Zoë Lee")))
    for name in [
      "Zoë  Lee",
      "Zoë\u{a0}Lee",
      "Zoë\nLee",
      "Zoë Lee\u{200b}",
      "Zoe\u{200d}\u{308} Lee",
    ] {
      expect bo.send(Server.account.rename(Edit.of("Bo", name))) fails e
        and e.message.contains("already has that name")
    }

    expect bo.send(Server.account.rename(Edit.of("Bo", "Zoe Lee"))) == "Zoe Lee"
    expect bo.send(Server.account.rename(Edit.of("Zoe Lee", "ZoëLee"))) == "ZoëLee"
  })
}

test "a name with a hidden character is refused, whether it's chosen or given" with scenarios {
  play(() => {
    (ann, bo, admin) = (joined("Ann"), joined("Bo"), signed_in("admin"))
    _ = ann.send(Server.account.rename(Edit.of("Ann", "Ann Lee")))

    // Chromium draws the last as nothing, and each of the others as Ann Lee.
    for name in [
      "\u{202e}eeL nnA",
      "Ann Lee\u{2800}",
      "Ann Lee\u{fffc}",
      "Ann Lee\u{fff9}",
      "A\u{200a}nn Lee",
      "\u{ad}",
    ] {
      expect bo.send(Server.account.rename(Edit.of("Bo", name))) fails e
        and e.message.contains("can't be seen")
      expect admin.send(Server.people.invite(name, "cy@example.com", :member)) fails e
        and e.message.contains("can't be seen")
    }
  })
}
