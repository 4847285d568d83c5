import server/access_test { Customer }
import server/scenarios { Checkpoint, Reply, TestClient, anonymous, as_user, checkpoint }
import server/two_worlds
import ./account { joined, mailed_code, signed_in }
import ./helpers {
  closed_thread, join_list, moderators_steps, try_disputing_and_ruling, withdraw_topic,
}
import ./history { Shelf }
import ./main { play }
import ./people { invited }
import ./reset
import ./waiting

// This fails if a user can see or change what's another's, or use what's only for staff. It finds
// each export by itself, so keep it when you replace the example. If the app is meant to share
// something, list that here.
test "each route keeps users apart" with scenarios {
  set_time_limit(5m)
  access_test.run(play, set_up_users, [
    :shared("/_calls/account/join"),
    :shared("/_calls/disputes/*"),
    :shared("/_calls/history/*"),
    :shared("/_calls/reset/*"),
    :shared("/_calls/room/*"),
    :shared("/_calls/rulings/record"),
    :shared("/_calls/starting/*"),
    :shared("/_calls/threads/*"),
    :shared("/_calls/waiting/*"),

    // Anyone may read any thread, but the bookmark that they leave in it is their own.
    :shared_input("POST /_calls/reading/mark", "thread_id"),
  ])
}

// The test above lets a `:shared` route send anything. This one plays a scene twice, changing only
// a secret, and fails if any route then sends an outsider something different. Copy it for each
// thing that your app hides, such as a private title or a bid.
test "only a moderator can tell what a member's email address is" with scenarios {
  set_time_limit(5m)
  two_worlds.run(play, worlds => {
    (admin, (bo, _), since) = (signed_in("admin"), invited("bo"), checkpoint())
    _ = worlds.secretly_either(
      owner: admin,
      outsiders: [bo, anonymous()],
      () => invite_ann_and_cy(admin, "ann@example.com", "cy@example.com"),
      () => invite_ann_and_cy(admin, "amy@example.com", "ci@example.com"),
    )

    // Ann joins, and puts her name to posts, notes, disputes, rulings and the waiting list. Cy
    // stays invited.
    ann = accept_invitation(admin, "Ann", since)
    id = closed_thread(ann, bo)
    expect try_disputing_and_ruling(ann, id) == moderators_steps
    expect try_disputing_and_ruling(bo, id) == [:raise, :withdraw, :raise]
    for shelf in Shelf.all {
      expect bo.send(Server.history.page(shelf, "ann@example.com", "")).entries.is_empty()
    }

    join_list(ann, "Offsite")
    _ = bo.send(Server.waiting.whole_topic(bo.send(Server.waiting.list())[0].author_id))
    join_list(bo, "Budget")
    withdraw_topic(bo)
  })
}

fn invite_ann_and_cy(admin: TestClient, anns_email: Str, cys_email: Str) -> Reply {
  admin.send(Server.people.invite("Ann", anns_email, :moderator))
  admin.post_call(Server.people.invite("Cy", cys_email, :member))
}

// This looks up the address, which differs between the worlds.
fn accept_invitation(admin: TestClient, name: Str, since: Checkpoint) -> TestClient {
  everyone = admin.send(Server.people.list())
  person = everyone.first_where(it => it.name == name) else panic("not invited")
  mailbox = person.email.cut('@').0
  anonymous().send(Server.reset.set_password(mailed_code(mailbox, since), "a-password"))
  signing_in = Server.account.sign_in(person.email, "a-password")
  member = as_user(name).with_login(anonymous().post_call(signing_in))

  // The outsiders know this password, and could rightly find the address by signing in with it.
  changing = Server.account.change_password("a-password", "one-of-their-own")
  member.with_login(member.post_call(changing))
}

// List what a lower role may use after `except`, so that a route that's added later is refused too.
const only_for_admins = """
  /_calls/people/* except /_calls/people/list /_calls/people/invite /_calls/people/withdraw
  /_calls/people/set_disabled
  """

const only_for_members =
  "/_calls/* except /_calls/account/join /_calls/account/sign_in /_calls/reset/* /_calls/sign_out"

// This is called for each of two users, on one server. If the test can't make an export work, it
// prints a line to add here, and a release waits for that.
fn set_up_users(name: Str) -> Customer {
  (user, signed_out, admin) = (joined(name), joined("old-{name}"), signed_in("admin"))
  expect signed_out.post("/_calls/sign_out", "").status() == 204
  ((clerk, _), (leaver, leaver_id)) =
    (invited("clerk-{name}", :moderator), invited("left-{name}", :moderator))
  Customer {
    people: [user],
    staff: [copy admin, copy clerk],  // They may see every user's data.
    staff_only: [
      "/_calls/people/*", "/_calls/protection/*", "/_calls/removals/remove",
      "/_calls/rulings/correct", "/_calls/rulings/uphold",
    ],
    refused: [
      (signed_out, "/_calls/account/my_name"),
      (clerk, only_for_admins),
      (anonymous(), only_for_members),
    ],
    leavers: [(leaver, admin.new_call(Server.people.set_disabled(leaver_id, true)))],
  }
}
