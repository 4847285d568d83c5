import tasks
import test_tabs { css }
import server/scenarios { wait }
import ./account { joined, signed_in }
import ./helpers { closing_call, fill_room, say }
import ./main { play }
import ./people { invited }

with scenarios

fn protecting(id: Str) -> calls.ExportCall<()> { Server.protection.set_protected(id, true) }

test "a protected thread can't be closed until a moderator lets it go" with test_tabs {
  play(() => {
    (ann, (mo, _)) = (joined("Ann"), invited("Mo", :moderator))
    id = fill_room(ann)[0]
    wait(48h)
    tab = mo.open_tab("/threads/{id}")
    tab.click("Protect")
    expect tab.is_visible("Protected")
    expect ann.open_tab("/new").texts(css(".closable strong"))
      == ["T2", "T3", "T4", "T5", "T6", "T7"]
    expect mo.send(closing_call(id)) fails e
      and e.message == "A moderator has protected that thread, so it stays open."

    tab.click("Stop protecting")
    expect tab.is_visible("Quiet")
    _ = ann.send(closing_call(id))
    expect mo.send(protecting(id)) fails e and e.message == "That thread has already been closed."
  })
}

test "the moderators have two protections between them" with test_tabs {
  play(() => {
    (admin, (mo, _)) = (signed_in("admin"), invited("Mo", :moderator))
    ids = fill_room(mo)
    for i in [0, 1, 1] { admin.send(protecting(ids[i])) }
    tab = mo.open_tab("/threads/{ids[2]}")
    tab.click("Protect")
    expect tab.has_text(css("body"), "Two threads are already protected.")
    admin.send(Server.protection.set_protected(ids[0], false))
    tab.click("Protect")
    tab.click("Room")
    expect tab.texts(css(".standing"))[..4] == ["Active", "Protected", "Protected", "Active"]
  })
}

test "a member isn't offered protection, and can't call for it" with test_tabs {
  play(() => {
    ann = joined("Ann")
    id = fill_room(ann)[0]
    expect not ann.open_tab("/threads/{id}").is_visible("Protect")
    for is_protected in [true, false] {
      expect ann.send(Server.protection.set_protected(id, is_protected)) fails e
        and e.message.starts_with("Only a moderator can protect")
    }
  })
}

test "of three protections that are sent at once, two get through" {
  play(() => {
    moderators = ["Mo", "Max", "Mia"].map(name => invited(name, :moderator).0)
    ids = fill_room(moderators[0])
    replies =
      simulate(only: [], () => tasks.map_index(3, i => moderators[i].post_call(protecting(ids[i]))))
    expect replies.count(reply => reply.status() == 200) == 2
  })
}

test "a protected thread keeps its place, and isn't counted as able to make room" with test_tabs {
  play(() => {
    mo = invited("Mo", :moderator).0
    ids = fill_room(mo)
    mo.send(protecting(ids[0]))
    wait(73h)
    for id in ids[1..] { say(mo, id) }
    tab = mo.open_tab("/")
    expect tab.is_visible("All seven places are taken, and no thread may be closed yet.")
    tab.click("Start a thread")
    expect tab.has_text(css(".empty"), "go quiet on Mar 6, 2027, 10:00")
  })
}
