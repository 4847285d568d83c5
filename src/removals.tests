import calls { Edit }
import tasks
import test_tabs { BrowserTab, css }
import server/scenarios { TestClient, anonymous, becomes_true, kill, wait }
import server/two_worlds
import ./account { joined, signed_in }
import ./helpers {
  closed_thread, closing_call, disable_and_enable, fill_room, join_list, line_of_two, notice_on,
  removal_call, set_disabled, topic, try_disputing_and_ruling, type_topic, waiting_titles,
  withdraw_topic,
}
import ./main { play }
import ./people { id_of, invited }
import ./roles { Role }
import ./waiting

with scenarios

test "a moderator removes a topic with a reason, which its author sees until they dismiss it"
    with test_tabs {
  play(() => {
    ((ann, _, _), di, (mo, _)) = (line_of_two(), joined("Di"), invited("Mo", :moderator))
    dis_tab = di.open_tab("/")
    dis_tab.click("Read Offsite")
    expect not dis_tab.is_visible("Remove Offsite")
    expect di.send(removal_call(di, "Offsite")) fails e and e.kind is :forbidden

    tab = mo.open_tab("/")
    tab.click("Read Offsite")
    tab.click("Remove Offsite")
    for reason in [" ", "\u{3164}"] {
      tab.type("Why are you removing it?", reason)
      tab.click("Remove the topic")
      expect tab.is_visible("Give a reason of up to 2,000 characters.")
      expect waiting_titles(mo) == ["Offsite", "Budget"]
    }

    tab.type("Why are you removing it?", "Away until March")
    tab.click("Remove the topic")
    expect becomes_true(5s, () => dis_tab.texts(css(".waiting h3")) == ["Budget"])
    for other in [tab, dis_tab] {
      expect not other.screen().contains("Away") and not other.screen().contains("Offsite")
      other.close()
    }

    kill()
    scenarios.start([])
    anns_tab = ann.open_tab("/")
    expect notice_on(anns_tab) == [
      "Mo removed your topic from the waiting list",
      "Away until March",
      "Offsite",
      "About Offsite.",
    ]
    anns_tab.click("Dismiss")
    expect anns_tab.count(css(".removal")) == 0 and ann.send(Server.removals.own()) is none
  })
}

test "joining again ends a removal's notice, and a late dismissal doesn't end the next one's" {
  play(() => {
    ((ann, _, _), admin) = (line_of_two(), signed_in("admin"))
    admin.send(removal_call(admin, "Offsite"))
    first = ann.send(Server.removals.own()) else panic("it was removed")
    join_list(ann, "Lunch")
    expect ann.send(Server.removals.own()) is none and waiting_titles(ann) == ["Budget", "Lunch"]

    admin.send(removal_call(admin, "Lunch"))
    expect ann.send(Server.removals.dismiss(Seen.of(first))) fails e
      and e.code == "changed_elsewhere"
    expect ann.send(Server.removals.own())?.topic.title == "Lunch"
  })
}

test "a topic isn't removed if it has changed or gone since the moderator read it" {
  play(() => {
    ((ann, _, _), admin) = (line_of_two(), signed_in("admin"))
    removing = removal_call(admin, "Offsite")
    own = ann.send(Server.waiting.own_topic()) else panic("she has joined")
    _ = ann.send(Server.waiting.reword(Edit.of(own.topic, topic("Offsite"))))
    expect admin.send(removing) fails e and e.message == "That topic has changed since you read it."
    withdraw_topic(ann)
    expect admin.send(removing) fails e and e.message == "That topic has left the waiting list."
    expect ann.send(Server.removals.own()) is none
  })
}

test "another member can't tell who removed a topic or why, nor that it wasn't withdrawn" {
  set_time_limit(5m)
  two_worlds.run(play, worlds => {
    (ann, bo, admin) = (joined("Ann"), joined("Bo"), signed_in("admin"))
    closed_id = closed_thread(ann, bo)
    join_list(ann, "Offsite")
    join_list(bo, "Budget")
    removing = removal_call(admin, "Offsite", "Away until March")
    own = ann.send(Server.waiting.own_topic()) else panic("she has joined")
    _ = worlds.secretly_either(
      owner: ann,
      outsiders: [bo, anonymous()],
      () => admin.post_call(removing),
      () => ann.post_call(Server.waiting.withdraw(Seen.of(own))),
    )

    expect try_disputing_and_ruling(bo, closed_id) == [:raise, :withdraw, :raise]
    bos = bo.send(Server.waiting.own_topic()) else panic("he has joined")
    _ = bo.send(Server.waiting.reword(Edit.of(bos.topic, topic("Budget 2"))))
    withdraw_topic(bo)
    bo.send(Server.account.change_password("a-password", "another-password"))
  })
}

test "disabling someone removes their topic for good, and a change of role leaves it" {
  play(() => {
    ((_, _, ids), cy, admin) = (line_of_two(), joined("Cy"), signed_in("admin"))
    join_list(cy, "Hiring")
    for role in [Role.moderator, :member] {
      _ = admin.send(Server.people.set_role(id_of(admin, "Bo"), role))
    }

    set_disabled(admin, "Cy", is_disabled: false)
    expect waiting_titles(admin) == ["Offsite", "Budget", "Hiring"]

    admin.send(removal_call(admin, "Offsite"))
    for is_disabled in [true, false] {
      set_disabled(admin, "Bo", is_disabled)
      expect waiting_titles(admin) == ["Hiring"]
    }

    expect signed_in("Bo").send(Server.removals.own())?.topic.title == "Budget"
    wait(47h)
    _ = cy.send(closing_call(ids[0]))
  })
}

test "a topic that joins as its author is disabled doesn't stay" {
  play(() => {
    (admin, (ann, ann_id)) = (signed_in("admin"), invited("Ann"))
    _ = fill_room(admin)
    replies = simulate(only: [], () => tasks.map_index(2, i => match i {
      0 => admin.post_call(Server.people.set_disabled(ann_id, true))
      else => ann.post_call(Server.waiting.join(topic("Offsite")))
    }))

    expect replies[0].status() == 200 and replies[1].status() is 200 | 401
    expect waiting_titles(admin).is_empty()
    _ = admin.send(Server.people.set_disabled(ann_id, false))
    expect (signed_in("Ann").send(Server.removals.own()) is none) == (replies[1].status() == 401)
  })
}

// ## The notice and the form

const bos_notice: List<Text> = [
  "Mo removed your topic from the waiting list",
  "Finance has it.",
  "Budget",
  "About Budget.",
]

test "a notice outlasts its reader's opening a thread, and has its moderator's new name"
    with test_tabs {
  play(() => {
    (ann, (mo, _)) = (joined("Ann"), invited("Mo", :moderator))
    id = fill_room(ann)[0]
    join_list(ann, "Offsite")
    mo.send(removal_call(mo, "Offsite", "Finance has it."))
    wait(48h)
    _ = ann.send(closing_call(id))
    _ = mo.send(Server.account.rename(Edit.of("Mo", "Mona")))
    expect notice_on(ann.open_tab("/")) == [
      "Mona removed your topic from the waiting list",
      "Finance has it.",
      "Offsite",
      "About Offsite.",
    ]
  })
}

test "the form shows a removal's notice, and says that joining again clears it" with test_tabs {
  play(() => {
    ((_, bo, _), (mo, _)) = (line_of_two(), invited("Mo", :moderator))
    mo.send(removal_call(mo, "Budget", "Finance has it."))
    tab = bo.open_tab("/new")
    expect notice_on(tab) == bos_notice and tab.has_text(css("form"), "Joining again clears")
    type_topic(tab, "Other", "About Other.")
    if each(false, true) {
      tab.click("Dismiss")
      expect notice_on(tab).is_empty() and not tab.has_text(css("form"), "Joining again clears")
    }

    tab.click("Join the waiting list")
    expect waiting_titles(bo) == ["Offsite", "Other"] and tab.texts(css("h1")) == ["The room"]
    expect notice_on(tab).is_empty() and bo.send(Server.removals.own()) is none
  })
}

test "joining from a page that hasn't shown the notice is refused, and keeps what was typed"
    with test_tabs {
  play(() => {
    (bo, (mo, _)) = (joined("Bo"), invited("Mo", :moderator))
    _ = fill_room(bo)
    tab = bo.open_tab("/new")
    type_topic(tab, "Other", "About Other.")
    tab.set_network(:offline)
    join_list(bo, "Budget")
    mo.send(removal_call(mo, "Budget", "Finance has it."))
    tab.click("Join the waiting list")
    tab.set_network(:ok)
    wait(10s)
    expect waiting_titles(bo).is_empty() and notice_on(tab) == bos_notice
    expect tab.has_text(css("body"), "Read the notice")
    expect tab.value("Title") == "Other" and tab.value("First message") == "About Other."
    tab.click("Join the waiting list")
    expect waiting_titles(bo) == ["Other"]
  })
}

test "disabling someone who is waiting leaves a notice that only they see" with test_tabs {
  play(() => {
    (ann, bo, (mo, _)) = (joined("Ann"), joined("Bo"), invited("Mo", :moderator))
    _ = fill_room(bo)
    join_list(ann, "Offsite")
    join_list(mo, "Hiring")
    disable_and_enable(mo, "Ann")
    kill()
    scenarios.start([])
    expect waiting_titles(mo) == ["Hiring"]
    for address in ["/", "/new"] {
      expect notice_on(signed_in("Ann").open_tab(address)) == [
        "Mo disabled you, which took your topic off the waiting list",
        "Offsite",
        "About Offsite.",
      ]
      for other in [bo, mo, signed_in("admin")] {
        expect not other.open_tab(address).screen().contains("Offsite")
        expect other.send(Server.removals.own()) is none
      }
    }
  })
}

test "disabling someone who isn't waiting gives them no notice, and leaves any that they had"
    with test_tabs {
  play(() => {
    ((_, bo, _), (mo, _)) = (line_of_two(), invited("Mo", :moderator))
    had_one = each(false, true)
    if had_one {
      mo.send(removal_call(mo, "Budget", "Finance has it."))
    } else {
      withdraw_topic(bo)
    }

    disable_and_enable(signed_in("admin"), "Bo")
    expect notice_on(signed_in("Bo").open_tab("/")) == if had_one { bos_notice } else { [] }
  })
}

type Step = lose_a_topic | go_offline | reload | press_join | press_dismiss
type Steps = List<Step> where it.size <= 8

test "a notice goes just when its reader joins or dismisses it from a page that shows it" (
  steps: Steps,
) with test_tabs {
  set_time_limit(5m)
  play(() => {
    (bo, (mo, _)) = (joined("Bo"), invited("Mo", :moderator))
    _ = fill_room(mo)
    tab = bo.open_tab("/new")
    var notice = List<Text>()
    for i, step in [Step.lose_a_topic] + steps + [Step.press_join] {
      match step {
        :lose_a_topic => {
          join_list(bo, "Idea {i}")
          mo.send(removal_call(mo, "Idea {i}", "Reason {i}"))
          notice = [bos_notice[0], "Reason {i}", "Idea {i}", "About Idea {i}."]
          wait(3s)
        }
        :go_offline => tab.set_network(:offline)
        :reload => {
          tab.set_network(:ok)
          tab.reload()
        }
        :press_join | :press_dismiss => {
          if step is :press_dismiss and notice_on(tab).is_empty() { continue }
          is_shown = notice.is_empty() or notice_on(tab) == notice
          type_topic(tab, "Other", "About Other.")
          tab.click(
            if step is :press_join { "Join the waiting list" } else { css(".removal button") }
          )
          tab.set_network(:ok)
          wait(10s)
          if is_shown { notice = [] }
          expect notice_on(tab) == notice
          expect waiting_titles(bo).has("Other") == (is_shown and step is :press_join)
          if waiting_titles(bo).has("Other") { withdraw_topic(bo) }
          tab.visit("/new")
        }
      }

      expect (bo.send(Server.removals.own()) is none) == notice.is_empty()
    }
  })
}
