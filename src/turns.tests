// A scene's hour 0 is 09:00 on March 1.
import tasks
import test_tabs { css }
import server/scenarios { TestClient, becomes_true, kill, move_clock, wait }
import ./account { joined, signed_in }
import ./helpers {
  closing_call, fill_room, join_list, line_of_two, open_titles, say, send_button, type_note,
  waiting_titles, withdraw_topic,
}
import ./main { play }
import ./people { invited }
import ./protection

with scenarios

// Checks that a note is refused for a minute from now, changing nothing, and is accepted then.
fn check_turn_is_in_a_minute(member: TestClient, id: Str, refusal: Str, posts_seen: Int = 1) {
  (threads, line) = (open_titles(member), waiting_titles(member))
  expect member.send(closing_call(id, posts_seen)) fails e and e.message.contains(refusal)
  expect open_titles(member) == threads and waiting_titles(member) == line
  wait(1m)
  _ = member.send(closing_call(id, posts_seen))
}

test "the first in line may close at once, the second a day later, and an admin after them both" {
  play(() => {
    (ann, bo, ids) = line_of_two()
    (closer, hour, refusal) = each(
      (ann, 48h, "past two days"),
      (bo, 72h, "It isn't your turn. That thread is held for the 1 topic ahead of you"),
      (signed_in("admin"), 96h, "held for the 2 topics ahead of you"),
    )
    wait(hour - 1h - 1m)
    check_turn_is_in_a_minute(closer, ids[0], refusal)
  })
}

test "the line moves up as soon as a topic opens or is withdrawn" {
  play(() => {
    (ann, bo, ids) = line_of_two()
    wait(48h)
    expect bo.send(closing_call(ids[1])) fails e and e.message.starts_with("It isn't your turn.")
    if each(true, false) { _ = ann.send(closing_call(ids[0])) } else { withdraw_topic(ann) }
    expect waiting_titles(bo) == ["Budget"]
    _ = bo.send(closing_call(ids[1]))
    expect waiting_titles(bo).is_empty()
  })
}

test "a reply starts a thread's holds afresh" {
  play(() => {
    (ann, bo, ids) = line_of_two()
    wait(48h)
    say(joined("Cy"), ids[0])
    (closer, hour, refusal) = each((ann, 97h, "past two days"), (bo, 121h, "It isn't your turn."))
    wait(hour - 49h - 1m)
    check_turn_is_in_a_minute(closer, ids[0], refusal, posts_seen: 2)
  })
}

test "a thread's holds start when its protection is lifted, and outlast a restart" {
  play(() => {
    (ann, (mo, _)) = (joined("Ann"), invited("Mo", :moderator))
    ids = fill_room(mo)
    wait(1h)
    mo.send(Server.protection.set_protected(ids[0], true))
    wait(1h)
    join_list(ann, "Offsite")
    wait(198h)
    mo.send(Server.protection.set_protected(ids[0], false))
    kill()
    scenarios.start([])
    if each(true, false) {
      _ = ann.send(closing_call(ids[0]))
      return
    }

    // Stopping a protection that has already stopped isn't another lifting.
    wait(24h - 1m)
    mo.send(Server.protection.set_protected(ids[0], false))
    check_turn_is_in_a_minute(mo, ids[0], "It isn't your turn.")
  })
}

test "with nobody waiting, a lifting holds nothing, even if the clock is set back" {
  play(() => {
    mo = invited("Mo", :moderator).0
    id = fill_room(mo)[0]
    wait(100h)
    for is_protected in [true, false] { mo.send(Server.protection.set_protected(id, is_protected)) }
    move_clock(-2h)
    _ = mo.send(closing_call(id))
  })
}

// ## Through the page

test "the form lists every quiet thread, and one that's held can't be chosen until it says"
    with test_tabs {
  play(() => {
    (ann, bo, ids) = line_of_two()
    wait(49h)
    tab = bo.open_tab("/new")
    expect tab.texts(css(".closable .held"))
      == List.filled(7, "Held for others until Mar 4, 2027, 9:00 AM")
    for number in 1..=7 { expect tab.is_disabled("Conclude T{number}") }
    tab.close()

    anns_tab = ann.open_tab("/new")
    expect anns_tab.count(css(".held")) == 0 and not anns_tab.is_disabled("Conclude T1")
    anns_tab.close()

    // T1 is still among the longest silent, though it's the last to become available.
    admin = signed_in("admin")
    for is_protected in [true, false] {
      admin.send(Server.protection.set_protected(ids[0], is_protected))
    }

    wait(22h)
    later = bo.open_tab("/new")
    expect later.texts(css(".closable strong")) == ["T1", "T2", "T3", "T4", "T5", "T6", "T7"]
    expect later.texts(css(".held")) == ["Held for others until Mar 4, 2027, 11:00 AM"]
    expect later.is_disabled("Conclude T1") and not later.is_disabled("Conclude T2")
  })
}

test "someone whose note is out of turn keeps their words, and joins the list from there"
    with test_tabs {
  play(() => {
    (ann, di) = (joined("Ann"), joined("Di"))
    _ = fill_room(ann)
    wait(48h)
    tab = type_note(di)
    is_sent = each(true, false)
    if is_sent {
      tab.set_network(:late_request(2s))
      tab.click(send_button)
    }

    join_list(ann, "Budget")
    wait(10s)
    tab.set_network(:ok)
    expect tab.has_text(css("body"), "held for the 1 topic ahead of you") == is_sent
    expect tab.has_text(css(".alert"), "This thread is held until Mar 4, 2027, 9:00 AM")
    expect tab.is_disabled(send_button)
    expect open_titles(di) == "T1 T2 T3 T4 T5 T6 T7"

    fields = ["Title", "First message", "Closing note"]
    typed: List<Text> = ["Offsite", "Where shall we go?", "We agreed."]
    expect fields.map(field => tab.value(field)) == typed
    tab.click("Join the waiting list")
    expect waiting_titles(di) == ["Budget", "Offsite"]
    expect fields.map(field => tab.value(field)) == typed
    expect tab.has_text(css("body"), "“Offsite” is on the waiting list")

    withdraw_topic(ann)
    expect becomes_true(10s, () => not tab.is_disabled(send_button))
    tab.click(send_button)
    expect open_titles(di) == "T1 Offsite T3 T4 T5 T6 T7" and waiting_titles(di).is_empty()
  })
}

test "a note that was begun before joining can be taken up again when the turn comes"
    with test_tabs {
  play(() => {
    (ann, di) = (joined("Ann"), joined("Di"))
    _ = fill_room(ann)
    wait(48h)
    first_visit = type_note(di)
    join_list(ann, "Budget")
    wait(5s)
    first_visit.click("Join the waiting list")
    wait(2s)
    first_visit.close()
    wait(24h)

    tab = di.open_tab("/new")
    expect tab.value("Title") == "Offsite"
    tab.click("Continue here")
    expect tab.value("Closing note") == "We agreed."
    tab.click(send_button)
    expect open_titles(di) == "T1 Offsite T3 T4 T5 T6 T7" and waiting_titles(di) == ["Budget"]
  })
}

test "of two notes in turn that are sent at once, one gets through and the other is then first" {
  play(() => {
    (members, titles) = ([joined("Ann"), joined("Di")], ["Offsite", "Budget"])
    id = fill_room(members[0])[0]
    wait(48h)
    for i in 0..2 { join_list(members[i], titles[i]) }
    wait(24h)
    replies = simulate(only: [], () => tasks.map_index(2, i => {
      members[i].post_call(closing_call(id, title: titles[i]))
    }))

    winner = if replies[0].status() == 200 { 0 } else { 1 }
    expect replies[1 - winner].contains("has already closed that thread")
    expect open_titles(members[0]) == "{titles[winner]} T2 T3 T4 T5 T6 T7"
    expect waiting_titles(members[0]) == [titles[1 - winner]]
  })
}

fn turn_shown(member: TestClient) -> List<Text> {
  tab = member.open_tab("/")
  shown = tab.texts(css(".turn"))
  tab.close()
  shown
}

test "an open room says when a turn would come, and links to the form once it has" with test_tabs {
  play(() => {
    (ann, bo, ids) = line_of_two()
    wait(47h - 10s)
    tab = ann.open_tab("/")
    expect tab.texts(css(".turn"))
      == ["You're first in line. If nobody acts, your turn comes on Mar 3, 2027, 9:00 AM."]
    expect becomes_true(15s, () => tab.is_visible("It's your turn."))
    expect turn_shown(bo)
      == ["1 topic is ahead of yours. If nobody acts, your turn comes on Mar 4, 2027, 9:00 AM."]
    expect turn_shown(signed_in("admin")).is_empty()
    tab.click("Choose a thread to close")
    expect tab.value("Title") == "Offsite"

    tab.back()
    for id in ids { say(bo, id) }
    expect becomes_true(5s, () => tab.has_text(css(".turn"), "comes on Mar 5, 2027, 9:00 AM."))
  })
}

test "a protected thread gives nobody a turn until it's let go" with test_tabs {
  play(() => {
    ((ann, bo, ids), admin) = (line_of_two(), signed_in("admin"))
    admin.send(Server.protection.set_protected(ids[0], true))
    wait(99h)
    for id in ids[1..] { say(bo, id) }
    expect turn_shown(ann)[0].ends_with("comes on Mar 7, 2027, 1:00 PM.")
    expect turn_shown(bo)[0].ends_with("comes on Mar 8, 2027, 1:00 PM.")
    admin.send(Server.protection.set_protected(ids[0], false))
    expect turn_shown(ann)[0].starts_with("It's your turn.")
    expect turn_shown(bo)[0].ends_with("comes on Mar 6, 2027, 1:00 PM.")
  })
}
