// A scene's hour 0 is 09:00 on March 1.
import tasks
import test_tabs { css }
import server/scenarios { anonymous, kill, move_clock, wait }
import ./account { joined, signed_in }
import ./helpers {
  begin_note, closing_call, fill_room, join_list, open_titles, say, send_button, start_thread,
  topic, waiting_titles, withdraw_topic,
}
import ./history
import ./main { play }
import ./threads
import ./room

with scenarios

test "every member reads the list in order, even after a restart, and a visitor doesn't"
    with test_tabs {
  play(() => {
    // The accounts are made in another order than the one in which they join.
    (di, cy, ann, bo) = (joined("Di"), joined("Cy"), joined("Ann"), joined("Bo"))
    _ = fill_room(di)
    wait(1h)
    join_list(ann, "Offsite")
    join_list(bo, "Budget")
    wait(5m)
    join_list(cy, "Hiring")
    kill()
    scenarios.start([])

    tab = di.open_tab("/")
    expect tab.texts(css(".waiting h3")) == ["Offsite", "Budget", "Hiring"]
    expect tab.texts(css(".waiting .position")) == ["1", "2", "3"]
    expect tab.texts(css(".waiting .since")) == [
      "Ann · waiting since Mar 1, 2027, 10:00 AM",
      "Bo · waiting since Mar 1, 2027, 10:00 AM",
      "Cy · waiting since Mar 1, 2027, 10:05 AM",
    ]
    for title in ["Offsite", "Hiring"] { tab.click("Read {title}") }
    expect tab.texts(css(".waiting .prose")) == ["About Offsite.", "About Hiring."]
    expect tab.count(css("textarea")) == 0

    anns_id = di.send(Server.waiting.list())[0].author_id
    expect say(di, anns_id) fails e and e.kind is :not_found
    expect open_titles(di) == "T1 T2 T3 T4 T5 T6 T7"
    expect di.send(Server.history.page(:everything, "", "")).entries.is_empty()
    expect waiting_titles(anonymous()) fails e and e.kind is :signed_out
    expect anonymous().send(Server.waiting.whole_topic(anns_id)) fails e and e.kind is :signed_out
  })
}

test "a topic joins only while the room is full, and only as its author's one topic" {
  play(() => {
    ann = joined("Ann")
    for number in 1..=6 { _ = start_thread(ann, "T{number}") }
    expect join_list(ann, "Offsite") fails e and e.message.starts_with("There's a free place")
    _ = start_thread(ann, "T7")
    join_list(ann, "Offsite")
    expect join_list(ann, "Budget") fails e and e.message.starts_with("You already have a topic")
    expect waiting_titles(ann) == ["Offsite"]
  })
}

test "a topic goes last even if the clock has been set back" {
  play(() => {
    (ann, bo) = (joined("Ann"), joined("Bo"))
    _ = fill_room(ann)
    wait(3h)
    join_list(bo, "Budget")
    move_clock(-2h)
    join_list(ann, "Offsite")
    expect waiting_titles(ann) == ["Budget", "Offsite"]
  })
}

test "of three joinings that are sent at once, each person gets one" {
  play(() => {
    (ann, bo) = (joined("Ann"), joined("Bo"))
    _ = fill_room(ann)
    replies = simulate(only: [], () => tasks.map_index(3, i => match i {
      1 => bo.post_call(Server.waiting.join(topic("Budget")))
      else => ann.post_call(Server.waiting.join(topic("Offsite")))
    }))

    expect replies.count(reply => reply.status() == 200) == 2
    expect waiting_titles(ann).sorted() == ["Budget", "Offsite"]
  })
}

test "the form offers the list in a full room, and needs a title and a message" with test_tabs {
  play(() => {
    ann = joined("Ann")
    tab = ann.open_tab("/new")
    expect not tab.is_visible("Join the waiting list")
    _ = fill_room(ann)
    tab.visit("/")
    tab.click("Add a topic")
    tab.type("Title", "Offsite")
    tab.click("Join the waiting list")
    expect tab.has_text(css("body"), "and a message of up to 10,000.")
    expect waiting_titles(ann).is_empty() and tab.value("Title") == "Offsite"

    tab.type("First message", "Where shall we go?")
    tab.click("Join the waiting list")
    tab.click("Read Offsite")
    expect tab.texts(css(".waiting .prose")) == ["Where shall we go?"]
    tab.click("Start a thread")
    expect not tab.is_visible("Join the waiting list")
  })
}

test "rewording keeps a topic's position and time, and joining again puts it last" with test_tabs {
  play(() => {
    (ann, bo, cy) = (joined("Ann"), joined("Bo"), joined("Cy"))
    _ = fill_room(ann)
    wait(1h)
    join_list(ann, "Offsite")
    join_list(bo, "Budget")
    join_list(cy, "Hiring")
    wait(4h)
    tab = ann.open_tab("/")
    tab.click("Reword")
    tab.type("Title", "Offsite dates")
    tab.type("First message", "May or June?")
    tab.click("Save")
    tab.click("Read Offsite dates")
    expect tab.texts(css(".waiting .prose")) == ["May or June?"]
    expect tab.texts(css(".waiting h3")) == ["Offsite dates", "Budget", "Hiring"]
    expect tab.texts(css(".waiting .since"))[0] == "Ann · waiting since Mar 1, 2027, 10:00 AM"

    bos_tab = bo.open_tab("/")
    bos_tab.click("Withdraw my topic")
    bos_tab.click("Withdraw")
    expect waiting_titles(bo) == ["Offsite dates", "Hiring"] and not bos_tab.is_visible("Reword")
    join_list(bo, "Budget")
    expect waiting_titles(bo) == ["Offsite dates", "Hiring", "Budget"]
  })
}

test "nobody else rewords or withdraws a topic, and nor does a request about an earlier one"
    with test_tabs {
  play(() => {
    (ann, admin) = (joined("Ann"), signed_in("admin"))
    _ = fill_room(ann)
    join_list(ann, "Offsite")
    first = ann.send(Server.waiting.own_topic()) else panic("she has joined")
    rewording = Server.waiting.reword(Edit.of(first.topic, topic("Late")))
    withdrawing = Server.waiting.withdraw(Seen.of(first))
    expect not admin.open_tab("/").is_visible("Reword")
    expect admin.send(rewording) fails e and e.kind is :invalid
    expect admin.send(withdrawing) fails e and e.kind is :invalid
    expect waiting_titles(ann) == ["Offsite"]

    withdraw_topic(ann)
    expect ann.send(rewording) fails e and e.message == "That topic has left the waiting list."
    join_list(ann, "Budget")
    expect ann.send(rewording) fails e and e.code == "changed_elsewhere"
    expect ann.send(withdrawing) fails e and e.code == "changed_elsewhere"
    expect waiting_titles(ann) == ["Budget"]
  })
}

test "in any browser the form starts with the waiting topic, which leaves the list as it opens"
    with test_tabs {
  play(() => {
    (ann, bo) = (joined("Ann"), joined("Bo"))
    _ = fill_room(bo)
    wait(1h)
    join_list(ann, "Offsite")
    join_list(bo, "Budget")
    wait(48h)
    tab = signed_in("Ann").open_tab("/new", browser: "phone")
    expect tab.value("Title") == "Offsite" and tab.value("First message") == "About Offsite."
    title = each("Offsite", "Something else")
    if title != "Offsite" { tab.type("Title", title) }
    begin_note(tab, "T1")
    tab.click(send_button)
    expect open_titles(bo) == "{title} T2 T3 T4 T5 T6 T7" and waiting_titles(bo) == ["Budget"]

    first =
      copy bo.send(Server.threads.conversation(bo.send(Server.room.open_threads())[0].id)).posts[0]
    expect first.text == "About Offsite." and "{first.posted_at}".starts_with("2027-03-03T10:00")
    tab.visit("/new")
    expect tab.value("Title") == ""
  })
}

test "an older draft in a browser doesn't hide the waiting topic" with test_tabs {
  play(() => {
    ann = joined("Ann")
    _ = fill_room(ann)
    first_visit = ann.open_tab("/new")
    first_visit.type("Title", "An older idea")
    wait(2s)
    first_visit.close()
    join_list(ann, "Offsite")

    tab = ann.open_tab("/new")
    expect tab.value("Title") == "Offsite" and tab.value("First message") == "About Offsite."
    tab.click("Continue here")
    expect tab.value("Title") == "An older idea" and tab.count(css(".reworded")) == 0
  })
}

test "someone whose note is refused keeps their position" {
  play(() => {
    (ann, bo) = (joined("Ann"), joined("Bo"))
    id = fill_room(bo)[0]
    join_list(ann, "Offsite")
    join_list(bo, "Budget")
    wait(49h)
    say(bo, id)
    expect ann.send(closing_call(id)) fails e and e.message.contains("past two days")
    expect start_thread(ann, "Offsite") fails e and e.message.starts_with("All seven places")
    expect waiting_titles(ann) == ["Offsite", "Budget"]
  })
}
