import calls { Edit }
import tasks
import test_tabs { BrowserTab, css }
import server/scenarios { TestClient, becomes_true, checkpoint, kill, wait }
import ./account { joined, signed_in }
import ./helpers {
  begin_note, closing_call, fill_room, join_list, open_form, open_titles, say, send_button,
  start_thread, topic, type_note,
}
import ./history
import ./main { play }
import ./threads
import ./waiting

with scenarios

test "three people race for the last place, and one gets it" {
  play(() => {
    members = ["Ann", "Bo", "Cy"].map(name => joined(name))
    for number in 1..=6 { _ = start_thread(members[0], "T{number}") }
    starting = Server.starting.start(topic("Last"))
    replies = simulate(only: [], () => tasks.map_index(3, i => members[i].post_call(starting)))
    expect replies.count(reply => reply.contains("All seven places are taken.")) == 2
    expect open_titles(members[0]) == "T1 T2 T3 T4 T5 T6 Last"
  })
}

test "a new thread takes the place of the one that it closes, and outlasts a restart" {
  play(() => {
    (ann, bo) = (joined("Ann"), joined("Bo"))
    ids = fill_room(ann)
    wait(48h)
    _ = bo.send(closing_call(ids[2]))
    kill()
    scenarios.start([])
    expect open_titles(ann) == "T1 T2 New T4 T5 T6 T7"
    expect say(ann, ids[2]) fails e
      and e.message == "This thread has been closed, so it takes no more replies."
    expect ann.send(closing_call(ids[2])) fails e and e.message.starts_with("Bo has already closed")
    expect start_thread(ann, "Eighth") fails e and e.message.starts_with("All seven places")
  })
}

test "nothing is closed while a place is free" {
  play(() => {
    ann = joined("Ann")
    id = start_thread(ann, "Lunch")
    wait(48h)
    expect ann.send(closing_call(id)) fails e and e.message.starts_with("There's a free place")
  })
}

test "a reply keeps a thread open for two days, seen or not, even against an admin" {
  play(() => {
    (ann, admin) = (joined("Ann"), signed_in("admin"))
    id = fill_room(ann)[0]
    expect admin.send(closing_call(id)) fails e and e.message.contains("past two days")
    wait(72h)
    say(ann, id)
    wait(47h + 59m)
    for posts_seen in [1, 2] {
      expect admin.send(closing_call(id, posts_seen)) fails e
        and e.message.contains("past two days")
    }

    wait(1m)
    expect admin.send(closing_call(id, posts_seen: 1)) fails e
      and e.message.contains("Read that first.")
    expect open_titles(ann) == "T1 T2 T3 T4 T5 T6 T7"
    _ = admin.send(closing_call(id, posts_seen: 2))
  })
}

test "of two notes and a reply that are sent at once, just one gets through" {
  play(() => {
    members = ["Ann", "Bo", "Cy"].map(name => joined(name))
    id = fill_room(members[0])[0]
    wait(48h)
    replies = simulate(only: [], () => tasks.map_index(3, i => {
      if i == 1 {
        members[i].post_call(Server.threads.reply(id, "Wait!"))
      } else {
        members[i].post_call(closing_call(id))
      }
    }))

    expect replies.count(reply => reply.status() == 200) == 1
    first = if replies[1].status() == 200 { "T1" } else { "New" }
    expect open_titles(members[0]) == "{first} T2 T3 T4 T5 T6 T7"
  })
}

test "closing and opening happen together, and once, even if the server crashes or its disk fails" {
  play(() => {
    ann = joined("Ann")
    id = fill_room(ann)[0]
    wait(240h)  // The thread then stays quiet if the simulation sets the clock back.
    same_call = ann.with_header("idempotency-key", "first-note")
    _ = simulate(() => same_call.post_call(closing_call(id)))
    expect open_titles(ann) is "T1 T2 T3 T4 T5 T6 T7" | "New T2 T3 T4 T5 T6 T7"
    _ = same_call.send(closing_call(id))
    expect open_titles(ann) == "New T2 T3 T4 T5 T6 T7"
  })
}

test "a note with several things wrong is told of them in a fixed order" {
  play(() => {
    (ann, cy) = (joined("Ann"), joined("Cy"))
    thread_id = fill_room(ann)[0]
    join_list(ann, "Offsite")
    cy.send(Server.waiting.join(topic("Budget")))
    _ = cy.send(Server.waiting.reword(Edit.of(topic("Budget"), topic("Budget 2"))))

    quote = TypedQuote { post_number: 1, text: "Nobody wrote this." }
    expect cy.send(closing_call(thread_id, posts_seen: 0, note: "\u{3164}", quote: quote)) fails e
      and e.message.starts_with("Say where the thread ended up")
    expect cy.send(closing_call(thread_id, posts_seen: 0, quote: quote)) fails e
      and e.message.starts_with("Someone has written in that thread")
    wait(48h)
    expect cy.send(closing_call(thread_id, posts_seen: 0, quote: quote)) fails e
      and e.message.starts_with("That thread has had a reply since you chose it")
    expect cy.send(closing_call(thread_id, quote: quote)) fails e
      and e.message.starts_with("It isn't your turn")
    wait(24h)
    expect cy.send(closing_call(thread_id, quote: quote)) fails e
      and e.message.starts_with("You've reworded your waiting topic")
    expect cy.send(closing_call(thread_id, quote: quote, rewordings_seen: 1)) fails e
      and e.message.starts_with("A quote has to be one unbroken passage")
    _ = cy.send(closing_call(thread_id, rewordings_seen: 1))
    expect open_titles(cy) == "New T2 T3 T4 T5 T6 T7"
  })
}

// ## Through the page

test "with a place free, a thread needs only a title and a message" with test_tabs {
  play(() => {
    tab = open_form(joined("Ann"))
    tab.click("Open the thread")
    expect tab.texts(css("h1")) == ["Offsite"] and tab.is_visible("Where shall we go?")
    tab.visit("/new")
    expect tab.value("Title") == ""
  })
}

test "someone who loses the last place is told, and keeps their topic" with test_tabs {
  play(() => {
    (ann, bo) = (joined("Ann"), joined("Bo"))
    for number in 1..=6 { _ = start_thread(ann, "T{number}") }
    wait(48h)
    tab = open_form(bo)
    tab.set_network(:late_request(2s))
    tab.click("Open the thread")
    _ = start_thread(ann, "T7")
    expect becomes_true(10s, () => tab.has_text(css("body"), "All seven places are taken."))
    expect becomes_true(10s, () => tab.is_visible("Conclude T1"))
    expect tab.value("Title") == "Offsite"
  })
}

test "in a full room, a note closes one thread, whatever the network does" with test_tabs {
  play(() => {
    ann = joined("Ann")
    _ = fill_room(ann)
    wait(48h)
    tab = type_note(ann)
    expect tab.texts(css(".post .prose")) == ["What do you all think?"]
    tab.set_network(each(:ok, :lost_reply(1), :repeat(5s)), only: "/_calls/starting/replace")
    tab.click(send_button)
    wait(45s)
    expect tab.texts(css("h1")) == ["Offsite"]
    expect open_titles(ann) == "T1 Offsite T3 T4 T5 T6 T7"
  })
}

fn notes(member: TestClient) -> List<Text> {
  member.send(Server.history.page(:everything, "", "")).entries.map(entry => entry.note)
}

test "Enter in the title doesn't close a thread with half a note" with test_tabs {
  play(() => {
    ann = joined("Ann")
    _ = fill_room(ann)
    wait(48h)
    tab = open_form(ann)
    begin_note(tab, "T1", "We agreed to")
    tab.press_in("Title", "enter")
    expect open_titles(ann) == "T1 T2 T3 T4 T5 T6 T7" and notes(ann).is_empty()
    expect ["Title", "First message", "Closing note"].map(field => tab.value(field))
      == ["Offsite", "Where shall we go?", "We agreed to"]

    tab.type("Closing note", "We agreed to meet in May.")
    tab.click(send_button)
    expect open_titles(ann) == "Offsite T2 T3 T4 T5 T6 T7"
    expect notes(ann) == ["We agreed to meet in May."]
  })
}

test "Enter in the title doesn't open a thread in a free place" with test_tabs {
  play(() => {
    ann = joined("Ann")
    tab = open_form(ann)
    tab.press_in("Title", "enter")
    expect open_titles(ann) == ""
    tab.click("Open the thread")
    expect open_titles(ann) == "Offsite"
  })
}

type Stage = free_place | choosing | concluding

test "no key in any field sends the form, and its button does however it's pressed" with test_tabs {
  set_time_limit(2m)
  play(() => {
    (ann, stage) = (joined("Ann"), each(Stage.free_place, :choosing, :concluding))
    if stage is not :free_place {
      _ = fill_room(ann)
      wait(48h)
    }

    tab = if stage is :concluding { type_note(ann) } else { open_form(ann) }
    since = checkpoint()
    for field in tab.texts(css("form label")) {
      for key in ["enter", "shift+enter", "ctrl+enter", "alt+enter", "meta+enter", "space"] {
        typed = tab.value(field)
        tab.press_in(field, key)
        expect not since.was_logged("/_calls/starting/")
        expect tab.value(field).trim() == typed.trim() and tab.count(css("[role=alert]")) == 0
      }
    }

    if stage is :choosing { return }
    button = if stage is :concluding { send_button } else { "Open the thread" }
    match each("click", "tap", "enter", "space") {
      "click" => tab.click(button)
      "tap" => tab.tap(button)
      key => tab.press_in(button, key)
    }

    expect since.was_logged("/_calls/starting/") and tab.texts(css("h1")) == ["Offsite"]
  })
}

test "a blank note closes nothing, and a note doesn't follow its writer to another thread"
    with test_tabs {
  play(() => {
    ann = joined("Ann")
    _ = fill_room(ann)
    wait(48h)
    tab = type_note(ann)
    tab.click("Choose another thread")
    tab.click("Discard")
    tab.click("Conclude T5")
    expect tab.value("Closing note") == "" and tab.value("Title") == "Offsite"
    tab.type("Closing note", " ")
    tab.click(send_button)
    expect tab.is_visible("Say where the thread ended up, in up to 2,000 characters.")
    expect open_titles(ann) == "T1 T2 T3 T4 T5 T6 T7"
  })
}

test "a note that shows nothing is refused as a blank one is, and a full stop will do"
    with test_tabs {
  play(() => {
    ann = joined("Ann")
    _ = fill_room(ann)
    wait(48h)
    tab = type_note(ann)
    for note in [" ", "\u{3164}", "\u{2800} \u{2800}"] {
      tab.type("Closing note", note)
      tab.click(send_button)
      expect open_titles(ann) == "T1 T2 T3 T4 T5 T6 T7"
      expect tab.texts(css("label + .field-error"))
        == ["Say where the thread ended up, in up to 2,000 characters."]
      expect tab.is_focused("Closing note") and tab.value("Closing note") == note
    }

    tab.type("Closing note", ".")
    tab.click(send_button)
    expect open_titles(ann) == "T1 Offsite T3 T4 T5 T6 T7" and notes(ann) == ["."]
  })
}

test "a title, a message or a note that's one character too long closes nothing" with test_tabs {
  set_time_limit(2m)
  play(() => {
    ann = joined("Ann")
    _ = fill_room(ann)
    wait(48h)
    tab = open_form(ann)
    begin_note(tab, "T1")
    for (field, most, refusal) in [
      ("Title", 120, "Enter a title of up to 120 characters."),
      ("First message", 10_000, "Write a message of up to 10,000 characters."),
      ("Closing note", 2_000, "Say where the thread ended up, in up to 2,000 characters."),
    ] {
      tab.type(field, "")
      tab.paste(field, "é".repeat(most + 1))
      tab.click(send_button)
      expect tab.texts(css("label + .field-error")) == [refusal]
      expect open_titles(ann) == "T1 T2 T3 T4 T5 T6 T7"
      tab.type(field, "")
      tab.paste(field, "é".repeat(most))
    }

    tab.click(send_button)
    expect open_titles(ann) == "{"é".repeat(120)} T2 T3 T4 T5 T6 T7"
    expect tab.texts(css(".post .prose")) == ["é".repeat(10_000)]
    expect notes(ann) == ["é".repeat(2_000)]
  })
}

test "a reply that overtakes a note keeps the thread open, and the writer keeps their words"
    with test_tabs {
  play(() => {
    (ann, bo) = (joined("Ann"), joined("Bo"))
    ids = fill_room(ann)
    wait(48h)
    tab = type_note(bo)
    tab.set_network(:late_request(2s))
    tab.click(send_button)
    say(ann, ids[1], "Not so fast.")
    wait(10s)
    expect tab.has_text(css("body"), "Someone has written in that thread in the past two days")
    expect tab.is_visible("Not so fast.") and tab.is_disabled(send_button)
    expect tab.value("Closing note") == "We agreed." and tab.value("Title") == "Offsite"
    expect open_titles(ann) == "T1 T2 T3 T4 T5 T6 T7"
  })
}

test "a note that was left for days waits until its writer has read what came since"
    with test_tabs {
  play(() => {
    (ann, bo) = (joined("Ann"), joined("Bo"))
    ids = fill_room(ann)
    wait(48h)
    first_visit = type_note(bo)
    wait(2s)
    first_visit.close()
    say(ann, ids[1], "I've changed my mind.")
    wait(72h)

    tab = bo.open_tab("/new")
    expect tab.value("Closing note") == "We agreed." and tab.is_visible("I've changed my mind.")
    expect tab.is_disabled(send_button)
    tab.click("I've read it")
    tab.click(send_button)
    expect open_titles(ann) == "T1 Offsite T3 T4 T5 T6 T7"
  })
}
