import test_tabs { css }
import server/scenarios { TestClient, anonymous, becomes_true, checkpoint, wait }
import server/two_worlds
import ./account { joined, signed_in }
import ./helpers {
  case_as_seen, closed_thread, closing_call, fill_room, join_list, moderators_steps, object, say,
  start_thread, try_disputing_and_ruling, withdraw_topic,
}
import ./history { Shelf }
import ./main { play }
import ./people { invited }
import ./room
import ./rulings

with scenarios

test "the room counts the posts that are new to each person, and a thread marks the first"
    with test_tabs {
  play(() => {
    (ann, bo) = (joined("Ann"), joined("Bo"))
    (id, _) = (start_thread(ann, "Lunch"), start_thread(bo, "Bo's own"))
    tab = bo.open_tab("/")
    expect tab.texts(css(".unread")) == ["1 new"]
    tab.click("Lunch")
    tab.click("Room")
    expect tab.count(css(".unread")) == 0

    for text in ["Soup?", "Or noodles?"] { say(ann, id, text) }
    expect becomes_true(5s, () => tab.texts(css(".place-1 .unread")) == ["2 new"])
    wait(1s)
    tab.click("Lunch")
    expect tab.texts(css("#unread + .post .prose")) == ["Soup?"]
    tab.reload()
    expect tab.count(css("#unread")) == 0
  })
}

test "a bookmark doesn't go back, or past the end" {
  play(() => {
    (ann, bo) = (joined("Ann"), joined("Bo"))
    id = start_thread(ann, "Lunch")
    for shown in [99, 0] {
      bo.send(Server.reading.mark(id, Progress { posts: shown, notes: shown }))
    }

    expect bo.send(Server.reading.bookmark(id)) == Progress { posts: 1, notes: 0 }
  })
}

test "a note that has been read stays read, whatever an older screen sends" {
  play(() => {
    (ann, bo) = (joined("Ann"), joined("Bo"))
    id = closed_thread(ann, bo)
    for notes in [1, 0] {
      bo.send(Server.reading.mark(id, Progress { posts: 2, notes }))
    }

    expect bo.send(Server.reading.news()).unread_notes.is_empty()
  })
}

fn notices_for(member: TestClient) -> List<Text> {
  tab = member.open_tab("/")
  texts = tab.texts(css(".notices a"))
  tab.close()
  texts
}

test "participants hear of a note and of a ruling, and moderators of a dispute" with test_tabs {
  play(() => {
    (ann, bo, (mo, _)) = (joined("Ann"), joined("Bo"), invited("Mo", :moderator))
    id = closed_thread(ann, bo)
    tab = bo.open_tab("/")
    tab.click("“T1” has been closed. Is its note fair?")
    tab.close()
    expect notices_for(mo).is_empty()

    for member in [copy ann, copy bo] { object(member, id, "No.") }
    expect notices_for(ann).is_empty() and notices_for(bo).is_empty()
    expect notices_for(mo) == ["1 disputed note is waiting for a moderator."]

    mo.send(Server.rulings.uphold(case_as_seen(mo, id), "It's true."))
    expect notices_for(mo).is_empty()
    expect notices_for(ann) == ["The note for “T1” has a new ruling."]
    next_visit = bo.open_tab("/")
    next_visit.click("The note for “T1” has a new ruling.")
    expect next_visit.is_visible("It's true.") and notices_for(bo).is_empty()
  })
}

test "a ruling that comes while its thread is on the screen is shown" with test_tabs {
  play(() => {
    (ann, (mo, _)) = (joined("Ann"), invited("Mo", :moderator))
    id = closed_thread(mo, ann)
    object(ann, id, "No.")
    tab = ann.open_tab("/threads/{id}")
    mo.send(Server.rulings.uphold(case_as_seen(mo, id), "It's true."))
    expect becomes_true(5s, () => tab.is_visible("It's true."))
  })
}

type Whereabouts = in_the_room | in_the_thread | with_the_rulings_folded

test "wherever a participant is when a ruling comes, they see it or a notice of it" with test_tabs {
  play(() => {
    (ann, (mo, _)) = (joined("Ann"), invited("Mo", :moderator))
    id = closed_thread(mo, ann)
    tab = ann.open_tab("/threads/{id}")
    for answer in ["It's true.", "It's still true."] {
      whereabouts = each(Whereabouts.in_the_room, :in_the_thread, :with_the_rulings_folded)
      if whereabouts is :in_the_room { tab.click("Room") }
      if whereabouts is :with_the_rulings_folded and tab.is_visible("It's true.") {
        tab.click("1 ruling on this note")
      }

      object(ann, id, "No.")
      mo.send(Server.rulings.uphold(case_as_seen(mo, id), answer))
      wait(5s)
      if whereabouts is :in_the_room { tab.click("The note for “T1” has a new ruling.") }
      expect tab.is_visible(answer)
    }

    tab.reload()
    expect not tab.is_visible("It's true.")
  })
}

test "the room shows the three newest unread notes, and the next when one is read" with test_tabs {
  play(() => {
    (ann, bo) = (joined("Ann"), joined("Bo"))
    ids = fill_room(ann)
    for id in ids[..4] {
      wait(48h)
      _ = bo.send(closing_call(id))
    }

    notices = ["T4", "T3", "T2", "T1"].map(title => "“{title}” has been closed. Is its note fair?")
    expect notices_for(ann) == notices[..3]
    ann.open_tab("/threads/{ids[3]}").close()
    expect notices_for(ann) == notices[1..]
  })
}

test "nobody can tell what someone else has read, not even an admin" {
  set_time_limit(5m)
  two_worlds.run(play, worlds => {
    (ann, admin) = (joined("Ann"), signed_in("admin"))
    closed_id = closed_thread(admin, ann)
    open_id = admin.send(Server.room.open_threads())[0].id
    object(ann, closed_id, "No.")
    _ = worlds.secretly(owner: ann, outsiders: [admin, anonymous()], () => {
      ann.send(Server.reading.mark(closed_id, Progress { posts: 2, notes: 1 }))
      ann.post_call(Server.reading.mark(open_id, Progress { posts: 1, notes: 0 }))
    })

    expect try_disputing_and_ruling(admin, closed_id) == moderators_steps
    for shelf in Shelf.all {
      expect admin.send(Server.history.page(shelf, "argued", "")).entries.size == 1
    }

    join_list(admin, "Offsite")
    withdraw_topic(admin)
    admin.send(Server.account.change_password("a-password", "another-password"))
  })
}

test "the log says which thread someone wrote in, but not which they read" {
  play(() => {
    ann = joined("Ann")
    (id, since) = (start_thread(ann, "Lunch"), checkpoint())
    ann.send(Server.reading.mark(id, Progress { posts: 1, notes: 0 }))
    expect not since.was_logged(id)
    say(ann, id)
    expect since.was_logged(id)
  })
}

test "reading every screen puts no thread in the log, the metrics or a mail" with test_tabs {
  play(() => {
    (ann, bo) = (joined("Ann"), joined("Bo"))
    closed_id = closed_thread(ann, bo)
    open_id = ann.send(Server.room.open_threads())[2].id
    since = checkpoint()
    tab = bo.open_tab("/new")
    tab.click("Conclude T3")
    for path in ["/", "/threads/{open_id}", "/history?search=agreed", "/threads/{closed_id}"] {
      tab.visit(path)
      wait(5s)
    }

    for id in [open_id, closed_id] { expect bo.send(Server.reading.bookmark(id)).posts > 0 }
    for text in [open_id, closed_id, "agreed"] { expect since.places_reached(text) == [] }
  })
}
