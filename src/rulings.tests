import tasks
import test_tabs { css }
import server/backend { fake_user }
import server/saved_state
import server/scenarios { TestClient, kill, start, wait }
import ./account { joined }
import ./helpers { case_as_seen, closed_thread, object }
import ./history
import ./main { play }
import ./people { invited }
import ./roles { Role }
import ./rows { Closing, Post, Thread }

with scenarios

test "a moderator corrects a disputed note, and later lets it stand" with test_tabs {
  play(() => {
    (ann, bo, (mo, _)) = (joined("Ann"), joined("Bo"), invited("Mo", :moderator))
    id = closed_thread(ann, bo)
    object(bo, id, "I didn't agree.")
    object(ann, id, "I was hasty.")
    tab = mo.open_tab("/threads/{id}")
    tab.click("Correct the note")
    tab.click("Save correction")
    expect tab.is_visible("Change the note, or else let it stand.")
    tab.type("Corrected note", "We argued.")
    tab.click("Save correction")
    expect tab.texts(css(".note")) == ["We argued."] and not tab.is_visible("This note is disputed")

    expect object(ann, id, "Stale.") fails e and e.message.contains("corrected since you read it")
    object(ann, id, "That's unkind.", note: "We argued.")
    wait(3s)
    tab.click("Let it stand")
    tab.type("Why does it stand?", "It's true.")
    tab.click("Save answer")
    expect tab.texts(css(".ruling .dispute .prose")).sorted()
      == ["I didn't agree.", "I was hasty.", "That's unkind."]
    expect tab.texts(css(".verdict .fine"))
      == ["Mo corrected it on Mar 3, 2027", "Mo let it stand on Mar 3, 2027"]
    expect tab.has_text(css(".verdict del"), "agreed")
      and tab.has_text(css(".verdict ins"), "argued")

    tab.visit("/history?search=argued")
    expect tab.texts(css(".note")) == ["We argued."] and tab.is_visible("Corrected by Mo")
  })
}

test "a correction that shows nothing is refused, and any other is saved as typed" with test_tabs {
  play(() => {
    (ann, (mo, _)) = (joined("Ann"), invited("Mo", :moderator))
    id = closed_thread(ann, ann)
    object(ann, id, "No.")
    tab = mo.open_tab("/threads/{id}")
    tab.click("Correct the note")
    for note in [" ", "\u{3164}"] {
      tab.type("Corrected note", note)
      tab.click("Save correction")
      expect case_as_seen(ann, id).value.disputes.size == 1
      expect tab.texts(css("label + .field-error"))
        == ["Say where the thread ended up, in up to 2,000 characters."]
    }

    tab.type("Corrected note", "👩\u{200d}💻 took it on")
    tab.click("Save correction")
    case = case_as_seen(ann, id).value
    expect case.note == "👩\u{200d}💻 took it on" and case.disputes.is_empty()
  })
}

test "a note that showed nothing when it was saved can still be disputed and corrected" {
  var db = State {}, tx = saved_state.fake_tx("mo", Moment.epoch(), Role.moderator.rank())
  closing = Closing { note: "\u{3164}", author_id: "mo", closed_at: tx.now, successor_id: "2" }
  db.threads.put("1", Thread { title: "T1", place: 1, status: :closed(closing) })
  db.add_post("1", Post { author_id: "mo", text: "Hello", posted_at: tx.now })

  mo = fake_user("mo")
  disputes.raise(mo, edit db, edit tx, "1", Seen.of(closing.note), "It says nothing.")
  case = disputes.case_for(db, mo, "1") else panic("it's closed")
  correct(mo, edit db, edit tx, Seen.of(case), "We agreed.")
  expect record(mo, db, "1").map(ruling => ruling.disputed_note) == ["\u{3164}"]
  expect db.current_note("1", closing).0 == "We agreed."
}

test "every version of a note is kept through a restart, and the latest is shown" {
  play(() => {
    mo = invited("Mo", :moderator).0
    id = closed_thread(mo, mo)
    for (disputed, corrected) in [("We agreed.", "Second"), ("Second", "Third")] {
      object(mo, id, "No.", note: disputed)
      mo.send(Server.rulings.correct(case_as_seen(mo, id), corrected))
    }

    kill()
    start([])
    expect mo.send(Server.rulings.record(id)).map(ruling => ruling.disputed_note)
      == ["We agreed.", "Second"]
    expect case_as_seen(mo, id).value.note == "Third"
  })
}

test "a bystander sees who wrote, disputed and ruled, and when" {
  play(() => {
    (ann, bo, cy) = (joined("Ann"), joined("Bo"), joined("Cy"))
    (mo, max) = (invited("Mo", :moderator).0, invited("Max", :moderator).0)
    id = closed_thread(ann, bo)
    wait(1h)
    object(bo, id, "No.")
    wait(1h)
    mo.send(Server.rulings.correct(case_as_seen(mo, id), "We argued."))
    wait(1h)
    object(ann, id, "We didn't.", note: "We argued.")
    wait(1h)
    max.send(Server.rulings.uphold(case_as_seen(max, id), "You did."))

    entry = cy.send(Server.history.page(:everything, "", "")).entries[0]
    expect (entry.note, entry.author) == ("We argued.", "Ann") and entry.corrected_by == "Mo"

    var events = List<(Text, Moment)>()
    for ruling in cy.send(Server.rulings.record(id)) {
      for dispute in ruling.disputes { events.push((dispute.author, dispute.raised_at)) }
      events.push((ruling.moderator, ruling.ruled_at))
    }

    expect events.map(((name, time)) => "{name} {(time - entry.closed_at).ms() / 1h.ms()}h")
      == ["Bo 1h", "Mo 2h", "Ann 3h", "Max 4h"]
  })
}

test "a ruling takes both a moderator and a dispute" with test_tabs {
  play(() => {
    (ann, (mo, _)) = (joined("Ann"), invited("Mo", :moderator))
    id = closed_thread(ann, ann)
    expect not mo.open_tab("/threads/{id}").is_visible("Correct the note")
    expect mo.send(Server.rulings.correct(case_as_seen(mo, id), "Mine.")) fails e
      and e.message.starts_with("Nobody is disputing")

    object(ann, id, "No.")
    expect not ann.open_tab("/threads/{id}").is_visible("Correct the note")
    seen = case_as_seen(ann, id)
    for call in [Server.rulings.correct(seen, "Mine."), Server.rulings.uphold(seen, "Fine.")] {
      expect ann.send(call) fails e and e.message == "Only a moderator can rule on a dispute."
    }
  })
}

test "a ruling doesn't settle a dispute that the moderator hasn't seen" with test_tabs {
  play(() => {
    (ann, bo, (mo, _)) = (joined("Ann"), joined("Bo"), invited("Mo", :moderator))
    id = closed_thread(ann, bo)
    object(ann, id, "No.")
    tab = mo.open_tab("/threads/{id}")
    tab.click("Correct the note")
    tab.type("Corrected note", "We argued.")
    tab.set_network(:late_request(2s))
    tab.click("Save correction")
    object(bo, id, "And another thing.")
    wait(10s)
    expect tab.has_text(css("body"), "The note or its disputes have changed.")
    expect tab.is_visible("And another thing.") and tab.value("Corrected note") == "We argued."
    expect tab.texts(css(".note")) == ["We agreed."]
  })
}

test "of two moderators who rule at once, one gets through" {
  play(() => {
    moderators = ["Mo", "Max"].map(name => invited(name, :moderator).0)
    id = closed_thread(moderators[0], moderators[1])
    object(moderators[0], id, "No.")
    rulings =
      moderators.map(moderator => Server.rulings.correct(case_as_seen(moderator, id), "Mine."))
    replies = simulate(only: [], () => tasks.map_index(2, i => moderators[i].post_call(rulings[i])))
    expect replies.count(reply => reply.status() == 200) == 1
    expect moderators[0].send(Server.rulings.record(id)).size == 1
  })
}

test "a moderator keeps their words if the dispute is withdrawn as they write" with test_tabs {
  play(() => {
    (ann, (mo, _)) = (joined("Ann"), invited("Mo", :moderator))
    id = closed_thread(ann, ann)
    object(ann, id, "No.")
    tab = mo.open_tab("/threads/{id}")
    tab.click("Correct the note")
    tab.type("Corrected note", "A careful rewrite")
    ann.send(Server.disputes.withdraw(id))
    wait(3s)
    expect not tab.is_visible("Save correction") and tab.screen().contains("A careful rewrite")
  })
}

test "someone who has had 20 rulings on a note can't dispute it again, but others can" {
  play(() => {
    (ann, (mo, _)) = (joined("Ann"), invited("Mo", :moderator))
    id = closed_thread(ann, mo)
    for _ in 0..20 {
      object(mo, id, "No.")
      mo.send(Server.rulings.uphold(case_as_seen(mo, id), "Yes."))
    }

    expect object(mo, id, "No.") fails e and e.message.contains("20 times")
    object(ann, id, "No.")
    mo.send(Server.rulings.correct(case_as_seen(mo, id), "We argued."))
  })
}
