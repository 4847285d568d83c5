import test_tabs { css }
import server/scenarios { TestClient, wait }
import ./account { joined, signed_in }
import ./helpers { case_as_seen, closed_thread, object, say, set_disabled, start_thread }
import ./main { play }
import ./people { invited }
import ./room
import ./rulings

with scenarios

test "participants dispute a note, and one withdraws just their own" with test_tabs {
  play(() => {
    (ann, bo) = (joined("Ann"), joined("Bo"))
    id = closed_thread(ann, bo)
    tab = bo.open_tab("/threads/{id}")
    tab.click("Dispute this note")
    tab.type("What does it get wrong?", "I didn't agree.")
    tab.click("Send dispute")
    expect not tab.is_visible("Dispute this note")
    wait(1s)
    object(ann, id, "I was hasty.")
    wait(3s)
    expect tab.texts(css(".dispute strong")) == ["Bo", "Ann"]

    tab.click("Withdraw my dispute")
    tab.click("Withdraw")
    expect tab.texts(css(".dispute .prose")) == ["I was hasty."]
    expect tab.is_visible("Dispute this note")

    tab.visit("/history?shelf=disputed")
    expect tab.texts(css("article h2")) == ["T1"]
      and tab.texts(css("article .badge")) == ["Disputed"]
  })
}

test "someone who didn't take part can't dispute, or withdraw a dispute" with test_tabs {
  play(() => {
    (ann, admin) = (joined("Ann"), signed_in("admin"))
    id = closed_thread(ann, ann)
    say(admin, admin.send(Server.room.open_threads())[2].id)
    object(ann, id, "I was hasty.")
    tab = admin.open_tab("/threads/{id}")
    expect not tab.is_visible("Dispute this note") and not tab.is_visible("Withdraw my dispute")
    expect object(admin, id, "No.") fails e
      and e.message == "Only those who wrote in a thread can dispute its note."
    expect admin.send(Server.disputes.withdraw(id)) fails e
      and e.message.starts_with("You have no open dispute")
    expect object(ann, id, "And again.") fails e
      and e.message == "You're already disputing this note."
  })
}

test "a dispute that's withdrawn doesn't count towards the 20" {
  play(() => {
    ann = joined("Ann")
    id = closed_thread(ann, ann)
    for _ in 0..25 {
      object(ann, id, "No.")
      ann.send(Server.disputes.withdraw(id))
    }

    object(ann, id, "No.")
    expect ann.send(Server.rulings.record(id)).is_empty()
  })
}

test "a dispute outlasts its author's being disabled, and they hear of its ruling" with test_tabs {
  play(() => {
    (ann, (mo, _)) = (joined("Ann"), invited("Mo", :moderator))
    id = closed_thread(mo, ann)
    object(ann, id, "No.")
    set_disabled(signed_in("admin"), "Ann", is_disabled: true)
    seen = case_as_seen(mo, id)
    expect seen.value.disputes.map(dispute => dispute.author) == ["Ann"]
    mo.send(Server.rulings.correct(seen, "We argued."))
    set_disabled(mo, "Ann", is_disabled: false)
    expect signed_in("Ann").open_tab("/").texts(css(".notices a"))
      == ["The note for “T1” has a new ruling."]
  })
}

test "an open thread has no note to dispute" {
  play(() => {
    ann = joined("Ann")
    expect object(ann, start_thread(ann, "Lunch"), "No.") fails e
      and e.message.contains("still open")
  })
}
