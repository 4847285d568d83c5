// A waiting topic is reworded while its author is writing a note.
import calls { Edit }
import tasks
import test_tabs { BrowserTab, css }
import server/scenarios { TestClient, wait }
import ./account { joined }
import ./helpers {
  begin_note, fill_room, open_titles, send_button, type_topic, waiting_titles, withdraw_topic,
}
import ./history
import ./main { play }
import ./room
import ./rows { Title }
import ./starting { Conclusion }
import ./threads
import ./topics { Topic }
import ./waiting

with scenarios

const first_words = Topic { title: "Budget", message: "Budget is 5,000." }
const reworded = Topic { title: "Budget 2", message: "Budget is 3,000." }

// Cy is waiting with her first words, and it's her turn.
fn cys_turn() -> TestClient {
  cy = joined("Cy")
  _ = fill_room(cy)
  cy.send(Server.waiting.join(first_words))
  wait(48h)
  cy
}

fn begin_note_with_quote(tab: BrowserTab) {
  begin_note(tab, "T1")
  tab.click("Quote post 1")
  wait(2s)
}

fn reword_elsewhere(author: TestClient, words: Topic) {
  own = author.send(Server.waiting.own_topic()) else panic("they aren't waiting")
  _ = author.send(Server.waiting.reword(Edit.of(own.topic, words)))
}

fn check_form_has(tab: BrowserTab, words: Topic) {
  expect ["Title", "First message", "Closing note", "Quote from Cy"].map(field => tab.value(field))
    == [Text(words.title), words.message, "We agreed.", "What do you all think?"]
}

// The words of the thread that took T1's place, if one has.
fn opened_words(member: TestClient) -> Topic? {
  id = (try member.send(Server.history.page(:everything, "", "")).entries.first()).successor.id
  thread = member.send(Server.threads.conversation(id))
  Topic { title: Title.of(thread.title) else panic("it was saved"), message: thread.posts[0].text }
}

test "a note that's continued follows a rewording in the room" with test_tabs {
  play(() => {
    cy = cys_turn()
    tab = cy.open_tab("/new")
    begin_note_with_quote(tab)
    tab.click("Room")
    tab.click("Reword")
    tab.type("First message", "Budget is 3,000.")
    tab.click("Save")
    tab.click("Choose a thread to close")
    tab.click("Continue here")
    words = Topic { ..first_words, message: "Budget is 3,000." }
    check_form_has(tab, words)
    tab.click(send_button)
    expect opened_words(cy) == words
  })
}

test "a form that's left open follows a rewording in another browser" with test_tabs {
  play(() => {
    cy = cys_turn()
    tab = cy.open_tab("/new")
    begin_note_with_quote(tab)
    reword_elsewhere(cy, reworded)
    wait(3s)
    check_form_has(tab, reworded)
    tab.click(send_button)
    expect opened_words(cy) == reworded
  })
}

type Crossing = changed_here | saved_during_sending | page_is_offline

test "a note that crosses a rewording is refused, and can then go with either words"
    with test_tabs {
  set_time_limit(2m)
  play(() => {
    cy = cys_turn()
    tab = cy.open_tab("/new")
    begin_note_with_quote(tab)
    var mine = first_words
    match each(Crossing.changed_here, :saved_during_sending, :page_is_offline) {
      :changed_here => {
        mine.message = "Budget is 4,000."
        tab.type("First message", mine.message)
        reword_elsewhere(cy, reworded)
        wait(3s)
        tab.click(send_button)
      }
      :saved_during_sending => {
        tab.set_network(:late_request(5s), only: "/_calls/starting/replace")
        tab.click(send_button)
        reword_elsewhere(cy, reworded)
      }
      :page_is_offline => {
        tab.set_network(:offline)
        reword_elsewhere(cy, reworded)
        tab.click(send_button)
      }
    }

    tab.set_network(:ok)
    wait(10s)
    expect open_titles(cy) == "T1 T2 T3 T4 T5 T6 T7" and waiting_titles(cy) == ["Budget 2"]
    expect tab.has_text(css("label + .field-error"), "You've reworded your waiting topic.")
    expect tab.texts(css(".reworded h3, .reworded .prose")) == ["Budget 2", "Budget is 3,000."]
    check_form_has(tab, mine)

    (choice, words) = each(("Use the saved words", reworded), ("Keep mine", mine))
    tab.click(choice)
    expect tab.count(css(".reworded")) == 0
    check_form_has(tab, words)
    tab.click(send_button)
    expect opened_words(cy) == words
  })
}

test "with no rewording, words that were changed in the form open at the first try" with test_tabs {
  play(() => {
    cy = cys_turn()
    tab = cy.open_tab("/new")
    begin_note_with_quote(tab)
    tab.type("First message", "Budget is 4,000.")
    tab.click(send_button)
    expect opened_words(cy) == Topic { ..first_words, message: "Budget is 4,000." }
  })
}

test "a form that its topic joined from follows a rewording too" with test_tabs {
  play(() => {
    cy = joined("Cy")
    _ = fill_room(cy)
    wait(48h)
    tab = cy.open_tab("/new")
    type_topic(tab, first_words.title, first_words.message)
    begin_note_with_quote(tab)
    tab.click("Join the waiting list")
    is_away = each(false, true)
    if is_away { tab.click("Room") }
    reword_elsewhere(cy, reworded)
    if is_away {
      tab.visit("/new")
      tab.click("Continue here")
    }

    wait(3s)
    check_form_has(tab, reworded)
    tab.click(send_button)
    expect opened_words(cy) == reworded
  })
}

test "a note whose topic has left the list is only stopped if that was reworded" with test_tabs {
  play(() => {
    cy = cys_turn()
    tab = cy.open_tab("/new")
    begin_note_with_quote(tab)
    tab.click("Room")
    is_reworded = each(true, false)
    reword_elsewhere(cy, if is_reworded { reworded } else { first_words })
    withdraw_topic(cy)
    tab.visit("/new")
    tab.click("Continue here")
    tab.click(send_button)
    if is_reworded {
      expect opened_words(cy) is none and tab.texts(css(".reworded button")) == ["Keep mine"]
      tab.click("Keep mine")
      tab.click(send_button)
    }

    expect opened_words(cy) == first_words
  })
}

test "a form that hasn't been begun follows a rewording, and leaves no draft" with test_tabs {
  play(() => {
    cy = cys_turn()
    tab = cy.open_tab("/new")
    reword_elsewhere(cy, reworded)
    wait(5s)
    expect tab.value("Title") == "Budget 2" and tab.count(css(".reworded")) == 0
    tab.click("Room")
    withdraw_topic(cy)
    tab.visit("/new")
    expect tab.value("Title") == "" and not tab.is_visible("Continue here")
  })
}

test "a form whose change was undone follows a rewording" with test_tabs {
  play(() => {
    cy = cys_turn()
    tab = cy.open_tab("/new")
    for title in ["Other", "Budget"] { tab.type("Title", title) }
    reword_elsewhere(cy, reworded)
    wait(5s)
    expect tab.value("Title") == "Budget 2" and tab.value("First message") == "Budget is 3,000."
  })
}

test "of a note and a rewording that are sent at once, just one gets through" {
  play(() => {
    cy = cys_turn()
    conclusion = Conclusion {
      thread_id: cy.send(Server.room.open_threads())[0].id,
      posts_seen: 1,
      note: "We agreed.",
    }

    replies = simulate(only: [], () => tasks.map_index(2, i => match i {
      0 => cy.post_call(Server.starting.replace(first_words, conclusion, 0))
      else => cy.post_call(Server.waiting.reword(Edit.of(first_words, reworded)))
    }))

    expect replies.count(reply => reply.status() == 200) == 1
    if replies[1].status() == 200 {
      // A page that's behind can still send the words that were saved.
      _ = cy.send(Server.starting.replace(reworded, conclusion, 0))
    }

    expect opened_words(cy) == if replies[0].status() == 200 { first_words } else { reworded }
  })
}

type Step = reword | reword_while_away | change_title | change_message | reload | go_offline
type Steps = List<Step> where it.size <= 6

test "a thread opens with older words only by choice, whatever came before" (
  steps: Steps,
  keeps_mine: Bool,
) with test_tabs {
  set_time_limit(5m)
  play(() => {
    cy = cys_turn()
    tab = cy.open_tab("/new")
    begin_note_with_quote(tab)

    // The words on the list and in the form, and those that the form's were last taken from.
    var saved = first_words, mine = first_words, taken = first_words, is_offline = false
    for i, step in steps {
      if step is :reload | :reword_while_away { tab.set_network(:ok) }
      match step {
        :reword | :reword_while_away => {
          if step is :reword_while_away { tab.click("Room") }
          saved = Topic { title: "Saved {i}", message: "Saved at step {i}." }
          reword_elsewhere(cy, saved)
          if step is :reword_while_away { tab.visit("/new") }
        }
        :change_title => {
          mine.title = "Typed {i}"
          tab.type("Title", mine.title)
        }
        :change_message => {
          mine.message = "Typed at step {i}."
          tab.type("First message", mine.message)
        }
        :reload => tab.reload()
        :go_offline => tab.set_network(:offline)
      }

      if step is :go_offline | :reload | :reword_while_away { is_offline = step is :go_offline }
      if tab.is_visible("Continue here") { tab.click("Continue here") }
      wait(2s)
      if not is_offline and mine == taken { (mine, taken) = (copy saved, copy saved) }
      check_form_has(tab, mine)
    }

    tab.click(send_button)
    tab.set_network(:ok)
    wait(10s)
    if taken != saved {
      expect opened_words(cy) is none
      expect tab.texts(css(".reworded h3, .reworded .prose")) == [Text(saved.title), saved.message]
      check_form_has(tab, mine)
      tab.click(if keeps_mine { "Keep mine" } else { "Use the saved words" })
      tab.click(send_button)
    }

    expect opened_words(cy) == if taken == saved or keeps_mine { mine } else { saved }
  })
}
