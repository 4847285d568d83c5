// A waiting topic is reworded while its author is writing a note.
import calls { Edit }
import test_tabs { BrowserTab, css }
import server/scenarios { TestClient, wait }
import ./account { joined }
import ./helpers { fill_room, open_titles, waiting_titles }
import ./history
import ./main { play }
import ./rows { Title }
import ./starting { Topic }
import ./threads
import ./waiting

with scenarios

const send_button = "Close it and open mine"
const first_words = Topic { title: "Budget", message: "Budget is 5,000." }
const reworded = Topic { title: "Budget 2", message: "Budget is 3,000." }

// Cy is waiting with her first words, and it's her turn.
fn cys_turn() -> TestClient {
  cy = joined("Cy")
  _ = fill_room(cy)
  cy.send(Server.waiting.join(first_words))
  wait(48h)
  cy
}

fn begin_note(tab: BrowserTab) {
  tab.click("Conclude T1")
  tab.type("Closing note", "We agreed.")
  tab.click("Quote post 1")
  wait(2s)
}

fn reword_elsewhere(author: TestClient, words: Topic) {
  own = author.send(Server.waiting.own_topic()) else panic("they aren't waiting")
  _ = author.send(Server.waiting.reword(Edit.of(own.topic, words)))
}

fn check_form_has(tab: BrowserTab, words: Topic) {
  expect ["Title", "First message", "Closing note", "Quote from Cy"].map(field => tab.value(field))
    == [Text(words.title), words.message, "We agreed.", "What do you all think?"]
}

// The words of the thread that took T1's place, if one has.
fn opened_words(member: TestClient) -> Topic? {
  id = (try member.send(Server.history.page(:everything, "", "")).entries.first()).successor.id
  thread = member.send(Server.threads.conversation(id))
  Topic { title: Title.of(thread.title) else panic("it was saved"), message: thread.posts[0].text }
}

test "a note that's continued follows a rewording in the room" with test_tabs {
  play(() => {
    cy = cys_turn()
    tab = cy.open_tab("/new")
    begin_note(tab)
    tab.click("Room")
    tab.click("Reword")
    tab.type("First message", "Budget is 3,000.")
    tab.click("Save")
    tab.click("Choose a thread to close")
    tab.click("Continue here")
    words = Topic { ..first_words, message: "Budget is 3,000." }
    check_form_has(tab, words)
    tab.click(send_button)
    expect opened_words(cy) == words
  })
}

test "a form that's left open follows a rewording in another browser" with test_tabs {
  play(() => {
    cy = cys_turn()
    tab = cy.open_tab("/new")
    begin_note(tab)
    reword_elsewhere(cy, reworded)
    wait(3s)
    check_form_has(tab, reworded)
    tab.click(send_button)
    expect opened_words(cy) == reworded
  })
}

type Crossing = changed_here | saved_during_sending | page_is_behind

test "a note that crosses a rewording is refused, and can then go with either words"
    with test_tabs {
  set_time_limit(2m)
  play(() => {
    cy = cys_turn()
    tab = cy.open_tab("/new")
    begin_note(tab)
    var mine = first_words
    match each(Crossing.changed_here, :saved_during_sending, :page_is_behind) {
      :changed_here => {
        mine.message = "Budget is 4,000."
        tab.type("First message", mine.message)
        reword_elsewhere(cy, reworded)
        wait(3s)
        tab.click(send_button)
      }
      :saved_during_sending => {
        tab.set_network(:late_request(5s), only: "/_calls/starting/replace")
        tab.click(send_button)
        reword_elsewhere(cy, reworded)
      }
      :page_is_behind => {
        tab.set_network(:hold_streams)
        reword_elsewhere(cy, reworded)
        tab.click(send_button)
      }
    }

    wait(10s)
    expect open_titles(cy) == "T1 T2 T3 T4 T5 T6 T7" and waiting_titles(cy) == ["Budget 2"]
    expect tab.texts(css(".reworded h3, .reworded .prose")) == ["Budget 2", "Budget is 3,000."]
    check_form_has(tab, mine)

    (choice, words) = each(("Use the saved words", reworded), ("Keep mine", mine))
    tab.click(choice)
    check_form_has(tab, words)
    tab.click(send_button)
    expect opened_words(cy) == words
  })
}

test "with no rewording, words that were changed in the form open at the first try" with test_tabs {
  play(() => {
    cy = cys_turn()
    tab = cy.open_tab("/new")
    begin_note(tab)
    tab.type("First message", "Budget is 4,000.")
    tab.click(send_button)
    expect opened_words(cy) == Topic { ..first_words, message: "Budget is 4,000." }
  })
}

type Step = reword | reword_while_away | change_title | change_message | reload | fall_behind
type Steps = List<Step> where it.size <= 6

test "a thread opens with older words only by choice, whatever came before" (
  steps: Steps,
  keeps_mine: Bool,
) with test_tabs {
  set_time_limit(5m)
  play(() => {
    cy = cys_turn()
    tab = cy.open_tab("/new")
    begin_note(tab)

    // The words on the list and in the form, and those that the form's were last taken from.
    var saved = first_words, mine = first_words, taken = first_words, is_behind = false
    for i, step in steps {
      if step is :reload | :reword_while_away { tab.set_network(:ok) }
      match step {
        :reword | :reword_while_away => {
          if step is :reword_while_away { tab.click("Room") }
          saved = Topic { title: "Saved {i}", message: "Saved at step {i}." }
          reword_elsewhere(cy, saved)
          if step is :reword_while_away { tab.visit("/new") }
        }
        :change_title => {
          mine.title = "Typed {i}"
          tab.type("Title", mine.title)
        }
        :change_message => {
          mine.message = "Typed at step {i}."
          tab.type("First message", mine.message)
        }
        :reload => tab.reload()
        :fall_behind => tab.set_network(:hold_streams)
      }

      if step is :fall_behind | :reload | :reword_while_away { is_behind = step is :fall_behind }
      if tab.is_visible("Continue here") { tab.click("Continue here") }
      wait(2s)
      if not is_behind and mine == taken { (mine, taken) = (copy saved, copy saved) }
      check_form_has(tab, mine)
    }

    tab.click(send_button)
    if taken != saved {
      expect opened_words(cy) is none
      expect tab.texts(css(".reworded h3, .reworded .prose")) == [Text(saved.title), saved.message]
      check_form_has(tab, mine)
      tab.click(if keeps_mine { "Keep mine" } else { "Use the saved words" })
      tab.click(send_button)
    }

    expect opened_words(cy) == if taken == saved or keeps_mine { mine } else { saved }
  })
}
