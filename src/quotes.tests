import calls { Edit }
import tasks
import test_tabs { BrowserTab, css }
import server/scenarios { TestClient, checkpoint, kill, wait }
import ./account { joined }
import ./helpers {
  Attempt, begin_note, case_as_seen, closing_call, fill_room, object, open_titles, say, send_button,
  start_thread, type_topic,
}
import ./history
import ./main { play }
import ./people { invited }
import ./rows { Message, Note, Post }
import ./starting
import ./threads
import ./rulings
import ./topics { Topic }

with scenarios

const bos_post = "Thanks, all. We'll go to Lisbon in May. I'll book it."
const decision = "We'll go to Lisbon in May."

// Returns the text that's saved for a quote of a thread's only post.
fn saved_text(post: Message, typed: Str, post_number: Int = 1) -> Text? {
  var db = State {}
  db.add_post("1", Post { author_id: "bo", text: post, posted_at: Moment.epoch() })
  for _ in 0..2 {
    db.add_post("2", Post { author_id: "bo", text: post, posted_at: Moment.epoch() })
  }

  checked(db, "1", TypedQuote { post_number, text: typed })?.text
}

test "a quote is saved without the space at its ends, and a blank one is dropped" {
  space = each("", " ", "\r\n\t", "\u{a0}\u{3000}", " ".repeat(600))
  expect saved_text(bos_post, "{space}{decision}{space}") == decision
  expect saved_text(bos_post, space) is none
  expect saved_text("Yes\u{3164}\u{200b}", "{space}\u{3164}\u{200b}") is none
}

test "a quote has up to 500 characters, however many bytes they take" {
  letter = each("a", "é", "🧵")
  (longest, too_long) = (letter.repeat(500), letter.repeat(501))
  expect saved_text("{longest} more", " {longest} ") == longest
  expect saved_text("{too_long} more", too_long) fails e and e.message.contains("500")
  expect saved_text(too_long, longest) fails e and e.message.contains("inside a word")
}

test "a quote that was reworded, added to or cut in the middle is refused" {
  typed = each("We will go to Oslo.", "We will not go. Ever.", "We will go.", "we will not go.")
  expect saved_text("We will not go.", typed) fails e and e.message.contains("word for word")
}

test "a quote comes from a post of the thread that's being closed" {
  post_number = each(0, -1, 2, Int.max_value())
  expect saved_text(bos_post, decision, post_number) fails e
    and e.message.starts_with("That post isn't in this thread.")
}

test "a quote may have its post's line breaks, or those that a browser's field makes of them" {
  typed = each("Lisbon\r\nin\rMay", "Lisbon\nin\nMay")
  expect saved_text("To Lisbon\r\nin\rMay!", typed) == typed
}

test "any whole words of a post can be quoted" (before: Text, passage: Text, after: Text) {
  post = Message.of("{before} A{passage}Z {after}") else return
  typed = Passage.of("A{passage}Z") else return
  expect saved_text(post, typed) == typed
}

// ## Through the server

data Team { ann: TestClient, bo: TestClient, cy: TestClient, id: Text }

// Ann starts T1 on March 1, and Bo replies on March 2. On March 4, T1 to T7 are all quiet.
fn quiet_room(reply: Message = bos_post) -> Team {
  (ann, bo, cy) = (joined("Ann"), joined("Bo"), joined("Cy"))
  id = ann.send(Server.starting.start(Topic { title: "T1", message: "Where should we meet?" }))
  for number in 2..=7 { _ = start_thread(ann, "T{number}") }
  wait(24h)
  say(bo, id, reply)
  wait(48h)
  Team { ann, bo, cy, id }
}

// The call that closes T1, and quotes this from Bo's post.
fn Team.quoting(self, text: Str) -> calls.ExportCall<Text> {
  closing_call(@id, 2, note: "The offsite is settled.", quote: TypedQuote { post_number: 2, text })
}

test "a note that puts words in someone's mouth closes nothing" {
  play(() => {
    team = quiet_room()
    for forged in ["We'll go to Oslo in May.", "Where should we meet?"] {
      expect team.cy.send(team.quoting(forged)) fails e and e.message.contains("word for word")
    }

    expect open_titles(team.cy) == "T1 T2 T3 T4 T5 T6 T7"
    _ = team.cy.send(team.quoting(decision))
    expect open_titles(team.cy) == "New T2 T3 T4 T5 T6 T7"
  })
}

// Each quote on the page, after the name and the date that it's under.
fn quotations(tab: BrowserTab) -> List<Text> {
  tab.texts(css(".quotation .fine, .quotation .prose"))
}

const bos_decision: List<Text> = ["Bo wrote on Mar 2, 2027", "…{decision}…"]

fn found_by(member: TestClient, search: history.Search) -> List<Text> {
  member.send(Server.history.page(:everything, search, "")).entries.map(entry => entry.title)
}

test "after a restart, a quote is under its author's name, and its note under its writer's"
    with test_tabs {
  play(() => {
    (team, di) = (quiet_room(), joined("Di"))
    _ = team.cy.send(team.quoting(decision))
    kill()
    scenarios.start([])
    for address in ["/history", "/threads/{team.id}"] {
      tab = di.open_tab(address)
      expect quotations(tab) == bos_decision
      expect tab.texts(css(".note, .signature"))
        == ["The offsite is settled.", "Closed by Cy on Mar 4, 2027, to make room for New"]
    }

    _ = team.bo.send(Server.account.rename(Edit.of("Bo", "Bob")))
    for address in ["/history", "/threads/{team.id}"] {
      expect quotations(di.open_tab(address)) == ["Bob wrote on Mar 2, 2027", "…{decision}…"]
    }
  })
}

test "a search finds a quote's words, but not the rest of its post" {
  play(() => {
    team = quiet_room()
    _ = team.cy.send(team.quoting(decision))
    for search in ["lisbon", "LISBON offsite", "t1 lisbón"] {
      expect found_by(team.cy, search) == ["T1"]
    }

    for search in ["book", "lisbon book", "settled.we"] {
      expect found_by(team.cy, search).is_empty()
    }
  })
}

test "an edit doesn't put off a closing, and a quote is of the post as it was edited" {
  play(() => {
    (ann, bo) = (joined("Ann"), joined("Bo"))
    id = fill_room(ann)[0]
    say(bo, id, "Go to Oslo.")
    wait(14m)
    _ = bo.send(Server.threads.reword(id, 2, Edit.of("Go to Oslo.", "Go to Lisbon.")))
    wait(48h - 15m)
    expect ann.send(closing_call(id, 2)) fails e and e.message.contains("past two days")
    wait(1m)
    expect ann.send(closing_call(id, 2, quote: TypedQuote {
      post_number: 2,
      text: "Go to Oslo.",
    })) fails e and e.message.contains("word for word")

    _ = ann.send(closing_call(id, 2, quote: TypedQuote { post_number: 2, text: "Go to Lisbon." }))
  })
}

test "a quote can leave off punctuation, and a search finds it but not anyone's name"
    with test_tabs {
  play(() => {
    (zed, cy) = (joined("Zed"), joined("Cy"))
    id = fill_room(zed)[0]
    say(zed, id, "Margin is -5% now.")
    wait(48h)
    for (text, refusal) in [("argin was", "word for word"), ("argin is", "inside a word")] {
      expect cy.send(closing_call(id, 2, quote: TypedQuote { post_number: 2, text })) fails e
        and e.message.contains(refusal)
    }

    _ = cy.send(closing_call(id, 2, quote: TypedQuote { post_number: 2, text: "5" }))
    expect quotations(cy.open_tab("/history"))[1] == "…5…"
    expect found_by(cy, "5") == ["T1"]
    for name in ["zed", "cy"] { expect found_by(cy, name).is_empty() }
  })
}

test "a quote can't have a carriage return that its post doesn't" {
  play(() => {
    team = quiet_room(reply: "Lisbon\nin May")
    expect team.cy.send(team.quoting("Lisbon\r\nin May")) fails e
      and e.message.contains("word for word")
    _ = team.cy.send(team.quoting("Lisbon\nin May"))
  })
}

test "a quote is plain text, in which a web address becomes a link" with test_tabs {
  play(() => {
    text = "<b>Yes</b>, see https://example.com/plan."
    team = quiet_room(reply: text)
    _ = team.cy.send(team.quoting(text))
    tab = team.ann.open_tab("/history")
    expect quotations(tab)[1] == text
    expect tab.texts(css(".quotation a, .quotation b")) == ["https://example.com/plan"]
  })
}

test "a quote is saved with its note and the new thread or not at all, even in a crash" {
  play(() => {
    team = quiet_room()
    wait(240h)  // The thread then stays quiet if the simulation sets the clock back.
    _ = simulate(() => team.cy.post_call(team.quoting(decision)))
    entries = team.cy.send(Server.history.page(:everything, "", "")).entries
    if entries.is_empty() {
      expect open_titles(team.cy) == "T1 T2 T3 T4 T5 T6 T7"
    } else {
      expect open_titles(team.cy) == "New T2 T3 T4 T5 T6 T7"
      expect entries.size == 1 and entries[0].quote?.text == decision
    }
  })
}

test "of two notes that are sent at once, the one that's saved has its own quote" {
  play(() => {
    team = quiet_room()
    (writers, texts) = ([team.ann, team.cy], ["Thanks, all.", decision])
    replies = simulate(
      only: [],
      () => tasks.map_index(2, i => writers[i].post_call(team.quoting(texts[i]))),
    )
    expect replies.count(reply => reply.status() == 200) == 1
    entry = team.bo.send(Server.history.page(:everything, "", "")).entries[0]
    expect entry.quote?.text == texts[if entry.author == "Ann" { 0 } else { 1 }]
  })
}

test "a quote stays if its note stands, and a correction leaves it only on the thread's page"
    with test_tabs {
  play(() => {
    (team, (mo, _)) = (quiet_room(), invited("Mo", :moderator))
    (id, note, correction) = (team.id, "The offsite is settled.", "No place is chosen yet.")
    _ = team.cy.send(team.quoting(decision))
    object(team.ann, id, "It isn't.", note)
    mo.send(Server.rulings.uphold(case_as_seen(mo, id), "Bo said so."))
    object(team.bo, id, "I only suggested it.", note)
    for address in ["/history", "/threads/{id}"] {
      tab = team.ann.open_tab(address)
      expect quotations(tab) == bos_decision and tab.count(css(".original")) == 0
    }

    expect found_by(mo, "lisbon") == ["T1"]
    mo.send(Server.rulings.correct(case_as_seen(mo, id), correction))

    // No later ruling brings it back, even one that restores the note's words.
    later = each(none, some(Attempt.uphold), some(Attempt.correct))
    if later is not none { object(team.ann, id, "It was chosen.", correction) }
    if later == :uphold {
      mo.send(Server.rulings.uphold(case_as_seen(mo, id), "It wasn't."))
    }

    if later == :correct { mo.send(Server.rulings.correct(case_as_seen(mo, id), note)) }

    tab = team.cy.open_tab("/history")
    expect tab.texts(css(".note")) == [if later == :correct { note } else { correction }]
    expect quotations(tab).is_empty() and found_by(mo, "lisbon").is_empty()
    tab.click("T1")

    // The rulings are folded on a second visit.
    for _ in 0..2 {
      expect tab.texts(css(".original > .prose, .original > .fine"))
        == [note, "The original note, by Cy"]
      expect quotations(tab) == bos_decision and tab.count(css(".original .quotation")) == 1
      expect tab.is_visible(css(".quotation"))
      tab.reload()
    }
  })
}

test "a correction that changes only spacing takes a quote out of the history too" {
  play(() => {
    (team, (mo, _)) = (quiet_room(), invited("Mo", :moderator))
    _ = team.cy.send(team.quoting(decision))
    object(team.bo, team.id, "I only suggested it.", "The offsite is settled.")
    correction: Note = each("The offsite is settled.\u{a0}", "The offsite  is settled.")
    mo.send(Server.rulings.correct(case_as_seen(mo, team.id), correction))
    expect mo.send(Server.history.page(:everything, "", "")).entries[0].quote is none
    expect mo.send(Server.threads.conversation(team.id)).original?.quote.text == decision
  })
}

test "a note with no quote gains nothing on the page, even once it's corrected" with test_tabs {
  play(() => {
    (team, (mo, _)) = (quiet_room(), invited("Mo", :moderator))
    _ = team.cy.send(closing_call(team.id, 2))
    tabs = ["/history", "/threads/{team.id}"].map(address => mo.open_tab(address))
    for tab in tabs { expect tab.count(css(".quotation, .original")) == 0 }
    expect found_by(mo, "agreed") == ["T1"] and found_by(mo, "lisbon").is_empty()
    object(team.bo, team.id, "No.")
    mo.send(Server.rulings.correct(case_as_seen(mo, team.id), "We argued."))
    wait(3s)
    for tab in tabs {
      expect tab.texts(css(".note")) == ["We argued."]
      expect tab.count(css(".quotation, .original")) == 0
    }
  })
}

// ## Through the form

// Cy types a topic, chooses T1, and writes this note.
fn Team.filled_form(self, note: Str = "The offsite is settled.") -> BrowserTab {
  tab = @cy.open_tab("/new")
  type_topic(tab, "Budget", "How much?")
  begin_note(tab, "T1", note)
  tab
}

// The topic, the note and the quote of Bo that are in the form.
fn typed_in(tab: BrowserTab) -> List<Text> {
  ["Title", "First message", "Closing note", "Quote from Bo"].map(field => tab.value(field))
}

// Sends the form, and returns the quotes that the history then shows.
fn send_and_read(tab: BrowserTab) -> List<Text> {
  tab.click(send_button)
  expect tab.texts(css("h1")) == ["Budget"]
  tab.visit("/history")
  expect tab.count(css(".note")) == 1
  quotations(tab)
}

test "Quote copies a post into a field and sends nothing, and what's left of it is saved"
    with test_tabs {
  play(() => {
    team = quiet_room()
    expect team.cy.open_tab("/threads/{team.id}").count(css(".post button")) == 0
    tab = team.filled_form()
    expect tab.texts(css(".post button")) == ["Quote", "Quote"]
    since = checkpoint()
    tab.click("Quote post 2")
    expect tab.value("Quote from Bo") == bos_post and tab.is_focused("Quote from Bo")
    tab.press_in("Quote from Bo", each("enter", "ctrl+enter"))
    expect not since.was_logged("/_calls/starting/")

    tab.type("Quote from Bo", " {decision}\n")
    expect tab.has_text(css("#quote-hint"), "26 of 500 characters.")
    expect send_and_read(tab) == bos_decision
  })
}

test "quoting another post replaces the quote, and quoting the same one starts it afresh"
    with test_tabs {
  play(() => {
    tab = quiet_room().filled_form()
    tab.click(each("Quote post 1", "Quote post 2"))
    tab.type(css("#quote"), "W")
    tab.click("Quote post 2")
    expect send_and_read(tab) == ["Bo wrote on Mar 2, 2027", bos_post]
  })
}

test "a first message can be quoted, even after a quote was dropped" with test_tabs {
  play(() => {
    tab = quiet_room().filled_form()
    tab.click("Quote post 2")
    tab.click("Drop the quote")
    tab.click("Quote post 1")
    expect tab.value("Quote from Ann") == "Where should we meet?"
    expect send_and_read(tab) == ["Ann wrote on Mar 1, 2027", "Where should we meet?"]
  })
}

test "a note is saved with no quote if that's dropped or its field is blank" with test_tabs {
  play(() => {
    tab = quiet_room().filled_form()
    tab.click("Quote post 2")
    if each(none, some(""), some("   ")) is some(blank) {
      tab.type("Quote from Bo", blank)
    } else {
      tab.click("Drop the quote")
      expect tab.count(css("#quote")) == 0
    }

    expect send_and_read(tab).is_empty()
  })
}

test "a quote with a blank note is refused, and so is a reworded one, and all is kept"
    with test_tabs {
  play(() => {
    team = quiet_room()
    (note, text, reason) = each(
      ("", decision, ""),
      (" ", decision, "Say where the thread ended up"),
      ("Settled.", "We'll go to Oslo in May.", "word for word"),
    )

    tab = team.filled_form(note)
    tab.click("Quote post 2")
    tab.type("Quote from Bo", text)
    tab.click(send_button)
    expect tab.has_text(css("label + .field-error"), reason)
    expect typed_in(tab) == ["Budget", "How much?", note, text]
    expect open_titles(team.cy) == "T1 T2 T3 T4 T5 T6 T7"
  })
}

test "a quote of over 500 characters is refused, and 500 go with the longest note" with test_tabs {
  set_time_limit(2m)
  play(() => {
    post: Message = "{"é".repeat(500)} {"é".repeat(99)}"
    (team, note) = (quiet_room(reply: post), "n".repeat(2_000))
    tab = team.filled_form(note: "")
    tab.paste("Closing note", note)
    tab.click("Quote post 2")
    for text in [Text(post), "é".repeat(501)] {
      if text != post { tab.type("Quote from Bo", text) }
      tab.click(send_button)
      expect tab.texts(css("label + .field-error"))
        == ["Cut the quote down to 500 characters or fewer."]
      expect tab.is_focused("Quote from Bo")
      expect typed_in(tab) == ["Budget", "How much?", note, text]
      expect open_titles(team.cy) == "T1 T2 T3 T4 T5 T6 T7"
    }

    tab.type("Quote from Bo", "é".repeat(500))
    expect send_and_read(tab) == ["Bo wrote on Mar 2, 2027", "{"é".repeat(500)}…"]
    expect tab.texts(css(".note")) == [note]
  })
}

test "a quote outlasts a reply that stops its note, but doesn't follow to another thread"
    with test_tabs {
  play(() => {
    team = quiet_room()
    tab = team.filled_form()
    tab.click("Quote post 2")
    tab.set_network(:late_request(2s))
    tab.click(send_button)
    say(team.ann, team.id, "Not so fast.")
    wait(10s)
    tab.set_network(:ok)
    expect tab.has_text(css("body"), "Someone has written in that thread in the past two days")
    expect typed_in(tab) == ["Budget", "How much?", "The offsite is settled.", bos_post]
    expect found_by(team.cy, "").is_empty()

    tab.click("Choose another thread")
    tab.click("Discard")
    tab.click("Conclude T2")
    expect tab.count(css("#quote")) == 0
    tab.type("Closing note", "We agreed.")
    expect send_and_read(tab).is_empty()
  })
}

test "a quote is still in the form after joining the waiting list, or a reload" with test_tabs {
  play(() => {
    tab = quiet_room().filled_form(note: "")
    tab.click("Quote post 2")
    tab.type("Quote from Bo", decision)
    wait(2s)
    if each(true, false) { tab.reload() } else { tab.click("Join the waiting list") }
    expect typed_in(tab) == ["Budget", "How much?", "", decision]
    tab.type("Closing note", "Settled.")
    expect send_and_read(tab) == bos_decision
  })
}

test "a quote that was dropped doesn't come back with a reload" with test_tabs {
  play(() => {
    tab = quiet_room().filled_form()
    tab.click("Quote post 2")
    wait(2s)
    if each(true, false) {
      tab.click("Drop the quote")
    } else {
      tab.click("Choose another thread")
      tab.click("Discard")
      begin_note(tab, "T2")
    }

    wait(2s)
    tab.reload()
    expect tab.count(css("#quote")) == 0 and send_and_read(tab).is_empty()
  })
}

// ## Cuts

const objection = "I disagree with the plan. We can't pay $1,500. See https://example.com.au/plan"

test "a quote that starts or ends inside a word is refused, and all is kept" with test_tabs {
  play(() => {
    team = quiet_room(reply: objection)
    tab = team.filled_form()
    tab.click("Quote post 2")
    for text in [
      "agree with the plan.",
      "We can",
      "500.",
      "We can't pay $1",
      "See https://example.co",
    ] {
      expect team.cy.send(team.quoting(text)) fails e and e.message.contains("inside a word")
      tab.type("Quote from Bo", text)
      tab.click(send_button)
      expect tab.has_text(css("label + .field-error"), "inside a word")
      expect typed_in(tab) == ["Budget", "How much?", "The offsite is settled.", text]
      expect open_titles(team.cy) == "T1 T2 T3 T4 T5 T6 T7"
    }
  })
}

test "a quote is marked at each end where its post goes on, wherever it's shown" with test_tabs {
  set_time_limit(2m)
  play(() => {
    address = "https://example.com.au/plan"
    (post, text, marked): (Message, Str, Str) = each(
      (objection, "I disagree with the plan", "I disagree with the plan…"),
      (objection, "We can't pay $1,500.", "…We can't pay $1,500.…"),
      (objection, address, "…https://example.com.au/plan"),
      (objection, objection, objection),
      ("{address} has it.", address, "https://example.com.au/plan…"),
      ("I don't think we should go.", "we should go.", "…we should go."),
      ("Notes are fine. No, not that one.", "No", "…No…"),
      ("好。我们去上海。", "我们去上海。", "…我们去上海。"),
    )
    (team, (mo, _)) = (quiet_room(reply: post), invited("Mo", :moderator))
    _ = team.cy.send(team.quoting(text))
    expect mo.send(Server.history.page(:everything, "", "")).entries[0].quote?.text == text
    expect found_by(mo, "…").is_empty()

    tab = mo.open_tab("/history")
    expect quotations(tab)[1] == marked
    tab.click("T1")
    expect quotations(tab)[1] == marked
    object(team.bo, team.id, "No.", "The offsite is settled.")
    mo.send(Server.rulings.correct(case_as_seen(mo, team.id), "We argued."))
    tab.reload()
    expect tab.texts(css(".original .quotation .prose")) == [marked]
    if text.contains(address) { expect tab.attribute(css(".quotation a"), "href") == address }
  })
}

fn cuts_shown(post: Message, text: Passage) -> (Bool, Bool) {
  var db = State {}
  db.add_post("1", Post { author_id: "bo", text: post, posted_at: Moment.epoch() })
  sent = shown(db, "1", Quote { post_number: 1, text })
  expect sent.text == text
  (sent.cuts.at_start, sent.cuts.at_end)
}

test "an older quote that has part of a word is shown as it was saved, with its marks" {
  expect cuts_shown(objection, "agree with the plan.") == (true, true)
  expect cuts_shown(objection, "I dis") == (false, true)
  expect cuts_shown("Nono", "no") == (true, false)
}

test "white space gets no mark, and the first place that's allowed counts" {
  expect cuts_shown("\u{feff}Yes\r\nand no\u{a0}\r\n", "Yes\nand no") == (false, false)
  expect cuts_shown("No, I said No", "No") == (false, true)
  expect cuts_shown("Notes? No", "No") == (true, false)
  expect cuts_shown("aha ha ha", "ha ha") == (true, false)
}

test "a quote is found at the end of the longest post, however often it nearly fits before" {
  (filler, text): (Str, Passage) = each((".", "."), ("🧵", "{"🧵".repeat(499)}"))
  post = Message.of("a{filler.repeat(9_997 - text.char_count())}a {text}") else panic("it fits")
  expect saved_text(post, text) == text and cuts_shown(post, text) == (true, false)
}

test "a character that isn't drawn doesn't part a word" {
  hidden = each("\u{feff}", "\u{200b}", "\u{ad}")
  expect saved_text("I dis{hidden}agree.", "agree.") fails e and e.message.contains("inside a word")
  expect saved_text("{hidden}Yes{hidden}", "{hidden}Yes{hidden}") is not none
}

// A plain model, in which a post is a list of these.
type Kind = letter | punctuation | stop | space

table Piece  | text: Str  | kind: Kind {
  a          | "a"        | :letter
  mountain   | "山"       | :letter
  dollar     | "$"        | :letter
  comma      | ","        | :punctuation
  apostrophe | "’"        | :punctuation
  stop       | "。"       | :stop
  space      | " "        | :space
  wide_space | "\u{3000}" | :space
  line_break | "\r\n"     | :space
}

type Pieces = List<Piece> where it.size <= 12

fn text_of(pieces: [Piece]) -> Text { pieces.map(piece => piece.text).join("") }

// Each word's first piece, and the one after its last.
fn words_of(post: [Piece]) -> List<(Int, Int)> {
  var words = List<(Int, Int)>(), start = 0
  for end in 0..=post.size {
    if end < post.size and post[end].kind is :letter | :punctuation { continue }
    var first = start, last = end
    while first < last and post[first].kind is :punctuation { first += 1 }
    while first < last and post[last - 1].kind is :punctuation { last -= 1 }
    words.push((first, last))
    start = end + 1
  }

  words
}

// What the history should show for a quote, or none if that should be refused.
fn as_shown(post: [Piece], quote: [Piece]) -> Text? {
  for start in 0..=post.size - quote.size {
    end = start + quote.size
    if post[start..end] != quote { continue }
    if words_of(post).any(((first, last)) => first < start < last or first < end < last) {
      continue
    }

    marks = [post[..start], post[end..]].map(rest => if rest.all(piece => piece.kind is :space) {
      ""
    } else {
      "…"
    })

    return "{marks[0]}{text_of(quote)}{marks[1]}"
  }

  none
}

// Every run of a post's pieces that has no space at its ends.
fn passages_of(post: [Piece]) -> List<List<Piece>> {
  var found = List<List<Piece>>()
  for start in 0..post.size {
    for last in start..post.size {
      if post[start].kind is not :space and post[last].kind is not :space {
        found.push(post[start..last + 1])
      }
    }
  }

  found
}

test "any passage of a post is accepted just if it has whole words somewhere" (pieces: Pieces) {
  post = Message.of(text_of(pieces)) else return
  line_break = each("\r\n", "\n")
  for quote in passages_of(pieces) {
    typed = text_of(quote).replace("\r\n", line_break)
    if as_shown(pieces, quote) is none {
      expect saved_text(post, typed) fails e and e.message.contains("inside a word")
    } else {
      expect saved_text(post, typed) == typed
    }
  }
}

test "the history marks any quote as the plain model does" (pieces: Pieces, choice: u8)
    with test_tabs {
  allowed = passages_of(pieces).filter(quote => as_shown(pieces, quote) is not none)
  if allowed.is_empty() { return }
  quote = allowed[Int(choice) % allowed.size]
  play(() => {
    team = quiet_room(reply: Message.of(text_of(pieces)) else panic("it has a passage"))
    _ = team.cy.send(team.quoting(text_of(quote)))
    expected = as_shown(pieces, quote) else panic("it's allowed")
    expect unicode.words(quotations(team.ann.open_tab("/history"))[1]) == unicode.words(expected)
  })
}
