// The steps that scenes share. Those for accounts are where Stet's guide has them: `joined` and
// `signed_in` in account.tests, and `invited` in people.tests.
import calls { ExportCall, Seen }
import test_tabs { BrowserTab, css }
import server/scenarios { TestClient, wait }
import ./account { joined }
import ./disputes { Case }
import ./people { id_of }
import ./quotes { TypedQuote }
import ./removals
import ./room
import ./rows { Message, Note, Reason, Title }
import ./rulings
import ./starting { Conclusion }
import ./threads
import ./topics { Topic }
import ./waiting

// ## The room

pub fn topic(title: Title) -> Topic { Topic { title, message: "What do you all think?" } }

// Starts a thread in a free place, and returns its id.
pub fn start_thread(member: TestClient, title: Title) -> Text {
  member.send(Server.starting.start(topic(title)))
}

pub fn say(member: TestClient, id: Str, text: Message = "One more thing.") {
  member.send(Server.threads.reply(id, text))
}

// Starts the threads T1 to T7, and returns their ids.
pub fn fill_room(member: TestClient) -> List<Text> {
  List.filled_by(7, i => start_thread(member, "T{i + 1}"))
}

// The call that closes a thread, and opens one with this title.
pub fn closing_call(
  thread_id: Str,
  posts_seen: Int = 1,
  note: Note = "We agreed.",
  title: Title = "New",
  quote: TypedQuote? = none,
  rewordings_seen: Int = 0,
) -> ExportCall<Text> {
  Server.starting.replace(
    topic(title),
    Conclusion { thread_id, posts_seen, note, quote },
    rewordings_seen,
  )
}

pub fn open_titles(member: TestClient) -> Text {
  member.send(Server.room.open_threads()).map(thread => thread.title).join(" ")
}

// ## The waiting list

pub fn join_list(member: TestClient, title: Title) {
  notice = member.send(Server.removals.own())
  member.send(Server.waiting.join(Topic { title, message: "About {title}." }, notice))
}

// Has Ann and then Bo join at hour 1, and returns them and the threads' ids.
pub fn line_of_two() -> (TestClient, TestClient, List<Text>) {
  (bo, ann) = (joined("Bo"), joined("Ann"))
  ids = fill_room(ann)
  wait(1h)
  join_list(ann, "Offsite")
  join_list(bo, "Budget")
  (ann, bo, ids)
}

pub fn waiting_titles(member: TestClient) -> List<Text> {
  member.send(Server.waiting.list()).map(listed => listed.title)
}

pub fn withdraw_topic(member: TestClient) {
  own = member.send(Server.waiting.own_topic()) else panic("they aren't waiting")
  member.send(Server.waiting.withdraw(Seen.of(own)))
}

// The call that removes the waiting topic with this title, as it stands now.
pub fn removal_call(reader: TestClient, title: Str, reason: Reason = "Not now.") -> ExportCall<()> {
  line = reader.send(Server.waiting.list())
  listed = line.first_where(it => it.title == title) else panic("it isn't waiting")
  Server.removals.remove(Seen.of(reader.send(Server.waiting.whole_topic(listed.author_id))), reason)
}

// ## Disputes and rulings

// Returns a thread that the two have written in, which is closed with the note "We agreed."
pub fn closed_thread(starter: TestClient, replier: TestClient) -> Text {
  ids = fill_room(starter)
  say(replier, ids[0])
  wait(48h)
  _ = starter.send(closing_call(ids[1], note: "Nobody disputes this one."))
  _ = starter.send(closing_call(ids[0], posts_seen: 2))
  ids[0]
}

pub fn object(member: TestClient, id: Str, reason: Reason, note: Note = "We agreed.") {
  member.send(Server.disputes.raise(id, Seen.of(note), reason))
}

pub fn case_as_seen(member: TestClient, id: Str) -> Seen<Case> {
  Seen.of(member.send(Server.disputes.current(id)) else panic("it's closed"))
}

// For the searches for leaks, which can't make up these calls. A participant tries each one on a
// thread's note, at times when it should work and at times when it shouldn't, and is left disputing
// the note. Returns the steps that worked.
pub fn try_disputing_and_ruling(member: TestClient, id: Str) -> List<Attempt> {
  steps: [Attempt] = [
    :withdraw, :raise_stale, :raise, :raise, :withdraw, :raise, :uphold_stale, :correct, :uphold,
    :raise, :correct, :uphold, :raise,
  ]
  var worked = List<Attempt>()
  for step in steps {
    seen = case_as_seen(member, id)
    call = match step {
      :raise => Server.disputes.raise(id, Seen.of(seen.value.note), "No.")
      :raise_stale => Server.disputes.raise(id, Seen.of("Another note"), "No.")
      :withdraw => Server.disputes.withdraw(id)
      :correct => Server.rulings.correct(seen, "We argued.")
      :uphold => Server.rulings.uphold(seen, "It's true.")
      :uphold_stale => Server.rulings.uphold(Seen.of(Case { ..seen.value, disputes: [] }), "Yes.")
    }

    if member.post_call(call).status() == 200 { worked.push(step) }
  }

  worked
}

pub type Attempt = raise | raise_stale | withdraw | correct | uphold | uphold_stale

pub const moderators_steps: List<Attempt> = [
  :raise, :withdraw, :raise, :correct, :raise, :uphold, :raise,
]

// ## People

pub fn names_listed(staff: TestClient) -> List<Text> {
  staff.send(Server.people.list()).map(person => person.name).sorted()
}

pub fn set_disabled(moderator: TestClient, name: Str, is_disabled: Bool) {
  _ = moderator.send(Server.people.set_disabled(id_of(moderator, name), is_disabled))
}

pub fn disable_and_enable(moderator: TestClient, name: Str) {
  for is_disabled in [true, false] { set_disabled(moderator, name, is_disabled) }
}

// ## The page

pub const send_button = "Close it and open mine"

// Goes from the room to the form, and types a topic.
pub fn open_form(member: TestClient) -> BrowserTab {
  tab = member.open_tab("/")
  tab.click("Start a thread")
  type_topic(tab, "Offsite", "Where shall we go?")
  tab
}

pub fn type_topic(tab: BrowserTab, title: Str, message: Str) {
  tab.type("Title", title)
  tab.type("First message", message)
}

// Chooses the thread with this title, and types its note.
pub fn begin_note(tab: BrowserTab, title: Str, note: Str = "We agreed.") {
  tab.click("Conclude {title}")
  tab.type("Closing note", note)
}

// Gets as far as a note for T2, which is ready to send.
pub fn type_note(member: TestClient) -> BrowserTab {
  tab = open_form(member)
  begin_note(tab, "T2")
  tab
}

// The heading, the reason and the topic of a removal's notice.
pub fn notice_on(tab: BrowserTab) -> List<Text> {
  tab.texts(css(".removal h2, .removal h3, .removal .prose"))
}
