// The steps that many scenes share.
import calls { ExportCall, Seen }
import server/scenarios { TestClient }
import ./quotes { TypedQuote }
import ./removals
import ./room
import ./rows { Message, Note, Reason, Title }
import ./starting { Conclusion, Topic }
import ./threads
import ./waiting

pub fn topic(title: Title) -> Topic { Topic { title, message: "What do you all think?" } }

// Starts a thread in a free place, and returns its id.
pub fn start_thread(member: TestClient, title: Title) -> Text {
  member.send(Server.starting.start(topic(title)))
}

pub fn say(member: TestClient, id: Str, text: Message = "One more thing.") {
  member.send(Server.threads.reply(id, text))
}

// Starts the threads T1 to T7, and returns their ids.
pub fn fill_room(member: TestClient) -> List<Text> {
  List.filled_by(7, i => start_thread(member, "T{i + 1}"))
}

// The call that closes a thread, and opens one with this title.
pub fn closing_call(
  thread_id: Str,
  posts_seen: Int = 1,
  note: Note = "We agreed.",
  title: Title = "New",
  quote: TypedQuote? = none,
  rewordings_seen: Int = 0,
) -> ExportCall<Text> {
  Server.starting.replace(
    topic(title),
    Conclusion { thread_id, posts_seen, note, quote },
    rewordings_seen,
  )
}

pub fn join_list(member: TestClient, title: Title) {
  notice = member.send(Server.removals.own())
  member.send(Server.waiting.join(Topic { title, message: "About {title}." }, notice))
}

pub fn waiting_titles(member: TestClient) -> List<Text> {
  member.send(Server.waiting.list()).map(listed => listed.title)
}

pub fn open_titles(member: TestClient) -> Text {
  member.send(Server.room.open_threads()).map(thread => thread.title).join(" ")
}

pub fn withdraw_topic(member: TestClient) {
  own = member.send(Server.waiting.own_topic()) else panic("they aren't waiting")
  member.send(Server.waiting.withdraw(Seen.of(own)))
}

// The call that removes the waiting topic with this title, as it stands now.
pub fn removal_call(reader: TestClient, title: Str, reason: Reason = "Not now.") -> ExportCall<()> {
  line = reader.send(Server.waiting.list())
  listed = line.first_where(it => it.title == title) else panic("it isn't waiting")
  Server.removals.remove(Seen.of(reader.send(Server.waiting.whole_topic(listed.author_id))), reason)
}
