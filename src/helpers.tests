// The steps that many scenes share.
import server/scenarios { TestClient }
import ./rows { Message, Title }
import ./starting { Topic }
import ./threads

pub fn topic(title: Title) -> Topic { Topic { title, message: "What do you all think?" } }

// Starts a thread in a free place, and returns its id.
pub fn start_thread(member: TestClient, title: Title) -> Text {
  member.send(Server.starting.start(topic(title)))
}

pub fn say(member: TestClient, id: Str, text: Message = "One more thing.") {
  member.send(Server.threads.reply(id, text))
}
