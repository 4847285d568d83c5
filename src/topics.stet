// The words of a new thread, whether they're in the form, on the waiting list or in a notice.
import server/backend { User }
import ./access
import ./rows { Message, Removal, Title, WaitingTopic }
import ./state { State }
import ./visible

pub data Topic { title: Title, message: Message }

pub fn Topic.of_waiting(saved: WaitingTopic) -> Topic {
  Topic { title: saved.title, message: saved.message }
}

pub fn Topic.of_removal(removal: Removal) -> Topic {
  Topic { title: removal.title, message: removal.message }
}

// `parameter` is the one that the topic came in, so that a refusal is shown at the right field.
pub fn Topic.check_is_visible(self, parameter: Str = "topic") {
  visible.check_title(@title, field: "{parameter}.title")
  visible.check_message(@message, field: "{parameter}.message")
}

pub spec fn Topic.is_visible(self) -> Bool {
  visible.shows_something(@title) and visible.shows_something(@message)
}

// A waiting topic, as someone sees it when they read, withdraw or remove it.
pub data WholeTopic { author_id: Text, joined_at: Moment, topic: Topic }

pub fn whole_topic_of(db: State, user: User, author_id: Str) -> WholeTopic {
  saved = access.waiting_topic(db, user, author_id)
  WholeTopic { author_id, joined_at: saved.joined_at, topic: Topic.of_waiting(saved) }
}

pub spec fn is_waiting_with(db: State, author_id: Str, topic: Topic) -> Bool {
  db.waiting.row(author_id) is some(saved)
    and saved.title == topic.title
    and saved.message == topic.message
}
