// Starting a thread.
import calls
import server/backend { Tx, User }
import ./rows { Message, Place, Post, Thread, Title }
import ./state { State }

pub data Topic { title: Title, message: Message }

// Opens a thread in the next free place, and returns its id.
export mutation start(_user: User, edit db: State, edit tx: Tx, topic: Topic) -> Text {
  place = Place.of(db.open_count() + 1) else fail calls.invalid("All seven places are taken.")
  open_thread(edit db, edit tx, topic, place)
}

fn open_thread(edit db: State, edit tx: Tx, topic: Topic, place: Place) -> Text {
  id = tx.new_id()
  db.threads.insert(id, Thread { title: topic.title, place })
  db.add_post(id, Post { author_id: tx.user_id, text: topic.message, posted_at: tx.now })
  id
}
