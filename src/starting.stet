// Starting a thread, in a free place or by closing a quiet one.
import calls
import server/backend { Tx, User }
import ../share/house_rules { place_count }
import ./access
import ./account { name_of }
import ./quotes { TypedQuote }
import ./rows { Closing, Note, Place, Post, Status, Thread }
import ./standing { standing_of }
import ./state { State }
import ./topics { Topic, is_waiting_with }
import ./turns { is_in_turn, outlook_of }
import ./visible

// `posts_seen` is how many posts the thread had when the note's writer read it.
pub data Conclusion { thread_id: Text, posts_seen: Int, note: Note, quote: TypedQuote? = none }

// Opens a thread in the first free place, and returns its id.
export mutation start(_user: User, edit db: State, edit tx: Tx, topic: Topic) -> Text {
  claim succeeds == ((old db).open_count() < 7 and topic.is_visible())
  claim if succeeds { is_opened(db, result, topic) }

  topic.check_is_visible()
  place = free_place(db)
    else fail calls.invalid("All seven places are taken. Close a quiet thread to make room.")
  open_thread(edit db, edit tx, topic, place, replaced_id: none)
}

fn free_place(db: State) -> Place? {
  claim (result is none) == (db.open_count() >= 7)

  if db.open_count() >= place_count { return none }
  for place in 1..=place_count {
    if db.holders_of(place).is_empty() { return place }
  }

  none
}

// Closes a thread and opens another in its place, and returns the new one's id. A mutation is one
// transaction, so both happen or neither does. `rewordings_seen` is how many of the caller's
// rewordings had been saved when they took or chose the topic's words.
export mutation replace(
  user: User,
  edit db: State,
  edit tx: Tx,
  topic: Topic,
  conclusion: Conclusion,
  rewordings_seen: Int,
) -> Text {
  spec id = conclusion.thread_id
  claim succeeds
    == ((old db).open_count() >= 7
      and (old db).threads.row(id)?.status is some(:open)
      and topic.is_visible()
      and visible.shows_something(conclusion.note)
      and quotes.is_acceptable(old db, id, conclusion.quote)
      and (rewordings_seen == (old db).rewordings_by(tx.user_id)
        or is_waiting_with(old db, tx.user_id, topic))
      and conclusion.posts_seen == (old db).posts.count_under(id)
      and every number: Int {
        if (old db).posts.row((id, number)) is some(post) { tx.now - post.posted_at >= 48h }
      }
      and is_in_turn(
        (old db).posts_in(id),
        (old db).liftings.row(id),
        (old db).topics_ahead_of(tx.user_id),
        tx.now,
      ))

  claim if succeeds {
    is_opened(db, result, topic)
      and db.threads.row(id)?.status is some(:closed(closing))
      and closing.note == conclusion.note
      and quotes.is_saved_as(conclusion.quote, closing.quote)
      and closing.successor_id == result
  }

  claim if succeeds {
    every other: Text {
      other == id or other == result or db.threads.row(other) == (old db).threads.row(other)
    }
  }

  Conclusion { thread_id, note, quote: typed_quote, .. } = conclusion
  topic.check_is_visible()
  visible.check_note(note, field: "conclusion.note")
  var thread = access.thread(db, user, thread_id)
  posts = db.posts_in(thread_id)
  if obstacle(db, tx, thread.status, posts, topic, conclusion, rewordings_seen) is some(found) {
    fail refusal(db, found)
  }

  quote = quotes.checked(db, thread_id, typed_quote)
  successor_id = open_thread(edit db, edit tx, topic, thread.place, replaced_id: thread_id)

  // This shortens the search.
  prove is_opened(db, successor_id, topic) and successor_id != thread_id
  thread.status =
    :closed(Closing { note, author_id: tx.user_id, closed_at: tx.now, successor_id, quote })
  db.threads.put(thread_id, thread)
  successor_id
}

spec fn is_opened(db: State, id: Str, topic: Topic) -> Bool {
  db.threads.row(id) is some(thread)
    and thread.status is :open
    and thread.title == topic.title
    and any number: Int { db.posts.row((id, number))?.text == topic.message }
}

fn open_thread(
  edit db: State,
  edit tx: Tx,
  topic: Topic,
  place: Place,
  replaced_id: Text?,
) -> Text {
  claim is_opened(db, result, topic) and db.posts.count_under(result) > 0

  id = tx.new_id()
  db.threads.insert(id, Thread { title: topic.title, place, replaced_id })
  db.add_post(id, Post { author_id: tx.user_id, text: topic.message, posted_at: tx.now })
  if access.size_refusal(db, tx.user_id, id) is not none { panic("one post can't fill a thread") }
  db.waiting.remove(tx.user_id)
  id
}

type Obstacle =
  | closed_by(Text)
  | protected
  | recent_reply
  | unseen_reply
  | free_place
  | out_of_turn(topics_ahead: Int)
  | reworded

// Returns the first thing that stops the caller from closing a thread with this status and posts.
fn obstacle(
  db: State,
  tx: Tx,
  status: Status,
  posts: [Post],
  topic: Topic,
  conclusion: Conclusion,
  rewordings_seen: Int,
) -> Obstacle? {
  spec id = conclusion.thread_id

  // The rules would all hold if every note were refused, so this says exactly when nothing is in
  // the way. The claim in `replace` adds what the texts and the quote have to be.
  claim (result is none)
    == (db.open_count() >= 7
      and status is :open
      and conclusion.posts_seen == posts.size
      and (every post in posts { tx.now - post.posted_at >= 48h })
      and is_in_turn(posts, db.liftings.row(id), db.topics_ahead_of(tx.user_id), tx.now)
      and (rewordings_seen == db.rewordings_by(tx.user_id)
        or is_waiting_with(db, tx.user_id, topic)))

  if status is :closed(closing) { return :closed_by(closing.author_id) }
  if status is :protected { return :protected }

  if standing_of(status, posts, tx.now) is not :quiet { return :recent_reply }
  if conclusion.posts_seen != posts.size { return :unseen_reply }
  if db.open_count() < place_count { return :free_place }

  outlook = outlook_of(posts, db.liftings.get(conclusion.thread_id))
  topics_ahead = db.topics_ahead_of(tx.user_id)
  if tx.now < outlook.closable_at(topics_ahead) { return :out_of_turn(topics_ahead) }

  listed = db.waiting.get(tx.user_id).map(Topic.of_waiting)
  if rewordings_seen != db.rewordings_by(tx.user_id) and listed != topic { return :reworded }
  none
}

fn refusal(db: State, found: Obstacle) -> calls.CallError {
  if found is not :reworded { return calls.invalid(explain(db, found)) }

  // The form knows this one by its code.
  calls.invalid(explain(db, found), field: "topic.message").with_code("reworded")
}

fn explain(db: State, found: Obstacle) -> Text {
  match found {
    :closed_by(user_id) => "{name_of(db, user_id)} has already closed that thread. Choose another."
    :protected => "A moderator has protected that thread, so it stays open."
    :recent_reply => "Someone has written in that thread in the past two days, so it stays open."
    :unseen_reply => "That thread has had a reply since you chose it. Read that first."
    :free_place => "There's a free place, so you don't need to close anything."
    :out_of_turn(topics_ahead) => "It isn't your turn. That thread is held for the {topics_ahead.with_noun("topic", "topics")} ahead of you on the waiting list."
    :reworded =>
      "You've reworded your waiting topic. Choose which words to use, and then send this again."
  }
}
