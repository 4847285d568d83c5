// Reading a thread, and replying to it.
import calls { Edit }
import server/backend { Now, Tx, User }
import ../share/house_rules { quiet_time }
import ./access
import ./account { name_of }
import ./edits { count_edit, recent_edits }
import ./history { Entry, ThreadLink, entry_for, link_to }
import ./quotes { ShownQuote }
import ./rows { Message, Note, Post, Thread }
import ./standing { Standing, silent_since, standing_of }
import ./state { State }
import ./visible

pub data ShownPost {
  key number: Int,
  author: Text,
  text: Message,
  posted_at: Moment,
  is_edited: Bool,
  may_edit: Bool,
}

// A note as it was first written, with its quote.
pub data Original { note: Note, author: Text, quote: ShownQuote }

pub data Conversation {
  id: Text,
  title: Text,
  place: Int,
  standing: Standing,
  quiet_at: Moment,  // when it goes quiet if nobody replies
  may_protect: Bool,
  replaced: ThreadLink?,
  entry: Entry?,        // if it's closed
  original: Original?,  // if a correction has taken the quote out of the entry
  posts: List<ShownPost>,
}

export query conversation(user: User, db: State, now: Now, id: Text) -> Conversation {
  // Each post is shown with the number that it's saved under, so an edit reaches the right one.
  claim if succeeds and db.has_no_gaps() {
    result.posts.size == db.posts.count_under(id) and every i in 0..result.posts.size {
      result.posts[i].number == i + 1 and db.posts.row((id, i + 1))?.text == result.posts[i].text
    }
  }

  // A saved quote never leaves its thread's page.
  claim if succeeds
      and db.threads.row(id)?.closing() is some(closing)
      and closing.quote is some(quote) {
    if db.was_corrected(id) {
      result.original is some(original)
        and original.note == closing.note
        and quotes.is_shown_as(db, id, quote, original.quote)
    } else {
      result.original is none
        and result.entry?.quote is some(sent)
        and quotes.is_shown_as(db, id, quote, sent)
    }
  }

  thread = access.thread(db, user, id)
  posts = db.posts_in(id)
  Conversation {
    id,
    title: thread.title,
    place: thread.place,
    standing: standing_of(thread.status, posts, now),
    quiet_at: silent_since(posts) + quiet_time,
    may_protect: access.is_moderator(user) and thread.status is not :closed(_),
    replaced: thread.replaced_id.map(replaced_id => link_to(db, replaced_id)),
    entry: entry_for(db, id, thread),
    original: original_of(db, id, thread),
    posts: List.filled_by(posts.size, i => shown(db, user, now, i + 1, posts[i])),
  }
}

fn original_of(db: State, id: Str, thread: Thread) -> Original? {
  closing = try thread.closing()
  quote = try closing.quote
  if db.current_note(id, closing).1 is none { return none }
  Original {
    note: closing.note,
    author: name_of(db, closing.author_id),
    quote: quotes.shown(db, id, quote),
  }
}

fn shown(db: State, user: User, now: Moment, number: Int, post: Post) -> ShownPost {
  ShownPost {
    number,
    author: name_of(db, post.author_id),
    text: post.text,
    posted_at: post.posted_at,
    is_edited: post.is_edited,
    may_edit: access.edit_refusal(post, user.id, now) is none,
  }
}

export mutation reply(user: User, edit db: State, edit tx: Tx, id: Text, text: Message) {
  // A refusal undoes the edit after this returns, so these weights include the reply either way.
  claim succeeds
    == ((old db).threads.row(id)?.status is some(:open | :protected)
      and visible.shows_something(text)
      and db.thread_weight(id) <= 10_000_000
      and db.share_of(id, tx.user_id) <= 2_000_000)
  claim if succeeds {
    any number: Int {
      (old db).posts.row((id, number)) is none and db.posts.row((id, number))?.text == text
    }
  }

  claim every key: (Text, Int) { key.0 == id or db.posts.row(key) == (old db).posts.row(key) }

  visible.check_message(text, field: "text")
  check_is_open(db, user, id)
  db.add_post(id, Post { author_id: tx.user_id, text, posted_at: tx.now })
  if access.size_refusal(db, tx.user_id, id) is some(refusal) { fail calls.invalid(refusal) }
}

export mutation reword(
  user: User,
  edit db: State,
  edit tx: Tx,
  id: Text,
  number: Int,
  text: Edit<Message>,
) -> Message {
  // The rules can't see an edit that changes nothing.
  claim if succeeds {
    recent_edits(old db, tx).size < 200
      and db.edit_times.row(tx.user_id) == recent_edits(old db, tx) + [tx.now]
  }

  check_is_open(db, user, id)
  post = db.posts.get((id, number)) else fail calls.not_found("There's no such post.")
  if access.edit_refusal(post, tx.user_id, tx.now) is some(refusal) {
    fail calls.forbidden(refusal)
  }

  count_edit(edit db, tx, advice: "Add a reply instead.")
  new_text = text.over(post.text)
  visible.check_message(new_text, field: "text")
  if new_text != post.text {
    db.posts.put((id, number), Post { ..post, text: new_text, is_edited: true })
    if access.size_refusal(db, tx.user_id, id) is some(refusal) { fail calls.invalid(refusal) }
  }

  new_text
}

fn check_is_open(db: State, user: User, id: Str) {
  if access.thread(db, user, id).status is :closed(_) {
    fail calls.invalid("This thread has been closed, so it takes no more replies.")
  }
}
