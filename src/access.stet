// Who may see and do what. Queries and mutations get their rows from these functions, and don't
// test the user themselves. The whole team reads every thread, so reading one only takes a `User`,
// which a visitor can't supply.
import calls
import server/backend { Tx, User }
import server/private_rows { Private }
import server/store
import ../share/house_rules { editing_time, max_disputes, max_share, max_thread_weight }
import ./roles { Role }
import ./rows { Bookmark, Post, Removal, Thread, WaitingTopic }
import ./state { State }

pub fn is_moderator(user: User) -> Bool { user.role >= Role.moderator.rank() }

// This goes by the transaction's role, as the rules do.
pub fn check_moderator(tx: Tx, deed: Str) {
  if tx.role < Role.moderator.rank() { fail calls.forbidden("Only a moderator can {deed}.") }
}

pub fn thread(db: State, _user: User, id: Str) -> Thread {
  db.threads.get(id) else fail calls.not_found("There's no such thread.")
}

// The open threads with their ids, in the order of their places.
pub fn open_threads(db: State, _user: User) -> List<(Text, Thread)> {
  db.threads
    .all_with_key(it => it.open, state.in_the_room)
    .to_list()
    .sorted_by(((_, open)) => open.place)
}

// The closed threads, in the order that they were closed.
pub fn closed_threads(
  db: State,
  _user: User,
) -> store.Iter<Text, Thread, store.InMemory, store.ByIndex<Moment>> {
  from db
  claim not result.has_started

  db.threads.all_by(it => it.closed_at)
}

// Something of each waiting topic, given its author's id, with the first in line first.
pub fn waiting_list<T: Owned + Copy>(
  db: State,
  _user: User,
  describe: fn(Str, WaitingTopic) -> T,
) -> List<T> {
  db.waiting.all()
    .map(row => (row.value().number, describe(row.key(), row.value())))
    .sorted_by(((number, _)) => number)
    .map(((_, described)) => described)
}

pub fn waiting_topic(db: State, _user: User, author_id: Str) -> WaitingTopic {
  db.waiting.get(author_id) else fail calls.invalid("That topic has left the waiting list.")
}

pub fn own_removal(db: State, user: User) -> Removal? { db.removals.get(user.id) }

// Returns why someone may not edit a post, or none if they may.
pub fn edit_refusal(post: Post, user_id: Str, now: Moment) -> Text? {
  if post.author_id != user_id { return "Only its author can edit a post." }
  if now - post.posted_at >= editing_time {
    return "A post can only be edited for 15 minutes. Add a reply instead."
  }

  none
}

// Returns why a thread can't keep what someone has just written in it, or none if it can.
pub fn size_refusal(db: State, user_id: Str, thread_id: Str) -> Text? {
  if db.thread_weight(thread_id) > max_thread_weight {
    return "This thread is too long to take that. Carry on in a new one."
  }

  if db.share_of(thread_id, user_id) > max_share {
    return "That's more than one person can write in a thread. Carry on in a new one."
  }

  none
}

// Returns why someone may not dispute a closed thread's note, or none if they may.
pub fn dispute_refusal(db: State, user_id: Str, thread_id: Str) -> Text? {
  if not db.took_part(thread_id, user_id) {
    return "Only those who wrote in a thread can dispute its note."
  }

  if db.disputes.has((thread_id, user_id)) { return "You're already disputing this note." }
  if db.times_answered(thread_id, user_id) >= max_disputes {
    return "You've disputed this note {max_disputes} times, which is the most that anyone can."
  }

  none
}

// The ids of the threads whose notes are waiting for this user's ruling.
pub fn threads_to_rule_on(db: State, user: User) -> Set<Text> {
  if not is_moderator(user) { return Set() }
  Set.of(db.disputes.all().keys().map(((thread_id, _)) => thread_id))
}

pub fn bookmark(db: State, user: User, thread_id: Str) -> Bookmark {
  stored = db.bookmarks.get((user.id, thread_id)) else return Bookmark {}
  own(user, stored) else panic("a bookmark is saved under its owner's id")
}

// Returns none if the row is someone else's.
pub fn own(user: User, stored: Private<Bookmark>) -> Bookmark? {
  claim if result is not none { stored.owner == user.id }

  stored.read(private_rows.read_as(user.id))
}
