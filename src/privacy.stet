// Proves that what someone has read, and why their topic was removed, make no difference to what
// anyone else is shown. Nothing calls this code.
import server/backend { Now, User }
import server/private_rows { Private }
import ./account
import ./disputes
import ./history { Search, Shelf }
import ./reading
import ./removals
import ./room
import ./rows { Bookmark, Removal }
import ./rulings
import ./state { State }
import ./threads
import ./turns
import ./waiting

// Every query that takes the State, with its arguments. Add a case for each new one.
pub type Query =
  | my_name
  | open_threads
  | choices
  | conversation(id: Text)
  | dispute_case(id: Text)
  | rulings(id: Text)
  | history(shelf: Shelf, search: Search, cursor: Text)
  | news
  | bookmark(id: Text)
  | waiting_list
  | whole_topic(author_id: Text)
  | own_topic
  | own_wording
  | own_turn
  | own_removal

// Adding or moving someone else's bookmark changes neither a query's reply nor its refusal.
pub fn bookmark_changes_no_reply(
  edit db: State,
  user: User,
  now: Now,
  query: Query,
  reader_id: Text,
  thread_id: Text,
  moved: Private<Bookmark>,
) -> ProofOnly<Bool> fails nothing {
  claim result

  if reader_id == user.id { return proof_only(true) }
  before = copy db
  db.bookmarks.put((reader_id, thread_id), moved)
  same_reply(before, db, user, now, query)
}

// Adding or changing the record of a removal of someone else's topic changes neither of those.
pub fn removal_changes_no_reply(
  edit db: State,
  user: User,
  now: Now,
  query: Query,
  author_id: Text,
  removal: Removal,
) -> ProofOnly<Bool> fails nothing {
  claim result

  if author_id == user.id { return proof_only(true) }
  before = copy db
  db.removals.put(author_id, removal)
  same_reply(before, db, user, now, query)
}

fn same_reply(before: State, db: State, user: User, now: Now, query: Query) -> ProofOnly<Bool> {
  match query {
    :my_name => agree(before, db, it => account.my_name(user, it))
    :open_threads => agree(before, db, it => room.open_threads(user, it, now))
    :choices => agree(before, db, it => room.choices(user, it, now))
    :conversation(id) => agree(before, db, it => threads.conversation(user, it, now, id))
    :dispute_case(id) => agree(before, db, it => disputes.current(user, it, id))
    :rulings(id) => agree(before, db, it => rulings.record(user, it, id))
    :history(shelf, search, cursor) =>
      agree(before, db, it => history.page(user, it, shelf, search, cursor))
    :news => agree(before, db, it => reading.news(user, it))
    :bookmark(id) => agree(before, db, it => reading.bookmark(user, it, id))
    :waiting_list => agree(before, db, it => waiting.list(user, it))
    :whole_topic(author_id) => agree(before, db, it => waiting.whole_topic(user, it, author_id))
    :own_topic => agree(before, db, it => waiting.own_topic(user, it))
    :own_wording => agree(before, db, it => waiting.own_wording(user, it))
    :own_turn => agree(before, db, it => turns.own_turn(user, it, now))
    :own_removal => agree(before, db, it => removals.own(user, it))
  }
}

fn agree<T, E>(first: State, second: State, ask: fn(State) -> T fails E) -> ProofOnly<Bool> {
  (a, b) = (outcome(() => ask(first)), outcome(() => ask(second)))
  proof_only(identical(a, b))
}

type Outcome<T, E> = replied(T) | refused(E)

fn outcome<T, E>(ask: fn() -> T fails E) -> Outcome<T, E> {
  :replied(ask() catch refusal { return :refused(refusal) })
}
