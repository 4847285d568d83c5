// How far each person has read, and so what's new to them.
import server/backend { Tx, User }
import server/private_rows { Private }
import ./access
import ./rows { Bookmark }
import ./state { State }

pub data UnreadNote { key id: Text, title: Text, has_ruling: Bool }

pub data News {
  unread_posts: Map<Text, Int>,  // for each open thread, by its id
  unread_notes: List<UnreadNote>,
  notes_to_rule_on: Int,
}

export query news(user: User, db: State) -> News {
  counts = access.open_threads(db, user).map(((id, _)) => (id, unread_posts(db, user, id)))
  News {
    unread_posts: Map.of(counts, count => count),
    unread_notes: unread_notes(db, user),
    notes_to_rule_on: access.threads_to_rule_on(db, user).size,
  }
}

fn unread_posts(db: State, user: User, id: Str) -> Int {
  posts_read = access.bookmark(db, user, id).posts
  db.posts_in(id)[posts_read..].count(post => post.author_id != user.id)
}

// The proof in privacy.stet can follow a bookmark that's read in a list's `map`, but not in a loop.
fn unread_notes(db: State, user: User) -> List<UnreadNote> {
  notes_for(db, user)
    .map(((note, count)) => (note, access.bookmark(db, user, note.id).notes < count))
    .filter_map(((note, is_unread)) => if is_unread { some(note) } else { none })
}

// Participants are told of a note, and of each ruling on it, since they're the ones who can object.
// Each note comes with the count that a bookmark has once all of that has been read.
fn notes_for(db: State, user: User) -> List<(UnreadNote, Size)> {
  var notes = List<(UnreadNote, Size)>()
  for row in access.closed_threads(db, user).reversed() {
    id = row.key()
    if not db.took_part(id, user.id) { continue }
    (thread, end) = (row.value(), end_of(db, user, id))
    has_ruling = end.notes > 1
    is_own_words = not has_ruling and thread.closing()?.author_id == user.id
    if not is_own_words {
      notes.push((UnreadNote { id, title: thread.title, has_ruling }, end.notes))
    }
  }

  notes
}

// A bookmark, as the page gets it and sends it.
pub data Progress { posts: Size, notes: Size }

export query bookmark(user: User, db: State, id: Text) -> Progress {
  Bookmark { posts, notes } = access.bookmark(db, user, id)
  Progress { posts, notes }
}

// The page says how much it has shown, so what has come since stays unread. A screen that's out of
// date can't move a bookmark back.
//
// The log would show an argument named `id`, and so who read what.
export mutation mark(user: User, edit db: State, edit tx: Tx, thread_id: Text, shown: Progress) {
  // Reading leaves no other trace, which privacy.stet relies on.
  claim identical(db, State { ..old db, bookmarks: db.bookmarks })

  (saved, end) = (access.bookmark(db, user, thread_id), end_of(db, user, thread_id))
  moved = Bookmark {
    posts: max(saved.posts, min(shown.posts, end.posts)),
    notes: max(saved.notes, min(shown.notes, end.notes)),
  }

  db.bookmarks.put((tx.user_id, thread_id), Private(tx.user_id, moved))
}

// The bookmark of someone who has read all of a thread.
fn end_of(db: State, user: User, id: Str) -> Bookmark {
  is_closed = access.thread(db, user, id).status is :closed(_)
  Bookmark {
    posts: db.posts.count_under(id),
    notes: if is_closed { 1 + db.rulings.count_under(id) } else { 0 },
  }
}
