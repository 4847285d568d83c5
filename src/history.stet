// The closing notes, as a history to read and search.
import text_search
import unicode
import server/backend { User }
import ./access
import ./account { name_of }
import ./quotes { ShownQuote }
import ./rows { Closing, Note, Quote, Thread }
import ./state { State }

pub data ThreadLink { id: Text, title: Text }

pub data Entry {
  key id: Text,
  title: Text,
  place: Int,
  note: Note,
  quote: ShownQuote?,  // until the note is corrected
  author: Text,
  corrected_by: Text?,
  closed_at: Moment,
  participants: List<Text>,
  reply_count: Int,
  successor: ThreadLink,
  is_disputed: Bool,
}

// `next` is the cursor for the following page, if there is one.
pub data HistoryPage { entries: List<Entry>, next: Text? }

pub type Shelf = everything | mine | disputed

// Each word is looked for in every note, so a search's length multiplies its cost.
pub type Search = Text where it.char_count() <= 200, "Search for up to 200 characters."

const page_size = 20

// The most recently closed thread comes first. The first page's cursor is "".
export query page(
  user: User,
  db: State,
  shelf: Shelf,
  search: Search,
  cursor: Text,
) -> HistoryPage {
  found = access.closed_threads(db, user).reversed().page(cursor, page_size, (id, thread) => {
    if not is_on_shelf(db, user, id, shelf) { return none }

    // An entry reads all of its thread's posts, so only a match gets one.
    closing = try thread.closing()
    (note, corrector_id) = db.current_note(id, closing)
    searched = "{thread.title} {note} {current_quote(closing, corrector_id)?.text else ""}"
    if has_words(searched, search) { entry_for(db, id, thread) } else { none }
  })

  HistoryPage { entries: found.items, next: found.next }
}

fn is_on_shelf(db: State, user: User, id: Str, shelf: Shelf) -> Bool {
  match shelf {
    :everything => true
    :mine => db.took_part(id, user.id)
    :disputed => db.is_disputed(id)
  }
}

fn has_words(text: Str, search: Search) -> Bool {
  folded = text_search.fold(text)
  unicode.words(search).all(word => folded.contains(text_search.fold(word)))
}

// A quote was chosen to back the original note, so it doesn't go with a correction.
fn current_quote(closing: Closing, corrector_id: Text?) -> Quote? {
  if corrector_id is none { closing.quote } else { none }
}

// An open thread has no entry.
pub fn entry_for(db: State, id: Str, thread: Thread) -> Entry? {
  claim if thread.closing()?.quote is some(quote) and not db.was_corrected(id) {
    result?.quote is some(sent) and quotes.is_shown_as(db, id, quote, sent)
  } else {
    result?.quote is none
  }

  closing = try thread.closing()
  (note, corrector_id) = db.current_note(id, closing)
  authors = db.posts_in(id).map(post => post.author_id)
  var participants = List<Text>()
  for author_id in Set.of(authors) { participants.push(name_of(db, author_id)) }

  Entry {
    id,
    title: thread.title,
    place: thread.place,
    note,
    quote: current_quote(closing, corrector_id).map(quote => quotes.shown(db, id, quote)),
    author: name_of(db, closing.author_id),
    corrected_by: corrector_id.map(user_id => name_of(db, user_id)),
    closed_at: closing.closed_at,
    participants,
    reply_count: authors.size - 1,
    successor: link_to(db, closing.successor_id),
    is_disputed: db.is_disputed(id),
  }
}

pub fn link_to(db: State, id: Str) -> ThreadLink {
  ThreadLink { id, title: db.threads.get(id)?.title else panic("a thread is never removed") }
}
