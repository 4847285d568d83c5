// The words that a closing note quotes from a post of its thread.
import calls
import unicode
import ../share/house_rules { max_quote_length }
import ./account { name_of }
import ./passages { Cuts }
import ./rows { Passage, Quote }
import ./state { State }
import ./visible

// What's in the form's field, and the post that it was copied from.
pub data TypedQuote { post_number: Int, text: Text }

pub data ShownQuote { text: Text, cuts: Cuts, author: Text, posted_at: Moment }

pub fn shown(db: State, thread_id: Str, quote: Quote) -> ShownQuote {
  claim is_shown_as(db, thread_id, quote, result)

  post = db.posts.get((thread_id, quote.post_number)) else panic("a post is never removed")
  ShownQuote {
    text: quote.text,
    cuts: passages.cuts_of(post.text, quote.text),
    author: name_of(db, post.author_id),
    posted_at: post.posted_at,
  }
}

pub spec fn is_shown_as(db: State, thread_id: Str, quote: Quote, sent: ShownQuote) -> Bool {
  db.posts.row((thread_id, quote.post_number)) is some(post)
    and sent.text == quote.text
    and sent.cuts == passages.cuts_of(post.text, quote.text)
    and sent.author == (db.names.row(post.author_id) else "")
    and sent.posted_at == post.posted_at
}

// Returns the quote to save with a thread's note, or none if the field is blank. It will be shown
// under the name of the post's author, so it's refused unless it's what they wrote.
pub fn checked(db: State, thread_id: Str, typed: TypedQuote?) -> Quote? {
  claim succeeds == is_acceptable(db, thread_id, typed)
  claim if succeeds { is_saved_as(typed, result) }

  TypedQuote { post_number, text: untrimmed } = try typed
  trimmed = unicode.trim(untrimmed)
  if trimmed.is_blank() { return none }
  text = Passage.of(trimmed)
    else fail refusal("Cut the quote down to {max_quote_length} characters or fewer.")
  if not visible.shows_something(text) { return none }

  post = db.posts.get((thread_id, post_number))
    else fail refusal("That post isn't in this thread. Quote another, or drop the quote.")
  match passages.look_for(post.text, text) {
    :whole_words => Quote { post_number, text }
    :missing => fail refusal(
      "A quote has to be one unbroken passage of the post, word for word. Press Quote again, and cut only from its start and its end."
    )
    :cuts_a_word => fail refusal(
      "A quote can't start or end inside a word. Keep the whole word, or leave all of it out."
    )
  }
}

fn refusal(message: Str) -> calls.CallError {
  calls.invalid(message, field: "conclusion.quote.text")
}

pub spec fn is_acceptable(db: State, thread_id: Str, typed: TypedQuote?) -> Bool {
  quote = typed else return true
  text = unicode.trim(quote.text)
  if text.is_blank() { return true }
  if text.char_count() > 500 { return false }
  not visible.shows_something(text)
    or (db.posts.row((thread_id, quote.post_number)) is some(post)
      and passages.is_word_for_word(post.text, text)
      and passages.has_whole_words(post.text, text))
}

pub spec fn is_saved_as(typed: TypedQuote?, saved: Quote?) -> Bool {
  quote = typed else return saved is none
  text = unicode.trim(quote.text)
  if text.is_blank() or not visible.shows_something(text) { return saved is none }
  saved?.post_number == quote.post_number and saved?.text == text
}
