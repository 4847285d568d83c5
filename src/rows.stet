// The rows that the server saves. A form shows the message that follows each `where`.
import ../share/house_rules { max_quote_length, place_count }

pub type UserName = Text
  where not it.is_blank() and it.char_count() <= 100, "Enter a name of up to 100 characters."

pub type Title = Text
  where not it.is_blank() and it.char_count() <= 120, "Enter a title of up to 120 characters."

pub type Message = Text
  where not it.is_blank() and it.char_count() <= 10_000,
    "Write a message of up to 10,000 characters."

pub type Note = Text
  where not it.is_blank() and it.char_count() <= 2_000,
    "Say where the thread ended up, in up to 2,000 characters."

pub type Reason = Text
  where not it.is_blank() and it.char_count() <= 2_000, "Give a reason of up to 2,000 characters."

pub type Passage = Text where not it.is_blank() and it.char_count() <= max_quote_length

pub type Place = Int where 1 <= it <= place_count

// `replaced_id` is the thread that was closed to make room for this one.
pub data Thread { title: Title, place: Place, replaced_id: Text? = none, status: Status = :open }

// A protected thread is open too, but can't be closed.
pub type Status = open | protected | closed(Closing)

// `successor_id` is the thread that took this one's place.
pub data Closing {
  note: Note,
  author_id: Text,
  closed_at: Moment,
  successor_id: Text,
  quote: Quote? = none,
}

// Words from a post of the closed thread. Their author and their date are that post's.
pub data Quote { post_number: Int, text: Passage }

pub fn Thread.closing(self) -> Closing? {
  if @status is :closed(closing) { closing } else { none }
}

pub data Post { author_id: Text, text: Message, posted_at: Moment, is_edited: Bool = false }

// The bytes that a post adds to its thread. The 500 is for its author's name and its time.
pub fn weight(text: Message) -> Size { text.size + 500 }

// A topic on the waiting list. One with a lower `number` is ahead of it, whatever the clock said.
pub data WaitingTopic { title: Title, message: Message, number: Int, joined_at: Moment }

// A topic that a moderator took off the list, which is kept for its author. There's no reason if
// they did that by disabling the author.
pub data Removal { moderator_id: Text, reason: Reason?, title: Title, message: Message }

pub data Dispute { author_id: Text, reason: Reason, raised_at: Moment }

// A ruling keeps the disputes that it settled.
pub data Ruling { moderator_id: Text, ruled_at: Moment, disputes: List<Dispute>, verdict: Verdict }

pub type Verdict = corrected(Note) | upheld(Reason)

// Who last sent an invitation, and the rank of their role at the time.
pub data Sender { id: Text, rank: Int }

// How much of a thread someone has read. `notes` counts its closing note and each ruling on that.
pub data Bookmark { posts: Size = 0, notes: Size = 0 }
