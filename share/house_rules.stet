// The numbers in the room's rules. The server holds people to them, and the page explains them.

pub const place_count = 7
pub const max_protected = 2

// How long a thread has to have been silent before it may be closed.
pub const quiet_time = 48h

// How long a thread is held, once it's available, for each waiting topic that's ahead of its
// closer.
pub const hold_time = 24h

// How long a post's author has to mend it. After that, a closing note can rely on what it says.
pub const editing_time = 15m

// How many edits one account may save in any such window. The server keeps each one's reply, which
// has the whole post, in memory for a day.
pub const max_edits = 200
pub const edit_window = 24h

// A thread is read whole, so these keep it well within one request's memory. They're in bytes, as
// `weight` in src/rows.stet counts them. A share is one person's posts in one thread.
pub const max_thread_weight = 10_000_000
pub const max_share = 2_000_000

// How many characters of a post a closing note may quote.
pub const max_quote_length = 500

// How many times one person may dispute a note. A dispute that they withdraw doesn't count.
pub const max_disputes = 20
