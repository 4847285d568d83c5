// These tests break each rule on purpose. The mutations never do, so nothing else would notice if a
// rule were weakened or removed. They have the headings and the order of rules.stet.
import server/members
import server/private_rows { Private }
import server/saved_state
import ./rows {
  Bookmark, Closing, Dispute, Place, Post, Quote, Removal, Ruling, Sender, Status, Thread,
  WaitingTopic,
}
import ./state { database }

// ## Rows and changes that the tests share

const now = Moment.epoch() + 1000h

// Returns the name of the first rule that the edit breaks.
fn broken_by(
  before: State,
  user_id: Str,
  role: Role = :member,
  make_edit: fn(edit State),
) -> Text? {
  var after = copy before, tx = saved_state.fake_tx(user_id, now, role.rank())
  make_edit(edit after)
  saved_state.run_rules(before, after, edit tx)
  tx.broken_rule.map(rule => "{rule.text()}")
}

fn add_thread(edit db: State, id: Str, place: Place) {
  db.threads.put(id, Thread { title: "A topic", place })
}

fn post_by(author_id: Str, age: Duration = 0s) -> Post {
  Post { author_id, text: "Hello", posted_at: now - age }
}

// Has Bo start the thread "new".
fn start_new(edit db: State, place: Place, replaced_id: Text? = none) {
  db.threads.put("new", Thread { title: "A new topic", place, replaced_id })
  db.add_post("new", post_by("bo"))
}

// A room whose threads have the ids "1", "2" and so on. Ann started each of them two days ago.
fn room_with(thread_count: Int) -> State {
  var db = State {}
  for place in 1..=thread_count {
    add_thread(edit db, "{place}", place)
    db.add_post("{place}", post_by("ann", age: 48h))
  }

  db
}

fn set_status(edit db: State, id: Str, status: Status) {
  _ = db.threads.update(id, thread => { thread.status = status })
}

// Has Bo close thread "1", without opening anything.
fn close_first(edit db: State) {
  closing = Closing { note: "We agreed.", author_id: "bo", closed_at: now, successor_id: "new" }
  set_status(edit db, "1", :closed(closing))
}

fn replace_first(edit db: State) {
  close_first(edit db)
  start_new(edit db, 1, replaced_id: "1")
}

fn room_with_history() -> State {
  var db = room_with(7)
  replace_first(edit db)
  db
}

fn waiting_topic(number: Int, age: Duration = 0s) -> WaitingTopic {
  WaitingTopic { title: "Offsite", message: "Where?", number, joined_at: now - age }
}

// A full room, for which these people have been waiting for an hour, in this order.
fn room_with_line(author_ids: [Str]) -> State {
  var db = room_with(7)
  for index, id in author_ids { db.waiting.put(id, waiting_topic(index + 1, age: 1h)) }
  db
}

const removal_by_mo = Removal {
  moderator_id: "mo",
  reason: "No.",
  title: "Offsite",
  message: "Where?",
}

fn remove_anns(edit db: State, removal: Removal = removal_by_mo) {
  db.waiting.remove("ann")
  db.removals.put("ann", removal)
}

fn dispute_by(author_id: Str) -> Dispute { Dispute { author_id, reason: "No.", raised_at: now } }

fn add_dispute(edit db: State, id: Str, author_id: Str) {
  db.disputes.put((id, author_id), dispute_by(author_id))
}

fn room_with_dispute() -> State {
  var db = room_with_history()
  add_dispute(edit db, "1", "ann")
  db
}

fn correction_by_mo(disputes: List<Dispute>) -> Ruling {
  Ruling { moderator_id: "mo", ruled_at: now, disputes, verdict: :corrected("We argued.") }
}

// Saves a ruling on the note of thread "1", and removes that note's disputes.
fn save_ruling(edit db: State, ruling: Ruling, number: Int = 1) {
  db.rulings.put(("1", number), ruling)
  _ = db.disputes.remove_range(:under("1"))
}

fn rule_on_first(edit db: State) { save_ruling(edit db, correction_by_mo([dispute_by("ann")])) }

// ## The room

test "there are never more than seven open threads" {
  expect broken_by(room_with(6), "bo", db => start_new(edit db, 7)) is none
  expect broken_by(room_with(7), "bo", :admin, db => start_new(edit db, 7))
    == "there are never more than seven open threads"
}

test "two open threads never share a place" {
  rule = "two open threads never share a place"
  var room = room_with(3)
  set_status(edit room, "2", :protected)
  close_first(edit room)
  expect broken_by(room, "bo", db => start_new(edit db, 1)) is none
  expect broken_by(room, "bo", :admin, db => start_new(edit db, each(2, 3))) == rule
}

test "a thread is closed only as its replacement opens" {
  rule = "a thread is closed only as its replacement opens"
  expect broken_by(room_with(7), "bo", replace_first) is none
  expect broken_by(room_with(7), "bo", close_first) == rule
  expect broken_by(room_with(6), "bo", replace_first) == rule

  (place, replaced_id) = each((2, some("1")), (1, some("2")), (1, none))
  broken = broken_by(room_with(7), "bo", db => {
    close_first(edit db)
    start_new(edit db, place, replaced_id)
  })

  expect broken == rule
}

test "a replacement is a new, unprotected thread, and the room stays full" {
  rule = "a thread is closed only as its replacement opens"
  var room = room_with(6)
  start_new(edit room, 1, replaced_id: "1")
  naming_an_older_thread = broken_by(room, "bo", db => {
    close_first(edit db)
    add_thread(edit db, "another", 7)
  })

  expect naming_an_older_thread == rule

  is_protected = each(true, false)
  broken = broken_by(room_with(7), "bo", :admin, db => {
    replace_first(edit db)
    if is_protected { set_status(edit db, "new", :protected) } else { db.threads.remove("2") }
  })

  expect broken == rule
}

test "only a quiet, unprotected thread is closed" {
  var room = room_with(7)
  room.add_post("1", post_by("cy", age: each(48h - 1ms, 0s, -100h)))
  expect broken_by(room, "bo", :admin, replace_first)
    == "only a quiet, unprotected thread is closed"
}

test "a note has its true author and time" {
  rule = "a note has its true author and time"
  expect broken_by(room_with(7), "cy", replace_first) == rule

  closed_at = now + each(-1ms, 1ms)
  misdated = Closing { note: "We agreed.", author_id: "bo", closed_at, successor_id: "new" }
  broken = broken_by(room_with(7), "bo", db => {
    replace_first(edit db)
    set_status(edit db, "1", :closed(misdated))
  })

  expect broken == rule
}

test "a new note or correction shows something" {
  rule = "a new title, post, waiting topic, note, dispute or ruling shows something"
  closing = Closing { note: "\u{3164}", author_id: "bo", closed_at: now, successor_id: "new" }
  broken = broken_by(room_with(7), "bo", :admin, db => {
    replace_first(edit db)
    set_status(edit db, "1", :closed(closing))
  })

  expect broken == rule

  ruling = Ruling { ..correction_by_mo([dispute_by("ann")]), verdict: :corrected("\u{3164}") }
  expect broken_by(room_with_dispute(), "mo", :admin, db => save_ruling(edit db, ruling)) == rule

  // One that's already saved can still be disputed and corrected.
  var room = room_with_history()
  set_status(edit room, "1", :closed(closing))
  expect broken_by(room, "ann", db => add_dispute(edit db, "1", "ann")) is none
  add_dispute(edit room, "1", "ann")
  expect broken_by(room, "mo", :moderator, rule_on_first) is none
}

test "a new title, post, waiting topic, dispute or answer shows something" {
  rule = "a new title, post, waiting topic, note, dispute or ruling shows something"
  room = room_with_line(["ann"])
  untitled = Thread { title: "\u{3164}", place: 7 }
  expect broken_by(room_with(6), "bo", db => db.threads.put("new", untitled)) == rule

  post = Post { ..post_by("bo"), text: "\u{3164}" }
  expect broken_by(room, "bo", :admin, db => db.posts.put(("1", each(1, 2)), post)) == rule

  for topic in [
    WaitingTopic { ..waiting_topic(2), title: "\u{3164}" },
    WaitingTopic { ..waiting_topic(2), message: "\u{3164}" },
  ] {
    for id in ["ann", "bo"] {
      expect broken_by(room, id, :admin, db => db.waiting.put(id, topic)) == rule
    }
  }

  dispute = Dispute { ..dispute_by("ann"), reason: "\u{3164}" }
  expect broken_by(room_with_history(), "ann", db => db.disputes.put(("1", "ann"), dispute)) == rule

  ruling = Ruling { ..correction_by_mo([dispute_by("ann")]), verdict: :upheld("\u{3164}") }
  expect broken_by(room_with_dispute(), "mo", :admin, db => save_ruling(edit db, ruling)) == rule
}

test "older text that shows nothing can still be replied to, closed, ruled on and removed" {
  var room = room_with(7)
  room.threads.put("1", Thread { title: "\u{3164}", place: 1 })
  room.posts.put(("1", 1), Post { ..post_by("ann", age: 48h), text: "\u{3164}" })
  expect broken_by(room, "bo", db => db.add_post("1", post_by("bo"))) is none
  expect broken_by(room, "bo", replace_first) is none

  replace_first(edit room)
  dispute = Dispute { ..dispute_by("ann"), reason: "\u{3164}" }
  room.disputes.put(("1", "ann"), dispute)
  expect broken_by(room, "mo", :admin, db => save_ruling(edit db, correction_by_mo([dispute])))
    is none

  room.waiting.put("ann", WaitingTopic { ..waiting_topic(1), title: "\u{3164}" })
  removal = Removal { ..removal_by_mo, title: "\u{3164}" }
  expect broken_by(room, "mo", :admin, db => remove_anns(edit db, removal)) is none
}

// Gives the note of thread "1" this quote.
fn set_quote(edit db: State, quote: Quote?) {
  closing = db.threads.get("1")?.closing() else panic("it's closed")
  set_status(edit db, "1", :closed(Closing { ..closing, quote }))
}

fn replace_first_quoting(edit db: State, quote: Quote) {
  replace_first(edit db)
  set_quote(edit db, quote)
}

test "a quote is a passage of a post in the thread that its note closes" {
  var room = room_with(7)
  room.add_post("1", Post { ..post_by("cy", age: 48h), text: "We will not go." })
  for _ in 0..2 {
    room.add_post("2", Post { ..post_by("cy", age: 48h), text: "Elsewhere" })
  }

  true_quote = Quote { post_number: 2, text: "not go" }
  expect broken_by(room, "bo", db => replace_first_quoting(edit db, true_quote)) is none

  forged = each(
    Quote { post_number: 2, text: "We will go." },
    Quote { post_number: 1, text: "not go" },
    Quote { post_number: 2, text: "Elsewhere" },
    Quote { post_number: 3, text: "Elsewhere" },
  )

  expect broken_by(room, "bo", :admin, db => replace_first_quoting(edit db, forged))
    == "a quote is a passage of a post in the thread that its note closes"
}

test "a new quote doesn't start or end inside a word, but an older one can be disputed" {
  quote = Quote { post_number: 1, text: each("Hell", "ello") }
  expect broken_by(room_with(7), "bo", :admin, db => replace_first_quoting(edit db, quote))
    == "a new quote doesn't start or end inside a word"

  var room = room_with(7)
  replace_first_quoting(edit room, quote)
  expect broken_by(room, "ann", db => add_dispute(edit db, "1", "ann")) is none
}

test "a thread is never removed, and a closed one never changes" {
  rule = "a thread is never removed, and a closed one never changes"
  expect broken_by(room_with_history(), "bo", :admin, db => db.threads.remove(each("1", "2")))
    == rule

  var room = room_with(1)
  close_first(edit room)
  expect broken_by(room, "bo", :admin, db => add_thread(edit db, "1", 1)) == rule
}

test "a saved quote is never changed or lost, and none is added later" {
  var room = room_with(7)
  replace_first_quoting(edit room, Quote { post_number: 1, text: "Hello" })
  other = some(Quote { post_number: 1, text: "Hell" })
  expect broken_by(room, "bo", :admin, db => set_quote(edit db, each(none, other))) is not none
  expect broken_by(room_with_history(), "bo", :admin, db => set_quote(edit db, other)) is not none
}

type ThreadPart = title | place | replaced_id

fn rewrite_first(edit db: State, part: ThreadPart) {
  _ = db.threads.update("1", thread => match part {
    :title => thread.title = "Another topic"
    :place => thread.place = 2
    :replaced_id => thread.replaced_id = "2"
  })
}

test "only a thread's status ever changes, even as it's protected or closed" {
  rule = "only a thread's status ever changes"
  part = each(ThreadPart.title, :place, :replaced_id)
  expect broken_by(room_with(7), "ann", db => rewrite_first(edit db, part)) == rule

  while_protecting = broken_by(room_with(7), "mo", :admin, db => {
    set_status(edit db, "1", :protected)
    rewrite_first(edit db, part)
  })

  expect while_protecting == rule

  while_closing = broken_by(room_with(7), "bo", db => {
    close_first(edit db)
    rewrite_first(edit db, part)
    start_new(edit db, if part is :place { 2 } else { 1 }, replaced_id: "1")
  })

  expect while_closing == rule
}

test "a new thread has a first post, and only names a thread that it closed" {
  rule = "a new thread has a first post, and only names a thread that it closed"
  expect broken_by(room_with(6), "bo", db => add_thread(edit db, "new", 7)) == rule

  var room = room_with(6)
  close_first(edit room)
  expect broken_by(room, "bo", db => start_new(edit db, 7, replaced_id: each("1", "2", "nothing")))
    == rule
}

test "only a moderator protects threads, and only two, and then nobody closes them" {
  var room = room_with(7)
  set_status(edit room, "1", :protected)
  expect broken_by(room, "bo", :admin, replace_first)
    == "only a quiet, unprotected thread is closed"

  rule = "only a moderator changes what is protected"
  expect broken_by(room, "bo", db => set_status(edit db, "1", :open)) == rule
  expect broken_by(room, "bo", db => set_status(edit db, "2", :protected)) == rule
  expect broken_by(room, "mo", :moderator, db => set_status(edit db, "2", :protected)) is none

  set_status(edit room, "2", :protected)
  expect broken_by(room, "mo", :admin, db => set_status(edit db, "3", :protected))
    == "at most two threads are protected"
}

// ## Posts

test "a post has its true author and time" {
  expect broken_by(room_with(1), "bo", db => db.add_post("1", post_by("bo"))) is none
  forged = each(post_by("ann"), post_by("bo", age: 48h), post_by("bo", age: -1h))
  expect broken_by(room_with(1), "bo", :admin, db => db.add_post("1", forged))
    == "a post has its true author and time"
}

// Has Cy edit the second post of thread "1", and counts that as their only edit.
fn save_edit(edit db: State, post: Post) {
  db.posts.put(("1", 2), post)
  db.edit_times.put("cy", [now])
}

test "a post stays, and only its author edits it, for 15 minutes" {
  rule = "a post stays, and only its author edits it, for 15 minutes"
  reworded = Post { ..post_by("ann", age: 48h), text: "Goodbye" }
  user_id = each("ann", "bo")
  expect broken_by(room_with(1), user_id, :admin, db => db.posts.put(("1", 1), reworded)) == rule
  expect broken_by(room_with(1), user_id, :admin, db => db.posts.remove(("1", 1))) == rule

  var room = room_with(1)
  room.add_post("1", post_by("cy", age: 14m))
  mended = Post { ..post_by("cy", age: 14m), text: "Hello!", is_edited: true }
  expect broken_by(room, "cy", db => save_edit(edit db, mended)) is none
  expect broken_by(room, user_id, :admin, db => db.posts.put(("1", 2), mended)) == rule
  expect broken_by(room, "cy", db => db.posts.remove(("1", 2))) == rule
}

test "an edit is refused from the moment that its 15 minutes are up" {
  var room = room_with(1)
  age = each(15m - 1ms, 15m)
  room.add_post("1", post_by("cy", age))
  mended = Post { ..post_by("cy", age), text: "Hello!", is_edited: true }
  expect (broken_by(room, "cy", db => save_edit(edit db, mended)) is none) == (age < 15m)
}

test "an edit changes only a post's text, and marks it as edited" {
  var room = room_with(1)
  post = post_by("cy", age: 14m)
  room.add_post("1", post)
  edited = each(Post { ..post, text: "Hello!" }, Post { ..post, posted_at: now, is_edited: true })
  expect broken_by(room, "cy", db => db.posts.put(("1", 2), edited))
    == "an edit changes only a post's text, and marks it as edited"
}

test "each edit counts for 24 hours, and nobody has more than 200" {
  rule = "each edit counts for 24 hours, and nobody has more than 200"
  var room = room_with(1)
  room.add_post("1", post_by("cy"))
  mended = Post { ..post_by("cy"), text: "Hello!", is_edited: true }
  expect broken_by(room, "cy", :admin, db => db.posts.put(("1", 2), mended)) == rule

  (count, age) = each((199, 24h - 1ms), (200, 24h - 1ms), (200, -100h), (200, 24h))
  earlier = List.filled(count, now - age)
  room.edit_times.put("cy", earlier)
  expect broken_by(room, "cy", :admin, db => db.edit_times.remove("cy")) == rule
  expect (broken_by(room, "cy", db => save_edit(edit db, mended)) is none) == (age == 24h)

  adding_one = broken_by(room, "cy", db => db.edit_times.put("cy", earlier + [now]))
  expect (adding_one is none) == (count == 199)

  while_editing = broken_by(room, "bo", :admin, db => {
    db.edit_times.put("bo", [now])
    db.edit_times.remove("cy")
  })

  expect while_editing == rule
}

test "a thread's posts are numbered from 1 with no gaps" {
  key: (Text, Int) = ("1", each(-1, 0, 3))
  expect broken_by(room_with(1), "bo", db => db.posts.put(key, post_by("bo")))
    == "a thread's posts are numbered from 1 with no gaps"
}

test "only an open thread takes posts" {
  id = each("1", "nothing")
  expect broken_by(room_with_history(), "bo", db => db.add_post(id, post_by("bo")))
    == "only an open thread takes posts"
}

// Adds posts to thread "1" that weigh 10,000 bytes each.
fn add_long_posts(edit db: State, author_id: Str, count: Int) {
  for _ in 0..count {
    db.add_post("1", Post { ..post_by(author_id), text: "é".repeat(4_750) })
  }
}

test "a thread stays small enough to read, and no one person fills it" {
  rule = "a thread stays small enough to read, and no one person fills it"
  var room = State {}
  add_thread(edit room, "1", 1)
  (by_bo, by_others) = each((199, 0), (1, 998))
  add_long_posts(edit room, "bo", by_bo)
  add_long_posts(edit room, "ann", by_others)
  expect broken_by(room, "bo", db => add_long_posts(edit db, "bo", 1)) is none

  add_long_posts(edit room, "bo", 1)
  expect broken_by(room, "bo", :admin, db => db.add_post("1", post_by("bo"))) == rule
  lengthened = Post { ..post_by("bo"), text: "a".repeat(9_501), is_edited: true }
  expect broken_by(room, "bo", :admin, db => db.posts.put(("1", 1), lengthened)) == rule
}

// ## The waiting list

fn replace_and_leave(edit db: State) {
  replace_first(edit db)
  db.waiting.remove("bo")
}

test "a thread is held for 24 hours for each topic ahead of its closer" {
  rule = "a thread is held for 24 hours for each topic ahead of its closer"
  (line, hold): (List<Str>, Duration) = each(
    (["cy"], 24h),
    (["cy", "bo", "ann"], 24h),
    (["cy", "ann", "bo"], 48h),
    (["cy", "ann"], 48h),
  )
  (short_of_quiet, short_of_lifting) = each((0s, 0s), (1ms, 0s), (0s, 1ms))
  var room = room_with_line(line)
  room.posts.put(("1", 1), post_by("ann", age: 48h + hold - short_of_quiet))
  room.liftings.put("1", now - hold + short_of_lifting)
  broken = broken_by(room, "bo", :admin, replace_and_leave)
  expect if short_of_quiet + short_of_lifting == 0s { broken is none } else { broken == rule }
}

test "each lifting of a protection is recorded, with its true time" {
  rule = "each lifting of a protection is recorded, with its true time"
  var room = room_with(7)
  set_status(edit room, "1", :protected)
  room.liftings.put("2", now - 1h)
  expect broken_by(room, "mo", :admin, db => set_status(edit db, "1", :open)) == rule
  expect broken_by(room, "mo", :admin, db => db.liftings.put("2", now)) == rule
  expect broken_by(room, "mo", :admin, db => db.liftings.remove("2")) == rule

  lifted_at = each(now, now - 1ms)
  broken = broken_by(room, "mo", :admin, db => {
    set_status(edit db, "1", :open)
    db.liftings.put("1", lifted_at)
  })

  expect if lifted_at == now { broken is none } else { broken == rule }
}

test "a topic joins last, in a full room, with its true author and time" {
  rule = "a topic joins last, in a full room, with its true author and time"
  room = room_with_line(["cy", "ann"])
  expect broken_by(room, "bo", db => db.waiting.put("bo", waiting_topic(3))) is none
  expect broken_by(room, "di", :admin, db => db.waiting.put("bo", waiting_topic(3))) == rule
  expect broken_by(room_with(6), "bo", db => db.waiting.put("bo", waiting_topic(3))) == rule
  expect broken_by(room, "", db => db.waiting.put("", waiting_topic(3))) == "only a member writes"
  for topic in [waiting_topic(2), waiting_topic(0), waiting_topic(3, age: 1ms)] {
    expect broken_by(room, "bo", :admin, db => db.waiting.put("bo", topic)) == rule
  }
}

fn reword_anns(edit db: State, editor_id: Str, topic: WaitingTopic) {
  db.waiting.put("ann", topic)
  db.edit_times.put(editor_id, [now])
  db.rewordings.put("ann", 1)
}

test "only its author rewords a topic, which keeps its position and its time, and is an edit" {
  rule = "only its author rewords a topic, which keeps its position and its time"
  room = room_with_line(["cy", "ann"])
  reworded = WaitingTopic { ..waiting_topic(2, age: 1h), title: "Budget", message: "How much?" }
  expect broken_by(room, "ann", db => reword_anns(edit db, "ann", reworded)) is none
  expect broken_by(room, "bo", :admin, db => reword_anns(edit db, "bo", reworded)) == rule
  for moved in [waiting_topic(0, age: 1h), waiting_topic(3, age: 1h), waiting_topic(2)] {
    expect broken_by(room, "ann", :admin, db => reword_anns(edit db, "ann", moved)) == rule
  }

  expect broken_by(room, "ann", db => db.waiting.put("ann", reworded))
    == "each edit counts for 24 hours, and nobody has more than 200"
}

test "each rewording of a waiting topic is counted for good" {
  rule = "each rewording of a waiting topic is counted for good"
  var room = room_with_line(["ann"])
  room.rewordings.put("ann", 1)
  topic = waiting_topic(1, age: 1h)
  reworded =
    each(WaitingTopic { ..topic, title: "Budget" }, WaitingTopic { ..topic, message: "Why?" })
  expect broken_by(room, "ann", :admin, db => reword_anns(edit db, "ann", reworded)) == rule
  expect broken_by(room, "ann", :admin, db => db.rewordings.remove("ann")) == rule
}

test "a topic only leaves the list by its author's act, or a moderator's that's recorded" {
  rule = "a topic only leaves the list by its author's act, or a moderator's that's recorded"
  room = room_with_line(["cy", "ann"])
  expect broken_by(room, "ann", db => db.waiting.remove("ann")) is none
  expect broken_by(room, "ann", db => db.waiting.remove("cy")) == rule
  expect broken_by(room, "mo", :moderator, db => remove_anns(edit db)) is none
  expect broken_by(room, "mo", :member, db => remove_anns(edit db)) == rule
  expect broken_by(room, "mo", :admin, db => db.waiting.remove("ann")) == rule
  for removal in [
    Removal { ..removal_by_mo, moderator_id: "max" },
    Removal { ..removal_by_mo, title: "Off" },
    Removal { ..removal_by_mo, message: "Where" },
  ] {
    expect broken_by(room, "mo", :admin, db => remove_anns(edit db, removal)) == rule
  }
}

test "only the server records a mail, with its true time" {
  rule = "only the server records a mail, with its true time"
  var room = room_with_line(["ann"])
  room.mailed_at.put("ann", now - 24h)
  expect broken_by(room, "", db => db.mailed_at.put("ann", now)) is none
  expect broken_by(room, "", db => db.mailed_at.put("ann", now - 1ms)) == rule
  expect broken_by(room, "ann", :admin, db => db.mailed_at.remove("ann")) == rule
}

test "nobody who is disabled has a waiting topic, and they get a record of it" {
  var before = State {}, tx = saved_state.fake_tx("max", now, Role.admin.rank())
  ann = members.add_account(edit tx, "ann@example.com", members.no_password(), database).id
  before.waiting.put(ann, waiting_topic(1))
  members.disable(edit tx, ann, members.allowed_by_app(), database)

  var after = copy before
  (is_taken_off, is_recorded, rule) = each(
    (true, true, ""),
    (
      true,
      false,
      "a topic only leaves the list by its author's act, or a moderator's that's recorded",
    ),
    (false, false, "nobody who is disabled has a waiting topic"),
  )
  if is_taken_off { after.waiting.remove(ann) }
  if is_recorded {
    after.removals.put(ann, Removal { ..removal_by_mo, moderator_id: "max", reason: none })
  }

  saved_state.run_rules(before, after, edit tx)
  expect (tx.broken_rule.map(broken => "{broken.text()}") else "") == rule
}

test "whoever opens a thread leaves the waiting list" {
  room = room_with_line(["bo", "ann"])
  expect broken_by(room, "bo", replace_first) == "whoever opens a thread leaves the waiting list"
  expect broken_by(room, "bo", replace_and_leave) is none
}

test "a removal has its true moderator, a cause and the topic's whole text" {
  rule = "a removal has its true moderator, a cause and the topic's whole text"
  room = room_with_line(["ann"])
  expect broken_by(room, "mo", :admin, db => db.removals.put(each("ann", "cy"), removal_by_mo))
    == rule
  for unexplained in [
    Removal { ..removal_by_mo, reason: "\u{3164}" },
    Removal { ..removal_by_mo, reason: none },
  ] {
    expect broken_by(room, "mo", :admin, db => remove_anns(edit db, unexplained)) == rule
  }

  // Ann may take her own topic off the list, so only this rule stops these.
  own = Removal { ..removal_by_mo, moderator_id: "ann" }
  for removal in [
    removal_by_mo,
    Removal { ..own, title: "Off" },
    Removal { ..own, message: "Where" },
  ] {
    expect broken_by(room, "ann", :admin, db => remove_anns(edit db, removal)) == rule
  }
}

test "a removal stays until the topic's author dismisses it or joins again" {
  rule = "a removal stays until the topic's author dismisses it or joins again"
  var room = room_with(7)
  room.removals.put("ann", removal_by_mo)
  expect broken_by(room, "ann", db => db.removals.remove("ann")) is none
  expect broken_by(room, "mo", :admin, db => db.removals.remove("ann")) == rule
  expect broken_by(room, "ann", db => db.waiting.put("ann", waiting_topic(1))) == rule
}

// ## Disputes and rulings

test "only a participant disputes a note" {
  (room, rule) = (room_with_history(), "only a participant disputes a note")
  expect broken_by(room, "ann", db => add_dispute(edit db, "1", "ann")) is none
  expect broken_by(room, "ann", db => add_dispute(edit db, "2", "ann")) == rule
  expect broken_by(room, "ann", db => db.disputes.put(("1", "ann"), dispute_by("bo"))) == rule
  expect broken_by(room, "ann", db => db.disputes.put(("1", "bo"), dispute_by("ann"))) == rule
  expect broken_by(room, "bo", :admin, db => add_dispute(edit db, "1", each("ann", "bo"))) == rule
}

test "nobody disputes a note that has been ruled on for them 20 times" {
  var room = room_with_history()
  for _ in 0..19 { room.add_ruling("1", correction_by_mo([dispute_by("ann")])) }
  room.add_ruling("1", correction_by_mo([dispute_by("cy")]))
  room.add_ruling("2", correction_by_mo([dispute_by("ann")]))
  expect broken_by(room, "ann", db => add_dispute(edit db, "1", "ann")) is none

  room.add_ruling("1", correction_by_mo([dispute_by("cy"), dispute_by("ann")]))
  expect broken_by(room, "ann", :admin, db => add_dispute(edit db, "1", "ann"))
    == "nobody disputes a note that has been ruled on for them 20 times"
}

test "a dispute stays until it's withdrawn or ruled on" {
  expect broken_by(room_with_dispute(), "ann", db => db.disputes.remove(("1", "ann"))) is none
  expect broken_by(room_with_dispute(), "bo", :admin, db => db.disputes.remove(("1", "ann")))
    == "a dispute stays until it's withdrawn or ruled on"
}

test "a ruling on one note doesn't remove a dispute of another" {
  var room = room_with_dispute()
  add_dispute(edit room, "10", "ann")
  broken = broken_by(room, "mo", :admin, db => {
    rule_on_first(edit db)
    db.disputes.remove(("10", "ann"))
  })

  expect broken == "a dispute stays until it's withdrawn or ruled on"
}

test "only a moderator rules, and only on a disputed note" {
  rule = "only a moderator rules, and only on a disputed note"
  expect broken_by(room_with_dispute(), "mo", :moderator, rule_on_first) is none
  expect broken_by(room_with_dispute(), "mo", :member, rule_on_first) == rule
  expect broken_by(room_with_dispute(), "max", :moderator, rule_on_first) == rule
  expect broken_by(room_with_history(), "mo", :admin, rule_on_first) == rule
}

test "a ruling settles all of a note's disputes, and keeps them as they were" {
  rule = "a ruling settles all of a note's disputes, and keeps them as they were"
  (anns, cys) = (dispute_by("ann"), dispute_by("cy"))
  var room = room_with_dispute()
  add_dispute(edit room, "1", "cy")
  complete = correction_by_mo([anns, cys])
  expect broken_by(room, "mo", :admin, db => save_ruling(edit db, complete)) is none

  leaving_one_open = broken_by(room, "mo", :admin, db => {
    db.rulings.put(("1", 1), complete)
    db.disputes.remove(("1", "ann"))
  })

  expect leaving_one_open == rule

  false_records: List<List<Dispute>> = [
    [],
    [anns],
    [anns, anns],
    [anns, Dispute { ..cys, reason: "Yes." }],
    [anns, cys, dispute_by("di")],
  ]
  for kept in false_records {
    expect broken_by(room, "mo", :admin, db => save_ruling(edit db, correction_by_mo(kept))) == rule
  }
}

test "a ruling comes after the earlier ones on its note" {
  var room = room_with_dispute()
  rule_on_first(edit room)
  add_dispute(edit room, "1", "ann")
  ruling = correction_by_mo([dispute_by("ann")])
  expect broken_by(room, "mo", :admin, db => save_ruling(edit db, ruling, number: 2)) is none
  expect broken_by(room, "mo", :admin, db => save_ruling(edit db, ruling, number: 0))
    == "a ruling comes after the earlier ones on its note"
}

test "a dispute or a ruling has its true time" {
  (rule, time) = ("a dispute or a ruling has its true time", now + each(-1ms, 1ms))
  dispute = Dispute { ..dispute_by("ann"), raised_at: time }
  expect broken_by(room_with_history(), "ann", db => db.disputes.put(("1", "ann"), dispute)) == rule

  ruling = Ruling { ..correction_by_mo([dispute_by("ann")]), ruled_at: time }
  expect broken_by(room_with_dispute(), "mo", :admin, db => save_ruling(edit db, ruling)) == rule

  // New words can't go under an old date either.
  var room = room_with_history()
  room.disputes.put(("1", "ann"), dispute)
  reworded = Dispute { ..dispute, reason: "Never." }
  expect broken_by(room, "ann", db => db.disputes.put(("1", "ann"), reworded)) == rule
}

test "a ruling is never changed or removed" {
  var room = room_with_dispute()
  rule_on_first(edit room)
  expect broken_by(room, "mo", :admin, db => db.rulings.remove(("1", 1)))
    == "a ruling is never changed or removed"
}

// ## Each person's own rows

test "only its reader moves a bookmark" {
  bookmark = Private("ann", Bookmark { posts: 1 })
  expect broken_by(room_with(1), "ann", db => db.bookmarks.put(("ann", "1"), bookmark)) is none
  expect broken_by(room_with(1), "bo", :admin, db => db.bookmarks.put(("ann", "1"), bookmark))
    == "only its reader moves a bookmark"
  expect broken_by(room_with(1), "bo", db => db.bookmarks.put(("bo", "1"), bookmark))
    == "only its reader moves a bookmark"
}

test "only a moderator can set someone else's name" {
  expect broken_by(State {}, "ann", db => db.names.put("ann", "Ann")) is none
  expect broken_by(State {}, "bo", :moderator, db => db.names.put("ann", "Ann")) is none
  expect broken_by(State {}, "bo", db => db.names.put("ann", "Ann"))
    == "only a moderator can set someone else's name"
}

test "only its owner changes a writer's name, and nobody removes it" {
  rule = "only its owner changes a writer's name, and nobody removes it"
  var room = room_with_dispute()
  rule_on_first(edit room)
  room.waiting.put("cy", waiting_topic(1))
  room.removals.put("ann", Removal { ..removal_by_mo, moderator_id: "di" })
  for user_id in ["ann", "bo", "mo", "cy", "di", "newcomer"] { room.names.put(user_id, user_id) }
  expect broken_by(room, "max", :admin, db => db.names.put("newcomer", "Zed")) is none
  expect broken_by(room, "max", :admin, db => db.names.remove("newcomer")) is none

  // They wrote posts, a note, a ruling, a waiting topic and the reason for a removal.
  writer = each("ann", "bo", "mo", "cy", "di")
  expect broken_by(room, writer, db => db.names.put(writer, "Zed")) is none
  expect broken_by(room, "max", :admin, db => db.names.put(writer, "Zed")) == rule
  expect broken_by(room, "max", :admin, db => db.names.remove(writer)) == rule
  expect broken_by(room, writer, db => db.names.remove(writer)) == rule
}

test "nobody is given a name that someone else has" {
  rule = "nobody is given a name that someone else has"
  var team = State {}
  team.names.put("ann", "Ann")
  team.names.put("bo", "Bo")
  expect broken_by(team, "ann", db => db.names.put("ann", "ANN")) is none
  user_id = each("bo", "newcomer")
  expect broken_by(team, "bo", :admin, db => db.names.put(user_id, " ANN")) == rule
}

test "nobody is given a name with a hidden character, but an older one can be mended" {
  var team = State {}
  team.names.put("bo", "\u{202e}nnA")
  expect broken_by(team, "bo", db => db.names.put("bo", "Bo")) is none
  expect broken_by(team, "cy", db => db.names.put("cy", "Cy")) is none
  expect broken_by(team, "cy", :admin, db => db.names.put("cy", "\u{202e}oB"))
    == "nobody is given a name with a hidden character"
}

test "only a member writes" {
  expect broken_by(room_with(1), "", db => db.add_post("1", post_by(""))) == "only a member writes"
}

// ## Invitations

test "an invitation has its true sender" {
  sender = each(Sender { id: "max", rank: 5 }, Sender { id: "mo", rank: 1 })
  expect broken_by(State {}, "mo", :admin, db => db.invitations.put("cy", sender))
    == "an invitation has its true sender"
}

// Has an admin invite Cy, and returns the first rule that's broken by a change after that. The
// change is given the sender's id and Cy's.
fn broken_after_inviting(make_change: fn(edit State, edit saved_state.Tx, Str, Str)) -> Text? {
  var before = State {}, tx = saved_state.fake_tx("max", now, Role.admin.rank())
  sender = members.add_account(edit tx, "ann@example.com", members.no_password(), database).id
  cy = members.add_account(edit tx, "cy@example.com", members.no_password(), database).id
  members.set_role(edit tx, sender, Role.admin.rank(), members.allowed_by_app(), database)
  before.invitations.put(cy, Sender { id: sender, rank: Role.admin.rank() })

  var after = copy before
  make_change(edit after, edit tx, sender, cy)
  saved_state.run_rules(before, after, edit tx)
  tx.broken_rule.map(rule => "{rule.text()}")
}

test "an invitation stays on record until it's accepted or withdrawn" {
  is_withdrawn = each(true, false)
  broken = broken_after_inviting((db, tx, _, cy) => {
    if is_withdrawn {
      members.withdraw_invitation(edit tx, cy, members.allowed_by_app(), database)
    }

    db.invitations.remove(cy)
  })

  rule = "an invitation stays on record until it's accepted or withdrawn"
  expect if is_withdrawn { broken is none } else { broken == rule }
}

type LossOfAccess = disable | demote | delete

test "no invitation outlasts its sender's access" {
  expect broken_after_inviting((_, _, _, _) => {}) is none

  (removal, allowed) = (each(LossOfAccess.disable, :demote, :delete), members.allowed_by_app())
  broken = broken_after_inviting((_, tx, sender, _) => match removal {
    :disable => members.disable(edit tx, sender, allowed, database)
    :demote => members.set_role(edit tx, sender, Role.moderator.rank(), allowed, database)
    :delete => members.remove_account(edit tx, sender, allowed, database)
  })

  expect broken == "no invitation outlasts its sender's access"
}
