// Questions about the saved rows. The rules and the mutations both ask these, so a slip here would
// change both alike. That's why each one claims its exact answer, in terms of the rows themselves.
// The exceptions are the totals that have limits, which rules.tests tries on both sides of each.
part of state

// ## Threads

pub fn State.open_count(self) -> Int {
  spec counted = @threads.rows_with(it => it.open, in_the_room)
  claim result == min(counted.size(), 1 << 50)
  claim every id: Text {
    counted.has(id) == (@threads.row(id)?.status is some(:open | :protected))
  }

  @threads.count_by(it => it.open, in_the_room)
}

pub fn State.protected_count(self) -> Int {
  spec counted = @threads.rows_with(it => it.protected, in_the_room)
  claim result == min(counted.size(), 1 << 50)
  claim every id: Text {
    counted.has(id) == (@threads.row(id)?.status is some(:protected))
  }

  @threads.count_by(it => it.protected, in_the_room)
}

// The ids of the open threads that are in a place.
pub fn State.holders_of(self, place: Int) -> List<Text> {
  claim every id: Text {
    result.has(id)
      == (@threads.row(id) is some(thread)
        and thread.status is not :closed(_)
        and thread.place == place)
  }

  @threads
    .all_with_key(it => it.open, in_the_room)
    .keys()
    .filter(id => @threads.get(id)?.place == place)
}

// ## Posts

// A thread's posts, in the order that they were written.
pub fn State.posts_in(self, thread_id: Str) -> List<Post> {
  // The rule about quiet threads reads this too, so it mustn't miss a post.
  claim every number: Int {
    if @posts.row((thread_id, number)) is some(post) { result.has(post) }
  }

  claim every post in result {
    any number: Int { @posts.row((thread_id, number)) == post }
  }

  claim result.size == @posts.count_under(thread_id)

  // The page numbers a post by its position, and sends that number back to edit it.
  claim if @has_no_gaps() {
    every i in 0..result.size { @posts.row((thread_id, i + 1)) == result[i] }
  }

  keyed = @keyed_posts(thread_id)
  prove every i in 0..keyed.size {
    if @has_no_gaps() { keyed[i].0.1 == i + 1 }
  } by {
    numbers_follow_positions(self, thread_id, i)
  }

  var posts = List<Post>()
  for (_, post) in take keyed { posts.push(post) }
  posts
}

fn State.keyed_posts(self, thread_id: Str) -> List<((Text, Int), Post)> {
  claim every (key, post) in result { @posts.row((thread_id, key.1)) == post }
  claim every number: Int {
    if @posts.row((thread_id, number)) is not none {
      any (key, _) in result { key.1 == number }
    }
  }

  claim every i in 0..result.size {
    every j in 0..i { result[j].0.1 < result[i].0.1 }
  }

  keyed = @posts.all().under(thread_id).to_list()
  prove every (key, _) in keyed { key.0 == thread_id }
  prove every i in 0..keyed.size {
    every j in 0..i { keyed[j].0 < keyed[i].0 }
  }

  keyed
}

proof fn numbers_follow_positions(db: State, thread_id: Str, i: Int) {
  require db.has_no_gaps(), 0 <= i < db.keyed_posts(thread_id).size
  claim db.keyed_posts(thread_id)[i].0.1 == i + 1

  if i > 0 { numbers_follow_positions(db, thread_id, i - 1) }
}

pub fn State.add_post(edit self, thread_id: Str, take post: Post) {
  claim if (old self).has_no_gaps() { @has_no_gaps() }

  last_keys = @posts.all().under(thread_id).reversed().limit(1).keys()
  number = if last_keys.first() is some((_, last)) { last + 1 } else { 1 }
  @posts.insert((thread_id, number), post)
}

pub fn State.took_part(self, thread_id: Str, user_id: Str) -> Bool {
  claim result == any number: Int { @posts.row((thread_id, number))?.author_id == user_id }

  @posts.count_by(it => it.thread_and_author, (thread_id, user_id)) > 0
}

pub fn State.thread_weight(self, thread_id: Str) -> Int {
  @posts.sum_by(it => it.thread, thread_id)
}

// The weight of one person's posts in a thread.
pub fn State.share_of(self, thread_id: Str, user_id: Str) -> Int {
  @posts.sum_by(it => it.thread_and_author, (thread_id, user_id))
}

// ## The waiting list

pub fn State.waiting_numbers(self) -> List<Int> {
  claim result == @waiting.entries().map(((_, topic)) => topic.number)

  // A walk's `values` would copy every message.
  @waiting.all()
    .keys()
    .map(id => @waiting.read(id, topic => topic.number) else panic("it was just listed"))
}

// Someone who isn't waiting is behind the whole list.
pub fn State.topics_ahead_of(self, user_id: Str) -> Size {
  claim result == match @waiting.row(user_id) {
    some(own) => @waiting_numbers().count(number => number < own.number)
    none => @waiting.entries().size
  }

  own = @waiting.get(user_id) else return @waiting.size()
  @waiting_numbers().count(number => number < own.number)
}

pub fn State.rewordings_by(self, user_id: Str) -> Int {
  claim result == (@rewordings.row(user_id) else 0)

  @rewordings.get(user_id) else 0
}

// ## Disputes and rulings

pub fn State.disputes_of(self, thread_id: Str) -> List<Dispute> {
  claim every user_id: Text {
    if @disputes.row((thread_id, user_id)) is some(dispute) { result.has(dispute) }
  }

  claim every i in 0..result.size {
    any key: (Text, Text) { key.0 == thread_id and @disputes.row(key) == result[i] }
  }

  claim result.size == @disputes.count_under(thread_id)

  @disputes.all().under(thread_id).values()
}

pub fn State.is_disputed(self, thread_id: Str) -> Bool {
  claim result == any key: (Text, Text) { key.0 == thread_id and @disputes.row(key) is not none }

  @disputes.count_under(thread_id) > 0
}

// The rulings on a thread's note with their keys, oldest first.
pub fn State.rulings_on(self, thread_id: Str) -> List<((Text, Int), Ruling)> {
  claim every (key, ruling) in result { identical(@rulings.row((thread_id, key.1)), some(ruling)) }
  claim every number: Int {
    if @rulings.row((thread_id, number)) is not none {
      any (key, _) in result { key.1 == number }
    }
  }

  claim every i in 0..result.size {
    every j in 0..i { result[j].0.1 < result[i].0.1 }
  }

  keyed = @rulings.all().under(thread_id).to_list()
  prove every (key, _) in keyed { key.0 == thread_id }

  keyed
}

// How many of the rulings on a thread's note have settled a dispute of this person's.
pub fn State.times_answered(self, thread_id: Str, user_id: Str) -> Int {
  @rulings_on(thread_id)
    .count(((_, ruling)) => ruling.disputes.any(dispute => dispute.author_id == user_id))
}

pub fn State.add_ruling(edit self, thread_id: Str, take ruling: Ruling) {
  last = @rulings.keys_in(:under(thread_id)).map(key => key.1).max() else 0
  @rulings.insert((thread_id, last + 1), ruling)
}

// A note as it now stands, and the id of the moderator who last corrected it, if any has.
pub fn State.current_note(self, thread_id: Str, closing: Closing) -> (Note, Text?) {
  claim if (every number: Int { @correction(thread_id, number) is none }) {
    result == (closing.note, none)
  }

  claim every number: Int {
    if @correction(thread_id, number) is some(correction)
        and (every later: Int { later <= number or @correction(thread_id, later) is none }) {
      result == correction
    }
  }

  claim (result.1 is not none) == @was_corrected(thread_id)

  for (_, ruling) in reverse @rulings_on(thread_id) {
    if ruling.verdict is :corrected(note) { return (note, ruling.moderator_id) }
  }

  (closing.note, none)
}

pub spec fn State.was_corrected(self, thread_id: Str) -> Bool {
  any number: Int {
    @rulings.row((thread_id, number))?.verdict is some(:corrected(_))
  }
}

// The note and the moderator of the ruling with this number, if it's a correction.
spec fn State.correction(self, thread_id: Str, number: Int) -> (Note, Text?)? {
  ruling = try @rulings.row((thread_id, number))
  if ruling.verdict is :corrected(note) { some((note, some(ruling.moderator_id))) } else { none }
}

// ## People

// A note comes with a post in the new thread, and only someone who has posted can dispute one. So
// this covers everything that's shown under a name.
pub fn State.has_written(self, user_id: Str) -> Bool {
  claim result
    == (@waiting.row(user_id) is not none
      or (any author_id: Text { @removals.row(author_id)?.moderator_id == user_id })
      or any key: (Text, Int) {
        @posts.row(key)?.author_id == user_id or @rulings.row(key)?.moderator_id == user_id
      })

  @posts.count_by(it => it.author, user_id) > 0
    or @rulings.count_by(it => it.moderator, user_id) > 0
    or @waiting.has(user_id)
    or @removals.count_by(it => it.moderator, user_id) > 0
}

pub fn State.is_name_taken(self, name: Str, except_by: Str) -> Bool {
  claim result == any (user_id, other) in @names.entries() {
    user_id != except_by and as_read(other) == as_read(name)
  }

  wanted = as_read(name)
  @names.all()
    .to_list()
    .any(((user_id, other)) => user_id != except_by and as_read(other) == wanted)
}

// A page draws any run of spaces as one, and some characters not at all. So those can't be what
// tells two people apart, and nor can case.
fn as_read(name: Str) -> Text {
  visible = unicode.split_where(name, unicode.is_default_ignorable).join("")
  unicode.name_key(unicode.words(visible).join(" "))
}
