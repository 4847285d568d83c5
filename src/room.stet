// The room, with the thread that's in each of its places.
import server/backend { Now, User }
import ../share/house_rules { place_count, quiet_time }
import ./access
import ./account { name_of }
import ./rows { Post, Thread }
import ./standing { Standing, silent_since, standing_of }
import ./state { State }
import ./turns { outlook_of }

pub data OpenThread {
  key id: Text,
  place: Int,
  title: Text,
  standing: Standing,
  held_until: Moment?,  // if it's quiet, but held for topics that are ahead of this reader
  reply_count: Int,
  last_author: Text,
  silent_since: Moment,
  silent_days: Int,
  post_ages: List<Int>,  // in whole hours, for the past week
  age: Int,              // in whole hours
}

export query open_threads(user: User, db: State, now: Now) -> List<OpenThread> {
  describe_room(db, user, now)
}

// What someone with a new topic has to choose from. `next_quiet_at` is when the first of the active
// threads will go quiet, if nobody replies.
pub data Choices { is_full: Bool, closable: List<OpenThread>, next_quiet_at: Moment? }

export query choices(user: User, db: State, now: Now) -> Choices {
  threads = describe_room(db, user, now)
  active = threads.filter(thread => thread.standing is :active)
  Choices {
    is_full: threads.size >= place_count,
    closable: closable(threads),
    next_quiet_at: active.map(thread => thread.silent_since + quiet_time).min(),
  }
}

// Just the quiet threads, with the longest silent first. A tie goes to the lower place.
fn closable(threads: [OpenThread]) -> List<OpenThread> {
  claim is_permutation(result, threads.filter(thread => thread.standing is :quiet))
  claim every i in 1..result.size { result[i - 1].silent_since <= result[i].silent_since }

  threads.filter(thread => thread.standing is :quiet).sorted_by(thread => thread.silent_since)
}

fn describe_room(db: State, user: User, now: Moment) -> List<OpenThread> {
  topics_ahead = db.topics_ahead_of(user.id)
  access.open_threads(db, user).map(((id, thread)) => describe(db, id, thread, topics_ahead, now))
}

fn describe(db: State, id: Str, thread: Thread, topics_ahead: Size, now: Moment) -> OpenThread {
  posts = db.posts_in(id)
  standing = standing_of(thread.status, posts, now)
  closable_at = outlook_of(posts, db.liftings.get(id)).closable_at(topics_ahead)
  OpenThread {
    id,
    place: thread.place,
    title: thread.title,
    standing,
    held_until: if standing is :quiet and now < closable_at { closable_at } else { none },
    reply_count: posts.size - 1,
    last_author: name_of(db, posts[posts.size - 1].author_id),
    silent_since: silent_since(posts),
    silent_days: (now - silent_since(posts)).ms() / 24h.ms(),
    post_ages: posts.map(post => age_in_hours(post, now)).filter(hours => hours < 7 * 24),
    age: age_in_hours(posts[0], now),
  }
}

// Ages come from the server so that a device with a wrong clock still draws what the rules go by.
// A post may be dated a moment after a query's `now`.
fn age_in_hours(post: Post, now: Moment) -> Int { max(0, (now - post.posted_at).ms() / 1h.ms()) }
