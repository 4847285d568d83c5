// Where a thread stands, which decides whether it may be closed.
import ../share/house_rules { quiet_time }
import ./rows { Post, Status }

// Only a quiet thread may be closed.
pub type Standing = active | quiet | protected | closed

pub fn standing_of(status: Status, posts: [Post], now: Moment) -> Standing {
  claim (result is :quiet)
    == (status is :open and every post in posts { now - post.posted_at >= 48h })

  match status {
    :closed(_) => :closed
    :protected => :protected
    :open => if posts.any(post => now - post.posted_at < quiet_time) { :active } else { :quiet }
  }
}

// Writing in a thread never makes it easier to close, whatever the clock said at the time.
pub proof fn a_reply_never_makes_a_thread_quiet(
  status: Status,
  posts: [Post],
  earlier: Size,
  now: Moment,
) {
  claim if earlier <= posts.size and standing_of(status, posts, now) is :quiet {
    standing_of(status, posts[..earlier], now) is :quiet
  }
}

// The time of the latest post, which isn't the last one's if the clock has been set back.
pub fn silent_since(posts: [Post]) -> Moment {
  claim every post in posts { post.posted_at <= result }
  claim any post in posts { post.posted_at == result }

  posts.max_by(post => post.posted_at)?.posted_at else panic("a thread begins with a post")
}
