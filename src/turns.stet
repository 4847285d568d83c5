// When a thread may be closed, and by whom, while topics are waiting.
import server/backend { Now }
import ../share/house_rules { hold_time, quiet_time }
import ./rows { Post }
import ./standing { silent_since }

// When someone could close an unprotected thread, if nobody acts.
pub fn closable_at(posts: [Post], lifted_at: Moment?, topics_ahead: Size) -> Moment {
  claim every now: Now {
    (result <= now) == is_in_turn(posts, lifted_at, topics_ahead, now)
  }

  quiet_at = silent_since(posts) + quiet_time

  // A lifting can be dated later than now, if the clock has been set back.
  if topics_ahead == 0 { return quiet_at }
  available_at = max(quiet_at, lifted_at else quiet_at)
  available_at + hold_time * topics_ahead
}

// Whether a thread is quiet, and has been available for 24 hours for each topic ahead.
pub spec fn is_in_turn(posts: [Post], lifted_at: Moment?, topics_ahead: Size, now: Moment) -> Bool {
  (every post in posts { now - post.posted_at >= 48h + 24h * topics_ahead })
    and if topics_ahead > 0 and lifted_at is some(time) { now - time >= 24h * topics_ahead }
}

// Nobody can close a thread sooner than someone who is ahead of them.
pub proof fn turns_come_in_order(posts: [Post], lifted_at: Moment?, ahead: Size, more: Size) {
  claim if ahead <= more {
    closable_at(posts, lifted_at, ahead) <= closable_at(posts, lifted_at, more)
  }
}
