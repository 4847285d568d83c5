// When a thread may be closed, and by whom, while topics are waiting.
import server/backend { Now, User }
import ../share/house_rules { hold_time, quiet_time }
import ./rows { Post }
import ./standing { silent_since }
import ./state { State }

// When an unprotected thread goes quiet and when it's available, if nobody acts.
pub type Outlook { quiet_at: Moment, available_at: Moment }

pub fn outlook_of(posts: [Post], lifted_at: Moment?) -> Outlook {
  claim every topics_ahead: Size, now: Now {
    (result.closable_at(topics_ahead) <= now) == is_in_turn(posts, lifted_at, topics_ahead, now)
  }

  quiet_at = silent_since(posts) + quiet_time
  Outlook { quiet_at, available_at: max(quiet_at, lifted_at else quiet_at) }
}

pub fn Outlook.closable_at(self, topics_ahead: Size) -> Moment {
  // The first in line doesn't wait for a lifting that a clock's being set back has put after now.
  if topics_ahead == 0 { @quiet_at } else { @available_at + hold_time * topics_ahead }
}

// Whether a thread is quiet, and has been available for 24 hours for each topic ahead.
pub spec fn is_in_turn(posts: [Post], lifted_at: Moment?, topics_ahead: Size, now: Moment) -> Bool {
  (every post in posts { now - post.posted_at >= 48h + 24h * topics_ahead })
    and if topics_ahead > 0 and lifted_at is some(time) { now - time >= 24h * topics_ahead }
}

// Nobody can close a thread sooner than someone who is ahead of them.
pub proof fn turns_come_in_order(
  posts: [Post],
  lifted_at: Moment?,
  ahead: Size,
  more: Size,
  now: Now,
) {
  claim if ahead <= more and is_in_turn(posts, lifted_at, more, now) {
    is_in_turn(posts, lifted_at, ahead, now)
  }
}

// The outlook of each open thread that isn't protected.
pub fn outlooks(db: State) -> List<Outlook> {
  claim every id: Text {
    if db.threads.row(id)?.status is some(:open) {
      result.has(outlook_of(db.posts_in(id), db.liftings.row(id)))
    }
  }

  claim every outlook in result {
    any id: Text {
      db.threads.row(id)?.status is some(:open)
        and outlook == outlook_of(db.posts_in(id), db.liftings.row(id))
    }
  }

  db.threads
    .all_with_key(it => it.open, state.in_the_room)
    .keys()
    .filter(id => db.threads.get(id)?.status is some(:open))
    .map(id => outlook_of(db.posts_in(id), db.liftings.get(id)))
}

// When there's first a thread to close for someone with that many topics ahead, if nobody acts.
pub fn turn_at(threads: [Outlook], topics_ahead: Size) -> Moment {
  claim every thread in threads { result <= thread.closable_at(topics_ahead) }
  claim any thread in threads { result == thread.closable_at(topics_ahead) }

  threads.map(thread => thread.closable_at(topics_ahead)).min()
    else panic("the room is full while anyone waits, and only two threads are protected")
}

pub spec fn has_thread_to_close(db: State, user_id: Str, now: Moment) -> Bool {
  any id: Text {
    db.threads.row(id)?.status is some(:open)
      and is_in_turn(db.posts_in(id), db.liftings.row(id), db.topics_ahead_of(user_id), now)
  }
}

pub data Turn { topics_ahead: Int, comes_at: Moment, has_come: Bool }

// Someone who isn't waiting has no turn.
export query own_turn(user: User, db: State, now: Now) -> Turn? {
  claim succeeds and (result is none) == (db.waiting.row(user.id) is none)
  claim if succeeds and result is some(turn) {
    turn.has_come == has_thread_to_close(db, user.id, now)
  }

  if not db.waiting.has(user.id) { return none }
  topics_ahead = db.topics_ahead_of(user.id)
  comes_at = turn_at(outlooks(db), topics_ahead)
  prove every id: Text {
    if db.threads.row(id)?.status is some(:open) {
      (outlook_of(db.posts_in(id), db.liftings.row(id)).closable_at(topics_ahead) <= now)
        == is_in_turn(db.posts_in(id), db.liftings.row(id), topics_ahead, now)
    }
  }

  Turn { topics_ahead, comes_at, has_come: comes_at <= now }
}
