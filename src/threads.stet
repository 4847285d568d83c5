// Reading a thread, and replying to it.
import calls
import server/backend { Now, User }
import ../share/house_rules { quiet_time }
import ./access
import ./account { name_of }
import ./history { Entry, ThreadLink, entry_for, link_to }
import ./rows { Message, Post }
import ./standing { Standing, silent_since, standing_of }
import ./state { State }

pub data ShownPost { key number: Int, author: Text, text: Message, posted_at: Moment }

pub data Conversation {
  id: Text,
  title: Text,
  place: Int,
  standing: Standing,
  quiet_at: Moment,  // when it goes quiet if nobody replies
  may_protect: Bool,
  replaced: ThreadLink?,
  entry: Entry?,  // if it's closed
  posts: List<ShownPost>,
}

export query conversation(user: User, db: State, now: Now, id: Text) -> Conversation {
  thread = access.thread(db, user, id)
  posts = db.posts_in(id)
  Conversation {
    id,
    title: thread.title,
    place: thread.place,
    standing: standing_of(thread.status, posts, now),
    quiet_at: silent_since(posts) + quiet_time,
    may_protect: access.is_moderator(user) and thread.status is not :closed(_),
    replaced: thread.replaced_id.map(replaced_id => link_to(db, replaced_id)),
    entry: entry_for(db, id, thread),
    posts: List.filled_by(posts.size, i => shown(db, i + 1, posts[i])),
  }
}

fn shown(db: State, number: Int, post: Post) -> ShownPost {
  ShownPost {
    number,
    author: name_of(db, post.author_id),
    text: post.text,
    posted_at: post.posted_at,
  }
}

export mutation reply(user: User, edit db: State, now: Now, id: Text, text: Message) {
  if access.thread(db, user, id).status is :closed(_) {
    fail calls.invalid("This thread has been closed, so it takes no more replies.")
  }

  db.add_post(id, Post { author_id: user.id, text, posted_at: now })
}
