// Reading a thread, and replying to it.
import calls
import server/backend { Now, User }
import ./access
import ./account { name_of }
import ./rows { Message }
import ./standing { Standing, standing_of }
import ./state { State }

pub data ShownPost { key number: Int, author: Text, text: Message, posted_at: Moment }

pub data Conversation {
  id: Text,
  title: Text,
  place: Int,
  standing: Standing,
  posts: List<ShownPost>,
}

export query conversation(user: User, db: State, now: Now, id: Text) -> Conversation {
  thread = access.thread(db, user, id)
  posts = db.posts.all().under(id).to_list().map((((_, number), post)) => ShownPost {
    number,
    author: name_of(db, post.author_id),
    text: post.text,
    posted_at: post.posted_at,
  })

  Conversation {
    id,
    title: thread.title,
    place: thread.place,
    standing: standing_of(thread.status, db.posts_in(id), now),
    posts,
  }
}

export mutation reply(user: User, edit db: State, now: Now, id: Text, text: Message) {
  if access.thread(db, user, id).status is :closed(_) {
    fail calls.invalid("This thread has been closed, so it takes no more replies.")
  }

  db.add_post(id, rows.Post { author_id: user.id, text, posted_at: now })
}
