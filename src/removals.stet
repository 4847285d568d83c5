// A moderator's removal of a waiting topic, and what its author is then shown.
import calls { Seen }
import server/backend { Tx, User }
import ./access
import ./account { name_of }
import ./names
import ./rows { Reason, Removal }
import ./starting { Topic }
import ./state { State }
import ./waiting { WholeTopic, whole_topic_of }

export mutation remove(
  user: User,
  edit db: State,
  edit tx: Tx,
  seen: Seen<WholeTopic>,
  reason: Reason,
) {
  spec author_id = seen.value.author_id
  claim if succeeds {
    not db.waiting.has(author_id) and db.removals.row(author_id)?.reason == reason
  }

  claim db.waiting.differs_only_at((old db).waiting, author_id)

  access.check_moderator(tx, "remove a waiting topic")
  if not names.shows_something(reason) {
    fail calls.invalid("Give a reason of up to 2,000 characters.", field: "reason")
  }

  whole = whole_topic_of(db, user, seen.value.author_id)
  seen.check_unchanged(whole, message: "That topic has changed since you read it.")
  Topic { title, message } = whole.topic
  db.waiting.remove(whole.author_id)
  db.removals.put(whole.author_id, Removal { moderator_id: tx.user_id, reason, title, message })
}

pub data ShownRemoval { moderator: Text, reason: Reason, topic: Topic }

export query own(user: User, db: State) -> ShownRemoval? {
  Removal { moderator_id, reason, title, message } = try access.own_removal(db, user)
  ShownRemoval { moderator: name_of(db, moderator_id), reason, topic: Topic { title, message } }
}

// A late request mustn't dismiss a newer removal, which may have the only copy of its topic.
export mutation dismiss(user: User, edit db: State, edit tx: Tx, seen: Seen<ShownRemoval>) {
  shown = own(user, db) else return
  seen.check_unchanged(shown)
  db.removals.remove(tx.user_id)
}
