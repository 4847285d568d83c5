// A moderator's removal of a waiting topic, and what its author is then shown.
import calls { Seen }
import server/backend { Tx, User }
import ./access
import ./account { name_of }
import ./rows { Reason, Removal, WaitingTopic }
import ./state { State }
import ./topics { Topic, WholeTopic, whole_topic_of }
import ./visible

export mutation remove(
  user: User,
  edit db: State,
  edit tx: Tx,
  seen: Seen<WholeTopic>,
  reason: Reason,
) {
  spec author_id = seen.value.author_id
  claim if succeeds {
    not db.waiting.has(author_id) and db.removals.row(author_id)?.reason == reason
  }

  claim db.waiting.differs_only_at((old db).waiting, author_id)

  access.check_moderator(tx, "remove a waiting topic")
  visible.check_reason(reason)
  whole = whole_topic_of(db, user, seen.value.author_id)
  seen.check_unchanged(whole, message: "That topic has changed since you read it.")
  take_off_list(edit db, tx, whole.author_id, reason)
}

// Takes someone's topic off the list, if they have one, and leaves them a notice from the caller.
pub fn take_off_list(edit db: State, tx: Tx, author_id: Str, reason: Reason?) {
  WaitingTopic { title, message, .. } = db.waiting.get(author_id) else return
  db.waiting.remove(author_id)
  db.removals.put(author_id, Removal { moderator_id: tx.user_id, reason, title, message })
}

// There's no reason if the moderator disabled the topic's author.
pub data ShownRemoval { moderator: Text, reason: Reason?, topic: Topic }

export query own(user: User, db: State) -> ShownRemoval? {
  notice_of(db, try access.own_removal(db, user))
}

fn notice_of(db: State, removal: Removal) -> ShownRemoval {
  ShownRemoval {
    moderator: name_of(db, removal.moderator_id),
    reason: removal.reason,
    topic: Topic.of_removal(removal),
  }
}

// Whether a page that shows this has all that's on record about its user's last topic.
pub fn has_been_shown(db: State, author_id: Str, shown: ShownRemoval?) -> Bool {
  claim result == match db.removals.row(author_id) {
    none => true
    some(removal) => shown is some(notice)
      and notice.moderator == (db.names.row(removal.moderator_id) else "")
      and notice.reason == removal.reason
      and notice.topic.title == removal.title
      and notice.topic.message == removal.message
  }

  removal = db.removals.get(author_id) else return true
  shown == notice_of(db, removal)
}

// A late request mustn't dismiss a newer removal, which may have the only copy of its topic.
export mutation dismiss(_user: User, edit db: State, edit tx: Tx, seen: Seen<ShownRemoval>) {
  claim if succeeds { has_been_shown(old db, tx.user_id, seen.value) }

  removal = db.removals.get(tx.user_id) else return
  seen.check_unchanged(notice_of(db, removal))
  db.removals.remove(tx.user_id)
}
