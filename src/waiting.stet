// The waiting list, on which new topics take turns while the room is full.
import calls { Edit, Seen }
import server/backend { Tx, User }
import ../share/house_rules { place_count }
import ./access
import ./account { name_of }
import ./edits { count_edit, recent_edits }
import ./removals { ShownRemoval }
import ./rows { WaitingTopic }
import ./state { State }
import ./topics { Topic, WholeTopic, is_waiting_with, whole_topic_of }

pub data ListedTopic { key author_id: Text, author: Text, title: Text, joined_at: Moment }

// This leaves out the messages, so that a long list doesn't slow the room.
export query list(user: User, db: State) -> List<ListedTopic> {
  access.waiting_list(db, user, (author_id, topic) => ListedTopic {
    author_id,
    author: name_of(db, author_id),
    title: topic.title,
    joined_at: topic.joined_at,
  })
}

export query whole_topic(user: User, db: State, author_id: Text) -> WholeTopic {
  whole_topic_of(db, user, author_id)
}

export query own_topic(user: User, db: State) -> WholeTopic? {
  if db.waiting.has(user.id) { whole_topic_of(db, user, user.id) } else { none }
}

// The words of someone's waiting topic, if they have one, and how many times they've ever reworded.
pub data Wording { topic: Topic?, rewordings: Int }

export query own_wording(user: User, db: State) -> Wording {
  Wording { topic: own_topic(user, db)?.topic, rewordings: db.rewordings_by(user.id) }
}

// Joining clears the caller's notice of a removal, so `shown` is the one that their page has.
export mutation join(
  _user: User,
  edit db: State,
  edit tx: Tx,
  topic: Topic,
  shown: ShownRemoval? = none,
) {
  claim succeeds
    == ((old db).open_count() >= 7
      and topic.is_visible()
      and not (old db).waiting.has(tx.user_id)
      and removals.has_been_shown(old db, tx.user_id, shown))
  claim if succeeds { is_waiting_with(db, tx.user_id, topic) }

  topic.check_is_visible()
  if db.waiting.has(tx.user_id) {
    fail calls.invalid("You already have a topic on the waiting list.")
  }

  if db.open_count() < place_count {
    fail calls.invalid("There's a free place, so you don't need to wait.")
  }

  if not removals.has_been_shown(db, tx.user_id, shown) {
    fail calls.invalid(
      "Your last topic was taken off the list. Read the notice about that, and then join again."
    )
  }

  db.removals.remove(tx.user_id)
  number = (db.waiting_numbers().max() else 0) + 1
  db.waiting.insert(tx.user_id, WaitingTopic {
    title: topic.title,
    message: topic.message,
    number,
    joined_at: tx.now,
  })
}

export mutation reword(user: User, edit db: State, edit tx: Tx, change: Edit<Topic>) -> Topic {
  claim if succeeds { is_waiting_with(db, tx.user_id, result) }

  // The rules can't see an edit that changes nothing.
  claim if succeeds {
    recent_edits(old db, tx).size < 200
      and db.edit_times.row(tx.user_id) == recent_edits(old db, tx) + [tx.now]
  }

  saved = access.waiting_topic(db, user, tx.user_id)
  count_edit(edit db, tx, advice: "You can still change your topic as you open it.")
  earlier = Topic.of_waiting(saved)
  topic = change.over(earlier)
  topic.check_is_visible(parameter: "change")
  if topic != earlier {
    db.rewordings.put(tx.user_id, db.rewordings_by(tx.user_id) + 1)
  }

  db.waiting.put(tx.user_id, WaitingTopic { ..saved, title: topic.title, message: topic.message })
  topic
}

// A position can't be won back, so a late request mustn't withdraw a topic that has joined since.
export mutation withdraw(user: User, edit db: State, edit tx: Tx, seen: Seen<WholeTopic>) {
  claim if succeeds { not db.waiting.has(tx.user_id) }

  seen.check_unchanged(whole_topic_of(db, user, tx.user_id))
  db.waiting.remove(tx.user_id)
}
