// A participant's objection to a closing note.
import calls { Seen }
import server/backend { Tx, User }
import ./access
import ./account { name_of }
import ./rows { Dispute, Note, Reason }
import ./state { State }
import ./visible

pub data ShownDispute { key author: Text, reason: Reason, raised_at: Moment, is_mine: Bool }

// A note as it stands, and what's being said against it.
pub data Case {
  thread_id: Text,
  note: Note,
  disputes: List<ShownDispute>,
  may_dispute: Bool,
  may_rule: Bool,
}

// An open thread has no case.
export query current(user: User, db: State, id: Text) -> Case? { case_for(db, user, id) }

pub fn case_for(db: State, user: User, id: Str) -> Case? {
  closing = try access.thread(db, user, id).closing()
  Case {
    thread_id: id,
    note: db.current_note(id, closing).0,
    disputes: shown(db, user, db.disputes_of(id)),
    may_dispute: access.dispute_refusal(db, user.id, id) is none,
    may_rule: access.is_moderator(user),
  }
}

// The oldest comes first.
pub fn shown(db: State, user: User, disputes: [Dispute]) -> List<ShownDispute> {
  disputes.sorted_by(dispute => dispute.raised_at).map(dispute => ShownDispute {
    author: name_of(db, dispute.author_id),
    reason: dispute.reason,
    raised_at: dispute.raised_at,
    is_mine: dispute.author_id == user.id,
  })
}

export mutation raise(
  user: User,
  edit db: State,
  edit tx: Tx,
  id: Text,
  seen: Seen<Note>,
  reason: Reason,
) {
  claim succeeds
    == ((old db).threads.row(id)?.status is some(:closed(closing))
      and visible.shows_something(reason)
      and (old db).took_part(id, tx.user_id)
      and not (old db).disputes.has((id, tx.user_id))
      and (old db).times_answered(id, tx.user_id) < 20
      and seen.value == (old db).current_note(id, closing).0)
  claim if succeeds { db.disputes.row((id, tx.user_id))?.reason == reason }
  claim db.disputes.differs_only_at((old db).disputes, (id, tx.user_id))

  visible.check_reason(reason)
  case =
    case_for(db, user, id) else fail calls.invalid("That thread is still open, so it has no note.")
  if access.dispute_refusal(db, tx.user_id, id) is some(refusal) { fail calls.forbidden(refusal) }
  seen.check_unchanged(case.note, message: "The note has been corrected since you read it.")
  db.disputes.insert((id, tx.user_id), Dispute { author_id: tx.user_id, reason, raised_at: tx.now })
}

export mutation withdraw(_user: User, edit db: State, edit tx: Tx, id: Text) {
  claim succeeds == (old db).disputes.has((id, tx.user_id))
  claim not db.disputes.has((id, tx.user_id))
  claim db.disputes.differs_only_at((old db).disputes, (id, tx.user_id))

  if not db.disputes.has((id, tx.user_id)) {
    fail calls.invalid(
      "You have no open dispute of this note. A moderator may have just ruled on it."
    )
  }

  db.disputes.remove((id, tx.user_id))
}
