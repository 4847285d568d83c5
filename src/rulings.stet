// A moderator's answer to the disputes of a note, which either corrects it or lets it stand.
import calls { Seen }
import server/backend { Tx, User }
import ./access
import ./account { name_of }
import ./disputes { Case, ShownDispute }
import ./rows { Note, Reason, Ruling, Verdict }
import ./state { State }
import ./visible

pub data ShownRuling {
  moderator: Text,
  ruled_at: Moment,
  disputed_note: Note,
  disputes: List<ShownDispute>,
  verdict: Verdict,
}

// Every ruling on a thread's note, oldest first.
export query record(user: User, db: State, id: Text) -> List<ShownRuling> {
  var note = access.thread(db, user, id).closing()?.note else return []
  var shown = List<ShownRuling>()
  for (_, ruling) in db.rulings_on(id) {
    shown.push(ShownRuling {
      moderator: name_of(db, ruling.moderator_id),
      ruled_at: ruling.ruled_at,
      disputed_note: note,
      disputes: disputes.shown(db, user, ruling.disputes),
      verdict: ruling.verdict,
    })

    if ruling.verdict is :corrected(corrected) { note = corrected }
  }

  shown
}

export mutation correct(user: User, edit db: State, edit tx: Tx, seen: Seen<Case>, note: Note) {
  visible.check_note(note, field: "note")
  rule_on(user, edit db, tx, seen, :corrected(note))
}

export mutation uphold(user: User, edit db: State, edit tx: Tx, seen: Seen<Case>, reason: Reason) {
  visible.check_reason(reason)
  rule_on(user, edit db, tx, seen, :upheld(reason))
}

// A ruling settles all of a note's disputes, so it's refused if the moderator hasn't seen them all.
fn rule_on(user: User, edit db: State, tx: Tx, seen: Seen<Case>, verdict: Verdict) {
  spec thread_id = seen.value.thread_id
  claim if succeeds {
    every dispute in (old db).disputes_of(thread_id) {
      any shown in seen.value.disputes {
        shown.reason == dispute.reason and shown.raised_at == dispute.raised_at
      }
    }
  }

  claim if succeeds {
    any number: Int {
      (old db).rulings.row((thread_id, number)) is none
        and db.rulings.row((thread_id, number))?.verdict == verdict
    }
  }

  claim every key: (Text, Int) {
    key.0 == thread_id or identical(db.rulings.row(key), (old db).rulings.row(key))
  }

  access.check_moderator(tx, "rule on a dispute")
  id = seen.value.thread_id
  if not db.is_disputed(id) {
    fail calls.invalid("Nobody is disputing this note now, so it stays as it is.")
  }

  case = disputes.case_for(db, user, id) else panic("only a closed thread is disputed")
  seen.check_unchanged(
    case,
    message: "The note or its disputes have changed. Read them again first.",
  )
  if verdict is :corrected(note) and note.trim() == case.note.trim() {
    fail calls.invalid("Change the note, or else let it stand.", field: "note")
  }

  ruling = Ruling {
    moderator_id: tx.user_id,
    ruled_at: tx.now,
    disputes: db.disputes_of(id),
    verdict,
  }

  db.add_ruling(id, ruling)
  _ = db.disputes.remove_range(:under(id))
}
