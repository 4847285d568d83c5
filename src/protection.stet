// Protecting a thread from being closed.
import calls
import server/backend { Tx, User }
import ../share/house_rules { max_protected }
import ./access
import ./roles { Role }
import ./rows { Status }
import ./state { State }

// This takes the wanted state, and isn't a toggle, so two moderators who agree don't undo each
// other.
export mutation set_protected(
  user: User,
  edit db: State,
  edit tx: Tx,
  id: Text,
  is_protected: Bool,
) {
  spec status = (old db).threads.row(id)?.status
  spec has_room = (old db).protected_count() < 2 or not is_protected
  claim succeeds
    == (tx.role >= Role.moderator.rank()
      and (status is some(:protected) or (status is some(:open) and has_room)))
  claim if succeeds {
    (db.threads.row(id)?.status is some(:protected)) == is_protected
  }

  claim db.threads.differs_only_at((old db).threads, id)

  access.check_moderator(tx, "protect a thread, or stop protecting one")
  var thread = access.thread(db, user, id)
  check_change(thread.status, is_protected, db.protected_count())
  if thread.status is :protected and not is_protected { db.liftings.put(id, tx.now) }
  thread.status = if is_protected { :protected } else { :open }
  db.threads.put(id, thread)
}

fn check_change(status: Status, is_protected: Bool, protected_count: Int) {
  claim succeeds
    == (status is :protected or (status is :open and (protected_count < 2 or not is_protected)))

  if status is :closed(_) { fail calls.invalid("That thread has already been closed.") }
  if is_protected and status is :open and protected_count >= max_protected {
    fail calls.invalid("Two threads are already protected. Stop protecting one of them first.")
  }
}
