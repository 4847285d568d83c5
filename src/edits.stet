// The daily count of edits, which posts and waiting topics share.
import calls
import server/backend { Tx }
import ../share/house_rules { edit_window, max_edits }
import ./state { State }

// If the edit is refused after this, its count is undone with it.
pub fn count_edit(edit db: State, tx: Tx, advice: Str) {
  claim succeeds == (recent_edits(old db, tx).size < 200)

  var times = db.edit_times.get(tx.user_id) else []
  times.retain(time => tx.now - time < edit_window)
  if times.size >= max_edits {
    fail calls.forbidden(
      "You've saved {max_edits} edits in the past 24 hours, which is the most that anyone can. {advice}"
    )
  }

  times.push(tx.now)
  db.edit_times.put(tx.user_id, times)
}

// The times of the caller's edits in the past 24 hours.
pub spec fn recent_edits(db: State, tx: Tx) -> [Moment] {
  (db.edit_times.row(tx.user_id) else []).filter(time => tx.now - time < 24h)
}
