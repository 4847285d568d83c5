// Starting a thread.
import calls
import server/backend { Tx, User }
import ./rows { Place, Thread, Title }
import ./state { State }

// Opens a thread in the next free place, and returns its id.
export mutation start(_user: User, edit db: State, edit tx: Tx, title: Title) -> Text {
  place = Place.of(db.open_count() + 1) else fail calls.invalid("All seven places are taken.")
  id = tx.new_id()
  db.threads.insert(id, Thread { title, place })
  id
}
