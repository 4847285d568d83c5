// Who may see and do what. Queries and mutations get their rows from these functions, and don't
// test the user themselves. The whole team reads every thread, so reading one only takes a `User`,
// which a visitor can't supply.
import calls
import server/backend { User }
import ./rows { Thread }
import ./state { State }

pub fn thread(db: State, _user: User, id: Str) -> Thread {
  db.threads.get(id) else fail calls.not_found("There's no such thread.")
}

// The open threads with their ids, in the order of their places.
pub fn open_threads(db: State, _user: User) -> List<(Text, Thread)> {
  db.threads
    .all_with_key(it => it.open, state.in_the_room)
    .to_list()
    .sorted_by(((_, open)) => open.place)
}
