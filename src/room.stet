// The room, with the thread that's in each of its places.
import server/backend { User }
import ./access
import ./state { State }

pub data OpenThread { key id: Text, place: Int, title: Text }

export query open_threads(user: User, db: State) -> List<OpenThread> {
  access.open_threads(db, user)
    .map(((id, thread)) => OpenThread { id, place: thread.place, title: thread.title })
}
