// The first screen, which shows the seven places.
import ../../src/room
import ./layout { Shell }

view RoomScreen() at "/" in Shell {
  live threads = await Server.room.open_threads()

  <h1>"The room"</h1>
  <ol>
    for thread in @threads { <li><a href="/threads/{thread.id}">{thread.title}</a></li> }
  </ol>
}
