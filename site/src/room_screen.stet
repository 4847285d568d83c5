// The first screen, which shows the seven places.
import ../../src/room
import ./layout { Shell }

view RoomScreen() at "/" in Shell {
  live threads = await Server.room.open_threads()

  <h1>"The room"</h1>
  <ol>
    for thread in @threads { <li>{thread.title}</li> }
  </ol>
}
