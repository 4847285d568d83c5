// The first screen, which shows the seven places.
import ../../src/room
import ./layout { Layout }

view RoomScreen() at "/" in Layout {
  live threads = await Server.room.open_threads()

  <header>
    <h1>"The room"</h1>
    <button on.click={Server.sign_out("/")}>"Sign out"</button>
  </header>
  <ol>
    for thread in @threads { <li>{thread.title}</li> }
  </ol>
}
