// Every closing note, newest first.
import locale
import widgets/tabs
import ../../src/history { Entry, Search, Shelf }
import ./closing_note { ClosingNote }
import ./layout { Shell }

view HistoryScreen(
  edit shelf: Shelf = :everything,
  edit search: Search = "",
  edit cursor: Text = "",
) at "/history" in Shell {
  live page = await Server.history.page(@shelf, @search, @cursor)

  <title>"History"</title>
  <div class="reading stack">
    <hgroup>
      <h1>"Where things ended up"</h1>
      <p>"Each thread that has left the room, and the note that closed it."</p>
    </hgroup>
    <input
      type="search"
      aria-label="Search"
      placeholder="Search titles, notes and quotes"
      maxlength="200"
      value={edit @search}
      on.input={@cursor = ""}
    />
    <div>
      <tabs.Tabs
        id="shelves"
        aria-label="Which notes"
        items={Shelf.all}
        selected={@shelf}
        on.select={(@shelf, @cursor) = (value, "")}
      >
        view label(choice) { {shelf_label(choice)} }
      </tabs.Tabs>
      <tabs.Panel id="shelves" class="stack entries">
        for entry in @page.entries { <EntryCard entry={entry}/> }
        if @page.entries.is_empty() {
          <p class="empty">
            if @search.is_blank() {
              {empty_message(@shelf)}
            } else {
              "No note here has those words."
            }
          </p>
        }
      </tabs.Panel>
    </div>
    <nav class="row" aria-label="Pages">
      if not @cursor.is_empty() {
        <a href="/history?shelf={@shelf.name}&search={@search}">"Newest notes"</a>
      }
      if @page.next is some(next) {
        <a class="end" href="/history?shelf={@shelf.name}&search={@search}&cursor={next}">
          "Older notes"
        </a>
      }
    </nav>
  </div>
}

table shelf_label(shelf: Shelf) -> Str {
  :everything => "All notes"
  :mine       => "Threads I was in"
  :disputed   => "Disputed"
}

table empty_message(shelf: Shelf) -> Str {
  :everything => "Nothing has been closed yet. The first note comes with the eighth thread."
  :mine       => "No thread that you wrote in has been closed."
  :disputed   => "No note is waiting for a moderator."
}

view EntryCard(entry: Entry) {
  <article class="card stack leaf place-{entry.place}">
    <div>
      <h2><a href="/threads/{entry.id}">{entry.title}</a></h2>
      <p class="muted fine voices">
        "{locale.list(entry.participants)} · {entry.reply_count.with_noun("reply", "replies")}"
      </p>
    </div>
    <ClosingNote entry={entry}/>
  </article>
}
