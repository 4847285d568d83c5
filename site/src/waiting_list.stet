// The topics that are waiting for a place, as the room shows them to everyone.
import locale
import ../../src/waiting { ListedTopic }
import ./prose { Prose }
import ./removal_views { RemovalForm }

pub view WaitingList(topics: [ListedTopic], may_remove: Bool) {
  <section class="stack">
    <hgroup>
      <h2>"Waiting list"</h2>
      <p>"A quiet thread is held for 24 hours for each topic ahead of yours."</p>
    </hgroup>
    if topics.is_empty() {
      <p class="muted">"Nobody is waiting. " <a href="/new">"Add a topic"</a></p>
    } else {
      <ol class="waiting card" tabindex="-1">
        for index, listed in topics {
          <WaitingRow position={index + 1} listed={listed} may_remove={may_remove}/>
        }
      </ol>
    }
  </section>
}

view WaitingRow(position: Int, listed: ListedTopic, may_remove: Bool) {
  var is_open = false

  <li>
    <span class="position" aria-hidden="true">"{position}"</span>
    <div>
      <h3>{listed.title}</h3>
      <p class="muted fine since">
        "{listed.author} · waiting since {locale.date_time(listed.joined_at)}"
      </p>
    </div>
    <button
      type="button"
      class="small"
      aria-label="{if @is_open { "Hide" } else { "Read" }} {listed.title}"
      aria-expanded={@is_open}
      on.click={@is_open = not @is_open}
    >
      if @is_open { "Hide" } else { "Read" }
    </button>
    if @is_open {
      <FirstMessage author_id={listed.author_id} may_remove={may_remove}/>
    }
  </li>
}

view FirstMessage(author_id: Str, may_remove: Bool) {
  live whole = Server.waiting.whole_topic(author_id)

  if @whole is some(whole) {
    <div class="stack message">
      <Prose text={whole.topic.message}/>
      if may_remove { <RemovalForm whole={whole}/> }
    </div>
  }
}
