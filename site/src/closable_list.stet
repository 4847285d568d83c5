// The threads that may be closed, for someone with a new topic to choose from.
import locale
import ../../src/room { Choices, OpenThread }

pub view ClosableList(choices: Choices, on.choose: OpenThread) {
  <section class="stack step" tabindex="-1">
    <hgroup>
      <h2>"Which thread has run its course?"</h2>
      <p>"A thread may be closed after two days of silence. The longest silent comes first."</p>
    </hgroup>
    if choices.closable.is_empty() {
      <div class="empty">
        <strong>"No thread may be closed right now."</strong>
        if choices.next_quiet_at is some(time) {
          <p>"The next could go quiet on {locale.date_time(time)}."</p>
        }
      </div>
    } else {
      <ol class="list closable">
        for thread in choices.closable {
          <ClosableRow thread={thread} on.choose={on.choose(thread)}/>
        }
      </ol>
    }
  </section>
}

view ClosableRow(thread: OpenThread, on.choose) {
  <li class="place-{thread.place}">
    <span class="numeral" aria-hidden="true">"{thread.place}"</span>
    <div>
      <strong>{thread.title}</strong>
      <small>
        "Silent for {thread.silent_days.with_noun("day", "days")} · {thread.reply_count.with_noun("reply", "replies")}"
      </small>
      if thread.held_until is some(time) {
        <small class="held">"Held for others until {locale.date_time(time)}"</small>
      }
    </div>
    <button
      type="button"
      aria-label="Conclude {thread.title}"
      disabled={thread.held_until is not none}
      on.click={on.choose()}
    >
      "Conclude"
    </button>
  </li>
}
