// A moderator's form for removing a waiting topic, and the notice that its author then gets.
import calls
import ../../src/removals { ShownRemoval }
import ../../src/topics { WholeTopic }
import ./prose { Prose }

pub view RemovalForm(whole: WholeTopic) {
  live decision = calls.deciding_on(whole)
  var is_writing = false

  if not @is_writing {
    <div>
      <button class="small" aria-label="Remove {whole.topic.title}" on.click={@is_writing = true}>
        "Remove"
      </button>
    </div>
  } else {
    <form key={whole.author_id} on.submit={await Server.removals.remove(@decision.seen, form)}>
      <div>
        <label>
          "Why are you removing it?" <textarea name="reason" required autofocus></textarea>
        </label>
      </div>
      <p class="muted fine">"Only its author is shown your reason and your name."</p>
      <footer>
        <button class="danger">"Remove the topic"</button>
        <button type="button" class="ghost" on.click={@is_writing = false}>"Cancel"</button>
      </footer>
    </form>
  }
}

pub view RemovalNotice(removal: ShownRemoval) {
  live decision = calls.deciding_on(removal)

  <section class="card stack caution removal">
    if removal.reason is some(reason) {
      <h2>"{removal.moderator} removed your topic from the waiting list"</h2>
      <Prose text={reason}/>
    } else {
      <h2>"{removal.moderator} disabled you, which took your topic off the waiting list"</h2>
    }
    <div class="stack set-off">
      <h3>{removal.topic.title}</h3>
      <Prose text={removal.topic.message}/>
    </div>
    <div class="row">
      <button type="button" class="small" on.click={await Server.removals.dismiss(@decision.seen)}>
        "Dismiss"
      </button>
      <span class="muted fine">"Copy anything that you want to keep first."</span>
    </div>
  </section>
}
