// The last part of starting a thread in a full room: reading the chosen one, and writing its note.
import editing { Draft }
import locale
import unicode
import widgets/dialog
import ../../share/house_rules { max_quote_length }
import ../../src/quotes { TypedQuote }
import ../../src/room { OpenThread }
import ../../src/standing { Standing }
import ../../src/starting { Conclusion }
import ../../src/threads { Conversation, ShownPost }
import ./posts { Posts }

pub view ConclusionStep(edit draft: Draft<Conclusion?>, closable: [OpenThread]) {
  live chosen = Server.threads.conversation(@draft.thread_id.text())
  live posts_seen = @draft.posts_seen.value() else 0
  live held_until = closable.first_where(thread => thread.id == @draft.thread_id.text())?.held_until

  // A note is about one thread, so it mustn't follow its writer to another.
  action choose_another() {
    skip if running

    if @draft.note.text().is_blank()
        or await dialog.confirm(
          "Discard this note?",
          detail: "Your new topic is kept.",
          accept: "Discard",
          is_destructive: true,
        ) {
      @draft.set(none)
    }
  }

  fn quote(post: ShownPost) {
    @draft.quote.set(TypedQuote { post_number: post.number, text: post.text })
    Window.focus("quote")
  }

  <section class="stack step" tabindex="-1" autofocus>
    <hgroup>
      <h2>"Read it, and say where it ended up"</h2>
      <p>"Your note goes in the history under your name. Those who took part can dispute it."</p>
    </hgroup>
    if @chosen is some(thread) {
      <div class="card stack place-{thread.place}">
        <h3>{thread.title}</h3>
        // An editor is a form, which can't go inside this one.
        <Posts thread={thread} offers={:quotes} on.quote={quote(value)}/>
      </div>
      // While the note is being saved, it's the writer who closes the thread.
      if Server.starting.replace.pending.is_empty() {
        <News
          thread={thread}
          posts_seen={@posts_seen}
          held_until={@held_until}
          on.read={@draft.posts_seen.set(thread.posts.size)}
        />
      }
    }
    <div>
      <label>
        "Closing note"
        <textarea
          id="note"
          placeholder="What was decided, what wasn't, and who is doing what?"
          value={edit @draft.note}
          required
        ></textarea>
      </label>
    </div>
    if @draft.quote.is_on() {
      number = @draft.quote.post_number.value()
      <QuoteField
        text={edit @draft.quote.text}
        author={@chosen?.posts.first_where(post => post.number == number)?.author}
        on.drop={
          @draft.quote.set(none)
          Window.focus("note")
        }
      />
    }
    <div class="row">
      <button
        class="primary"
        disabled={
          @chosen?.standing != :quiet
            or @chosen?.posts.size != @posts_seen
            or @held_until is not none
        }
      >
        "Close it and open mine"
      </button>
      <button type="button" class="ghost" on.click={choose_another()}>
        "Choose another thread"
      </button>
    </div>
  </section>
}

// It has no `maxlength`, since a long post goes in whole, to be cut down.
view QuoteField(edit text: Draft<Text>, author: Text?, on.drop) {
  live size = unicode.trim(@text.text()).char_count()

  <div>
    <label>
      if author is some(name) { "Quote from {name}" } else { "Quote" }
      <textarea id="quote" aria-describedby="quote-hint" value={edit @text}></textarea>
    </label>
  </div>
  <div class="row">
    <p id="quote-hint" class="muted fine">
      "{@size.with_commas()} of {max_quote_length} characters. You can cut whole words from its start and its end, but not reword it."
    </p>
    <button type="button" class="small" on.click={on.drop()}>"Drop the quote"</button>
  </div>
}

// Says what has happened to the thread since it was chosen.
view News(thread: Conversation, posts_seen: Int, held_until: Moment?, on.read) {
  if obstacle(thread.standing) is some(reason) {
    <p class="alert warning" role="alert">{reason}</p>
  } else if held_until is some(time) {
    <p class="alert warning" role="alert">
      "It isn't your turn. This thread is held until {locale.date_time(time)}, for those ahead of you on the waiting list."
    </p>
  } else if thread.posts.size != posts_seen {
    <div class="alert warning row" role="alert">
      <span>"This thread has had a reply since you chose it. Does your note still hold?"</span>
      <button type="button" class="small" on.click={on.read()}>"I've read it"</button>
    </div>
  }
}

table obstacle(standing: Standing) -> Str? {
  :quiet     => none
  :active    => "Someone has replied since you chose this thread, so it stays open."
  :protected => "A moderator has protected this thread since you chose it."
  :closed    => "This thread has been closed since you chose it."
}
