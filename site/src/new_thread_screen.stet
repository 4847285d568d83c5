// Starting a thread. If the room is full, the same form goes on to ask for a closing note, so what
// has been typed stays when someone else takes the last place.
import calls
import drafts
import editing { Draft }
import router
import ../../src/removals { ShownRemoval }
import ../../src/room
import ../../src/starting { Conclusion }
import ../../src/topics { Topic }
import ../../src/waiting { Wording }
import ./closable_list { ClosableList }
import ./conclusion_step { ConclusionStep }
import ./layout { Field, Shell }
import ./removal_views { RemovalNotice }
import ./reworded_topic { RewordedTopic }

// `source` is the wording that the topic was taken from, or was chosen over. It's part of the draft
// so that it comes back with that.
data Proposal { topic: Topic, source: Wording, conclusion: Conclusion? = none }

view NewThreadScreen() at "/new" in Shell {
  live choices = await Server.room.choices()
  live wording = await Server.waiting.own_wording()
  live removal = await Server.removals.own()
  var draft = Draft<Proposal>.blank().preset((edit new) => {
    new.source.set(@wording)
    if @wording.topic is some(saved) { new.topic.set(saved) }
  })

  var is_sending = false
  live is_behind = @draft.source.rewordings.value() != @wording.rewordings
  live typed = @draft.topic.value()

  // A form that already has the list's words, as it does on joining, counts as taken from there.
  live follows = @wording.topic is not none
    and @typed is not none
    and not @is_sending
    and (@typed == @wording.topic or (@is_behind and @typed == @draft.source.topic.value()))

  fn use_saved(saved: Topic) {
    @draft.topic.set(saved)
    @draft.source.set(@wording)
  }

  task follow_rewording {
    run while @follows and @draft.source.value() != @wording
    restart on @wording

    // An untouched form is about to follow its preset, and an edit from here would leave a draft.
    if not @draft.conclusion.is_on() { await sleep(100ms) }
    if @wording.topic is some(saved) { use_saved(saved) }
  }

  // Returns the new thread's id.
  fn send(proposal: Proposal) -> Text {
    Proposal { topic, source, conclusion: chosen } = proposal
    conclusion = chosen else return await Server.starting.start(topic)
    @is_sending = true
    await Server.starting.replace(topic, conclusion, source.rewordings) catch refusal {
      // They've asked for these words, so from now on the form keeps them.
      if refusal.code == "reworded" { @draft.source.topic.set(none) }
      @is_sending = false
      fail refusal
    }
  }

  <title>"Start a thread"</title>
  <form
    class="proposal"
    edits={edit @draft}
    key={1}
    on.submit={
      id = await send(form)
      form.reset()
      router.push("/threads/{id}")
    }
  >
    <hgroup>
      <h1>"Start a thread"</h1>
      <p>
        if @choices.is_full {
          "The room is full, so you'll also write the conclusion to a quiet thread."
        } else {
          "There's a free place, so nothing has to close."
        }
      </p>
    </hgroup>
    if @removal is some(removal) { <RemovalNotice removal={removal}/> }
    <drafts.Autosave name="new thread"/>
    // A browser would send the form at Enter, even with Shift held, and a closing can't be undone.
    <Field
      label="Title"
      value={edit @draft.topic.title}
      required
      on.keydown={if event.key == "Enter" { event.prevent_default() }}
    />
    <div>
      <label>
        "First message" <textarea value={edit @draft.topic.message} required></textarea>
      </label>
    </div>
    if @is_behind and not @follows {
      <RewordedTopic
        saved={@wording.topic}
        on.use={use_saved(value)}
        on.keep={@draft.source.set(@wording)}
      />
    }
    if @draft.conclusion.is_on() {
      <ConclusionStep draft={edit @draft.conclusion} closable={@choices.closable}/>
    } else if not @choices.is_full {
      <footer><button class="primary">"Open the thread"</button></footer>
    } else {
      <ClosableList
        choices={@choices}
        on.choose={
          @draft.conclusion.thread_id.set(value.id)
          @draft.conclusion.posts_seen.set(value.reply_count + 1)
        }
      />
    }
    if @wording.topic is some(saved) {
      <p class="muted fine" role="status">
        "“{saved.title}” is on the waiting list until you open a thread. What you change here doesn't reword it."
      </p>
    } else if @choices.is_full {
      <WaitingOffer
        removal={@removal}
        on.click={
          await join(@typed, @removal)

          // The list doesn't keep a note or a quote, so one that has been begun stays here.
          if @draft.conclusion.note.text().is_blank()
              and @draft.conclusion.quote.text.text().is_blank() {
            form.reset()
            router.push("/")
          }
        }
      />
    }
  </form>
}

// Its button doesn't send the form, since joining needs no note.
view WaitingOffer(removal: ShownRemoval?, ...button) {
  <section class="stack step">
    <hgroup>
      <h2>"Or wait for your turn"</h2>
      <p>"Everyone can read a waiting topic, and you're told when there's a thread to close."</p>
    </hgroup>
    if removal is some(notice) {
      <p class="alert warning">
        "Joining again clears the notice above about “{notice.topic.title}”."
      </p>
    }
    <div><button type="button" ...>"Join the waiting list"</button></div>
  </section>
}

fn join(typed: Topic?, shown: ShownRemoval?) {
  incomplete =
    calls.invalid("Enter a title of up to 120 characters, and a message of up to 10,000.")
  topic = typed else fail incomplete

  // Only the server knows which characters show nothing, and then it names the field.
  await Server.waiting.join(topic, shown) catch refusal {
    fail if refusal.field is none { refusal } else { incomplete }
  }
}
