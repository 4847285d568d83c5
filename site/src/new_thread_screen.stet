// Starting a thread. If the room is full, the same form goes on to ask for a closing note, so what
// has been typed stays when someone else takes the last place.
import calls
import drafts
import editing { Draft }
import router
import ../../src/room
import ../../src/starting { Conclusion, Topic }
import ../../src/waiting
import ./closable_list { ClosableList }
import ./conclusion_step { ConclusionStep }
import ./layout { Field, Shell }

data Proposal { topic: Topic, conclusion: Conclusion? = none }

view NewThreadScreen() at "/new" in Shell {
  live choices = await Server.room.choices()
  live own = await Server.waiting.own_topic()
  var draft =
    Draft<Proposal>.blank().preset((edit new) => if @own is some(own) { new.topic.set(own.topic) })

  <title>"Start a thread"</title>
  <form
    class="proposal"
    edits={edit @draft}
    key={1}
    on.submit={
      id = await send(form)
      form.reset()
      router.push("/threads/{id}")
    }
  >
    <hgroup>
      <h1>"Start a thread"</h1>
      <p>
        if @choices.is_full {
          "The room is full, so you'll also write the conclusion to a quiet thread."
        } else {
          "There's a free place, so nothing has to close."
        }
      </p>
    </hgroup>
    <drafts.Autosave name="new thread"/>
    // A browser would send the form at Enter, even with Shift held, and a closing can't be undone.
    <Field
      label="Title"
      value={edit @draft.topic.title}
      required
      on.keydown={if event.key == "Enter" { event.prevent_default() }}
    />
    <div>
      <label>
        "First message" <textarea value={edit @draft.topic.message} required></textarea>
      </label>
    </div>
    if @draft.conclusion.is_on() {
      <ConclusionStep draft={edit @draft.conclusion} closable={@choices.closable}/>
    } else if not @choices.is_full {
      <footer><button class="primary">"Open the thread"</button></footer>
    } else {
      <ClosableList
        choices={@choices}
        on.choose={
          @draft.conclusion.thread_id.set(value.id)
          @draft.conclusion.posts_seen.set(value.reply_count + 1)
        }
      />
    }
    if @own is some(own) {
      <p class="muted fine" role="status">
        "“{own.topic.title}” is on the waiting list until you open a thread. What you change here doesn't reword it."
      </p>
    } else if @choices.is_full {
      <WaitingOffer
        on.click={
          await join(@draft.topic.value())

          // The list doesn't keep a note or a quote, so one that has been begun stays here.
          if @draft.conclusion.note.text().is_blank()
              and @draft.conclusion.quote.text.text().is_blank() {
            form.reset()
            router.push("/")
          }
        }
      />
    }
  </form>
}

// Its button doesn't send the form, since joining needs no note.
view WaitingOffer(...button) {
  <section class="stack step">
    <hgroup>
      <h2>"Or wait for your turn"</h2>
      <p>"Everyone can read a waiting topic, and you're told when there's a thread to close."</p>
    </hgroup>
    <div><button type="button" ...>"Join the waiting list"</button></div>
  </section>
}

fn join(typed: Topic?) {
  topic = typed
    else fail calls.invalid("Enter a title of up to 120 characters, and a message of up to 10,000.")
  await Server.waiting.join(topic)
}

// Returns the new thread's id.
fn send(proposal: Proposal) -> Text {
  conclusion = proposal.conclusion else return await Server.starting.start(proposal.topic)
  await Server.starting.replace(proposal.topic, conclusion)
}
