// Starting a thread. If the room is full, the same form goes on to ask for a closing note, so what
// has been typed stays when someone else takes the last place.
import drafts
import editing { Draft }
import router
import ../../src/removals
import ../../src/room
import ../../src/starting { Conclusion }
import ../../src/topics { Topic }
import ../../src/waiting
import ./closable_list { ClosableList }
import ./conclusion_step { ConclusionStep }
import ./layout { Field, Shell }
import ./removal_views { RemovalNotice }
import ./rewordings { Rewordings, Source }
import ./waiting_offer { WaitingOffer }

// `source` is part of the draft so that it comes back with the topic.
data Proposal { topic: Topic, source: Source, conclusion: Conclusion? = none }

view NewThreadScreen() at "/new" in Shell {
  live choices = await Server.room.choices()
  live wording = await Server.waiting.own_wording()
  live removal = await Server.removals.own()
  var draft = Draft<Proposal>.blank().preset((edit new) => {
    new.source.set(Source.of(@wording))
    if @wording.topic is some(saved) { new.topic.set(saved) }
  })

  var is_sending = false

  // Returns the new thread's id.
  fn send(proposal: Proposal) -> Text {
    Proposal { topic, source, conclusion: chosen } = proposal
    conclusion = chosen else return await Server.starting.start(topic)
    @is_sending = true
    await Server.starting.replace(topic, conclusion, source.rewordings) catch refusal {
      rewordings.hear_refusal(edit @draft.source, refusal)
      @is_sending = false
      fail refusal
    }
  }

  <title>"Start a thread"</title>
  <form
    class="proposal"
    edits={edit @draft}
    key={1}
    on.submit={
      id = await send(form)
      form.reset()
      router.push("/threads/{id}")
    }
  >
    <hgroup>
      <h1>"Start a thread"</h1>
      <p>
        if @choices.is_full {
          "The room is full, so you'll also write the conclusion to a quiet thread."
        } else {
          "There's a free place, so nothing has to close."
        }
      </p>
    </hgroup>
    if @removal is some(removal) { <RemovalNotice removal={removal}/> }
    <drafts.Autosave name="new thread"/>
    // A browser would send the form at Enter, even with Shift held, and a closing can't be undone.
    <Field
      label="Title"
      value={edit @draft.topic.title}
      required
      on.keydown={if event.key == "Enter" { event.prevent_default() }}
    />
    <div>
      <label>
        "First message" <textarea value={edit @draft.topic.message} required></textarea>
      </label>
    </div>
    <Rewordings
      topic={edit @draft.topic}
      source={edit @draft.source}
      wording={@wording}
      has_chosen_thread={@draft.conclusion.is_on()}
      is_sending={@is_sending}
    />
    if @draft.conclusion.is_on() {
      <ConclusionStep draft={edit @draft.conclusion} closable={@choices.closable}/>
    } else if not @choices.is_full {
      <footer><button class="primary">"Open the thread"</button></footer>
    } else {
      <ClosableList
        choices={@choices}
        on.choose={
          @draft.conclusion.thread_id.set(value.id)
          @draft.conclusion.posts_seen.set(value.reply_count + 1)
        }
      />
    }
    if @wording.topic is some(saved) {
      <p class="muted fine" role="status">
        "“{saved.title}” is on the waiting list until you open a thread. What you change here doesn't reword it."
      </p>
    } else if @choices.is_full {
      <WaitingOffer
        removal={@removal}
        on.click={
          await waiting_offer.join(@draft.topic.value(), @removal)

          // The list doesn't keep a note or a quote, so one that has been begun stays here.
          if @draft.conclusion.note.text().is_blank()
              and @draft.conclusion.quote.text.text().is_blank() {
            form.reset()
            router.push("/")
          }
        }
      />
    }
  </form>
}
