// One thread, and the form for replying to it.
import drafts
import editing { Draft }
import ../../src/rows { Message }
import ../../src/threads
import ./closing_note { ClosingNote }
import ./layout { Shell }
import ./posts { Posts }
import ./thread_header { ThreadHeader }

view ThreadScreen(id: Text) at "/threads/{id}" in Shell {
  live thread = await Server.threads.conversation(id)

  <title>{@thread.title}</title>
  <div class="reading stack place-{@thread.place}">
    <ThreadHeader thread={@thread}/>
    if @thread.entry is some(entry) {
      <article class="card stack leaf">
        <p class="eyebrow">"Where it ended up"</p>
        <ClosingNote entry={entry}/>
      </article>
    }
    <Posts thread={@thread}/>
    if @thread.entry is none { <ReplyForm id={id}/> }
  </div>
}

view ReplyForm(id: Str) {
  var draft = Draft<Message>.blank()

  <form
    edits={edit @draft}
    key={id}
    on.submit={
      await Server.threads.reply(id, form)
      form.reset()
    }
  >
    <div>
      <textarea
        aria-label="Your reply"
        placeholder="Add to the conversation"
        value={edit @draft}
        required
        on.keydown={if event.key == "Enter" and (event.ctrl or event.meta) { form.submit() }}
      ></textarea>
    </div>
    <drafts.Autosave name="reply"/>
    <footer><button class="primary">"Reply"</button></footer>
  </form>
}
