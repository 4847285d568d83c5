// One thread. An open one ends with a form for replying, and a closed one begins with its note.
import drafts
import editing { Draft }
import ../../src/disputes { Case }
import ../../src/history { Entry }
import ../../src/reading { Progress }
import ../../src/rows { Message }
import ../../src/rulings
import ../../src/threads
import ./closing_note { ClosingNote, OriginalNote }
import ./dispute_views { DisputeForm, OpenDisputes }
import ./layout { Shell }
import ./posts { Posts }
import ./ruling_views { PastRulings }
import ./thread_header { ThreadHeader }

view ThreadScreen(id: Text) at "/threads/{id}" in Shell {
  live thread = await Server.threads.conversation(id)
  live case = await Server.disputes.current(id)
  live record = await Server.rulings.record(id)
  live bookmark = await Server.reading.bookmark(id)
  live shown = Progress {
    posts: @thread.posts.size,
    notes: if @thread.entry is none { 0 } else { 1 + @record.size },
  }

  // These are vars so that they keep what was new on arrival, after the bookmark has moved.
  var left_off_at = if @bookmark.posts < @thread.posts.size { @bookmark.posts } else { 0 }
  var notes_read = @bookmark.notes

  task go_to_unread {
    if @left_off_at > 0 and @thread.entry is none { Window.scroll_to("unread") }
  }

  task move_bookmark {
    restart on @shown

    // If this fails, the thread only stays marked as new, which isn't worth interrupting anyone
    // for.
    if @shown != @bookmark {
      await Server.reading.mark(id, @shown) catch _ {}
    }
  }

  <title>{@thread.title}</title>
  <div class="reading stack place-{@thread.place}">
    <ThreadHeader thread={@thread}/>
    if @thread.entry is some(entry) and @case is some(case) { <Ending entry={entry} case={case}/> }
    if @thread.original is some(original) { <OriginalNote original={original}/> }
    if not @record.is_empty() {
      // The key unfolds it afresh for each new ruling, which the bookmark is about to pass.
      <PastRulings key={@record.size} record={@record} is_unfolded={@notes_read < @shown.notes}/>
    }
    <Posts thread={@thread} posts_read={@left_off_at}/>
    if @thread.entry is none { <ReplyForm id={id}/> }
  </div>
}

view Ending(entry: Entry, case: Case) {
  <article class="card stack leaf">
    <p class="eyebrow">"Where it ended up"</p>
    <ClosingNote entry={entry}/>
    if case.may_dispute { <DisputeForm case={case}/> }
  </article>
  if not case.disputes.is_empty() { <OpenDisputes case={case}/> }
}

view ReplyForm(id: Str) {
  var draft = Draft<Message>.blank()

  <form
    edits={edit @draft}
    key={id}
    on.submit={
      await Server.threads.reply(id, form)
      form.reset()
    }
  >
    <div>
      <textarea
        aria-label="Your reply"
        placeholder="Add to the conversation"
        value={edit @draft}
        required
        on.keydown={if event.key == "Enter" and (event.ctrl or event.meta) { form.submit() }}
      ></textarea>
    </div>
    <drafts.Autosave name="reply"/>
    <footer><button class="primary">"Reply"</button></footer>
  </form>
}
