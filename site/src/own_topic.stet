// What the room tells someone about their own waiting topic, and what they can do with it.
import calls
import editing { Draft }
import widgets/dialog
import ../../src/starting { Topic }
import ../../src/waiting { WholeTopic }
import ./layout { Field }

pub view OwnTopic(own: WholeTopic) {
  live decision = calls.deciding_on(own)
  var is_rewording = false

  action withdraw() {
    skip if running

    if await dialog.confirm(
      "Withdraw your topic?",
      detail: "Its text isn't kept, and if you join again you'll be last.",
      accept: "Withdraw",
      is_destructive: true,
    ) {
      await Server.waiting.withdraw(@decision.seen)
    }
  }

  <section class="card stack own-topic" tabindex="-1">
    <p class="eyebrow">"Your waiting topic"</p>
    <h2>{own.topic.title}</h2>
    if @is_rewording {
      <TopicEditor topic={own.topic} on.close={@is_rewording = false}/>
    } else {
      <div class="row">
        <button class="small" on.click={@is_rewording = true}>"Reword"</button>
        <button class="small ghost" on.click={withdraw()}>"Withdraw my topic"</button>
      </div>
    }
  </section>
}

view TopicEditor(topic: Topic, on.close) {
  var draft = Draft.of(topic)

  <form
    edits={edit @draft}
    key={1}
    on.submit={
      await Server.waiting.reword(form)
      on.close()
    }
  >
    <Field label="Title" value={edit @draft.title} required autofocus/>
    <div><label>"First message" <textarea value={edit @draft.message} required></textarea></label></div>
    <footer>
      <button>"Save"</button>
      <button type="button" class="ghost" on.click={on.close()}>"Cancel"</button>
    </footer>
  </form>
}
