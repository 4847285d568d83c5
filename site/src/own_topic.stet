// What the room tells someone about their own waiting topic, and what they can do with it.
import calls
import editing { Draft }
import locale
import widgets/dialog
import ../../src/topics { Topic, WholeTopic }
import ../../src/turns { Turn }
import ../../src/waiting
import ./layout { Field }

pub view OwnTopic(own: WholeTopic, turn: Turn) {
  live decision = calls.deciding_on(own)
  var is_rewording = false

  action withdraw() {
    skip if running

    if await dialog.confirm(
      "Withdraw your topic?",
      detail: "Its text isn't kept, and if you join again you'll be last.",
      accept: "Withdraw",
      is_destructive: true,
    ) {
      await Server.waiting.withdraw(@decision.seen)
    }
  }

  <section class="card stack own-topic" class.has-turn={turn.has_come} tabindex="-1">
    <p class="eyebrow">"Your waiting topic"</p>
    <h2>{own.topic.title}</h2>
    <p class="turn" role="status">
      if turn.has_come {
        <strong>"It's your turn."</strong> " " <a href="/new">"Choose a thread to close"</a>
      } else {
        "{place_in_line(turn)} If nobody acts, your turn comes on {locale.date_time(turn.comes_at)}."
      }
    </p>
    if @is_rewording {
      <TopicEditor topic={own.topic} on.close={@is_rewording = false}/>
    } else {
      <div class="row">
        <button class="small" on.click={@is_rewording = true}>"Reword"</button>
        <button class="small ghost" on.click={withdraw()}>"Withdraw my topic"</button>
      </div>
    }
  </section>
}

fn place_in_line(turn: Turn) -> Text {
  if turn.topics_ahead == 0 { return "You're first in line." }
  "{turn.topics_ahead.with_noun("topic is", "topics are")} ahead of yours."
}

view TopicEditor(topic: Topic, on.close) {
  var draft = Draft.of(topic)

  <form
    edits={edit @draft}
    key={1}
    on.submit={
      await Server.waiting.reword(form)
      on.close()
    }
  >
    <Field label="Title" value={edit @draft.title} required autofocus/>
    <div>
      <label>"First message" <textarea value={edit @draft.message} required></textarea></label>
    </div>
    <footer>
      <button>"Save"</button>
      <button type="button" class="ghost" on.click={on.close()}>"Cancel"</button>
    </footer>
  </form>
}
