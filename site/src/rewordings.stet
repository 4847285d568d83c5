// Keeps the form in step with its writer's waiting topic, which they can reword somewhere else.
import calls { CallError }
import editing { Draft }
import ../../src/topics { Topic }
import ../../src/waiting { Wording }
import ./prose { Prose }

// What the form last took from the waiting list. Browsers store drafts under these fields' names.
pub data Source {
  // While the form has just these words, a rewording replaces them. With none, it replaces nothing.
  topic: Topic?,

  // How many rewordings the form has taken in. A draft from a release that didn't count them has 0.
  rewordings: Int = 0,
}

pub fn Source.of(wording: Wording) -> Source {
  Source { topic: wording.topic, rewordings: wording.rewordings }
}

// Someone whose note crossed a rewording has asked for the form's words, so it then keeps them.
pub fn hear_refusal(edit source: Draft<Source>, refusal: CallError) {
  if refusal.code == "reworded" { source.topic.set(none) }
}

type Stance =
  | up_to_date  // The form has taken in every rewording.
  | following   // It's about to take the list's words, which loses nothing of its writer's.
  | asking      // It has missed a rewording, and its writer has to choose which words to use.

fn stance_of(typed: Topic?, source: Draft<Source>, wording: Wording, is_sending: Bool) -> Stance {
  is_behind = source.rewordings.value() != wording.rewordings

  // Words that are on their way to the server mustn't change under their writer.
  if wording.topic is some(saved) and typed is some(words) and not is_sending {
    if is_behind and words == source.topic.value() { return :following }

    // A form that already has the list's words, as it does on joining, counts as taken from there.
    if words == saved and source.value() != Source.of(wording) { return :following }
  }

  if is_behind { :asking } else { :up_to_date }
}

// An untouched form takes a new preset by itself, just after the draw that brings it. Setting its
// words before then would count as an edit, and leave a draft. There's no event to wait for, so
// this is long enough for several draws, and too short for anyone to notice.
const time_for_preset = 100ms

// Has the form follow a rewording, or else asks about it.
pub view Rewordings(
  edit topic: Draft<Topic>,
  edit source: Draft<Source>,
  wording: Wording,
  has_chosen_thread: Bool,
  is_sending: Bool,
) {
  live stance = stance_of(@topic.value(), @source, wording, is_sending)

  fn use_saved(saved: Topic) {
    @topic.set(saved)
    @source.set(Source.of(wording))
  }

  task follow {
    run while @stance is :following
    restart on wording

    // Choosing a thread is an edit, after which the form ignores its preset.
    if not has_chosen_thread { await sleep(time_for_preset) }
    if wording.topic is some(saved) { use_saved(saved) }
  }

  if @stance is :asking {
    <WhichWords
      saved={wording.topic}
      on.use={use_saved(value)}
      on.keep={@source.set(Source.of(wording))}
    />
  }
}

// `saved` is none if the topic has since left the list.
view WhichWords(saved: Topic?, on.use: Topic, on.keep) {
  <section class="card stack caution reworded" role="alert">
    <h2>"You've reworded your waiting topic since you began this"</h2>
    if saved is some(topic) {
      <p>"The form has kept your words above. These are the ones that you saved:"</p>
      <div class="stack set-off"><h3>{topic.title}</h3><Prose text={topic.message}/></div>
    } else {
      <p>"It has left the list too, so check that the words above are the ones that you want."</p>
    }
    <div class="row">
      if saved is some(topic) {
        <button type="button" on.click={on.use(topic)}>"Use the saved words"</button>
      }
      <button type="button" on.click={on.keep()}>"Keep mine"</button>
    </div>
  </section>
}
