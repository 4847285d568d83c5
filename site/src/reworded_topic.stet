// Asks which words to open a thread with, when the form's are older than a rewording on the list.
import ../../src/topics { Topic }
import ./prose { Prose }

// `saved` is none if the topic has since left the list.
pub view RewordedTopic(saved: Topic?, on.use: Topic, on.keep) {
  <section class="card stack caution reworded" role="alert">
    <h2>"You've reworded your waiting topic since you began this"</h2>
    if saved is some(topic) {
      <p>"The form has kept your words above. These are the ones that you saved:"</p>
      <div class="stack set-off"><h3>{topic.title}</h3><Prose text={topic.message}/></div>
    } else {
      <p>"It has left the list too, so check that the words above are the ones that you want."</p>
    }
    <div class="row">
      if saved is some(topic) {
        <button type="button" on.click={on.use(topic)}>"Use the saved words"</button>
      }
      <button type="button" on.click={on.keep()}>"Keep mine"</button>
    </div>
  </section>
}
