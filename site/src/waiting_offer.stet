// Joining the waiting list, with the topic that's in the form.
import calls
import ../../src/removals { ShownRemoval }
import ../../src/topics { Topic }
import ../../src/waiting

// Its button doesn't send the form, since joining needs no note.
pub view WaitingOffer(removal: ShownRemoval?, ...button) {
  <section class="stack step">
    <hgroup>
      <h2>"Or wait for your turn"</h2>
      <p>"Everyone can read a waiting topic, and you're told when there's a thread to close."</p>
    </hgroup>
    if removal is some(notice) {
      <p class="alert warning">
        "Joining again clears the notice above about “{notice.topic.title}”."
      </p>
    }
    <div><button type="button" ...>"Join the waiting list"</button></div>
  </section>
}

pub fn join(typed: Topic?, shown: ShownRemoval?) {
  incomplete =
    calls.invalid("Enter a title of up to 120 characters, and a message of up to 10,000.")
  topic = typed else fail incomplete

  // Only the server knows which characters show nothing, and then it names the field.
  await Server.waiting.join(topic, shown) catch refusal {
    fail if refusal.field is none { refusal } else { incomplete }
  }
}
