import server/scenarios { TestClient, wait }
import ./account { joined }
import ./helpers { closing_call, open_titles, say, start_thread }
import ./main { play }
import ./rows { Message, Post }
import ./starting { Topic }

with scenarios

const bos_post = "Thanks, all. We'll go to Lisbon in May. I'll book it."
const decision = "We'll go to Lisbon in May."

// Returns the text that's saved for a quote of a thread's only post.
fn saved_text(post: Message, typed: Str, post_number: Int = 1) -> Text? {
  var db = State {}
  db.add_post("1", Post { author_id: "bo", text: post, posted_at: Moment.epoch() })
  for _ in 0..2 {
    db.add_post("2", Post { author_id: "bo", text: post, posted_at: Moment.epoch() })
  }

  checked(db, "1", TypedQuote { post_number, text: typed })?.text
}

test "a quote is saved without the space at its ends, and a blank one is dropped" {
  space = each("", " ", "\r\n\t", "\u{a0}\u{3000}", " ".repeat(600))
  expect saved_text(bos_post, "{space}{decision}{space}") == decision
  expect saved_text(bos_post, space) is none
  expect saved_text("Yes\u{3164}\u{200b}", "{space}\u{3164}\u{200b}") is none
}

test "a quote has up to 500 characters, however many bytes they take" {
  letter = each("a", "é", "🧵")
  expect saved_text(letter.repeat(600), " {letter.repeat(500)} ") == letter.repeat(500)
  expect saved_text(letter.repeat(600), letter.repeat(501)) fails e and e.message.contains("500")
}

test "a quote that was reworded, added to or cut in the middle is refused" {
  typed = each("We will go to Oslo.", "We will not go. Ever.", "We will go.", "we will not go.")
  expect saved_text("We will not go.", typed) fails e and e.message.contains("word for word")
}

test "a quote comes from a post of the thread that's being closed" {
  post_number = each(0, -1, 2, Int.max_value())
  expect saved_text(bos_post, decision, post_number) fails e
    and e.message.starts_with("That post isn't in this thread.")
}

test "a quote may have its post's line breaks, or those that a browser's field makes of them" {
  typed = each("Lisbon\r\nin\rMay", "Lisbon\nin\nMay")
  expect saved_text("To Lisbon\r\nin\rMay!", typed) == typed
}

test "any passage of a post can be quoted" (before: Text, passage: Text, after: Text) {
  post = Message.of("{before}A{passage}Z{after}") else return
  typed = Passage.of("A{passage}Z") else return
  expect saved_text(post, typed) == typed
}

// ## Through the server

data Team { ann: TestClient, bo: TestClient, cy: TestClient, id: Text }

// Ann starts T1 on March 1, and Bo replies on March 2. On March 4, T1 to T7 are all quiet.
fn quiet_room(reply: Message = bos_post) -> Team {
  (ann, bo, cy) = (joined("Ann"), joined("Bo"), joined("Cy"))
  id = ann.send(Server.starting.start(Topic { title: "T1", message: "Where should we meet?" }))
  for number in 2..=7 { _ = start_thread(ann, "T{number}") }
  wait(24h)
  say(bo, id, reply)
  wait(48h)
  Team { ann, bo, cy, id }
}

// The call that closes T1, and quotes this from Bo's post.
fn Team.quoting(self, text: Str) -> calls.ExportCall<Text> {
  closing_call(@id, 2, note: "The offsite is settled.", quote: TypedQuote { post_number: 2, text })
}

test "a note that puts words in someone's mouth closes nothing" {
  play(() => {
    team = quiet_room()
    for forged in ["We'll go to Oslo in May.", "Where should we meet?"] {
      expect team.cy.send(team.quoting(forged)) fails e and e.message.contains("word for word")
    }

    expect open_titles(team.cy) == "T1 T2 T3 T4 T5 T6 T7"
    _ = team.cy.send(team.quoting(decision))
    expect open_titles(team.cy) == "New T2 T3 T4 T5 T6 T7"
  })
}
