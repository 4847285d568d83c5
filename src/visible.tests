import calls { Edit, Seen }
import test_tabs { BrowserTab, css }
import server/scenarios { stored_rows, wait }
import ./account { signed_in }
import ./helpers {
  begin_note, case_as_seen, closed_thread, join_list, object, say, send_button, topic,
}
import ./main { play }
import ./room
import ./starting { Conclusion }
import ./threads
import ./topics { Topic }
import ./waiting
import ./disputes
import ./rulings

with scenarios

test "no space, control, format character or character that Unicode says to ignore shows anything" {
  for code in 0..=0xe0fff {
    c = Char.of(code) else continue
    is_unseen = unicode.is_default_ignorable(c)
      or unicode.category(c) is :control | :format | :space_separator | :line_separator
        | :paragraph_separator
    if is_unseen { expect not shows_something("{c} {c}") }
  }
}

table Unseen    | text: Str {
  space         | " "
  line_break    | "\n"
  wide_space    | "\u{3000}"
  filler        | "\u{3164}"
  blank_braille | "\u{2800}"
  placeholder   | "\u{fffc}"
  joiner        | "\u{200d}"
  selector      | "\u{fe0f}"
  reversal      | "\u{202e}"
}

test "one character that's drawn is enough, whatever is around it" (
  before: List<Unseen>,
  after: List<Unseen>,
) {
  (start, end) = (before.map(it => it.text).join(""), after.map(it => it.text).join(""))
  expect not shows_something("{start}{end}")
  for drawn in [".", "a", "山", "ع", "🧵", "\u{2801}", "\u{1161}", "\u{308}"] {
    expect shows_something("{start}{drawn}{end}")
  }
}

// ## Each call that takes a title, a post or a reason

const no_title = "Enter a title of up to 120 characters."
const no_message = "Write a message of up to 10,000 characters."
const no_reason = "Give a reason of up to 2,000 characters."

table Use           | refusal: Str {
  title             | no_title
  first_message     | no_message
  replacing_title   | no_title
  replacing_message | no_message
  reply             | no_message
  edited_post       | no_message
  waiting_title     | no_title
  waiting_message   | no_message
  reworded_title    | no_title
  reworded_message  | no_message
  dispute           | no_reason
  reason_to_stand   | no_reason
}

fn all_rows() -> List<scenarios.StoredRow> {
  ["threads", "posts", "waiting", "rewordings", "disputes", "rulings"].flat_map(
    name => stored_rows(name)
  )
}

// Makes a call that would work with ordinary text, and returns its refusal, if any.
fn try_text(use: Use, text: Str) -> Text? {
  ann = signed_in("admin")
  (title, message, reason) = (try Title.of(text), try Message.of(text), try Reason.of(text))
  usual = topic("Offsite")
  words = if use.refusal == no_title {
    Topic { ..usual, title }
  } else {
    Topic { ..usual, message }
  }

  id = if use is :title | :first_message { "" } else { closed_thread(ann, ann) }
  third = if id == "" { "" } else { copy ann.send(Server.room.open_threads())[2].id }
  if use is :edited_post { say(ann, third, "Soup?") }
  if use is :reworded_title | :reworded_message { ann.send(Server.waiting.join(usual)) }
  if use is :reason_to_stand { object(ann, id, "No.") }

  before = all_rows()
  conclusion = Conclusion { thread_id: third, posts_seen: 1, note: "We agreed." }
  reply = match use {
    :title | :first_message => ann.post_call(Server.starting.start(words))
    :replacing_title | :replacing_message =>
      ann.post_call(Server.starting.replace(words, conclusion, 0))
    :reply => ann.post_call(Server.threads.reply(third, message))
    :edited_post => ann.post_call(Server.threads.reword(third, 2, Edit.of("Soup?", message)))
    :waiting_title | :waiting_message => ann.post_call(Server.waiting.join(words))
    :reworded_title | :reworded_message =>
      ann.post_call(Server.waiting.reword(Edit.of(usual, words)))
    :dispute => ann.post_call(Server.disputes.raise(id, Seen.of("We agreed."), reason))
    :reason_to_stand => ann.post_call(Server.rulings.uphold(case_as_seen(ann, id), reason))
  }

  expect (all_rows() == before) == (reply.status() != 200)
  if reply.status() == 200 { none } else { reply.text_at("message") }
}

test "text that shows nothing is refused as a blank is, and one sign that shows will do" {
  set_time_limit(2m)
  use = each(Use.all)
  (text, is_refused) =
    each(("\u{3164}", true), ("\u{2800} \u{2800}", true), ("👍", false), (".", false))
  play(() => {
    expect try_text(use, text) == if is_refused { some(use.refusal) } else { none }
  })
}

// Checks that a field's hidden text gets just what a blank gets, and is kept. A form with only one
// field shows the server's refusal at its end, and any other shows it where a blank's goes.
fn check_field(tab: BrowserTab, field: Str, button: Str, is_alone: Bool = false) {
  var messages = List<List<Text>>(), at_fields = List<Int>()
  for text in [" ", "\u{3164}"] {
    tab.type(field, text)
    tab.click(button)
    expect tab.value(field) == text
    messages.push(tab.texts(css(".field-error, .form-error, #notices p")))
    at_fields.push(tab.count(css(".field-error")))
  }

  expect messages[0].size == 1 and messages[1] == messages[0]
  expect is_alone or at_fields[1] == at_fields[0]
  tab.type(field, "Fine")
}

test "each form treats text that shows nothing as it does a blank" with test_tabs {
  set_time_limit(2m)
  play(() => {
    ann = signed_in("admin")
    tab = ann.open_tab("/new")
    tab.type("First message", "Fine")
    for field in ["Title", "First message"] { check_field(tab, field, "Open the thread") }

    id = closed_thread(ann, ann)
    wait(3s)
    for field in ["Title", "First message"] { check_field(tab, field, "Join the waiting list") }
    begin_note(tab, "T3")
    for field in ["Title", "First message"] { check_field(tab, field, send_button) }

    join_list(ann, "Offsite")
    tab.visit("/")
    tab.click("Reword")
    for field in ["Title", "First message"] { check_field(tab, field, "Save") }

    tab.visit("/threads/{ann.send(Server.room.open_threads())[2].id}")
    check_field(tab, "Your reply", "Reply", is_alone: true)
    tab.click("Reply")
    tab.click("Edit post 2")
    check_field(tab, "Your post", "Save", is_alone: true)

    tab.visit("/threads/{id}")
    tab.click("Dispute this note")
    check_field(tab, "What does it get wrong?", "Send dispute")
    tab.click("Send dispute")
    tab.click("Let it stand")
    check_field(tab, "Why does it stand?", "Save answer")
  })
}
