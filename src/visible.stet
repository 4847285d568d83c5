// These refuse text that shows nothing, in the words that its type has for a blank. They aren't a
// `where` on those types, since text that was saved without them still has to load.
import calls
import ./names
import ./rows { Message, Note, Reason, Title }

pub fn check_title(title: Title, field: Str) {
  check(title, "Enter a title of up to 120 characters.", field)
}

pub fn check_message(message: Message, field: Str) {
  check(message, "Write a message of up to 10,000 characters.", field)
}

pub fn check_note(note: Note, field: Str) {
  check(note, "Say where the thread ended up, in up to 2,000 characters.", field)
}

pub fn check_reason(reason: Reason) {
  check(reason, "Give a reason of up to 2,000 characters.", field: "reason")
}

fn check(text: Str, refusal: Str, field: Str) {
  if not names.shows_something(text) { fail calls.invalid(refusal, field) }
}
