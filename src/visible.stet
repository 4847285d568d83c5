// Which texts can be seen on a screen, and the refusal of those that can't.
import calls
import json { Json }
import unicode
import server/account as accounts
import ./rows { Message, Note, Reason, Title }

// Whether a text has anything but spaces, joiners and hidden characters.
pub fn shows_something(text: Str) -> Bool {
  // The letter is something for an accent to sit on.
  text.chars.any(c => not is_full_space(c) and not only_shapes_others(c) and hides_nothing("A{c}"))
}

// Whether a text has no character that hides itself or reorders the others. That includes joiners,
// so take those out first.
pub fn hides_nothing(text: Str) -> Bool {
  not text.chars.any(may_be_blank)
    and unicode.split_where(text, is_full_space).all(word => accounts.is_visible_name(word))
}

// Joiners and variation selectors, which some names and emoji need.
pub fn only_shapes_others(c: Char) -> Bool {
  c is '\u{200c}' | '\u{200d}' | '\u{fe00}'..='\u{fe0f}' | '\u{e0100}'..='\u{e01ef}'
}

// A narrower space could hide inside a word.
fn is_full_space(c: Char) -> Bool { c is ' ' | '\u{a0}' | '\u{3000}' }

// `is_visible_name` lets some of these through, but a font may draw them as nothing.
fn may_be_blank(c: Char) -> Bool {
  unicode.category(c) is :format
    or c is '\u{303f}' | '\u{fffc}' | '\u{13441}' | '\u{13442}' | '\u{16fe4}' | '\u{1d159}'
}

// ## Refusals

// Text that shows nothing is refused as a blank is. That isn't a `where` on these types, since text
// that was saved without it still has to load.
pub fn check_title(title: Title, field: Str) { check(title, blank_title, field) }
pub fn check_message(message: Message, field: Str) { check(message, blank_message, field) }
pub fn check_note(note: Note, field: Str) { check(note, blank_note, field) }
pub fn check_reason(reason: Reason) { check(reason, blank_reason, field: "reason") }

fn check(text: Str, refusal: Str, field: Str) {
  if not shows_something(text) { fail calls.invalid(refusal, field) }
}

const blank_title = refusal_of_blank<Title>()
const blank_message = refusal_of_blank<Message>()
const blank_note = refusal_of_blank<Note>()
const blank_reason = refusal_of_blank<Reason>()

// The message after a `where` can't be a constant, so the build gets it by giving the type a blank.
fn refusal_of_blank<T: Json + Owned>() -> Text {
  _ = json.decode<T>(`""`) catch error { return "{error.reason}" }
  panic("each of those types refuses a blank")
}
