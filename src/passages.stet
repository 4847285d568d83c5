// Where a quote lies in its post, and whether it keeps that post's words whole.
import unicode

pub type Finding = missing | cuts_a_word | whole_words

// Looks for a new quote in its post.
pub fn look_for(post: Str, passage: Str) -> Finding {
  claim (result is not :missing) == is_word_for_word(post, passage)
  claim (result is :whole_words)
    == (is_word_for_word(post, passage) and has_whole_words(post, passage))

  // The passage is saved as it's sent, so its line breaks have to be the post's own, or those that
  // a field makes of them. Folding it too would let in a carriage return that the post never had.
  folded = fold_line_breaks(post)
  if not post.contains(passage) and not folded.contains(passage) { return :missing }

  // Either kind is now allowed, and words end in the same places with both.
  place = first_whole_place(folded.char_list(), characters(passage))
  if place is none { :cuts_a_word } else { :whole_words }
}

pub spec fn is_word_for_word(post: Str, passage: Str) -> Bool {
  post.contains(passage) or post.replace("\r\n", "\n").replace("\r", "\n").contains(passage)
}

// Whether the passage is somewhere in the post without starting or ending inside a word. This is
// for the rules and the claims, which check what `look_for` lets through.
pub fn has_whole_words(post: Str, passage: Str) -> Bool {
  claim result == any at: Int { is_whole_at(characters(post), characters(passage), at) }

  first_whole_place(characters(post), characters(passage)) is not none
}

// Whether a post goes on, with more than white space, before a passage and after it.
pub data Cuts { at_start: Bool, at_end: Bool }

pub fn cuts_of(post: Str, passage: Str) -> Cuts {
  spec whole = characters(post)
  spec part = characters(passage)
  claim any at in 0..=whole.size - part.size {
    whole[at..at + part.size] == part
      and result.at_start == whole[..at].any(c => not is_white(c))
      and result.at_end == whole[at + part.size..].any(c => not is_white(c))
      and (is_whole_at(whole, part, at) or not has_whole_words(post, passage))
      and every earlier in 0..at { not is_whole_at(whole, part, earlier) }
  }

  (text, quoted) = (characters(post), characters(passage))

  // A quote from an earlier release may have part of a word.
  start = first_whole_place(text, quoted)
    else first_place(text, quoted)
    else panic("a quote is a passage of its post")
  Cuts {
    at_start: not text[..start].all(is_white),
    at_end: not text[start + quoted.size..].all(is_white),
  }
}

// A browser's field turns every kind of line break into "\n".
fn fold_line_breaks(text: Str) -> Text { text.replace("\r\n", "\n").replace("\r", "\n") }

fn characters(text: Str) -> List<Char> { fold_line_breaks(text).char_list() }

fn first_place(post: [Char], passage: [Char]) -> Int? {
  for at in 0..=post.size - passage.size {
    if post[at..at + passage.size] == passage { return at }
  }

  none
}

fn first_whole_place(post: [Char], passage: [Char]) -> Int? {
  claim match result {
    some(at) => is_whole_at(post, passage, at)
      and every earlier in 0..at { not is_whole_at(post, passage, earlier) }
    none => every at: Int { not is_whole_at(post, passage, at) }
  }

  is_inside = insides_of_words(post)
  for at in 0..=post.size - passage.size {
    end = at + passage.size
    if not is_inside[at] and not is_inside[end] and post[at..end] == passage { return at }
  }

  none
}

spec fn is_whole_at(post: [Char], passage: [Char], at: Int) -> Bool {
  0 <= at <= post.size - passage.size
    and post[at..at + passage.size] == passage
    and not is_inside_word(post, at)
    and not is_inside_word(post, at + passage.size)
}

// Whether a cut just before this character would leave part of one word on each side.
spec fn is_inside_word(post: [Char], cut: Int) -> Bool {
  any first in 0..cut {
    any last in cut..post.size {
      can_end_word(post[first])
        and can_end_word(post[last])
        and every between in first..last { not separates_words(post[between]) }
    }
  }
}

// This takes one pass. Looking both ways from each cut would be slow in a long run of punctuation.
fn insides_of_words(post: [Char]) -> List<Bool> {
  claim result.size == post.size + 1
  claim every cut in 0..=post.size { result[cut] == is_inside_word(post, cut) }

  var is_inside = List.filled(post.size + 1, false), word_end: Int? = none
  for at, c in post {
    invariant is_inside.size == post.size + 1
    invariant every cut in 0..=post.size { is_inside[cut] == is_inside_word(post[..at], cut) }
    invariant if word_end is some(end) { 0 < end <= at and can_end_word(post[end - 1]) }
    invariant every i in 0..at {
      if word_end is some(end) {
        i < end or (not can_end_word(post[i]) and not separates_words(post[i]))
      } else {
        not can_end_word(post[i]) or any later in i..at { separates_words(post[later]) }
      }
    }

    if separates_words(c) {
      word_end = none
    } else if can_end_word(c) {
      if word_end is some(end) { is_inside[end..at + 1].fill(true) }
      word_end = at + 1
    }
  }

  is_inside
}

fn separates_words(c: Char) -> Bool { c.is_space() or c == '。' }

fn can_end_word(c: Char) -> Bool {
  not separates_words(c) and not unicode.category(c).label.starts_with("P") and not is_white(c)
}

// What's trimmed from a quote's ends. A byte order mark is, though it doesn't part two words.
fn is_white(c: Char) -> Bool { c.is_space() or c == '\u{feff}' }
