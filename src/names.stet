// Which names can be told apart on a screen, and which texts can be seen there at all.
import unicode
import server/account

// Whether a name shows something, and has no character that hides itself or reorders the others.
pub fn is_legible(name: Str) -> Bool {
  claim if name.is_blank() { not result }

  if name.is_blank() { return false }
  drawn = unicode.split_where(name, only_shapes_others).join("")
  unicode.display_width(unicode.trim(drawn)) > 0
    and not drawn.chars.any(may_be_blank)
    and unicode.split_where(drawn, is_full_space).all(word => account.is_visible_name(word))
}

// Whether a text has anything but spaces, joiners and the characters that a name can't have.
pub fn shows_something(text: Str) -> Bool {
  text.chars.any(c => not is_full_space(c) and not only_shapes_others(c) and is_legible("A{c}"))
}

// Joiners and variation selectors, which some names and emoji need. Comparing names ignores them.
fn only_shapes_others(c: Char) -> Bool {
  c is '\u{200c}' | '\u{200d}' | '\u{fe00}'..='\u{fe0f}' | '\u{e0100}'..='\u{e01ef}'
}

// A narrower space could hide inside a word.
fn is_full_space(c: Char) -> Bool { c is ' ' | '\u{a0}' | '\u{3000}' }

// `is_visible_name` lets some of these through, but a font may draw them as nothing.
fn may_be_blank(c: Char) -> Bool {
  unicode.category(c) is :format
    or c is '\u{303f}' | '\u{fffc}' | '\u{13441}' | '\u{13442}' | '\u{16fe4}' | '\u{1d159}'
}
