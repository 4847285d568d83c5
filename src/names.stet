// Which names can be told apart on a screen.
import unicode
import ./visible

// Whether a name shows something, and has no character that hides itself or reorders the others.
pub fn is_legible(name: Str) -> Bool {
  claim if name.is_blank() { not result }

  if name.is_blank() { return false }
  drawn = unicode.split_where(name, visible.only_shapes_others).join("")
  unicode.display_width(unicode.trim(drawn)) > 0 and visible.hides_nothing(drawn)
}
