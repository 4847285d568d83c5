// Text that someone typed, with its web addresses made into links.

pub view Prose(text: Str, ...p) {
  <p class="prose" ...>
    for i, piece in pieces(text.trim()) key i {
      if piece.is_address and safe_href(piece.text) is some(address) {
        <a href={address} target="_blank" rel="noopener noreferrer">{piece.text}</a>
      } else {
        {piece.text}
      }
    }
  </p>
}

data Piece { text: Text, is_address: Bool = false }

fn pieces(text: Str) -> List<Piece> {
  var found = List<Piece>(), done = 0, at = 0
  while at < text.size {
    if not (text.bytes[at..].starts_with("https://") or text.bytes[at..].starts_with("http://")) {
      at += 1
      continue
    }

    address = leading_address(text[at..])
    found.push(Piece { text: text[done..at] })
    found.push(Piece { text: address, is_address: true })
    at += address.size
    done = at
  }

  found.push(Piece { text: text[done..] })
  found
}

// An address stops at a bracket that it didn't open, and punctuation at its end is the sentence's.
fn leading_address(text: Str) -> Str {
  var size = 0, end = 0, open_brackets = 0
  for c in text.chars {
    if c is '(' | '[' { open_brackets += 1 }
    if c is ')' | ']' { open_brackets -= 1 }
    if open_brackets < 0 or never_in_address.contains("{c}") { break }
    size += "{c}".size
    if not never_last.contains("{c}") { end = size }
  }

  text[..end]
}

const never_in_address = " \t\r\n\u{a0}\u{202f}\u{3000}<>\"`“”«»…—。、，；：！？（）「」"
const never_last = ".,;:!?'’"
