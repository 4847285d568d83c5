// Text that someone typed, with its web addresses made into links.

pub view Prose(text: Str, ...p) {
  <p class="prose" ...>
    for i, piece in pieces(text.trim()) key i {
      if piece.is_address and safe_href(piece.text) is some(address) {
        <a href={address} target="_blank" rel="noopener noreferrer">{piece.text}</a>
      } else {
        {piece.text}
      }
    }
  </p>
}

data Piece { text: Text, is_address: Bool = false }

const address_ends = ascii_set(" \t\r\n<>\"")

fn pieces(text: Str) -> List<Piece> {
  var found = List<Piece>(), done = 0, at = 0
  while at < text.size {
    if not (text.bytes[at..].starts_with("https://") or text.bytes[at..].starts_with("http://")) {
      at += 1
      continue
    }

    address = leading_address(text[at..])
    found.push(Piece { text: text[done..at] })
    found.push(Piece { text: address, is_address: true })
    at += address.size
    done = at
  }

  found.push(Piece { text: text[done..] })
  found
}

// Punctuation at the end belongs to the sentence, unless it closes a bracket in the address.
fn leading_address(text: Str) -> Str {
  var end = text.find_in(address_ends) else text.size
  has_bracket = text[..end].has('(')
  while text[end - 1] is '.' | ',' | ';' | ':' | '!' | '?'
      or (text[end - 1] == ')' and not has_bracket) {
    end -= 1
  }

  text[..end]
}
