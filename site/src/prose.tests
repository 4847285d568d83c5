fn addresses(text: Str) -> List<Text> {
  pieces(text).filter(piece => piece.is_address).map(piece => piece.text)
}

expect addresses("See https://a.example/x?y=1, or (http://b.example).")
  == ["https://a.example/x?y=1", "http://b.example"]

expect addresses("Café: https://a.example/Thread_(yarn)\nMore")
  == ["https://a.example/Thread_(yarn)"]

expect addresses("See “https://a.example/x” (or https://a.example/Thread_(yarn)).")
  == ["https://a.example/x", "https://a.example/Thread_(yarn)"]

expect addresses("javascript:alert(1) and http").is_empty()

test "the pieces add up to what was typed" (parts: List<Text>) {
  text = parts.join(each("https://", " http://a.example/."))
  expect pieces(text).map(piece => piece.text).join("") == text
}
