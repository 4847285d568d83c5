fn addresses(text: Str) -> List<Text> {
  pieces(text).filter(piece => piece.is_address).map(piece => piece.text)
}

expect addresses("See https://a.example/x?y=1, or (http://b.example).")
  == ["https://a.example/x?y=1", "http://b.example"]

expect addresses("Café: https://a.example/Thread_(yarn)\nMore")
  == ["https://a.example/Thread_(yarn)"]

expect addresses("See “https://a.example/x” (or https://a.example/Thread_(yarn)).")
  == ["https://a.example/x", "https://a.example/Thread_(yarn)"]

expect addresses("javascript:alert(1) and http").is_empty()

test "the pieces add up to what was typed" (parts: List<Text>) {
  text = parts.join(each("https://", " http://a.example/."))
  expect pieces(text).map(piece => piece.text).join("") == text
}

test "a link is just the address, whatever the sentence puts round it" {
  address = each(
    "http://a.example",
    "https://a.example/x?tags[]=1&y=2,3#z",
    "https://a.example/Thread_(yarn)",
    "https://a.example/Bose–Einstein/L’été/O'Brien/ハリー・ポッター",
    "http://[::1]:8080/",
  )

  for sentence in [
    "(@)", "(see @).", "[@]", "[a link](@), and", "<@>", `"@"`, "'@'", "“@”", "‘@’,", "«@»", "„@“",
    "`@`", "@…", "@—or not", "@\u{a0}!", "「@」を", "（@）", "@。次", "@，然后", "@\u{3000}次",
  ] {
    expect addresses(sentence.replace("@", address)) == [address]
  }
}
