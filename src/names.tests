test "the names that people really have are legible" {
  expect is_legible(
    each(
      " Ann  Lee ",
      "Ann\u{a0}O’Brien-Smith Jr.",
      "Zoe\u{308}",
      "山田\u{3000}太郎",
      "葛\u{e0100}城",
      "علی\u{200c}رضا",
      "प्रिया",
      "김민준",
      "Bo 👩\u{200d}💻❤\u{fe0f}",
    )
  )
}

test "a name that shows nothing isn't legible" {
  expect not is_legible(each("\u{fe0f}", "\u{200d} \u{fe0f}", "\u{200e}", "\u{3164}", "\u{308}"))
}

test "of Unicode's controls, format characters and spaces, a name may have just five" {
  var allowed = List<Int>()
  for code in 0..=0xe0fff {
    c = Char.of(code) else continue
    is_unseen = unicode.category(c) is :control | :format | :space_separator | :line_separator
      | :paragraph_separator
    if is_unseen and is_legible("A{c}nn") { allowed.push(code) }
  }

  expect allowed == [0x20, 0xa0, 0x200c, 0x200d, 0x3000]
}
