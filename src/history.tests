import test_tabs { css }
import server/scenarios { anonymous, becomes_true, wait }
import ./account { joined }
import ./helpers { closing_call, fill_room, say }
import ./main { play }

with scenarios

test "the history lists each note, newest first, and can be narrowed" with test_tabs {
  play(() => {
    (ann, bo, cy) = (joined("Ann"), joined("Bo"), joined("Cy"))
    ids = fill_room(ann)
    for _ in 0..2 { say(bo, ids[4]) }
    wait(48h)
    _ = cy.send(closing_call(ids[4], 3, note: "We'll meet at the café.", title: "Budget"))
    wait(24h)
    _ = bo.send(closing_call(ids[0], note: "We'll meet online.", title: "Hiring"))

    tab = bo.open_tab("/history")
    expect tab.texts(css("article h2")) == ["T1", "T5"]
    expect tab.texts(css(".note")) == ["We'll meet online.", "We'll meet at the café."]
    expect tab.texts(css(".voices")) == ["Ann · 0 replies", "Ann and Bo · 2 replies"]
    expect tab.texts(css(".signature")) == [
      "Closed by Bo on Mar 4, 2027, to make room for Hiring",
      "Closed by Cy on Mar 3, 2027, to make room for Budget",
    ]

    tab.type("Search", "CAFE meet t5")
    expect becomes_true(2s, () => tab.texts(css("article h2")) == ["T5"])
    tab.type("Search", "pizza")
    expect becomes_true(2s, () => tab.is_visible("No note here has those words."))
    tab.type("Search", "")
    tab.click("Threads I was in")
    expect becomes_true(2s, () => tab.texts(css("article h2")) == ["T5"])
    expect anonymous().send(Server.history.page(:everything, "", "")) fails e
      and e.kind is :signed_out
  })
}

test "the history starts empty, and then comes in pages, which a search starts over"
    with test_tabs {
  play(() => {
    ann = joined("Ann")
    first_visit = ann.open_tab("/history")
    expect first_visit.has_text(css(".empty"), "Nothing has been closed yet.")
    first_visit.close()
    var ids = fill_room(ann)
    for number in 0..22 {
      if number % 7 == 0 { wait(48h) }
      ids[number % 7] = ann.send(closing_call(ids[number % 7], note: "Note {number}"))
    }

    tab = ann.open_tab("/history")
    expect tab.texts(css(".note")) == List.filled_by(20, i => "Note {21 - i}")
    tab.click("Older notes")
    expect tab.texts(css(".note")) == ["Note 1", "Note 0"] and not tab.is_visible("Older notes")
    tab.type("Search", "21")
    expect becomes_true(2s, () => tab.texts(css(".note")) == ["Note 21"])
  })
}

test "someone who is replying as a thread closes sees its note, and keeps their words"
    with test_tabs {
  play(() => {
    (ann, bo) = (joined("Ann"), joined("Bo"))
    id = fill_room(ann)[0]
    wait(48h)
    tab = ann.open_tab("/threads/{id}")
    tab.type("Your reply", "A late thought")
    _ = bo.send(closing_call(id))
    expect becomes_true(5s, () => tab.texts(css(".note")) == ["We agreed."])
    expect not tab.is_visible("Reply") and tab.screen().contains("A late thought")

    tab.click("New")
    expect tab.texts(css("h1")) == ["New"]
    tab.click("T1")
    expect tab.address() == "/threads/{id}"
  })
}

test "a search of thousands of words is refused" {
  play(() => {
    request = `{"shelf":"everything","cursor":"","search":"` + "e ".repeat(30_000) + `"}`
    expect joined("Ann").post("/_calls/history/page", request).status() == 400
  })
}

test "the longest search works, and a longer one leaves the history on the screen" with test_tabs {
  play(() => {
    (ann, longest) = (joined("Ann"), "é".repeat(200))
    id = fill_room(ann)[0]
    wait(48h)
    _ = ann.send(closing_call(id, note: longest))
    tab = ann.open_tab("/history?search=pizza")
    tab.type("Search", longest)
    expect becomes_true(2s, () => tab.texts(css("article h2")) == ["T1"])
    expect tab.attribute("Search", "maxlength") == "200"
    expect ann.open_tab("/history?search={"a".repeat(201)}").is_visible("Where things ended up")
  })
}

test "any kind of space separates the words of a search" {
  expect has_words("We agreed on Friday.", each("friday\u{3000}agreed", "friday\u{a0}agreed"))
}
