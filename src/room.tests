import test_tabs { css }
import server/scenarios { becomes_true, wait }
import ./account { joined }
import ./helpers { closing_call, fill_room, say, start_thread }
import ./main { play }

with scenarios

test "the room counts its free places" with test_tabs {
  play(() => {
    ann = joined("Ann")
    tab = ann.open_tab("/")
    expect tab.is_visible("7 places are free.") and tab.count(css(".free")) == 7
    for number in 1..=6 { _ = start_thread(ann, "T{number}") }
    expect becomes_true(5s, () => tab.is_visible("1 place is free."))
    expect tab.count(css(".free")) == 1 and tab.count(css(".free.place-7")) == 1
    _ = start_thread(ann, "T7")
    expect becomes_true(
      5s,
      () => tab.is_visible("All seven places are taken, and no thread may be closed yet."),
    )
  })
}

test "each place shows its thread's replies, its last writer and whether it's quiet"
    with test_tabs {
  play(() => {
    (ann, bo) = (joined("Ann"), joined("Bo"))
    ids = fill_room(ann)
    say(bo, ids[1])
    wait(72h)
    say(ann, ids[2])
    say(bo, ids[2])
    wait(3h)
    tab = ann.open_tab("/")
    expect tab.is_visible("All seven places are taken. 6 quiet threads could make room.")
    expect tab.texts(css(".place h2")) == ["T1", "T2", "T3", "T4", "T5", "T6", "T7"]
    expect tab.texts(css(".standing"))[..3] == ["Quiet", "Quiet", "Active"]
    expect tab.texts(css(".facts"))[..3]
      == ["0 replies · Ann, 3 days ago", "1 reply · Bo, 3 days ago", "2 replies · Bo, 3 hours ago"]
  })
}

test "a strand has a knot for each of the past week's posts, placed by its age" with test_tabs {
  play(() => {
    ann = joined("Ann")
    id = start_thread(ann, "Old")
    wait(100h)
    say(ann, id)
    _ = start_thread(ann, "Half a week old")
    wait(42h)
    say(ann, id)
    wait(42h)
    tab = ann.open_tab("/")
    expect tab.count(css(".place-1 circle")) == 2
    expect tab.attribute(css(".place-1 circle:first-of-type"), "cx") == "50%"
    expect tab.attribute(css(".place-1 circle:last-of-type"), "cx") == "75%"
    expect tab.attribute(css(".place-1 rect"), "x") == "71.4%"
    expect tab.attribute(css(".place-1 line"), "x1") == "0%"
    expect tab.attribute(css(".place-2 line"), "x1") == "50%"
  })
}

test "a thread goes quiet on a screen that's left open" with test_tabs {
  play(() => {
    ann = joined("Ann")
    _ = start_thread(ann, "Lunch")
    wait(48h - 10s)
    tab = ann.open_tab("/")
    expect tab.is_visible("Active")
    expect becomes_true(15s, () => tab.is_visible("Quiet"))
  })
}

test "the threads that may be closed are listed, longest silent first" with test_tabs {
  play(() => {
    ann = joined("Ann")
    ids = fill_room(ann)
    wait(30h)
    say(ann, ids[3])
    wait(30h)
    say(ann, ids[0])
    wait(2h)
    say(ann, ids[1])
    _ = ann.send(closing_call(ids[5]))
    wait(47h)
    tab = ann.open_tab("/new")
    expect tab.texts(css(".closable strong")) == ["T3", "T5", "T7", "T4", "T1"]
    expect tab.texts(css(".closable small"))[2..] == [
      "Silent for 4 days · 0 replies",
      "Silent for 3 days · 1 reply",
      "Silent for 2 days · 1 reply",
    ]
  })
}

test "if no thread may be closed, the page says when one could be" with test_tabs {
  play(() => {
    ann = joined("Ann")
    for id in fill_room(ann).reversed() {
      wait(1h)
      say(ann, id)
    }

    tab = ann.open_tab("/new")
    expect tab.is_visible("No thread may be closed right now.")
    expect tab.has_text(css(".empty"), "go quiet on Mar 3, 2027, 10:00")
  })
}
