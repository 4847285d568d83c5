import tasks
import test_tabs { css }
import server/scenarios { anonymous, becomes_true, kill, wait }
import ./account { joined, signed_in }
import ./helpers { say, start_thread }
import ./main { play }

with scenarios

test "two people talk, and each sees the other's reply arrive" with test_tabs {
  play(() => {
    (ann, bo) = (joined("Ann"), joined("Bo"))
    _ = start_thread(bo, "Another thread")
    address = "/threads/{start_thread(ann, "Lunch")}"
    (anns_tab, bos_tab) = (ann.open_tab(address), bo.open_tab(address))
    anns_tab.type("Your reply", "Or soup.")
    bos_tab.type("Your reply", "Noodles?")
    bos_tab.click("Reply")
    expect bos_tab.value("Your reply") == ""
    expect becomes_true(3s, () => anns_tab.is_visible("Noodles?"))

    anns_tab.press_in("Your reply", "ctrl+enter")
    expect anns_tab.texts(css(".post strong")) == ["Ann", "Bo", "Ann"]
    expect anns_tab.texts(css(".post .prose")) == ["What do you all think?", "Noodles?", "Or soup."]
  })
}

test "a blank reply is explained, and an unsent one outlasts a reload" with test_tabs {
  play(() => {
    ann = joined("Ann")
    tab = ann.open_tab("/threads/{start_thread(ann, "Lunch")}")
    tab.type("Your reply", " ")
    tab.click("Reply")
    expect tab.is_visible("Write a message of up to 10,000 characters.")
    tab.type("Your reply", "Half a thought")
    wait(2s)
    tab.reload()
    expect tab.value("Your reply") == "Half a thought"
  })
}

test "a reply is posted once, whatever the network does" with test_tabs {
  play(() => {
    ann = joined("Ann")
    id = start_thread(ann, "Lunch")
    tab = ann.open_tab("/threads/{id}")
    tab.type("Your reply", "Soup.")
    tab.set_network(each(:lost_request(1), :lost_reply(1), :repeat(5s)))
    tab.click("Reply")
    wait(45s)
    expect ann.send(Server.threads.conversation(id)).posts.size == 2
  })
}

test "replies that are sent at once are all kept" {
  play(() => {
    members = ["Ann", "Bo", "Cy"].map(name => joined(name))
    id = start_thread(members[0], "Lunch")
    simulate(only: [], () => { _ = tasks.map_index(3, i => say(members[i], id)) })
    posts = members[0].send(Server.threads.conversation(id)).posts
    expect posts.map(post => post.number) == [1, 2, 3, 4]
    expect posts.map(post => post.author).sorted() == ["Ann", "Ann", "Bo", "Cy"]
  })
}

test "a visitor can't read or reply, and nobody can reply to a thread that isn't there" {
  play(() => {
    ann = joined("Ann")
    id = start_thread(ann, "Lunch")
    expect anonymous().send(Server.threads.conversation(id)) fails e and e.kind is :signed_out
    expect say(anonymous(), id) fails e and e.kind is :signed_out
    expect say(ann, "nothing") fails e and e.message == "There's no such thread."
  })
}

test "a thread says how long its latest reply keeps it open" with test_tabs {
  play(() => {
    ann = joined("Ann")
    id = start_thread(ann, "Lunch")
    wait(25h)
    say(ann, id)
    expect ann.open_tab("/threads/{id}")
      .has_text(css(".outlook"), "until at least Mar 4, 2027, 10:00")
  })
}

test "an address in a post is a link, and markup is only text" with test_tabs {
  play(() => {
    ann = joined("Ann")
    id = start_thread(ann, "Lunch")
    say(ann, id, "<b>Look</b> at https://menu.example/today.")
    tab = ann.open_tab("/threads/{id}")
    expect tab.texts(css(".post .prose"))[1] == "<b>Look</b> at https://menu.example/today."
    expect tab.attribute(css(".post a"), "href") == "https://menu.example/today"
  })
}

test "only its author can edit a post, and only for 15 minutes" with test_tabs {
  play(() => {
    (ann, bo) = (joined("Ann"), joined("Bo"))
    id = start_thread(ann, "Lunch")
    say(bo, id, "Soap?")
    wait(14m)
    expect ann.send(Server.threads.reword(id, 2, Edit.of("Soap?", "Pie?"))) fails e
      and e.message == "Only its author can edit a post."

    tab = bo.open_tab("/threads/{id}")
    expect not tab.is_visible("Edit post 1")
    tab.click("Edit post 2")
    tab.type("Your post", "Soup?")
    tab.click("Save")
    expect tab.is_visible("Soup?") and tab.is_visible("(edited)")

    tab.click("Edit post 2")
    tab.type("Your post", "Salad?")
    wait(1m)
    tab.click("Save")
    expect tab.has_text(css("body"), "A post can only be edited for 15 minutes.")
    tab.click("Cancel")
    expect becomes_true(3s, () => tab.is_visible("Soup?") and not tab.is_visible("Edit post 2"))
  })
}

test "in a long thread, an edit reaches the post that's shown with its number" {
  play(() => {
    ann = joined("Ann")
    id = start_thread(ann, "Lunch")
    for number in 2..=11 { say(ann, id, "{number}") }
    _ = ann.send(Server.threads.reword(id, 10, Edit.of("10", "ten")))
    posts = ann.send(Server.threads.conversation(id)).posts
    expect posts[1..].map(post => post.text).join(" ") == "2 3 4 5 6 7 8 9 ten 11"
    expect posts.filter(post => post.is_edited).map(post => post.number) == [10]
  })
}

test "the longest post is accepted, even if every character takes four bytes" {
  play(() => {
    ann = joined("Ann")
    (id, longest) = (start_thread(ann, "Lunch"), "🧵".repeat(10_000))
    say(ann, id, longest)
    expect ann.send(Server.threads.conversation(id)).posts[1].text == longest
  })
}

test "someone who has used up their share of a thread is told, and stops nobody else" {
  play(() => {
    (ann, bo) = (joined("Ann"), joined("Bo"))
    (id, longest) = (start_thread(ann, "Lunch"), "🧵".repeat(10_000))
    for _ in 0..49 { say(ann, id, longest) }

    refusal = "That's more than one person can write in a thread. Carry on in a new one."
    lengthening = Server.threads.reword(id, 1, Edit.of("What do you all think?", longest))
    expect say(ann, id, longest) fails e and e.message == refusal
    expect ann.send(lengthening) fails e and e.message == refusal

    say(bo, id, longest)
    say(ann, start_thread(ann, "Lunch, continued"), longest)
    posts = bo.send(Server.threads.conversation(id)).posts
    expect posts.size == 51 and posts[0].text == "What do you all think?"
  })
}

const too_many_edits = "You've saved 200 edits in the past 24 hours, which is the most that anyone can. Add a reply instead."

test "someone's 201st edit in a day is refused, and stops nothing else" with test_tabs {
  play(() => {
    (ann, bo) = (joined("Ann"), joined("Bo"))
    id = start_thread(ann, "Lunch")
    say(ann, id, "0")
    say(bo, id, "Soap?")
    for count in 1..=100 {
      _ = ann.send(Server.threads.reword(id, 2, Edit.of("{count - 1}", "{count}")))
      _ = ann.send(Server.threads.reword(id, 2, Edit.of("{count}", "{count}")))
    }

    tab = signed_in("Ann").open_tab("/threads/{id}", browser: "phone")
    tab.click("Edit post 2")
    tab.type("Your post", "101")
    tab.click("Save")
    expect bo.send(Server.threads.conversation(id)).posts[1].text == "100"
    expect tab.is_visible(too_many_edits) and tab.value("Your post") == "101"

    tab.type("Your reply", "I meant 101.")
    tab.click("Reply")
    expect tab.is_visible("I meant 101.")
    expect bo.send(Server.threads.reword(id, 3, Edit.of("Soap?", "Soup?"))) == "Soup?"

    tab.close()
    wait(25h)
    say(ann, id, "Pie?")
    expect ann.send(Server.threads.reword(id, 5, Edit.of("Pie?", "Pies?"))) == "Pies?"
  })
}

test "a restart forgets how many edits someone has saved" {
  play(() => {
    ann = joined("Ann")
    id = start_thread(ann, "Lunch")
    say(ann, id, "0")
    for count in 1..=200 {
      _ = ann.send(Server.threads.reword(id, 2, Edit.of("{count - 1}", "{count}")))
    }

    one_more = Server.threads.reword(id, 2, Edit.of("200", "201"))
    expect ann.send(one_more) fails e and e.message == too_many_edits
    kill()
    scenarios.start([])
    expect ann.send(one_more) == "201"
  })
}

table Editor | account: Str {
  member     | "Ann"
  admin      | "admin"
}

// Two long pauses fall ten minutes short of a day, and a short one takes them past it.
table Pause   | time: Duration {
  none_at_all | 0s
  short       | 20m
  long        | 11h + 55m
}

table Burst   | size: Int {
  one         | 1
  nearly_half | 99
  half        | 100
  too_many    | 201
}

data Sitting { pause: Pause, editor: Editor, burst: Burst, changes_text: Bool }

// Has each sitting's editor sign in afresh, write a post and keep editing it.
fn check_edits_are_limited(sittings: [Sitting]) {
  id = start_thread(joined("Ann"), "Lunch")
  var accepted = List<(Editor, Duration)>(), elapsed = 0s
  for index, sitting in sittings {
    wait(sitting.pause.time)
    elapsed += sitting.pause.time
    (client, number) = (signed_in(sitting.editor.account), index + 2)
    var text: Message = "First"
    say(client, id, text)
    for count in 0..sitting.burst.size {
      typed: Message = if sitting.changes_text { "Edit {count}" } else { text }
      in_the_day = accepted.count(((editor, at)) => editor == sitting.editor and elapsed - at < 24h)
      reply = client.post_call(Server.threads.reword(id, number, Edit.of(text, typed)))
      if in_the_day < 200 {
        expect reply.status() == 200
        accepted.push((sitting.editor, elapsed))
        text = typed
      } else {
        expect reply.contains(too_many_edits)
      }
    }

    expect client.send(Server.threads.conversation(id)).posts[number - 1].text == text
  }
}

test "an edit is accepted just when its account has saved under 200 in the past 24 hours" (
  sittings: [Sitting; 6],
) {
  set_time_limit(5m)
  play(() => check_edits_are_limited(sittings))
}

test "each edit stops counting after its own 24 hours, and a refused one never counts" {
  sittings: [(Pause, Burst)] = [
    (:none_at_all, :half), (:long, :too_many), (:long, :one), (:short, :too_many),
  ]
  play(() => check_edits_are_limited(sittings.map(((pause, burst)) => Sitting {
    pause,
    editor: :admin,
    burst,
    changes_text: true,
  })))
}

test "of three edits that race for the last two of the day, two are saved" {
  set_time_limit(2m)
  play(() => {
    browsers = [joined("Ann"), signed_in("Ann"), signed_in("Ann")]
    id = start_thread(browsers[0], "Lunch")
    say(browsers[0], id, "Soup?")
    editing = Server.threads.reword(id, 2, Edit.of("Soup?", "Soup?"))
    for _ in 0..197 { _ = browsers[0].send(editing) }

    // A request that's sent again is still one edit.
    for _ in 0..2 {
      _ = browsers[0].with_header("idempotency-key", "edit-198").send(editing)
    }

    replies = simulate(only: [], () => tasks.map_index(3, i => browsers[i].post_call(editing)))
    expect replies.map(reply => reply.status()).sorted() == [200, 200, 403]
  })
}
