import tasks
import test_tabs { css }
import server/scenarios { anonymous, becomes_true, wait }
import ./account { joined, signed_in }
import ./helpers { say, start_thread }
import ./main { play }

with scenarios

test "two people talk, and each sees the other's reply arrive" with test_tabs {
  play(() => {
    (ann, bo) = (joined("Ann"), joined("Bo"))
    _ = start_thread(bo, "Another thread")
    address = "/threads/{start_thread(ann, "Lunch")}"
    (anns_tab, bos_tab) = (ann.open_tab(address), bo.open_tab(address))
    anns_tab.type("Your reply", "Or soup.")
    bos_tab.type("Your reply", "Noodles?")
    bos_tab.click("Reply")
    expect bos_tab.value("Your reply") == ""
    expect becomes_true(3s, () => anns_tab.is_visible("Noodles?"))

    anns_tab.press_in("Your reply", "ctrl+enter")
    expect anns_tab.texts(css(".post strong")) == ["Ann", "Bo", "Ann"]
    expect anns_tab.texts(css(".post .prose")) == ["What do you all think?", "Noodles?", "Or soup."]
  })
}

test "a blank reply is explained, and an unsent one outlasts a reload" with test_tabs {
  play(() => {
    ann = joined("Ann")
    tab = ann.open_tab("/threads/{start_thread(ann, "Lunch")}")
    tab.type("Your reply", " ")
    tab.click("Reply")
    expect tab.is_visible("Write a message of up to 10,000 characters.")
    tab.type("Your reply", "Half a thought")
    wait(2s)
    tab.reload()
    expect tab.value("Your reply") == "Half a thought"
  })
}

test "a reply is posted once, whatever the network does" with test_tabs {
  play(() => {
    ann = joined("Ann")
    id = start_thread(ann, "Lunch")
    tab = ann.open_tab("/threads/{id}")
    tab.type("Your reply", "Soup.")
    tab.set_network(each(:lost_request(1), :lost_reply(1), :repeat(5s)))
    tab.click("Reply")
    wait(45s)
    expect ann.send(Server.threads.conversation(id)).posts.size == 2
  })
}

test "replies that are sent at once are all kept" {
  play(() => {
    members = ["Ann", "Bo", "Cy"].map(name => joined(name))
    id = start_thread(members[0], "Lunch")
    simulate(only: [], () => { _ = tasks.map_index(3, i => say(members[i], id)) })
    posts = members[0].send(Server.threads.conversation(id)).posts
    expect posts.map(post => post.number) == [1, 2, 3, 4]
    expect posts.map(post => post.author).sorted() == ["Ann", "Ann", "Bo", "Cy"]
  })
}

test "a visitor can't read or reply, and nobody can reply to a thread that isn't there" {
  play(() => {
    ann = joined("Ann")
    id = start_thread(ann, "Lunch")
    expect anonymous().send(Server.threads.conversation(id)) fails e and e.kind is :signed_out
    expect say(anonymous(), id) fails e and e.kind is :signed_out
    expect say(ann, "nothing") fails e and e.message == "There's no such thread."
  })
}

test "a thread says how long its latest reply keeps it open" with test_tabs {
  play(() => {
    ann = joined("Ann")
    id = start_thread(ann, "Lunch")
    wait(25h)
    say(ann, id)
    expect ann.open_tab("/threads/{id}")
      .has_text(css(".outlook"), "until at least Mar 4, 2027, 10:00")
  })
}

test "an address in a post is a link, and markup is only text" with test_tabs {
  play(() => {
    ann = joined("Ann")
    id = start_thread(ann, "Lunch")
    say(ann, id, "<b>Look</b> at https://menu.example/today.")
    tab = ann.open_tab("/threads/{id}")
    expect tab.texts(css(".post .prose"))[1] == "<b>Look</b> at https://menu.example/today."
    expect tab.attribute(css(".post a"), "href") == "https://menu.example/today"
  })
}

test "only its author can edit a post, and only for 15 minutes" with test_tabs {
  play(() => {
    (ann, bo) = (joined("Ann"), joined("Bo"))
    id = start_thread(ann, "Lunch")
    say(bo, id, "Soap?")
    wait(14m)
    expect ann.send(Server.threads.reword(id, 2, Edit.of("Soap?", "Pie?"))) fails e
      and e.message == "Only its author can edit a post."

    tab = bo.open_tab("/threads/{id}")
    expect not tab.is_visible("Edit post 1")
    tab.click("Edit post 2")
    tab.type("Your post", "Soup?")
    tab.click("Save")
    expect tab.is_visible("Soup?") and tab.is_visible("(edited)")

    tab.click("Edit post 2")
    tab.type("Your post", "Salad?")
    wait(1m)
    tab.click("Save")
    expect tab.has_text(css("body"), "A post can only be edited for 15 minutes.")
    tab.click("Cancel")
    expect becomes_true(3s, () => tab.is_visible("Soup?") and not tab.is_visible("Edit post 2"))
  })
}

test "in a long thread, an edit reaches the post that's shown with its number" {
  play(() => {
    ann = joined("Ann")
    id = start_thread(ann, "Lunch")
    for number in 2..=11 { say(ann, id, "{number}") }
    _ = ann.send(Server.threads.reword(id, 10, Edit.of("10", "ten")))
    posts = ann.send(Server.threads.conversation(id)).posts
    expect posts[1..].map(post => post.text).join(" ") == "2 3 4 5 6 7 8 9 ten 11"
    expect posts.filter(post => post.is_edited).map(post => post.number) == [10]
  })
}

test "the longest post is accepted, even if every character takes four bytes" {
  play(() => {
    ann = joined("Ann")
    (id, longest) = (start_thread(ann, "Lunch"), "🧵".repeat(10_000))
    say(ann, id, longest)
    expect ann.send(Server.threads.conversation(id)).posts[1].text == longest
  })
}

test "someone who has used up their share of a thread is told, and stops nobody else" {
  play(() => {
    (ann, bo) = (joined("Ann"), joined("Bo"))
    (id, longest) = (start_thread(ann, "Lunch"), "🧵".repeat(10_000))
    for _ in 0..49 { say(ann, id, longest) }

    refusal = "That's more than one person can write in a thread. Carry on in a new one."
    lengthening = Server.threads.reword(id, 1, Edit.of("What do you all think?", longest))
    expect say(ann, id, longest) fails e and e.message == refusal
    expect ann.send(lengthening) fails e and e.message == refusal

    say(bo, id, longest)
    say(ann, start_thread(ann, "Lunch, continued"), longest)
    posts = bo.send(Server.threads.conversation(id)).posts
    expect posts.size == 51 and posts[0].text == "What do you all think?"
  })
}
