import tasks
import server/scenarios { TestClient, kill, wait }
import ./account { joined, signed_in }
import ./helpers { closing_call, fill_room, say, start_thread, topic }
import ./main { play }
import ./room
import ./threads

with scenarios

fn open_titles(member: TestClient) -> Text {
  member.send(Server.room.open_threads()).map(thread => thread.title).join(" ")
}

test "three people race for the last place, and one gets it" {
  play(() => {
    members = ["Ann", "Bo", "Cy"].map(name => joined(name))
    for number in 1..=6 { _ = start_thread(members[0], "T{number}") }
    starting = Server.starting.start(topic("Last"))
    replies = simulate(only: [], () => tasks.map_index(3, i => members[i].post_call(starting)))
    expect replies.count(reply => reply.contains("All seven places are taken.")) == 2
    expect open_titles(members[0]) == "T1 T2 T3 T4 T5 T6 Last"
  })
}

test "a new thread takes the place of the one that it closes, and outlasts a restart" {
  play(() => {
    (ann, bo) = (joined("Ann"), joined("Bo"))
    ids = fill_room(ann)
    wait(48h)
    _ = bo.send(closing_call(ids[2]))
    kill()
    scenarios.start([])
    expect open_titles(ann) == "T1 T2 New T4 T5 T6 T7"
    expect say(ann, ids[2]) fails e
      and e.message == "This thread has been closed, so it takes no more replies."
    expect ann.send(closing_call(ids[2])) fails e and e.message.starts_with("Bo has already closed")
    expect start_thread(ann, "Eighth") fails e and e.message.starts_with("All seven places")
  })
}

test "nothing is closed while a place is free" {
  play(() => {
    ann = joined("Ann")
    id = start_thread(ann, "Lunch")
    wait(48h)
    expect ann.send(closing_call(id)) fails e and e.message.starts_with("There's a free place")
  })
}

test "a reply keeps a thread open for two days, seen or not, even against an admin" {
  play(() => {
    (ann, admin) = (joined("Ann"), signed_in("admin"))
    id = fill_room(ann)[0]
    expect admin.send(closing_call(id)) fails e and e.message.contains("past two days")
    wait(72h)
    say(ann, id)
    wait(47h + 59m)
    for posts_seen in [1, 2] {
      expect admin.send(closing_call(id, posts_seen)) fails e
        and e.message.contains("past two days")
    }

    wait(1m)
    expect admin.send(closing_call(id, posts_seen: 1)) fails e
      and e.message.contains("Read that first.")
    expect open_titles(ann) == "T1 T2 T3 T4 T5 T6 T7"
    _ = admin.send(closing_call(id, posts_seen: 2))
  })
}

test "of two notes and a reply that are sent at once, just one gets through" {
  play(() => {
    members = ["Ann", "Bo", "Cy"].map(name => joined(name))
    id = fill_room(members[0])[0]
    wait(48h)
    replies = simulate(only: [], () => tasks.map_index(3, i => {
      if i == 1 {
        members[i].post_call(Server.threads.reply(id, "Wait!"))
      } else {
        members[i].post_call(closing_call(id))
      }
    }))

    expect replies.count(reply => reply.status() == 200) == 1
    first = if replies[1].status() == 200 { "T1" } else { "New" }
    expect open_titles(members[0]) == "{first} T2 T3 T4 T5 T6 T7"
  })
}

test "closing and opening happen together, and once, even if the server crashes or its disk fails" {
  play(() => {
    ann = joined("Ann")
    id = fill_room(ann)[0]
    wait(48h)
    same_call = ann.with_header("idempotency-key", "first-note")
    _ = simulate(() => same_call.post_call(closing_call(id)))
    expect open_titles(ann) is "T1 T2 T3 T4 T5 T6 T7" | "New T2 T3 T4 T5 T6 T7"
    _ = same_call.send(closing_call(id))
    expect open_titles(ann) == "New T2 T3 T4 T5 T6 T7"
  })
}
