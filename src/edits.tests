import calls { Edit }
import tasks
import test_tabs
import server/scenarios { kill, wait }
import ./account { joined, signed_in }
import ./helpers { fill_room, say, start_thread, topic, waiting_titles }
import ./main { play }
import ./rows { Message }
import ./threads
import ./waiting

with scenarios

const too_many_edits = "You've saved 200 edits in the past 24 hours, which is the most that anyone can. Add a reply instead."

test "someone's 201st edit in a day is refused, and stops nothing else" with test_tabs {
  play(() => {
    (ann, bo) = (joined("Ann"), joined("Bo"))
    id = start_thread(ann, "Lunch")
    say(ann, id, "0")
    say(bo, id, "Soap?")
    for count in 1..=100 {
      _ = ann.send(Server.threads.reword(id, 2, Edit.of("{count - 1}", "{count}")))
      _ = ann.send(Server.threads.reword(id, 2, Edit.of("{count}", "{count}")))
    }

    tab = signed_in("Ann").open_tab("/threads/{id}", browser: "phone")
    tab.click("Edit post 2")
    tab.type("Your post", "101")
    tab.click("Save")
    expect bo.send(Server.threads.conversation(id)).posts[1].text == "100"
    expect tab.is_visible(too_many_edits) and tab.value("Your post") == "101"

    tab.type("Your reply", "I meant 101.")
    tab.click("Reply")
    expect tab.is_visible("I meant 101.")
    expect bo.send(Server.threads.reword(id, 3, Edit.of("Soap?", "Soup?"))) == "Soup?"

    tab.close()
    wait(25h)
    say(ann, id, "Pie?")
    expect ann.send(Server.threads.reword(id, 5, Edit.of("Pie?", "Pies?"))) == "Pies?"
  })
}

test "rewordings and edits of posts share the 200 of a day" {
  play(() => {
    ann = joined("Ann")
    id = fill_room(ann)[0]
    ann.send(Server.waiting.join(topic("Offsite")))
    say(ann, id, "Soup?")
    editing = Server.threads.reword(id, 2, Edit.of("Soup?", "Soup?"))
    for _ in 0..100 {
      _ = ann.send(editing)
      _ = ann.send(Server.waiting.reword(Edit.of(topic("Offsite"), topic("Offsite"))))
    }

    rewording = Server.waiting.reword(Edit.of(topic("Offsite"), topic("Offsite dates")))
    expect ann.send(editing) fails e and e.message.starts_with("You've saved 200 edits")
    expect ann.send(rewording) fails e and e.message.starts_with("You've saved 200 edits")
    expect waiting_titles(ann) == ["Offsite"]
    wait(24h)
    expect ann.send(rewording) == topic("Offsite dates")
  })
}

test "a restart forgets how many edits someone has saved" {
  play(() => {
    ann = joined("Ann")
    id = start_thread(ann, "Lunch")
    say(ann, id, "0")
    for count in 1..=200 {
      _ = ann.send(Server.threads.reword(id, 2, Edit.of("{count - 1}", "{count}")))
    }

    one_more = Server.threads.reword(id, 2, Edit.of("200", "201"))
    expect ann.send(one_more) fails e and e.message == too_many_edits
    kill()
    scenarios.start([])
    expect ann.send(one_more) == "201"
  })
}

table Editor | account: Str {
  member     | "Ann"
  admin      | "admin"
}

// Two long pauses fall ten minutes short of a day, and a short one takes them past it.
table Pause   | time: Duration {
  none_at_all | 0s
  short       | 20m
  long        | 11h + 55m
}

table Burst   | size: Int {
  one         | 1
  nearly_half | 99
  half        | 100
  too_many    | 201
}

data Sitting { pause: Pause, editor: Editor, burst: Burst, changes_text: Bool }

// Has each sitting's editor sign in afresh, write a post and keep editing it.
fn check_edits_are_limited(sittings: [Sitting]) {
  id = start_thread(joined("Ann"), "Lunch")
  var accepted = List<(Editor, Duration)>(), elapsed = 0s
  for index, sitting in sittings {
    wait(sitting.pause.time)
    elapsed += sitting.pause.time
    (client, number) = (signed_in(sitting.editor.account), index + 2)
    var text: Message = "First"
    say(client, id, text)
    for count in 0..sitting.burst.size {
      typed: Message = if sitting.changes_text { "Edit {count}" } else { text }
      in_the_day = accepted.count(((editor, at)) => editor == sitting.editor and elapsed - at < 24h)
      reply = client.post_call(Server.threads.reword(id, number, Edit.of(text, typed)))
      if in_the_day < 200 {
        expect reply.status() == 200
        accepted.push((sitting.editor, elapsed))
        text = typed
      } else {
        expect reply.contains(too_many_edits)
      }
    }

    expect client.send(Server.threads.conversation(id)).posts[number - 1].text == text
  }
}

test "an edit is accepted just when its account has saved under 200 in the past 24 hours" (
  sittings: [Sitting; 6],
) {
  set_time_limit(5m)
  play(() => check_edits_are_limited(sittings))
}

test "each edit stops counting after its own 24 hours, and a refused one never counts" {
  sittings: [(Pause, Burst)] = [
    (:none_at_all, :half), (:long, :too_many), (:long, :one), (:short, :too_many),
  ]
  play(() => check_edits_are_limited(sittings.map(((pause, burst)) => Sitting {
    pause,
    editor: :admin,
    burst,
    changes_text: true,
  })))
}

test "of three edits that race for the last two of the day, two are saved" {
  set_time_limit(2m)
  play(() => {
    browsers = [joined("Ann"), signed_in("Ann"), signed_in("Ann")]
    id = start_thread(browsers[0], "Lunch")
    say(browsers[0], id, "Soup?")
    editing = Server.threads.reword(id, 2, Edit.of("Soup?", "Soup?"))
    for _ in 0..197 { _ = browsers[0].send(editing) }

    // A request that's sent again is still one edit.
    for _ in 0..2 {
      _ = browsers[0].with_header("idempotency-key", "edit-198").send(editing)
    }

    replies = simulate(only: [], () => tasks.map_index(3, i => browsers[i].post_call(editing)))
    expect replies.map(reply => reply.status()).sorted() == [200, 200, 403]
  })
}
