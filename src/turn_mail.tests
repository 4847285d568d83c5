import server/scenarios { Checkpoint, checkpoint, kill, last_as_reply, set_peer, start, wait }
import ./helpers {
  closing_call, join_list, line_of_two, open_titles, say, waiting_titles, withdraw_topic,
}
import ./main { play }

with scenarios

// When each mail reached them, counted from the checkpoint.
fn mail_times(since: Checkpoint, name: Str) -> List<Duration> {
  since.outgoing_calls("MAIL {name}@example.com").map(call => Duration.from_ms(call.at - since.at))
}

test "whoever's turn it is gets the form's link within 15 minutes, and nobody else does" {
  play(() => {
    (ann, _, ids) = line_of_two()
    since = checkpoint()
    wait(47h - 1m)
    expect since.outgoing_calls("MAIL").is_empty()
    wait(16m)
    expect mail_times(since, "ann").size == 1 and mail_times(since, "bo").is_empty()
    letter = last_as_reply(since.outgoing_calls("MAIL"))
    expect letter.header("subject") == "It's your turn to start a thread"
    expect letter.body.lines()[0] == "https://app.example/new"

    _ = ann.send(closing_call(ids[0]))
    wait(15m)
    expect mail_times(since, "ann").size == 1 and mail_times(since, "bo").size == 1
  })
}

test "the mail comes daily while the turn lasts, across a restart, and nothing opens by itself" {
  play(() => {
    (ann, _, _) = line_of_two()
    since = checkpoint()
    wait(47h)
    wait(12h)
    kill()
    start([])
    wait(11h)
    expect mail_times(since, "ann").size == 1
    wait(2h)
    [first, second] = mail_times(since, "ann") else panic("she has had two by hour 73")
    expect 24h <= second - first <= 24h + 15m
    withdraw_topic(ann)
    wait(47h)
    expect mail_times(since, "ann").size == 2 and open_titles(ann) == "T1 T2 T3 T4 T5 T6 T7"
  })
}

test "joining again brings no second mail in 24 hours, and a turn that has ended brings none" {
  play(() => {
    (ann, bo, ids) = line_of_two()
    withdraw_topic(bo)
    since = checkpoint()
    wait(47h)
    wait(15m)
    withdraw_topic(ann)
    join_list(ann, "Lunch")
    wait(23h)
    for id in ids { say(bo, id) }
    wait(48h - 1m)
    expect mail_times(since, "ann").size == 1
    wait(16m)
    expect mail_times(since, "ann").size == 2
  })
}

test "a mail that fails is sent once the relay works, if it's still their turn" {
  play(() => {
    (ann, _, ids) = line_of_two()
    set_peer("smtp", each(:down, :status(451), :status(550)))
    wait(47h)
    wait(3h)
    has_opened = each(true, false)
    if has_opened { _ = ann.send(closing_call(ids[0])) }

    since = checkpoint()
    set_peer("smtp", :ok)
    wait(15m)
    (told, other) = if has_opened { ("bo", "ann") } else { ("ann", "bo") }
    expect mail_times(since, told).size == 1

    // The next one is a day after that, and not a day after the turn began.
    wait(if has_opened { 23h } else { 20h })
    expect mail_times(since, told).size == 1 and mail_times(since, other).is_empty()
    wait(4h)
    expect mail_times(since, told).size == 2
  })
}

test "a mail that the relay took without answering isn't sent again that day" {
  play(() => {
    _ = line_of_two()
    since = checkpoint()
    set_peer("smtp", each(:stall, :drop, :slow(8m)))
    wait(47h)
    wait(3h)
    set_peer("smtp", :ok)
    wait(21h - 1m)
    expect mail_times(since, "ann").size == 1
    wait(1h)
    expect mail_times(since, "ann").size == 2
  })
}

test "no mail is sent twice, whatever goes wrong as it's sent" {
  set_time_limit(3m)
  play(() => {
    _ = line_of_two()
    wait(47h - 1m, jumps: 10)
    since = checkpoint()
    simulate(() => wait(7m))
    wait(1h, jumps: 20)
    expect mail_times(since, "ann").size <= 1
  })
}

test "with no mail set up, the list works as well" {
  play(() => {
    (ann, _, ids) = line_of_two()
    kill()
    start(["MAIL_FROM="])
    since = checkpoint()
    wait(48h)
    _ = ann.send(closing_call(ids[0]))
    expect waiting_titles(ann) == ["Budget"] and since.outgoing_calls("MAIL").is_empty()
  })
}

test "a relay that only prints the mail also prints it once" {
  play(() => {
    _ = line_of_two()
    kill()
    start(["SMTP=log"])
    since = checkpoint()
    wait(50h)
    expect since.log_lines().count(line => line.contains("https://app.example/new")) == 1
  })
}
