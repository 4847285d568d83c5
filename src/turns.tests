// A scene's hour 0 is 09:00 on March 1.
import server/scenarios { TestClient, kill, move_clock, wait }
import ./account { joined, signed_in }
import ./helpers {
  closing_call, fill_room, join_list, open_titles, say, waiting_titles, withdraw_topic,
}
import ./main { play }
import ./people { invited }
import ./protection

with scenarios

// Has Ann and then Bo join at hour 1, and returns them and the threads' ids.
pub fn line_of_two() -> (TestClient, TestClient, List<Text>) {
  (bo, ann) = (joined("Bo"), joined("Ann"))
  ids = fill_room(ann)
  wait(1h)
  join_list(ann, "Offsite")
  join_list(bo, "Budget")
  (ann, bo, ids)
}

// Checks that a note is refused for a minute from now, changing nothing, and is accepted then.
fn check_turn_is_in_a_minute(member: TestClient, id: Str, refusal: Str, posts_seen: Int = 1) {
  (threads, line) = (open_titles(member), waiting_titles(member))
  expect member.send(closing_call(id, posts_seen)) fails e and e.message.contains(refusal)
  expect open_titles(member) == threads and waiting_titles(member) == line
  wait(1m)
  _ = member.send(closing_call(id, posts_seen))
}

test "the first in line may close at once, the second a day later, and an admin after them both" {
  play(() => {
    (ann, bo, ids) = line_of_two()
    (closer, hour, refusal) = each(
      (ann, 48h, "past two days"),
      (bo, 72h, "It isn't your turn. That thread is held for the 1 topic ahead of you"),
      (signed_in("admin"), 96h, "held for the 2 topics ahead of you"),
    )
    wait(hour - 1h - 1m)
    check_turn_is_in_a_minute(closer, ids[0], refusal)
  })
}

test "the line moves up as soon as a topic opens or is withdrawn" {
  play(() => {
    (ann, bo, ids) = line_of_two()
    wait(48h)
    expect bo.send(closing_call(ids[1])) fails e and e.message.starts_with("It isn't your turn.")
    if each(true, false) { _ = ann.send(closing_call(ids[0])) } else { withdraw_topic(ann) }
    expect waiting_titles(bo) == ["Budget"]
    _ = bo.send(closing_call(ids[1]))
    expect waiting_titles(bo).is_empty()
  })
}

test "a reply starts a thread's holds afresh" {
  play(() => {
    (ann, bo, ids) = line_of_two()
    wait(48h)
    say(joined("Cy"), ids[0])
    (closer, hour, refusal) = each((ann, 97h, "past two days"), (bo, 121h, "It isn't your turn."))
    wait(hour - 49h - 1m)
    check_turn_is_in_a_minute(closer, ids[0], refusal, posts_seen: 2)
  })
}

test "a thread's holds start when its protection is lifted, and outlast a restart" {
  play(() => {
    (ann, (mo, _)) = (joined("Ann"), invited("Mo", :moderator))
    ids = fill_room(mo)
    wait(1h)
    mo.send(Server.protection.set_protected(ids[0], true))
    wait(1h)
    join_list(ann, "Offsite")
    wait(198h)
    mo.send(Server.protection.set_protected(ids[0], false))
    kill()
    scenarios.start([])
    if each(true, false) {
      _ = ann.send(closing_call(ids[0]))
      return
    }

    // Stopping a protection that has already stopped isn't another lifting.
    wait(24h - 1m)
    mo.send(Server.protection.set_protected(ids[0], false))
    check_turn_is_in_a_minute(mo, ids[0], "It isn't your turn.")
  })
}

test "with nobody waiting, a lifting holds nothing, even if the clock is set back" {
  play(() => {
    mo = invited("Mo", :moderator).0
    id = fill_room(mo)[0]
    wait(100h)
    for is_protected in [true, false] { mo.send(Server.protection.set_protected(id, is_protected)) }
    move_clock(-2h)
    _ = mo.send(closing_call(id))
  })
}
