// Compares the server with a plain model of the line, which counts hours and keeps no times.
import server/scenarios { TestClient, kill, start, wait }
import ./account { joined, signed_in }
import ./helpers {
  closing_call, disable_and_enable, fill_room, join_list, removal_call, say, waiting_titles,
  withdraw_topic,
}
import ./main { play }
import ./protection
import ./removals
import ./room
import ./turns

with scenarios

type Person = ann | bo | cy | admin
type Place = first | second

table Pause  | hours: Int {
  half_a_day | 12
  a_day      | 24
  two_days   | 48
}

type Step =
  | pause(Pause)
  | close(Person, Place)
  | join(Person)
  | withdraw(Person)
  | remove(Person)
  | disable_and_enable(Person)
  | reply(Place)
  | reply_to_the_rest
  | set_protected(Place, Bool)
  | restart

data Seat {
  posts: Int = 1,
  silent_hours: Int = 0,
  available_hours: Int = 0,
  is_protected: Bool = false,
}

fn Seat.is_available(self) -> Bool { @silent_hours >= 48 and not @is_protected }

fn Seat.pass_an_hour(edit self) {
  if @is_available() { @available_hours += 1 }
  @silent_hours += 1
}

fn Seat.after_a_reply(self) -> Seat { Seat { posts: @posts + 1, is_protected: @is_protected } }

fn Seat.may_be_closed(self, line: [Person], closer: Person) -> Bool {
  @is_available() and @available_hours >= 24 * (line.find(closer) else line.size)
}

test "the line, the holds and the turns match a plain model, whatever happens" (
  first_to_join: [Person; 3],
  steps: List<Step>,
) {
  set_time_limit(5m)
  play(() => {
    var clients: List<TestClient> = [joined("ann"), joined("bo"), joined("cy"), signed_in("admin")]
    var admin = signed_in("admin")
    var ids = fill_room(admin), seats = List.filled(7, Seat {}), line = List<Person>()
    var has_notice = Set<Person>()
    for step in first_to_join.map(person => Step.join(person)) + [Step.pause(:two_days)] + steps {
      match step {
        :pause(pause) => {
          wait(1h * pause.hours, jumps: 4)
          for _ in 0..pause.hours {
            for edit seat in seats { seat.pass_an_hour() }
          }

          // A session lasts 30 days, and the pauses can add up to more.
          clients = Person.all.map(person => signed_in(person.name))
          admin = signed_in("admin")
        }
        :close(person, place) => {
          (i, client) = (Int(place), clients[Int(person)])
          closing = closing_call(ids[i], posts_seen: seats[i].posts)
          if seats[i].may_be_closed(line, person) {
            ids[i] = client.send(closing)
            seats[i] = Seat {}
            line.retain(other => other != person)
          } else {
            expect client.send(closing) fails e and e.kind is :invalid
          }
        }
        :join(person) => if line.has(person) {
          expect join_list(clients[Int(person)], "Another") fails e and e.kind is :invalid
        } else {
          join_list(clients[Int(person)], person.name)
          line.push(person)
          _ = has_notice.swap_remove(person)
        }
        :withdraw(person) => if line.has(person) {
          withdraw_topic(clients[Int(person)])
          line.retain(other => other != person)
        }
        :remove(person) => if line.has(person) {
          admin.send(removal_call(admin, person.name))
          has_notice.add(person)
          line.retain(other => other != person)
        }
        :disable_and_enable(person) => if person is not :admin {
          disable_and_enable(admin, person.name)
          clients[Int(person)] = signed_in(person.name)
          if line.has(person) { has_notice.add(person) }
          line.retain(other => other != person)
        }
        :reply(place) => {
          say(admin, ids[Int(place)])
          seats[Int(place)] = seats[Int(place)].after_a_reply()
        }
        :reply_to_the_rest => for i in 2..7 {
          say(admin, ids[i])
          seats[i] = seats[i].after_a_reply()
        }
        :set_protected(place, is_protected) => {
          admin.send(Server.protection.set_protected(ids[Int(place)], is_protected))
          seats[Int(place)].is_protected = is_protected
          if is_protected { seats[Int(place)].available_hours = 0 }
        }
        :restart => {
          kill()
          start([])
        }
      }

      expect waiting_titles(admin) == line.map(person => Text(person.name))
      for person in Person.all {
        client = clients[Int(person)]
        expect client.send(Server.removals.own())?.topic.title
          == if has_notice.has(person) { some(person.name) } else { none }
        may_close = seats.map(seat => seat.may_be_closed(line, person))
        shown = client.send(Server.room.open_threads())
        expect shown.map(it => it.standing is :quiet and it.held_until is none) == may_close
        expect client.send(Server.turns.own_turn())?.has_come
          == if line.has(person) { some(may_close.has(true)) } else { none }
      }
    }
  })
}
