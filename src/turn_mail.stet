// The mail that tells a waiting person that it's their turn.
import error
import smtp
import server/jobs
import server/mail
import server/rules { no_caller }
import server/saved_state { Tx }
import ./account_mail { read_settings }
import ./mail_settings { Mailer }
import ./state { State, database }
import ./turns { Outlook, outlooks, turn_at }

// This leaves time to try again within the 15 minutes that a mail may take.
const check_period = 5m
const mail_period = 24h

// A job's owner and its value are both the id of the person to tell.
data TurnMails {}
TurnMails is jobs.Queue { name = "turn mails" }

// A turn depends on every thread and on the whole line, so this looks for those that have come, and
// no change has to schedule one. `account_mail.send_links` logs what's wrong with the settings.
pub fn watch_turns() {
  _ = read_settings() catch _ { return }
  jobs.every(database, "look for turns", check_period, add_jobs)
}

fn add_jobs(edit db: State, edit tx: Tx) {
  if db.waiting.size() == 0 { return }
  threads = outlooks(db)
  for user_id in db.waiting.all().keys() {
    if is_due(db, threads, user_id, tx.now) and TurnMails {}.count_for(tx, user_id) == 0 {
      TurnMails {}.add(edit tx, user_id, user_id)
    }
  }
}

fn is_due(db: State, threads: [Outlook], user_id: Str, now: Moment) -> Bool {
  db.waiting.has(user_id)
    and not (db.mailed_at.get(user_id) is some(time) and now - time < mail_period)
    and turn_at(threads, db.topics_ahead_of(user_id)) <= now
}

// A job ends with its turn. One that was given up sooner would only be added again.
pub fn send_mails() {
  (mailer, site_url) = read_settings() catch _ { return }
  TurnMails {}.run(
    database,
    :one_peer,
    job => send(mailer, site_url, job.value),
    save,
    options: jobs.Options { waits: jobs.doubling(5s, check_period), give_up: :not_ever },
  )
}

// Returns whether the mail may have gone. It's recorded just before the relay can take it, so that
// a crash or a lost answer can't send it twice.
fn send(mailer: Mailer, site_url: Href, user_id: Str) -> Bool {
  db = database.state()
  if not is_due(db, outlooks(db), user_id, Clock.now()) { return false }

  var is_recorded = false
  verdict = mail.try_send_smtp_if(
    mailer.relay,
    "",
    letter(mailer, site_url, user_id),
    confirm: () => {
      is_recorded = database.change(no_caller(), (state, tx) => record(edit state, user_id, tx.now))
      is_recorded
    },
  )

  if verdict is :done(_) | :outcome_unknown(_) { return true }
  if is_recorded {
    database.change(no_caller(), (state, _) => state.mailed_at.remove(user_id))
  }

  jobs.require_sent(verdict)
  false
}

// Returns whether the mail is still due.
fn record(edit db: State, user_id: Str, now: Moment) -> Bool {
  claim if result {
    db.waiting.has(user_id)
      and db.mailed_at.row(user_id) == now
      and if (old db).mailed_at.row(user_id) is some(time) { now - time >= 24h }
  }

  if not is_due(db, outlooks(db), user_id, now) { return false }
  db.mailed_at.put(user_id, now)
  true
}

// The 24 hours run from the relay's answer, since a slow one may only have taken the mail then.
fn save(edit db: State, edit tx: Tx, user_id: Text, may_have_gone: Bool) {
  if may_have_gone { db.mailed_at.put(user_id, tx.now) }
}

fn letter(mailer: Mailer, site_url: Href, user_id: Str) -> smtp.Mail {
  member = database.members().get(user_id) else panic("an account that has joined isn't removed")
  address = smtp.Address.parse_international(member.name) else fail error.other("bad address")
  link: Href = "{site_url}/new"
  smtp.Mail {
    sender: smtp.Mailbox { name: "", address: mailer.sender },
    to: [smtp.Mailbox { name: "", address }],
    subject: "It's your turn to start a thread",
    text: "{link}\n\n{advice}",
  }
}

const advice = """
  There's a quiet thread that you may close to make room for your waiting topic. Open that link to choose it and write its note.

  You'll get this mail once a day while it's your turn. To stop it, withdraw your topic.

  """
