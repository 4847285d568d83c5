# Room for Seven Threads

This is a team forum that holds only seven open threads, so that discussions get finished. When it's full, someone with a new topic picks a thread that has been silent for two days, and writes a note saying where it ended up. Their thread then takes its place, and the notes make a history to read and search.

A note can quote the post that settled things, and those who took part can dispute it. Moderators rule on disputes, and protect up to two threads from closing. While the room is full, topics take turns on a waiting list. SPEC.md is the owner's brief, and NOTES.md has the rules in full.

## Trying it
Start the server from this folder. That needs Stet, and Node 22.15 or later.

    ADMIN_EMAIL=you@example.com ADMIN_PASSWORD=choose-a-password stet run --watch

1. Open http://127.0.0.1:8081, and sign in with that address and password.
2. Press "Start a thread", type a title and a first message, and press "Open the thread". Go back to "Room" and do that six more times, which fills the room.
3. Press "Start a thread" again. The form says that no thread may be closed right now, and when one could be. **This is the step that takes two days,** since a thread has to go 48 hours without a post. You can stop the server meanwhile, as everything is saved in data/.
4. After that, type your eighth topic in the form, and press "Conclude" beside a quiet thread. Write its closing note, and press "Close it and open mine". Your thread takes its place, and your note is under "History".

To see a closing without that wait, run this. It plays those steps with the real server and page on a simulated clock, and leaves your data alone. It prints what each step changed, and uses Chromium to save a picture of the history in tmp/screenshots/history.png.

```sh
stet eval src/main.stet <<'END'
import ./helpers { fill_room }
ann = joined("Ann"); fill_room(ann); wait(48h); tab = ann.open_tab("/new")
  tab.type("Title", "Offsite"); tab.type("First message", "Where shall we go?")
    tab.click("Conclude T1"); tab.type("Closing note", "We chose the blue logo.")
      tab.click("Close it and open mine"); tab.click("History"); tab.screenshot("history")
END
```

People join only by invitation, so invite your team from "People". Until you set up mail, each invitation's link is printed in the terminal. Admins give out roles, and can demote or disable each other.

## What a word in a quote is
A quote can't start or end inside a word, and is shown with "…" wherever its post goes on. A word is whatever lies between white space or "。", less the punctuation at its ends. So "can't", "$1,500" and a web address are each one word, and text with no spaces, such as Chinese, can only be cut at "。" or white space. Unicode counts "-" and "%" as punctuation, so "-5%" can still be cut to "5", with its marks.

## What's proved and what's only tested
The proofs are about the server, and not the page. They take Stet's store, its accounts and the clock on trust, and say nothing of a call that panics, which saves nothing.

### The brief's own rules
These are proved for any call to the server, whoever makes it.
- No change takes the room past seven open threads.
- Closing a thread and opening its replacement happen together or not at all.
- A thread isn't closed if it has a post from the past 48 hours, whether or not the note's writer has seen that.
- Only a moderator or an admin protects a thread, no change protects a third, and a protected thread isn't closed.
- Only a participant disputes a note, and only a moderator or an admin corrects one, while it's disputed. No note is ever removed or overwritten.

It's also proved that the list of threads to close has just the quiet ones, longest silent first. That the list is given the right threads, and that the page shows it and the history, is only tested.

### The other rules
These are proved for any call too, and src/state.stet lists them all. A rule marked † holds because it's checked on every call.
- Posts, notes, disputes and rulings are saved under the account that sent them, with the true time. Only its author edits a post, for 15 minutes, and the edit is marked.
- Nobody jumps the waiting list. Whoever loses their topic by someone else's act is left a notice with its whole text.
- A new quote is a passage of a post in the closed thread, with whole words.† Those can still leave out a "not".
- A new title, post, waiting topic, note, dispute or ruling has more than spaces and hidden characters.† Nobody is given another's name.† No change takes a thread past 10 MB.†

These are proved only for today's calls, and wouldn't cover one that's added later.
- Starting, closing, replying, protecting, joining the list and disputing are refused only when a rule says so, and save what was sent.
- What someone has read, and why their topic was removed, make no difference to what anyone else gets from the queries in src/privacy.stet.

Each change is checked, but not proved, to leave no disabled person waiting and no invitation from a sender who has been disabled or demoted.

Everything else should be taken as only tested, including these.
- The whole page is only tested, and so are the search, the words of refusals, signing in, invitation links and the sending of mail.
- So are the limits on a text's length, the adding up of a thread's size, the finding of every quotable passage, and what counts as a space, punctuation, a hidden character or the same name. Letters that only look alike make different names, so a member can still pose as a teammate.
- Tests search the calls for leaks of email addresses, of what someone has read and of why a topic was removed. They don't look at timing, and whoever has the data folder can find all of that out.
- Tests also try people acting at once, lost requests, restarts, a crash or a failing disk during a closing, and the largest threads and topics.

## Working on it
`stet test` runs the tests, and `stet prove` the proofs. One test needs Chromium, and `stet test --scripts` needs Python 3 too. Run `stet accept` after changing a saved type, and read AGENTS.md before you change anything.

- src/rows.stet and src/state.stet have what's saved, src/rules.stet what every change has to keep true, src/lookups.stet the questions that both rules and mutations ask, and src/access.stet who may do what.
- Most other files in src/ are one feature each, with its tests beside it. src/starting.stet opens and closes threads.
- site/src/ is the page, which starts in app.stet. share/ has the numbers that both sides use.
- Every row is held in memory, and a search reads the whole history. That suits one team. The reply to each accepted mutation is kept for a day too. An edit's has the whole post or topic, which is why edits have a daily limit.

The page uses Stet's look, data table, diff view, icons, dialog, toasts, tabs and menus. It leaves out these parts:
- The data table, for the room, the waiting list and the history. The room is seven fixed places, and the others are prose in one order, so none has columns to sort.
- Toasts, for the list of withdrawn invitations, since a long one covers the form that invites them again.
- Shortcuts, since the only one is Ctrl+Enter in the reply field.
- Tooltips, since each explanation is written out where a phone shows it too.
- The combobox, since the longest list to pick from has seven items.

## Putting it online
Stet's pages are still experimental. Run `stet release --verify --target x86_64-linux-gnu`, copy everything in out/ to your server, and run out/main there with these settings.
- HOST=0.0.0.0 serves other machines, and PORT is 8080 by default. HOSTS lists the names that people call it by, separated by commas, such as notes.example.com or a router's nas.lan or nas.fritz.box. The server refuses any other, apart from an address or a local name such as localhost.
- STET_BEHIND_PROXY=https says that a proxy in front of it handles TLS. With no proxy, as on a local network, set it to `none`. Passwords and cookies then travel unencrypted.
- DATA is the folder that it saves in, which has to be on a disk that lasts. After the first start, set DATA_THERE=1, so that it won't start empty if that disk is missing.
- ADMIN_EMAIL and ADMIN_PASSWORD add an admin, without whom nobody can sign in. Use an address that's yours, since its mail can reset the password. If no admin can sign in, a new address adds another.
- SMTP is the mail relay's HOST:PORT, and SMTP_LOGIN is user:password@HOST if it needs a login. MAIL_FROM is the sender's address, and SITE_URL is where a mail's links lead. With SMTP=log, each mail is printed instead. If mail isn't sent, nobody is mailed about their turn, and the waiting list works all the same.

For a hosting service, `stet deploy docker` then adds a Dockerfile and out/backup. That command, and the verifying of a release, need Stet's extra tools, which are a separate download. A release is still made without them.

Back up the data before each new release, with `out/backup --from FOLDER --to NEW_FOLDER`. Never copy the folder while the server is running. If you don't have out/backup, stop the server and then copy the whole folder. To restore such a copy, start the server with it as DATA.

Disabling or demoting someone withdraws their invitations that haven't been accepted. An invitation from a release that didn't record senders has no known sender, so it stays. Look for those on "People", and either withdraw them or send them again, which makes them yours.
