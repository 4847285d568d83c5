# Room for Seven Threads

A team forum with seven places. When it's full, someone with a new topic picks a thread that has been silent for two days, and writes a note saying where it ended up. The notes make a history to read and search. Participants can dispute a note, and moderators correct disputed notes and protect up to two threads. NOTES.md has the rules.

    ADMIN_EMAIL=you@example.com ADMIN_PASSWORD=choose-a-password stet run --watch

Sign in at http://127.0.0.1:8081, and invite your team from People. `stet run` prints each invitation's link in the terminal, and a built server does that if you set SMTP=log. The server also starts with no settings at all, but nobody can sign in until it has an admin. Admins give out roles, and can demote or disable each other.

`stet test` runs the tests and `stet prove` the proofs. Run `stet accept` after changing a saved type. The tests and `--watch` need Node 22.15 or later.

## What's proved
No call to the server can break these, whoever makes it. Each is also checked as a change is saved. The proofs take Stet's store and the server's clock on trust.

- No change takes the room past seven open threads, or past two protected ones.
- A thread is closed only when the room is full, and in the same change that opens a new thread in its place.
- A thread isn't closed if it's protected, or has a post from the past 48 hours.
- Only a moderator or an admin changes what's protected, or rules on a note. They rule only on a note that's disputed.
- A closed thread takes no posts. No thread, post or ruling is ever removed, and no note or ruling is overwritten.
- Posts, notes, disputes and rulings are saved under the account that sent them. Only its author edits a post, and only for 15 minutes.
- Nobody else removes your dispute without a ruling on that note.

These are proved of one function each. That it's given the right rows, and that its answer is used, is only tested.

- The checks on closing and on protecting refuse only what NOTES.md says they should. A note is refused if its writer's count of the posts is out of date.
- The list of threads that may be closed has just the quiet ones, longest silent first.
- Only its owner can look inside a bookmark, which is the record of what someone has read.

## What's only tested
- The page, including its figures, lists and drawings, and the words of the refusals.
- Only participants can dispute a note. That rule is proved, but finding who took part is only tested.
- The latest correction is the one that's shown, and a ruling doesn't settle a dispute that the moderator hasn't seen.
- Visitors get nothing, members don't get email addresses, and nobody can tell what another has read. The searches for those two leaks don't reach all of the calls that dispute or rule.
- People acting at once, lost and repeated requests, restarts, and a crash or a failing disk during a closing.

## Where things are
- src/rows.stet and src/state.stet have what's saved, src/rules.stet what every change has to keep true, and src/access.stet who may do what. Most other files in src/ are one feature each, with its tests beside it.
- site/src/ is the page, which starts in app.stet. share/ has the numbers that both sides use.
- Every row is held in memory, and a search reads the whole history. That suits one team.

The page uses Stet's look, data table, diff view, icons, dialog, toasts, tabs and menus. It leaves out these parts:
- The data table, for the room and the history. The room is seven fixed places, and the history is prose in one order, so neither has columns to sort.
- Shortcuts, since the only one is Ctrl+Enter in the reply field.
- Tooltips, since each explanation is written out where a phone shows it too.
- The combobox, since the longest list to pick from has seven items.

## Putting it online
Stet's pages are experimental, and `stet doc KNOWN.pages` lists their known bugs.

For a hosting service, run `stet release --verify --target x86_64-linux-gnu` and then `stet deploy docker`, which adds a Dockerfile and out/backup. Ship everything in out/, and give it these settings. `stet doc DEPLOY BACKUPS` has the rest.
- HOST=0.0.0.0 serves other machines, and PORT is 8080 by default. HOSTS lists the names that people call it by, separated by commas, such as notes.example.com or a router's nas.lan or nas.fritz.box. The server refuses any other, apart from an address or a local name such as localhost.
- STET_BEHIND_PROXY=https says that a proxy in front of it handles TLS. With no proxy, as on a local network, set it to `none`. Passwords and cookies then travel unencrypted.
- DATA is the folder that it saves in, which has to be on a disk that lasts. After the first start, set DATA_THERE=1, so that it won't start empty if that disk is missing. Back it up with `out/backup --from FOLDER --to NEW_FOLDER`, and never with cp.
- ADMIN_EMAIL and ADMIN_PASSWORD add an admin. Use an address that's yours, since its mail can reset the password. If no admin can sign in, a new address adds another.
- SMTP is the mail relay's HOST:PORT, and SMTP_LOGIN is user:password@HOST if it needs a login. MAIL_FROM is the sender's address, and SITE_URL is where a mail's links lead.
