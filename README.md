# Room for Seven Threads

A team forum with seven places. When it's full, someone with a new topic picks a thread that has been silent for two days, and writes a note saying where it ended up, which can quote a passage from the post that settled it. The notes make a history to read and search. Participants can dispute a note, and moderators correct disputed notes and protect up to two threads. While the room is full, topics take turns on a waiting list, and each author is told in the room and by mail when theirs comes. NOTES.md has the rules.

    ADMIN_EMAIL=you@example.com ADMIN_PASSWORD=choose-a-password stet run --watch

Sign in at http://127.0.0.1:8081, and invite your team from People. `stet run` prints each invitation's link in the terminal, and a built server does that if you set SMTP=log. The server also starts with no settings at all, but nobody can sign in until it has an admin. Admins give out roles, and can demote or disable each other.

Disabling or demoting someone withdraws their invitations that haven't been accepted. An invitation from a release that didn't record senders has no known sender, so it stays. Look for those on People, and either withdraw them or send them again, which makes them yours.

A quote can't start or end inside a word, and is shown with "…" wherever its post goes on. A word is whatever lies between white space or "。", less the punctuation at its ends. So "can't", "$1,500" and a web address are each one word, and text with no spaces, such as Chinese, can only be cut at "。" or white space. Unicode counts "-" and "%" as punctuation, so "-5%" can still be cut to "5", with its marks.

`stet test` runs the tests and `stet prove` the proofs. Run `stet accept` after changing a saved type. The tests and `--watch` need Node 22.15 or later, the test that taps a button needs Chromium, and test/flood.py needs Python 3.

## What's proved
The proofs take Stet's store, its accounts and the server's clock on trust. They say nothing of a call that panics, which saves nothing.

They're about the server, and not the page. They also don't cover the limits on the length of a title, a post, a note or a reason, or what counts as blank, as a hidden character or as the same name. Below, a text "shows something" if it has more than spaces and hidden characters.

### For any call
No call to the server can break these, whoever makes it. Each is also checked as a change is saved. A rule marked † holds because each call checks it, and gives up if it would be broken.

The room:
- No change takes the room past seven open threads, or past two protected ones. Two open threads never share a place.
- A thread is closed only when the room is full, and in the same change that opens a new thread in its place.
- A thread isn't closed if it's protected, or has a post from the past 48 hours.
- Only a moderator or an admin changes what's protected.
- A thread begins with a post. Its title, its place and the thread that it replaced never change.
- A closed thread takes no posts. No thread, post or ruling is ever removed, and no note or ruling is overwritten.
- A new title, post or waiting topic shows something, and so does one that's edited or reworded.†
- Posts, notes, disputes and rulings are saved under the account that sent them, with the true time.

Posts:
- Only its author edits a post, and only for 15 minutes. An edit changes just the text, and is marked. A thread's posts are numbered from 1 with no gaps.
- No account edits its posts and waiting topics more than 200 times in any 24 hours. A restart forgets the counts.
- No change takes a thread past 10 MB, or one person's posts in it past 2 MB.† Adding up those sizes is only tested.

The waiting list:
- Nobody jumps the line: a thread isn't closed until it has been quiet and unprotected for 24 hours for each topic ahead of its closer. Someone who isn't waiting is behind them all.
- A topic joins only in a full room, behind all the others, under the account that sent it and with the true time. Nobody has two.
- Only its author rewords a topic, and it keeps its position and its time. Each change of its words adds to their count of rewordings, which never goes down.
- Whoever opens a thread leaves the list in that same change, even if the thread doesn't have their topic's words.
- Nobody else takes a topic off the list, except a moderator who removes it or disables its author. That its author loses it only by withdrawing it or opening a thread is only tested.
- Either of those saves a notice in the same change, with its true moderator and the topic's whole text. It has a reason that shows something, unless the author is disabled. Only the topic's author can clear it, and joining again does.

Notes, quotes and disputes:
- A new note or correction shows something.† So does a new dispute, or a reason for letting a note stand.†
- A quote is saved in the same change as its note and the new thread, and is never changed, removed or added later.
- A quote is an unbroken run of characters from a post of the thread that its note closes.† Only the encoding of its line breaks may differ.
- A new quote doesn't start or end inside a word.† Whole words can still leave out a "not".
- Only someone who posted in a thread disputes its note, and only until they've had 20 rulings on it. Counting those is only tested.
- Nobody else removes a person's dispute without a ruling on that note.
- Only a moderator or an admin rules on a note, and only while it's disputed. A ruling settles all of the note's disputes, keeps each as it was written, and goes after the earlier rulings.

People:
- Only you or a moderator can change your name. Once you've posted or ruled, only you can, and nobody can remove it. The same goes while you have a waiting topic, or a removal that you made is saved.†
- Nobody is given a name that someone else has, or one with a hidden character.†
- An invitation's sender is never recorded as anyone but the account that made the call.

### For today's calls
These wouldn't cover a call that's added later.

- Starting, closing, replying, protecting, joining the waiting list, disputing and withdrawing a dispute are refused only when NOTES.md says they should be. They save what was sent.
- A note closes only the thread that it names. A reply, a protection, a dispute, its withdrawal and a ruling also go only to the thread that they name.
- A note is refused if the page that sends it has an old count of the thread's posts.
- A note is refused if that page has an old count of its writer's rewordings, unless it sends just the words that are on the list.
- A quote is saved as it was sent, without the space at its ends, or is dropped if it shows nothing. It's refused only if it has over 500 characters, or isn't found with whole words in the post that it names. That every such passage is found is only tested.
- Whenever a thread is sent to the page, it has the text of every post, in order and with the right number.
- It also has the note's quote, with the current name of the post's author and the post's time, and says at which ends that post goes on with more than white space. Once the note has been corrected, the quote comes with the original note.
- The room is sent that it's someone's turn just when they're waiting, and there's a thread that they may close.
- Joining the list or dismissing a removal's notice is refused unless the page sends back all of that notice: the moderator's name, the reason and the topic's whole text. That the page has drawn it is only tested.
- An edit that changes nothing counts towards the 200 too.
- Disabling or demoting someone removes the record of each invitation of theirs, and frees its name. It leaves every other invitation and name as it was, and enabling or promoting someone leaves them all.
- A change of role leaves the waiting list as it was, and so does enabling someone. Disabling someone or removing their topic leaves everyone else's. Enabling someone, or disabling someone who isn't waiting, leaves every notice as it was.
- What someone has read makes no difference to what anyone else gets from the queries in src/privacy.stet. Nor does who removed their topic, or why. That file is kept by hand. Today it has every query that reads the rows, apart from the list of people.

### For one function each
That the function is given the right rows, and that its answer is used, is only tested.

- The list of threads that may be closed has just the quiet ones, longest silent first.
- A ruling is saved with its verdict, and is refused unless the moderator's page had every open dispute.
- A note as it stands is its latest correction, or the original if there's none.
- An entry of the history has its note's quote just when the note has never been corrected.
- Nobody's turn at a thread comes before that of someone who is ahead of them.
- A mail about a turn is only cleared to go if its reader is waiting, and has none on record from the past 24 hours.
- Only its owner can look inside a bookmark, which is the record of what they've read.

## What's only checked as it runs
- Each change is checked for a post or a waiting topic that has no account behind it.
- Each change is checked for an invitation whose sender is disabled, or has a lower role than they sent it with, and for one whose record goes while its account is still invited.
- Each change is checked for a waiting topic whose author is disabled.
- A new release checks the rows that an earlier one saved for shared places and gaps in the posts' numbers, and doesn't start if it finds one. It doesn't check their names.

## What's only tested
- The page, including its figures, lists and drawings, the names and dates that it's sent, and the words of the refusals.
- The Quote button and its field, which characters are white space or punctuation, drawing the "…", and that a search finds a quote's words until its note is corrected.
- That the form follows a rewording, and only sends the new count with the saved words or after "Keep mine". That's also compared with a plain model.
- Only its button sends the form that opens or closes a thread.
- The order in which the waiting list is shown, and the times that the room and the form give for a turn. The order, which threads are held and whose turn it is are also compared with a plain model.
- The mail about a turn: who gets it and when, that it's tried again, and that a restart, a crash or a relay that doesn't answer sends no second one in 24 hours. A crash just as one is handed to the relay can lose that day's.
- Which names count as the same, which characters as hidden, and which texts as showing something. Letters that only look alike make different names, so a member can still pose as a teammate, and a moderator can then only disable them.
- A valid edit, ruling, change of name, or withdrawal or removal of a waiting topic is accepted, and an edit or a change of name saves what was typed.
- Sending an invitation records its sender, and accepting it ends that record. No link or password reset works for one that's withdrawn.
- Every call refuses a visitor, apart from those for signing in and choosing a password.
- Members can't learn an email address, and neither a mutation nor the list of people tells what someone has read, or why their topic left the waiting list. The searches for those three leaks reach all of the app's queries and mutations, but try only some combinations of the history's shelf, search and cursor. They don't look at timing or mail.
- The log doesn't say which threads someone has read. Whoever has the data folder can still find that out.
- The built server can still show the room and a thread once that's as long as it may be. A thread that an earlier release let grow longer stays as it is.
- The built server takes 50 waiting topics of the largest size, and a joining that clears the largest notice.
- One member's edits of the longest post add less than 50 MB to the built server's memory.
- People acting at once, lost and repeated requests, restarts, and a crash or a failing disk during a closing.

## Where things are
- src/rows.stet and src/state.stet have what's saved, src/rules.stet what every change has to keep true, src/lookups.stet the questions that both rules and mutations ask, and src/access.stet who may do what. Most other files in src/ are one feature each, with its tests beside it.
- site/src/ is the page, which starts in app.stet. share/ has the numbers that both sides use.
- src/quotes.stet decides what may be quoted, and whose name it's shown under. src/passages.stet finds a quote in its post.
- src/visible.stet refuses text that shows nothing.
- src/turns.stet works out the turns, and src/turn_mail.stet looks every five minutes for someone to mail about theirs.
- Every row is held in memory, and a search reads the whole history. That suits one team. The reply to each accepted mutation is kept for a day too. An edit's has the whole post or topic, so edits have a daily limit. The others take some 500 bytes each, and have none.

The page uses Stet's look, data table, diff view, icons, dialog, toasts, tabs and menus. It leaves out these parts:
- The data table, for the room, the waiting list and the history. The room is seven fixed places, and the others are prose in one order, so none has columns to sort.
- Toasts, for the list of withdrawn invitations, since a long one covers the form that invites them again.
- Shortcuts, since the only one is Ctrl+Enter in the reply field.
- Tooltips, since each explanation is written out where a phone shows it too.
- The combobox, since the longest list to pick from has seven items.

## Putting it online
Stet's pages are experimental, and `stet doc KNOWN.pages` lists their known bugs.

For a hosting service, run `stet release --verify --target x86_64-linux-gnu` and then `stet deploy docker`, which adds a Dockerfile and out/backup. Ship everything in out/, and give it these settings. `stet doc DEPLOY BACKUPS` has the rest.
- HOST=0.0.0.0 serves other machines, and PORT is 8080 by default. HOSTS lists the names that people call it by, separated by commas, such as notes.example.com or a router's nas.lan or nas.fritz.box. The server refuses any other, apart from an address or a local name such as localhost.
- STET_BEHIND_PROXY=https says that a proxy in front of it handles TLS. With no proxy, as on a local network, set it to `none`. Passwords and cookies then travel unencrypted.
- DATA is the folder that it saves in, which has to be on a disk that lasts. After the first start, set DATA_THERE=1, so that it won't start empty if that disk is missing. Back it up with `out/backup --from FOLDER --to NEW_FOLDER`, and never with cp.
- ADMIN_EMAIL and ADMIN_PASSWORD add an admin. Use an address that's yours, since its mail can reset the password. If no admin can sign in, a new address adds another.
- SMTP is the mail relay's HOST:PORT, and SMTP_LOGIN is user:password@HOST if it needs a login. MAIL_FROM is the sender's address, and SITE_URL is where a mail's links lead. Without those nobody is mailed about their turn, and the waiting list works all the same.
