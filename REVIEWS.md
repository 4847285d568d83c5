# Reviews

## 2027-01-08, of 01d096f

I found two bugs, and saw each both in a scene and in Chromium against the built server. I found no way to break the three rules in SPEC.md's third paragraph.

### What I tried
I read the server and the page, and then used scenes, the built server over HTTP, and Chromium at two widths. To get quiet threads for the built server, a scratch build wrote backdated posts, and the committed build opened them.

These all held:
- A stranger, a member who makes a moderator's calls, a repeated closing, five closings at once, a kill and a restart, and a second server on the same data.
- A closing with a lost reply, a late request or no network, and then a reload. Typing while a topic is removed, a dispute comes or goes, or the time for editing runs out.
- Quotes with mixed line breaks, tabs, emoji and a NUL. Searches in several scripts, odd addresses, and names with hidden characters.
- Invitations that are sent again, and a restart once the first admin has been disabled or demoted. One address that the mail relay refuses, which delayed nobody else's mail.
- Seven threads of 10 MB each, one with nearly 20,000 posts. Listing and closing them, and reading that one and the history, took at most 50 ms a call.

### Bugs, worst first

#### 1. A quote can be cut inside a word, and so put words that they never wrote under someone's name
**Input.** Bo posts "I disagree with the plan. It's unacceptable at $1,500. See https://example.com.au/plan". Once the thread is quiet, Cy chooses it, writes a note, presses Quote on that post, cuts the field down to "agree with the plan." and sends it.

**Right answer.** The note is refused. NOTES.md says that a quote is a passage of its post "word for word", and that nobody "changes what someone else has said". Bo never wrote the word "agree".

**What it did.** It closed the thread, and the history shows "Bo wrote on Mar 2, 2027: agree with the plan.", with no sign of a cut. A saved quote can never be changed. These were accepted too:
- "acceptable"
- "500."
- "https://example.co", which is shown under Bo's name as a link to a different site.

#### 2. A saved rewording of a waiting topic is lost without warning if a note was begun before it
**Input.** The room is full, and it's Cy's turn. Her waiting topic says "Budget is 5,000."
1. She opens the form, presses Conclude on a thread, and begins the note.
2. She goes to the room, rewords her topic to "Budget is 3,000." and saves it.
3. She returns to the form, which has the new words, and presses "Continue here" to get her note back.
4. She presses "Close it and open mine".

**Right answer.** The thread opens with "Budget is 3,000.", or she's told that the form has older words than the list. She saved the rewording, and never changed the topic in the form. NOTES.md says that a waiting person's form starts with their topic.

**What it did.** Step 3 put the old words back, and said nothing. The notice that offered "Continue here" listed only the closing note. The thread opened with "Budget is 5,000.", and the reworded topic left the list and is kept nowhere.

It also happens with no "Continue here". She begins the note on a laptop, rewords the title and the message on her phone, and sends the note from the laptop. The thread opens with the old title, which can never change, and the old message. A form in which no thread has been chosen does follow the rewording.

### For the owner to decide
I saw each of these. They may be deliberate, but each could hurt someone.
- **A quote of whole words can still reverse its post.** "I don't think we should go to Lisbon." is accepted as "we should go to Lisbon.", with no mark of the cut. If the note itself is right, a moderator has to change it anyway to take the quote out of the history.
- **A member can pose as a teammate.** Cy renamed herself "Аnn", with a Cyrillic А, and the room then showed her post as Ann's. She can also take "Bo" as soon as Bo has become "Bob". README.md names the first gap.
- **A moderator can pass a member in the line, with no reason given.** Mo, who was second, was refused a closing. He disabled and enabled Ann, who was first, and was then accepted. Her topic's text was gone, and she had no notice of it.
- **Some text can still be only a hidden character.** U+3164 or U+2800 alone is accepted as a title, a post, a dispute, or a moderator's reason for letting a note stand, though NOTES.md has them "say why". It's refused as a note.

## 2027-01-08, a second review, of 43efb58

I looked where the review above didn't, and found no new bug. The code hasn't changed since then, so its two bugs stand.

### What I tried
I read the server's calls and the page, and then used scenes, the built server over HTTP, and Chromium. Scratch builds wrote backdated posts, as above.

These all held:
- **Earlier releases.** Data from 7916b7c, c6e6309, 52b7f13 and a34b6ad opened with its sessions, notes, rulings, disputes and unused invitations, and could be searched, ruled on and quoted. Each of those releases then refused to start rather than drop a quote.
- **Damaged data.** The server refused a journal that was cut short, missing or had one bit flipped, and an empty folder with DATA_THERE=1.
- **Accounts.** Two admins who disable or demote each other at once, 20 times, of whom just one got through each time. An ADMIN_EMAIL that's a member's, an invitee's or a disabled admin's. A password reset for a live invitation and for an expired one. A disabled person's unsent reply, which the next person in that tab isn't shown.
- **Mail.** A turn's mail through an SMTP relay on loopback, and invitations with a SITE_URL that has a port or a last slash.
- **Long threads in Chromium.** One of 2,000 posts opened in under a second, and one of 15,000 in 4 seconds. One of 9 MB and one of 30,000 links each took about 2 seconds.
- **Rulings.** A dispute or a correction that's being typed as someone else corrects the note, a ruling on 45 of the longest disputes, and the marked changes of a note with moved lines or 1,000 lines.
- **The page.** Two tabs with notes on different threads, a hidden tab, which marks nothing as read, and three pages of a search that has `&`, `+`, `#` and `%`. What's typed during a slow save was kept in its field or quoted in a notice.

`stet release --verify` passed, but couldn't verify, and `stet deploy docker` didn't run. Both need tools that this toolchain lacks, so the Dockerfile and backups are still untried.

### For the owner to decide
I saw each of these. Most follow NOTES.md, but each could hurt someone.
- **A moderator can make their own note final.** Mo wrote a note, and answered each of Ann's 20 disputes by letting it stand, with the reason ".". She was the only participant. Her next dispute was refused, and so was an admin's correction, since nobody was disputing the note.
- **Someone can erase a removal's notice without having seen it.** Mo removed Bo's topic with a reason. Bo went straight to the form, as the link in a turn's mail does. It was blank, and said nothing of the removal. He joined with a new topic, which erased the reason and the only copy of his old text.
- **Opening a different topic erases the waiting one.** Bo was waiting with "Budget 2", and typed "Urgent" over it in the form. Once that opened, the waiting topic's text was kept nowhere. The form says that it's on the list "until you open a thread", but only a withdrawal warns that the text isn't kept.
- **A moderator can put off everyone's turn but the first's.** It was Cy's turn, and she was second. Mo protected each quiet thread and let it go at once, and her turn moved 24 hours away. The page doesn't show who did that, and nothing limits how often.
- **A correction that changes no word takes a quote out of the history for good.** "We agreed." with a space added is refused as unchanged, but with a no-break space it's accepted, and marked "Corrected by Mo". NOTES.md says both that a correction is saved as typed, and that only one "of the note's words" removes a quote.
- **An admin's old invitation still outlasts their removal.** On c6e6309, Al invited another address as an admin. After the upgrade Al was disabled, no invitation was reported as withdrawn, and the link then made a new admin. README.md says to look for those, but People doesn't mark them.
