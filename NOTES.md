# Notes

## Open questions about the spec
None.

## Rules that must always hold

### Who may see and do what
- **A visitor** sees only the sign-in form. Nobody gets an account without an invitation.
- **A member** reads every thread and note, starts threads, replies, and closes a quiet thread to make room for their own. They also read the waiting list, and can put a topic on it.
- **A participant** is a member who has written in a thread. Only they can dispute its closing note.
- **A moderator** is a member who also protects threads, rules on disputes, removes waiting topics, and invites, disables and enables members, even one whom an admin disabled. The rules below bind them too.
- **An admin** is a moderator who also gives out roles.
- Only moderators and admins see email addresses. Nobody sees what anyone else has read. The server's log says when someone read something, but not what.

### Invitations
- An invitation belongs to whoever sent it last.
- When someone is disabled or given a lower role, all of their invitations that haven't been accepted are withdrawn in the same change, whatever role they offered. One that's being accepted at that moment is accepted first, or not at all. Enabling or promoting the sender brings none back.
- A withdrawn invitation lets nobody in, by its link or by a password reset. It leaves People, and its name and address are free.

### The room
- There are never more than seven open threads, and no two share a place.
- A thread's title, its place and the thread that it replaced never change.
- A thread is only closed to make room: its note and its replacement, which takes its place, are saved together, or neither is. None is closed while a place is free, so once the room has filled, it stays full.
- A thread isn't closed if it's protected, or if anyone has posted in it in the past two days, whether or not the note's writer has seen that. Its first message counts as a post, and an edit doesn't.
- If no thread may be closed, a new topic waits, even a moderator's, and can join the waiting list. The app says when the next thread could go quiet.
- The page opens or closes a thread only by the form's own button, and asks for no confirmation. Enter in the title sends nothing, and keeps what was typed.
- At most two threads are protected in all, however many moderators there are, and only a moderator changes which.
- A closed thread takes no replies, and is never reopened or removed.
- A thread never gets too long to read or close, and no one person can fill it. It may have 10 MB, of which one person may write 2 MB, counting each post as its text and 500 bytes more. Past that a reply or an edit is refused, even in a protected thread, so a full thread goes quiet. One that an earlier release let grow longer stays as it is.
- No account saves more than 200 edits in any 24 hours, over all of its posts, waiting topics and browsers, whatever its role. A restart resets everyone's count. An edit that changes nothing counts, and one that's refused doesn't. A further edit is refused at Save, keeps what was typed, and stops nothing else.
- Every new title, post, edit, waiting topic, rewording, note, correction, dispute and reason shows something: it has a character that isn't a space, a joiner, a variation selector or one that a name can't have. A lone full stop or accent is enough. Such text is saved as typed, and any other is refused as a blank is. Older text that shows nothing can still be read, replied to, closed, disputed and corrected. A waiting topic with some keeps its position, but needs words that show before it's reworded or opened.
- Nobody writes in someone else's name, or changes what someone else has said. A post's author can edit it for 15 minutes, and nobody can delete it.
- Posts, notes, disputes and rulings have their true times, and an edited post says that it was edited.

### The waiting list
- Nobody jumps the line. No thread is closed until it has been available for 24 hours for each topic ahead of its closer, counted when the note is saved. Someone who isn't waiting is behind the whole list, whatever their role.
- A thread becomes available when it goes quiet or when its protection is lifted, whichever is later. A reply or a new protection makes it unavailable again. Stopping the protection of a thread that has none isn't a lifting, and one from before there was a list doesn't count.
- A topic joins only while the room is full, and goes last, under its true author and time. No topic passes an earlier one.
- Nobody has two waiting topics. A waiting topic takes no replies, and isn't in the history.
- Only its author rewords a topic. That keeps its position and its time, and is one of their 200 edits.
- A thread never opens with words that its author has since reworded on the list, unless they choose those. A form whose topic hasn't been changed follows a rewording, and keeps its note and quote. One that has missed a rewording is refused, whether its topic was changed, the rewording hadn't reached it, or the reworded topic has left the list. The form then keeps its words, shows any saved ones, and sends either once that's chosen. Saving the same words again isn't a rewording, and a draft doesn't notice one from a release that didn't count them.
- A topic leaves the list only when its author withdraws it, opens any thread or is disabled, or when a moderator removes it with a reason. Opening or disabling takes it off in that same change. A refusal or a change of role leaves it, and enabling someone doesn't bring it back.
- Whoever loses a waiting topic by someone else's act gets a notice in that same change, with who did it, the topic's whole text and, unless it was a disabling, the reason. Nothing else makes or replaces a notice, and nobody else sees it. The room and the form show it until its reader dismisses it or joins again, and the form says that joining clears it. A page that hasn't shown it can do neither: it's refused, shows the notice, and keeps what was typed.
- Nothing opens or closes by itself. A thread's first post is dated at its opening, however long its topic waited.
- It's a waiting person's turn while there's a thread that they may close. They're mailed the form's link within 15 minutes, and daily while it lasts, but never twice in 24 hours, even across a restart, a new joining or a new turn. If mail is failing or isn't set up, everything else works.

### The history
- A closing note is never lost. A correction is kept beside it, and not over it.
- Only a moderator corrects a note, and only while a participant disputes it. One participant is enough.
- A moderator may rule on a note that they wrote or disputed. Everyone can see who wrote, disputed and ruled.
- Someone may dispute a note until they've had 20 rulings on it, and then the page stops offering that to them. A dispute that they withdraw leaves no trace, and doesn't count.
- A dispute stays until its author withdraws it or a moderator rules on it, even if its author is disabled.
- A ruling settles all of a note's open disputes, and keeps them in its record.

### Quotes
- A note has one quote at most, from a post of the thread that it closes. It's saved in the same change as the note and the new thread, or not at all.
- A quote is one unbroken passage of its post, word for word, and no new one starts or ends inside a word, as README.md defines that. A note with any other is refused, even if that only mends a typo. Only line breaks may differ: a quote has either the post's own, or a line feed for each, as a browser's field gives them.
- No quote is shown as its whole post unless it is. Every quote, old or new, has "…" at each end where its post goes on with more than white space. Those marks aren't saved, counted or searched.
- A saved quote is never changed or lost. It's shown under the current name of the post's author, and the post's date.
- A quote is disputed with its note, and is in the history and the search until that's first corrected, even if only in its spacing. From then on, only the thread's page shows it, with the original note.

### Names
- Nobody is given a name that someone else has, or one with a character that hides itself or reorders the rest. Names that are already saved aren't checked again.
- Two names are the same if they differ only in case, in the amount or kind of space between words, or in characters that aren't drawn. Accents count, and so does a different letter that looks the same, such as a Cyrillic А for an A, or a capital I for an l.
- Once someone has posted or ruled, and while they have a waiting topic or a notice names them, only they can change their name, and nobody can remove it.

## Other rules that a user would notice
- Two days is 48 hours by the server's clock, weekends included. A thread may be closed from the moment that they're up.
- A note is also refused if the thread has an older reply that came after its writer chose the thread. They can send it once they've read that.
- A title has up to 120 characters, a post 10,000, a note or a reason 2,000, a quote 500, and a search 200.
- While a note is being written, each post has a Quote button, which copies its text into a field and replaces any earlier quote. The writer can drop the quote, and choosing another thread drops it too.
- A quote is counted and saved without the space at its ends. One that shows nothing is dropped, and the note is saved with none.
- If a quoted passage occurs twice in its post, its marks go by the first place where it has whole words. An older quote that has them nowhere goes by its first place.
- Whenever a note is refused, the page says why, and keeps the topic, the note and the quote.
- People can change their own name, and all that they've written or done shows the new one. Until an invitation is accepted, a moderator can mend its name by sending it again.
- Whoever disables or demotes someone is shown the names and addresses on the invitations that this ended. Those stay on People until they dismiss them or reload the page.
- A search of the history finds the entries whose title, current note and quote have every word between them, whatever the case or accents. It doesn't look in the posts, or at who is quoted.
- A note can be disputed at any time, even by its writer if they took part. A dispute is refused if the note has been corrected since its author read it. Each participant has one open dispute of it at most.
- A moderator can also let a disputed note stand, and has to say why. Either ruling is refused if they haven't seen one of the open disputes. The note can then be disputed again.
- Opening a thread marks all of it as read. Participants get a notice in the room, and no mail, when it's closed or its note is ruled on. The room shows three of those at a time.
- Posts, notes and quotes are plain text, in which web addresses become links.
- The form lists every quiet thread. One that's held for others can't be chosen, and says when it could be. If one becomes held after it was chosen, the form says so, keeps what was typed, and offers the list.
- The room tells a waiting person when it's their turn, and otherwise when that would come if nobody acted.
- In any browser, a waiting person's form starts with their topic. Changing it there doesn't reword the list, and opening a thread with other words doesn't keep the waiting ones.
- Joining from the form leads to the room, unless a note has been begun or a post quoted. Then the form stays as it is. A draft that a browser kept from before the joining waits there behind "Continue here".
- A withdrawal or a removal is refused if the topic has changed since it was shown.
- A mail about a turn that couldn't be sent is tried again while the turn lasts. One that may have been sent counts as sent.
