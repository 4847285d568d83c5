// What each rule in state.stet means. A rule compares the rows before a change with those after it.
// Mutations make their own checks, to explain a refusal, and these stop one that forgets to.
import server/saved_state { Tx }
import ./names
import ./passages
import ./roles { Role }
import ./rows { Post, Thread, WaitingTopic }
import ./state { State }
import ./visible { shows_something }

// ## The room

// The rules spell out the spec's numbers, so that a slip in house_rules.stet can't change them too.
// A proof starts from any rows at all, so a limit is put as "no change takes the count past it".
pub fn room_is_not_overfilled(before: State, after: State) -> Bool {
  after.open_count() <= max(7, before.open_count())
}

pub fn places_are_not_shared(before: State, after: State) -> Bool {
  after.threads.all_new_values(
    before.threads,
    thread => (thread.place, thread.status is :closed(_)),
    ((place, is_closed)) => is_closed or after.holders_of(place).size == 1,
  )
}

// The room was full and still is, and a new thread that names the closed one has its place.
pub fn closings_make_room(before: State, after: State) -> Bool {
  after.threads.all_changes(before.threads, (id, _, new_thread) => {
    thread = new_thread else return true
    :closed(closing) = thread.status else return true
    before.open_count() >= 7
      and after.open_count() == before.open_count()
      and not before.threads.has(closing.successor_id)
      and after.threads.get(closing.successor_id) is some(successor)
      and successor.status is :open
      and successor.replaced_id == id
      and successor.place == thread.place
  })
}

// This reads the posts themselves, so it doesn't matter which of them the note's writer has seen.
pub fn closings_are_quiet(before: State, after: State, tx: Tx) -> Bool {
  after.threads.all_changes(before.threads, (id, old_thread, new_thread) => {
    if new_thread?.status is not some(:closed(_)) { return true }
    old_thread?.status is some(:open)
      and before.posts_in(id).all(post => tx.now - post.posted_at >= 48h)
  })
}

pub fn closings_are_signed(before: State, after: State, tx: Tx) -> Bool {
  after.threads.all_new_values(
    before.threads,
    thread => thread.status,
    status => {
      :closed(closing) = status else return true
      closing.author_id == tx.user_id and closing.closed_at == tx.now
    },
  )
}

// Text that's already saved stays, even as its thread is closed or a ruling or a removal keeps it.
pub fn new_texts_show_something(before: State, after: State) -> Bool {
  after.threads.all_new_values(before.threads, it => it.title, text => shows_something(text))
    and after.threads.all_changes(before.threads, (_, _, new_thread) => {
      some(:closed(closing)) = new_thread?.status else return true
      shows_something(closing.note)
    })
    and after.posts.all_new_values(before.posts, it => it.text, text => shows_something(text))
    and after.waiting.all_new_values(
      before.waiting,
      it => (it.title, it.message),
      ((title, message)) => shows_something(title) and shows_something(message),
    )
    and after.disputes.all_new_values(
      before.disputes,
      it => it.reason,
      text => shows_something(text),
    )
    and after.rulings.all_changes(before.rulings, (_, _, new_ruling) => match new_ruling?.verdict {
      some(:corrected(note)) => shows_something(note)
      some(:upheld(reason)) => shows_something(reason)
      none => true
    })
}

// A quote is shown under the name of its post's author, so it has to be what they wrote.
pub fn quotes_are_true(before: State, after: State) -> Bool {
  after.threads.all_changes(before.threads, (id, _, new_thread) => {
    some(:closed(closing)) = new_thread?.status else return true
    quote = closing.quote else return true
    post = after.posts.get((id, quote.post_number)) else return false
    post.text.contains(quote.text)
      or post.text.replace("\r\n", "\n").replace("\r", "\n").contains(quote.text)
  })
}

// Part of a word can be another word. An older quote may have one, and stays as it is.
pub fn quotes_have_whole_words(before: State, after: State) -> Bool {
  after.threads.all_changes(before.threads, (id, _, new_thread) => {
    some(:closed(closing)) = new_thread?.status else return true
    quote = closing.quote else return true
    after.posts.get((id, quote.post_number)) is some(post)
      and passages.has_whole_words(post.text, quote.text)
  })
}

pub fn threads_are_kept(before: State, after: State) -> Bool {
  after.threads.all_changes(before.threads, (_, old_thread, new_thread) => {
    new_thread is not none and old_thread?.status is not some(:closed(_))
  })
}

pub fn threads_change_only_in_status(before: State, after: State) -> Bool {
  after.threads.all_changes(before.threads, (_, old_thread, new_thread) => {
    thread = old_thread else return true
    new_thread is some(changed) and changed == Thread { ..thread, status: changed.status }
  })
}

// A thread with no posts would be quiet from the moment that it opened.
pub fn threads_begin_truly(before: State, after: State) -> Bool {
  after.threads.all_changes(before.threads, (id, old_thread, new_thread) => {
    if old_thread is not none { return true }
    if after.posts.count_under(id) == 0 { return false }
    replaced_id = new_thread?.replaced_id else return true
    before.threads.get(replaced_id)?.status is some(:open)
      and after.threads.get(replaced_id)?.status is some(:closed(closing))
      and closing.successor_id == id
  })
}

pub fn protection_is_limited(before: State, after: State) -> Bool {
  after.protected_count() <= max(2, before.protected_count())
}

pub fn protection_is_moderated(before: State, after: State, tx: Tx) -> Bool {
  tx.role >= Role.moderator.rank()
    or after.threads.all_changes(before.threads, (_, old_thread, new_thread) => {
      (old_thread?.status is some(:protected)) == (new_thread?.status is some(:protected))
    })
}

// ## Posts

pub fn posts_are_signed(before: State, after: State, tx: Tx) -> Bool {
  after.posts.all_new_values(
    before.posts,
    post => (post.author_id, post.posted_at),
    signature => signature == (tx.user_id, tx.now),
  )
}

pub fn posts_are_kept(before: State, after: State, tx: Tx) -> Bool {
  after.posts.all_changes(before.posts, (_, old_post, new_post) => {
    post = old_post else return true
    new_post is not none and post.author_id == tx.user_id and tx.now - post.posted_at < 15m
  })
}

// If an edit could move a post's time, its author could go on editing it for ever.
pub fn edits_are_marked(before: State, after: State) -> Bool {
  after.posts.all_changes(before.posts, (_, old_post, new_post) => {
    post = old_post else return true
    new_post is some(edited) and edited == Post { ..post, text: edited.text, is_edited: true }
  })
}

// An edit adds its time to its editor's list, and a time only leaves that once it's a day old.
pub fn edits_are_limited(before: State, after: State, tx: Tx) -> Bool {
  is_edit = not after.posts.all_old_rows(before.posts, _ => false)
    or not after.waiting.all_changes(before.waiting, (_, old_topic, new_topic) => {
      old_topic is none or new_topic is none
    })

  if not is_edit and after.edit_times.all_changes(before.edit_times, (_, _, _) => false) {
    return true
  }

  earlier = (before.edit_times.get(tx.user_id) else []).filter(time => tx.now - time < 24h)
  earlier.size < 200
    and after.edit_times.get(tx.user_id) == earlier + [tx.now]
    and after.edit_times.all_changes(before.edit_times, (user_id, _, _) => user_id == tx.user_id)
}

pub fn posts_are_numbered(before: State, after: State) -> Bool {
  after.posts.all_changes(before.posts, ((thread_id, number), _, new_post) => {
    new_post is not none
      and (number == 1 or (number > 1 and after.posts.has((thread_id, number - 1))))
  })
}

pub fn posts_are_in_open_threads(before: State, after: State) -> Bool {
  after.posts.all_changes(before.posts, (key, _, _) => {
    after.threads.get(key.0) is some(thread) and thread.status is not :closed(_)
  })
}

// A thread is read whole, even to close it, so one that outgrew a request's memory would be stuck.
// And someone who could fill a thread could silence it, and then close it.
pub fn threads_stay_readable(before: State, after: State) -> Bool {
  after.posts.all_changes(before.posts, ((id, _), _, new_post) => {
    author_id = new_post?.author_id else return true
    after.thread_weight(id) <= max(10_000_000, before.thread_weight(id))
      and after.share_of(id, author_id) <= max(2_000_000, before.share_of(id, author_id))
  })
}

// ## The waiting list

pub fn closings_are_in_turn(before: State, after: State, tx: Tx) -> Bool {
  after.threads.all_changes(before.threads, (id, _, new_thread) => {
    if new_thread?.status is not some(:closed(_)) { return true }
    held_for = 24h * before.topics_ahead_of(tx.user_id)
    if held_for == 0s { return true }
    if before.liftings.get(id) is some(lifted_at) and tx.now - lifted_at < held_for { return false }
    before.posts_in(id).all(post => tx.now - post.posted_at >= 48h + held_for)
  })
}

pub fn liftings_are_dated(before: State, after: State, tx: Tx) -> Bool {
  are_recorded = after.threads.all_changes(before.threads, (id, _, _) => {
    not is_lifted(before, after, id) or after.liftings.get(id) == tx.now
  })

  are_recorded
    and after.liftings.all_changes(before.liftings, (id, _, _) => is_lifted(before, after, id))
}

fn is_lifted(before: State, after: State, id: Str) -> Bool {
  before.threads.get(id)?.status is some(:protected)
    and after.threads.get(id)?.status is some(:open)
}

pub fn topics_join_last(before: State, after: State, tx: Tx) -> Bool {
  after.waiting.all_changes(before.waiting, (author_id, old_topic, new_topic) => {
    (none, some(topic)) = (old_topic, new_topic) else return true
    author_id == tx.user_id
      and topic.joined_at == tx.now
      and before.open_count() >= 7
      and before.waiting_numbers().all(number => number < topic.number)
  })
}

pub fn topics_keep_their_positions(before: State, after: State, tx: Tx) -> Bool {
  after.waiting.all_changes(before.waiting, (author_id, old_topic, new_topic) => {
    (some(topic), some(reworded)) = (old_topic, new_topic) else return true
    author_id == tx.user_id
      and reworded == WaitingTopic { ..topic, title: reworded.title, message: reworded.message }
  })
}

// The count is how a note is known to have been begun before a rewording.
pub fn rewordings_are_counted(before: State, after: State) -> Bool {
  are_counted = after.waiting.all_changes(before.waiting, (author_id, old_topic, new_topic) => {
    (some(topic), some(reworded)) = (old_topic, new_topic) else return true
    (reworded.title, reworded.message) == (topic.title, topic.message)
      or after.rewordings_by(author_id) > before.rewordings_by(author_id)
  })

  are_counted and after.rewordings.all_changes(before.rewordings, (author_id, _, _) => {
    after.rewordings_by(author_id) >= before.rewordings_by(author_id)
  })
}

// Whoever loses a topic by someone else's act is left a record of who did it, and of its text.
pub fn topics_are_kept(before: State, after: State, tx: Tx) -> Bool {
  after.waiting.all_changes(before.waiting, (author_id, old_topic, new_topic) => {
    (some(topic), none) = (old_topic, new_topic) else return true
    author_id == tx.user_id
      or (tx.role >= Role.moderator.rank()
        and after.removals.get(author_id) is some(removal)
        and removal.moderator_id == tx.user_id
        and (removal.title, removal.message) == (topic.title, topic.message))
  })
}

// If leaving the list forgot someone's last mail, joining again would bring another at once.
pub fn mails_are_dated(before: State, after: State, tx: Tx) -> Bool {
  after.mailed_at.all_changes(before.mailed_at, (_, _, new_time) => {
    tx.user_id == "" and (new_time is none or new_time == tx.now)
  })
}

// A rule isn't told which accounts a change has disabled, so this looks up everyone who is waiting.
pub fn nobody_disabled_waits(after: State, tx: Tx) -> Bool {
  not after.waiting.all().keys().any(author_id => is_disabled(tx, author_id))
}

fn is_disabled(tx: Tx, user_id: Str) -> Bool { tx.members.get(user_id)?.disabled == true }

pub fn openings_end_the_wait(before: State, after: State, tx: Tx) -> Bool {
  not after.waiting.has(tx.user_id)
    or after.threads.all_changes(before.threads, (_, old_thread, _) => old_thread is not none)
}

pub fn removals_are_true(before: State, after: State, tx: Tx) -> Bool {
  after.removals.all_changes(before.removals, (author_id, _, new_removal) => {
    removal = new_removal else return true
    has_cause = match removal.reason {
      some(reason) => shows_something(reason)
      none => is_disabled(tx, author_id)
    }

    tx.role >= Role.moderator.rank()
      and removal.moderator_id == tx.user_id
      and has_cause
      and before.waiting.get(author_id) is some(topic)
      and (removal.title, removal.message) == (topic.title, topic.message)
      and not after.waiting.has(author_id)
  })
}

// One that outlasted a new joining could be passed off as the reason for removing that topic too.
pub fn removals_are_kept(before: State, after: State, tx: Tx) -> Bool {
  are_kept = after.removals.all_changes(before.removals, (author_id, _, new_removal) => {
    new_removal is not none or author_id == tx.user_id
  })

  are_kept and after.waiting.all_changes(before.waiting, (author_id, old_topic, _) => {
    old_topic is not none or not after.removals.has(author_id)
  })
}

// ## Disputes and rulings

pub fn disputes_are_by_participants(before: State, after: State, tx: Tx) -> Bool {
  after.disputes.all_changes(before.disputes, ((thread_id, user_id), _, new_dispute) => {
    dispute = new_dispute else return true
    user_id == tx.user_id
      and dispute.author_id == tx.user_id
      and before.took_part(thread_id, tx.user_id)
      and before.threads.get(thread_id)?.status is some(:closed(_))
  })
}

// A note's rulings are read whole. Each one takes a dispute, so this limits them too.
pub fn disputes_come_to_an_end(before: State, after: State) -> Bool {
  after.disputes.all_changes(before.disputes, ((thread_id, user_id), _, new_dispute) => {
    new_dispute is none or before.times_answered(thread_id, user_id) < 20
  })
}

pub fn disputes_are_kept(before: State, after: State, tx: Tx) -> Bool {
  after.disputes.all_changes(before.disputes, ((thread_id, user_id), _, _) => {
    user_id == tx.user_id
      or after.rulings.count_under(thread_id) > before.rulings.count_under(thread_id)
  })
}

pub fn rulings_answer_disputes(before: State, after: State, tx: Tx) -> Bool {
  after.rulings.all_changes(before.rulings, ((thread_id, _), _, new_ruling) => {
    ruling = new_ruling else return true
    tx.role >= Role.moderator.rank()
      and ruling.moderator_id == tx.user_id
      and before.disputes.count_under(thread_id) > 0
  })
}

pub fn rulings_settle_disputes(before: State, after: State) -> Bool {
  after.rulings.all_changes(before.rulings, ((thread_id, _), _, new_ruling) => {
    ruling = new_ruling else return true
    ruling.disputes == before.disputes_of(thread_id) and not after.is_disputed(thread_id)
  })
}

// The correction with the highest number is the one that's shown, so that has to be the newest.
pub fn rulings_are_in_order(before: State, after: State) -> Bool {
  after.rulings.all_changes(before.rulings, ((thread_id, number), old_ruling, _) => {
    old_ruling is not none or after.rulings.keys_in(:under(thread_id)).all(key => key.1 <= number)
  })
}

pub fn disputes_and_rulings_are_dated(before: State, after: State, tx: Tx) -> Bool {
  disputes_are_dated = after.disputes.all_changes(before.disputes, (_, _, new_dispute) => {
    new_dispute is none or new_dispute?.raised_at == tx.now
  })

  disputes_are_dated
    and after.rulings.all_new_values(
      before.rulings,
      ruling => ruling.ruled_at,
      time => time == tx.now,
    )
}

pub fn rulings_are_kept(before: State, after: State) -> Bool {
  after.rulings.all_old_rows(before.rulings, _ => false)
}

// ## Each person's own rows

pub fn bookmarks_are_own(before: State, after: State, tx: Tx) -> Bool {
  after.bookmarks.all_changes(before.bookmarks, ((user_id, _), _, new_bookmark) => {
    user_id == tx.user_id and (new_bookmark is none or new_bookmark?.owner == user_id)
  })
}

pub fn names_are_own(before: State, after: State, tx: Tx) -> Bool {
  tx.role >= Role.moderator.rank()
    or after.names.all_changes(before.names, (user_id, _, _) => user_id == tx.user_id)
}

// A name is all that a post shows of its writer, so changing it would change who said what.
pub fn writers_keep_their_names(before: State, after: State, tx: Tx) -> Bool {
  after.names.all_changes(before.names, (user_id, _, new_name) => {
    (user_id == tx.user_id and new_name is not none) or not before.has_written(user_id)
  })
}

pub fn names_are_not_shared(before: State, after: State) -> Bool {
  after.names.all_changes(before.names, (user_id, _, new_name) => {
    name = new_name else return true
    not after.is_name_taken(name, except_by: user_id)
  })
}

// Otherwise two names that the rule above tells apart could be drawn alike.
pub fn names_are_legible(before: State, after: State) -> Bool {
  after.names.all_changes(before.names, (_, _, new_name) => {
    name = new_name else return true
    names.is_legible(name)
  })
}

// Starting or closing a thread takes a post, and disputing takes an earlier one.
pub fn writers_are_members(before: State, after: State, tx: Tx) -> Bool {
  after.posts.all_changes(before.posts, (_, _, _) => tx.user_id != "") and not after.waiting.has("")
}

// ## Invitations

pub fn invitations_are_signed(before: State, after: State, tx: Tx) -> Bool {
  after.invitations.all_changes(before.invitations, (_, _, new_sender) => {
    sender = new_sender else return true
    sender.id == tx.user_id and sender.rank == tx.role
  })
}

pub fn invitations_are_kept(before: State, after: State, tx: Tx) -> Bool {
  after.invitations.all_changes(before.invitations, (user_id, _, new_sender) => {
    new_sender is not none or tx.members.get(user_id)?.invited != true
  })
}

// A rule isn't told which accounts a change has disabled, so this reads every waiting invitation.
pub fn senders_are_still_trusted(after: State, tx: Tx) -> Bool {
  after.invitations.all().values().all(sender => {
    tx.members.get(sender.id) is some(member) and not member.disabled and member.role >= sender.rank
  })
}
