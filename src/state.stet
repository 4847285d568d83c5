// What the server saves, and the rules that it follows. Rows are held in memory, and each change is
// synced to a log on disk before the reply is sent.
part lookups

import unicode
import server/members
import server/private_rows { Private }
import server/saved_state
import server/store
import ./roles { Role }
import ./rows {
  Bookmark, Closing, Dispute, Note, Post, Removal, Ruling, Sender, Thread, UserName, WaitingTopic,
  weight,
}
import ./rules

pub data ThreadIndexes {
  open: store.Index<Int>,
  protected: store.Index<Int>,
  closed_at: store.Index<Moment>,
}

// The indexes `open` and `protected` give every thread this key, so that the store counts them.
pub const in_the_room = 0

pub ThreadIndexes is store.Indexes<Text, Thread> {
  fn add_keys(edit self, _id: Text, thread: Thread) {
    // The rules and the mutations both count by these, so only a claim would notice a slip here.
    claim @open.has(in_the_room)
      == ((old @open).has(in_the_room) or thread.status is not :closed(_))
    claim @protected.has(in_the_room)
      == ((old @protected).has(in_the_room) or thread.status is :protected)
    claim every time: Moment {
      @closed_at.has(time) == ((old @closed_at).has(time) or thread.closing()?.closed_at == time)
    }

    if thread.status is :closed(closing) {
      @closed_at.add(closing.closed_at)
    } else {
      @open.add(in_the_room)
    }

    if thread.status is :protected { @protected.add(in_the_room) }
  }
}

pub data PostIndexes {
  thread: store.Index<Text>,
  thread_and_author: store.Index<(Text, Text)>,
  author: store.Index<Text>,
}

pub PostIndexes is store.Indexes<(Text, Int), Post> {
  fn add_keys(edit self, key: (Text, Int), post: Post) {
    @thread.add_amount(key.0, weight(post.text))
    @thread_and_author.add_amount((key.0, post.author_id), weight(post.text))
    @author.add(post.author_id)
  }
}

pub data RulingIndexes { moderator: store.Index<Text> }

pub RulingIndexes is store.Indexes<(Text, Int), Ruling> {
  fn add_keys(edit self, _key: (Text, Int), ruling: Ruling) { @moderator.add(ruling.moderator_id) }
}

pub data RemovalIndexes { moderator: store.Index<Text> }

pub RemovalIndexes is store.Indexes<Text, Removal> {
  fn add_keys(edit self, _author_id: Text, removal: Removal) {
    @moderator.add(removal.moderator_id)
  }
}

pub type State {
  // By user id. Show these to others, and not email addresses.
  pub names: store.Table<Text, UserName> = store.Table(),

  // The invitations that haven't been accepted, by the invited user's id. One from a release that
  // didn't record its sender isn't here.
  pub invitations: store.Table<Text, Sender> = store.Table(),
  pub threads: store.Table<Text, Thread, store.InMemory, ThreadIndexes> = store.Table(),  // by id

  // By thread and number. A thread's first message is number 1, and its replies follow.
  pub posts: store.Table<(Text, Int), Post, store.InMemory, PostIndexes> = store.Table(),

  // When each thread's protection was last lifted. A lifting from before the waiting list isn't
  // here.
  pub liftings: store.Table<Text, Moment> = store.Table(),

  // The waiting list, by author, so nobody can have two topics on it.
  pub waiting: store.Table<Text, WaitingTopic> = store.Table(),

  // How many times each user has changed the words of a waiting topic. It outlasts their topic, as
  // a form that began with older words can.
  pub rewordings: store.Table<Text, Int> = store.Table(),

  // By the topic's author, who alone is shown it.
  pub removals: store.Table<Text, Removal, store.InMemory, RemovalIndexes> = store.Table(),

  // When each user was last mailed about their turn. It outlasts their topic.
  pub mailed_at: store.Table<Text, Moment> = store.Table(),

  // When each user saved their recent edits of posts and waiting topics. A restart
  // empties it.
  pub edit_times: store.Table<Text, List<Moment>, store.Unsaved> = store.Table(),

  // The disputes that are waiting for a moderator, by thread and author.
  pub disputes: store.Table<(Text, Text), Dispute> = store.Table(),

  // By thread and number.
  pub rulings: store.Table<(Text, Int), Ruling, store.InMemory, RulingIndexes> = store.Table(),

  // By reader and thread. Only its reader is shown one.
  pub bookmarks: store.Table<(Text, Text), Private<Bookmark>> = store.Table(),
}

pub State is store.Tables

pub const database = saved_state.Database<State>.new()

// Users sign in with an email address that they've shown is theirs. Their session is in a cookie.
pub const store_options: saved_state.Options = saved_state.Options {
  members: members.Options {
    token_transport: :cookie,
    names: :confirmed_emails,
    // So that an admin who leaves can be removed by another. Any admin can then demote or disable
    // the rest, so say that in your README.
    top_role: Role.admin.rank(),
  },
}

pub State is saved_state.Stored {
  keeps_members = true
  keeps_jobs = true
  staff_role = Role.moderator.rank()  // The lowest rank for an export that takes `Staff`.

  // This runs after every change, whichever mutation, job or sign-up made it. If a rule is broken,
  // nothing is saved. A `proved require` says that no mutation could break that rule. It only means
  // that in this function, so the whole list is here, and rules.stet says what each one means.
  fn rules(before: State, after: State, edit tx: saved_state.Tx) {
    // A new table won't compile until it's listed here, as a reminder to give it a rule.
    State {
      names: _,
      invitations: _,
      threads: _,
      posts: _,
      liftings: _,
      waiting: _,
      rewordings: _,
      removals: _,
      mailed_at: _,
      edit_times: _,
      disputes: _,
      rulings: _,
      bookmarks: _,
    } = after

    // ## The room

    seven_at_most = tx.keeps_rule(
      "there are never more than seven open threads",
      rules.room_is_not_overfilled(before, after),
    )
    proved require seven_at_most

    replaced = tx.keeps_rule(
      "a thread is closed only as its replacement opens",
      rules.closings_make_room(before, after),
    )
    proved require replaced

    quiet = tx.keeps_rule(
      "only a quiet, unprotected thread is closed",
      rules.closings_are_quiet(before, after, tx),
    )
    proved require quiet

    notes_signed = tx.keeps_rule(
      "a note has its true author and time",
      rules.closings_are_signed(before, after, tx),
    )
    proved require notes_signed

    texts_shown = tx.keeps_rule(
      "a new title, post, waiting topic, note, dispute or ruling shows something",
      rules.new_texts_show_something(before, after),
    )
    proved require texts_shown

    quotes_true = tx.keeps_rule(
      "a quote is a passage of a post in the thread that its note closes",
      rules.quotes_are_true(before, after),
    )
    proved require quotes_true

    quotes_whole = tx.keeps_rule(
      "a new quote doesn't start or end inside a word",
      rules.quotes_have_whole_words(before, after),
    )
    proved require quotes_whole

    threads_kept = tx.keeps_rule(
      "a thread is never removed, and a closed one never changes",
      rules.threads_are_kept(before, after),
    )
    proved require threads_kept

    threads_fixed = tx.keeps_rule(
      "only a thread's status ever changes",
      rules.threads_change_only_in_status(before, after),
    )
    proved require threads_fixed

    true_origin = tx.keeps_rule(
      "a new thread has a first post, and only names a thread that it closed",
      rules.threads_begin_truly(before, after),
    )
    proved require true_origin

    two_at_most =
      tx.keeps_rule("at most two threads are protected", rules.protection_is_limited(before, after))
    proved require two_at_most

    moderated = tx.keeps_rule(
      "only a moderator changes what is protected",
      rules.protection_is_moderated(before, after, tx),
    )
    proved require moderated

    // ## Posts

    signed = tx.keeps_rule(
      "a post has its true author and time",
      rules.posts_are_signed(before, after, tx),
    )
    proved require signed

    posts_kept = tx.keeps_rule(
      "a post stays, and only its author edits it, for 15 minutes",
      rules.posts_are_kept(before, after, tx),
    )
    proved require posts_kept

    edits_shown = tx.keeps_rule(
      "an edit changes only a post's text, and marks it as edited",
      rules.edits_are_marked(before, after),
    )
    proved require edits_shown

    no_late_replies = tx.keeps_rule(
      "only an open thread takes posts",
      rules.posts_are_in_open_threads(before, after),
    )
    proved require no_late_replies

    readable = tx.keeps_rule(
      "a thread stays small enough to read, and no one person fills it",
      rules.threads_stay_readable(before, after),
    )
    proved require readable

    edits_limited = tx.keeps_rule(
      "each edit counts for 24 hours, and nobody has more than 200",
      rules.edits_are_limited(before, after, tx),
    )
    proved require edits_limited

    // ## The waiting list

    in_turn = tx.keeps_rule(
      "a thread is held for 24 hours for each topic ahead of its closer",
      rules.closings_are_in_turn(before, after, tx),
    )
    proved require in_turn

    liftings_dated = tx.keeps_rule(
      "each lifting of a protection is recorded, with its true time",
      rules.liftings_are_dated(before, after, tx),
    )
    proved require liftings_dated

    joined_last = tx.keeps_rule(
      "a topic joins last, in a full room, with its true author and time",
      rules.topics_join_last(before, after, tx),
    )
    proved require joined_last

    positions_kept = tx.keeps_rule(
      "only its author rewords a topic, which keeps its position and its time",
      rules.topics_keep_their_positions(before, after, tx),
    )
    proved require positions_kept

    rewordings_counted = tx.keeps_rule(
      "each rewording of a waiting topic is counted for good",
      rules.rewordings_are_counted(before, after),
    )
    proved require rewordings_counted

    topics_kept = tx.keeps_rule(
      "a topic only leaves the list by its author's act, or a moderator's that's recorded",
      rules.topics_are_kept(before, after, tx),
    )
    proved require topics_kept

    wait_ended = tx.keeps_rule(
      "whoever opens a thread leaves the waiting list",
      rules.openings_end_the_wait(before, after, tx),
    )
    proved require wait_ended

    removals_true = tx.keeps_rule(
      "a removal has its true moderator, a cause and the topic's whole text",
      rules.removals_are_true(before, after, tx),
    )
    proved require removals_true

    removals_kept = tx.keeps_rule(
      "a removal stays until the topic's author dismisses it or joins again",
      rules.removals_are_kept(before, after, tx),
    )
    proved require removals_kept

    mails_dated = tx.keeps_rule(
      "only the server records a mail, with its true time",
      rules.mails_are_dated(before, after, tx),
    )
    proved require mails_dated

    // A proof doesn't know what a call does to the accounts, so this is only checked.
    tx.guard_rule(
      "nobody who is disabled has a waiting topic",
      rules.nobody_disabled_waits(after, tx),
    )

    // ## Disputes and rulings

    by_participants = tx.keeps_rule(
      "only a participant disputes a note",
      rules.disputes_are_by_participants(before, after, tx),
    )
    proved require by_participants

    finite = tx.keeps_rule(
      "nobody disputes a note that has been ruled on for them 20 times",
      rules.disputes_come_to_an_end(before, after),
    )
    proved require finite

    disputes_kept = tx.keeps_rule(
      "a dispute stays until it's withdrawn or ruled on",
      rules.disputes_are_kept(before, after, tx),
    )
    proved require disputes_kept

    on_disputes = tx.keeps_rule(
      "only a moderator rules, and only on a disputed note",
      rules.rulings_answer_disputes(before, after, tx),
    )
    proved require on_disputes

    settled = tx.keeps_rule(
      "a ruling settles all of a note's disputes, and keeps them as they were",
      rules.rulings_settle_disputes(before, after),
    )
    proved require settled

    in_order = tx.keeps_rule(
      "a ruling comes after the earlier ones on its note",
      rules.rulings_are_in_order(before, after),
    )
    proved require in_order

    dated = tx.keeps_rule(
      "a dispute or a ruling has its true time",
      rules.disputes_and_rulings_are_dated(before, after, tx),
    )
    proved require dated

    rulings_kept =
      tx.keeps_rule("a ruling is never changed or removed", rules.rulings_are_kept(before, after))
    proved require rulings_kept

    // ## Each person's own rows

    own_bookmarks =
      tx.keeps_rule("only its reader moves a bookmark", rules.bookmarks_are_own(before, after, tx))
    proved require own_bookmarks

    own_names = tx.keeps_rule(
      "only a moderator can set someone else's name",
      rules.names_are_own(before, after, tx),
    )
    proved require own_names

    writers_named = tx.keeps_rule(
      "only its owner changes a writer's name, and nobody removes it",
      rules.writers_keep_their_names(before, after, tx),
    )
    proved require writers_named

    names_apart = tx.keeps_rule(
      "nobody is given a name that someone else has",
      rules.names_are_not_shared(before, after),
    )
    proved require names_apart

    legible = tx.keeps_rule(
      "nobody is given a name with a hidden character",
      rules.names_are_legible(before, after),
    )
    proved require legible

    // A job or a visitor's call has the user "", whom the rules above take for a member. A proof
    // doesn't know that a member's id is never "", so this one is only checked.
    tx.guard_rule("only a member writes", rules.writers_are_members(before, after, tx))

    // ## Invitations

    senders_true = tx.keeps_rule(
      "an invitation has its true sender",
      rules.invitations_are_signed(before, after, tx),
    )
    proved require senders_true

    // A proof doesn't know what a call does to the accounts, so these two are only checked.
    tx.guard_rule(
      "an invitation stays on record until it's accepted or withdrawn",
      rules.invitations_are_kept(before, after, tx),
    )

    tx.guard_rule(
      "no invitation outlasts its sender's access",
      rules.senders_are_still_trusted(after, tx),
    )

    // ## The invariants below, which a new server starts out with and every mutation keeps

    if not tx.skips_proof {
      proved require if before.has_distinct_places() { after.has_distinct_places() }
      proved require if before.has_no_gaps() { after.has_no_gaps() }
    }
  }

  // These say how the rows agree with one another. They run after every change too, and a new
  // release tests them on all the rows that it starts with.
  fn invariants(before: State, after: State, edit checks: saved_state.Checks) {
    checks.guard_rule(
      "two open threads never share a place",
      rules.places_are_not_shared(before, after),
    )

    checks.guard_rule(
      "a thread's posts are numbered from 1 with no gaps",
      rules.posts_are_numbered(before, after),
    )
  }
}

pub proof fn new_state_is_valid() {
  claim State {}.has_distinct_places() and State {}.has_no_gaps()
}

spec fn State.has_distinct_places(self) -> Bool {
  every id: Text, other_id: Text {
    if id != other_id
        and @threads.row(id) is some(thread)
        and @threads.row(other_id) is some(other) {
      thread.status is :closed(_) or other.status is :closed(_) or thread.place != other.place
    }
  }
}

pub spec fn State.has_no_gaps(self) -> Bool {
  every key: (Text, Int) {
    if @posts.row(key) is not none {
      key.1 == 1 or (key.1 > 1 and @posts.row((key.0, key.1 - 1)) is not none)
    }
  }
}
