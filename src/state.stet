// What the server saves, and the rules that it follows. Rows are held in memory, and each change is
// synced to a log on disk before the reply is sent.
import server/members
import server/saved_state
import server/store
import ./roles { Role }
import ./rows { Post, Thread, UserName }
import ./rules

pub type State {
  // By user id. Show these to others, and not email addresses.
  pub names: store.Table<Text, UserName> = store.Table(),
  pub threads: store.Table<Text, Thread> = store.Table(),  // by id

  // By thread and number. A thread's first message is number 1, and its replies follow.
  pub posts: store.Table<(Text, Int), Post> = store.Table(),
}

pub State is store.Tables

pub const database = saved_state.Database<State>.new()

// Users sign in with an email address that they've shown is theirs. Their session is in a cookie.
pub const store_options: saved_state.Options = saved_state.Options {
  members: members.Options {
    token_transport: :cookie,
    names: :confirmed_emails,
    // So that an admin who leaves can be removed by another. Any admin can then demote or disable
    // the rest, so say that in your README.
    top_role: Role.admin.rank(),
  },
}

pub State is saved_state.Stored {
  keeps_members = true
  keeps_jobs = true
  staff_role = Role.moderator.rank()  // The lowest rank for an export that takes `Staff`.

  // This runs after every change, whichever mutation, job or sign-up made it. If a rule is broken,
  // nothing is saved. A `proved require` says that no mutation could break that rule.
  fn rules(before: State, after: State, edit tx: saved_state.Tx) {
    // A new table won't compile until it's listed here, as a reminder to give it a rule.
    State { names: _, threads: _, posts: _ } = after

    tx.guard_rule(
      "only a moderator can set someone else's name",
      rules.names_are_own(before, after, tx),
    )

    signed = tx.keeps_rule(
      "a post has its true author and time",
      rules.posts_are_signed(before, after, tx),
    )
    proved require signed

    posts_kept =
      tx.keeps_rule("a post is never changed or removed", rules.posts_are_kept(before, after))
    proved require posts_kept
  }

  // These run after every change too, and a new release tests them on the rows that it finds.
  fn invariants(before: State, after: State, edit checks: saved_state.Checks) {
    seven_at_most = checks.keeps_rule(
      "there are never more than seven open threads",
      rules.room_is_not_overfilled(before, after),
    )
    proved require seven_at_most
  }
}

pub fn State.open_count(self) -> Int { @threads.size() }

// A thread's posts, in the order that they were written.
pub fn State.posts_in(self, thread_id: Str) -> List<Post> { @posts.all().under(thread_id).values() }

pub fn State.add_post(edit self, thread_id: Str, take post: Post) {
  @posts.insert((thread_id, @posts.count_under(thread_id) + 1), post)
}
