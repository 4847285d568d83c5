// What each rule in state.stet means. A rule compares the rows before a change with those after it.
// Mutations make their own checks, to explain a refusal, and these stop one that forgets to.
import server/saved_state { Tx }
import ./roles { Role }
import ./state { State }

pub fn names_are_own(before: State, after: State, tx: Tx) -> Bool {
  tx.role >= Role.moderator.rank()
    or after.names.all_changes(before.names, (user_id, _, _) => user_id == tx.user_id)
}

// The rules spell out the spec's numbers, so that a slip in house_rules.stet can't change them too.
// A proof starts from any rows at all, so a limit is put as "no change takes the count past it".
pub fn room_is_not_overfilled(before: State, after: State) -> Bool {
  after.open_count() <= max(7, before.open_count())
}

pub fn posts_are_signed(before: State, after: State, tx: Tx) -> Bool {
  after.posts.all_new_values(
    before.posts,
    post => (post.author_id, post.posted_at),
    signature => signature == (tx.user_id, tx.now),
  )
}

pub fn posts_are_kept(before: State, after: State) -> Bool {
  after.posts.all_old_rows(before.posts, _ => false)
}
