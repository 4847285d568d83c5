// Whether people can create their own accounts. Every account reads every thread, so they can't,
// and a moderator invites each of them.
pub const anyone_may_join = false
