// Whether people can create their own accounts. They can't, since anyone who logs a session changes
// what the others pay. A keeper invites each of them.
pub const anyone_may_join = false
