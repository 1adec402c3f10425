// Whether people can create their own accounts. They can't, since a stranger could then list their
// own number for someone else's address. A supervisor invites each of them.
pub const anyone_may_join = false
