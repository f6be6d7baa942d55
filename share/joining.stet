// Whether people can create their own accounts. Everyone with an account can read about the hotel's
// guests, so a supervisor has to invite each of them.
pub const anyone_may_join = false
