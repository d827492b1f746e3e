// The brokerage's clients, and the people who sign in.

// The rank that the administrator's token signs in with.
pub const admin_rank = 1

pub type Name = Text where it.size <= 200 and not it.is_blank(), "must be 1 to 200 bytes of text"

// An importer that the brokerage acts for.
pub data Client { name: Name }
