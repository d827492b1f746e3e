// The brokerage's clients, and the people who sign in.
import json { Json }

// The rank that the administrator's token signs in with.
pub const admin_rank = 1

pub type Name = Text where it.size <= 200 and not it.is_blank(), "must be 1 to 200 bytes of text"

pub type Note = Text
  where it.size <= 2_000 and not it.is_blank(), "must be 1 to 2,000 bytes of text"

// An importer that the brokerage acts for.
pub data Client { name: Name }

// Nobody has two roles, so whoever approves a draft is never the one who prepared it.
pub type Role = broker | supervisor | client

// `client` is the client that a user with that role belongs to. A deactivated user is kept, since
// the records that they made name them.
pub data User { name: Name, role: Role, client: Text?, token_hash: Text, is_active: Bool = true }
  where (role is :client) == (client is not none)

// Which user did something, and when.
pub data Stamp is Json { by: Text, at: Moment }
