// Who may do what. Handlers look inside a client's records only through these functions, and don't
// test the caller themselves.
import codec
import error
import server/auth
import server/config
import server/http
import server/private_rows { Private, Reader }
import server/saved_state { Tx }
import ./people { admin_rank, Role, Stamp }
import ./state { database, Key, State }

// The caller of a route that's only for the administrator, who manages clients and users.
pub type Admin = http.Staff<Text>

// How many requests one client's users may have open between them. Each holds memory until its
// reply has been read, so without a limit, one client could crowd out the brokerage.
pub const max_open_requests = 32

// The largest multiple of that limit that the library takes, which is as good as no limit.
const brokerage_share = 1_000_000

pub fn sign_in(request: http.SignInRequest, admin_token: config.Tokens) -> auth.SignIn<Text> {
  admin = auth.verify_token(request.bearer(), admin_token)
  if admin is not none {
    return auth.by_proof(admin, admin_rank).with_tenant_size(_ => brokerage_share)
  }

  var client: Text? = none
  signed_in = auth.by_hash(request.bearer(), hash => {
    (id, user) =
      database.state().users.find(it => it.token_hash, codec.hex(hash)) else return :unknown
    client = user.client
    if user.is_active { :found(id, 0) } else { :unknown }
  })

  match client {
    some(id) => signed_in.limit_by_tenant(_ => id)
    none => signed_in.with_tenant_size(_ => brokerage_share)
  }
}

// The only client that the caller may know of, or none if they may list them all.
pub fn own_client(state: State, caller: http.SignedIn<Text>) -> Text? {
  if caller.role == admin_rank { return none }
  user = state.users.get(caller.id) else panic("users are never removed")
  user.client
}

// Someone who may read one client's records. A check can't be saved, so each request makes its own.
pub check Viewer { reader: Reader }

// Says whether the user works at the brokerage, or for this client.
spec fn belongs(state: State, user_id: Str, client: Str) -> Bool {
  state.users.row(user_id) is some(user)
    and user.is_active
    and (user.role is :broker | :supervisor or user.client is some(own) and own == client)
}

// Returns the user's role. Another client's records get 404, as if they didn't exist.
fn admit(state: State, user_id: Str, client: Str) -> Role {
  user = state.users.get(user_id) else fail not_allowed()
  if not user.is_active { fail not_allowed() }
  if not state.clients.has(client) or (user.client is some(own) and own != client) {
    fail error.not_found()
  }

  user.role
}

fn not_allowed() -> error.Error {
  error.forbidden("your role may not do this", code: "not_allowed")
}

pub fn viewer_for(state: State, caller: http.SignedIn<Text>, client: Str) -> Viewer {
  claim succeeds == (state.clients.has(client) and belongs(state, caller.id, client))
  claim if succeeds { result.reader.owner == client }

  _ = admit(state, caller.id, client)
  Viewer { reader: private_rows.read_as(client) }
}

pub type Action = record_invoice | record_power | revoke_power | prepare | review | lodge

table may(role: Role, action: Action) -> Bool {
  :broker                | :record_invoice or :prepare or :lodge => true
  :supervisor            | :record_power or :review              => true
  :broker or :supervisor | :revoke_power                         => true
  _                      | _                                     => false
}

// Clients only read.
claim every action: Action { not may(:client, action) }

// Fails unless the user that the change is for may take this action on the client's records.
pub fn writer_for(state: State, tx: Tx, client: Str, action: Action) -> Viewer {
  spec is_permitted =
    state.users.row(tx.user_id) is some(user) and user.is_active and may(user.role, action)
  claim succeeds == (state.clients.has(client) and is_permitted)
  claim if succeeds {
    belongs(state, tx.user_id, client) and result.reader.owner == client
  }

  if not may(admit(state, tx.user_id, client), action) { fail not_allowed() }
  Viewer { reader: private_rows.read_as(client) }
}

// Fails unless the change is the administrator's. An `Admin` route has checked that already, but
// the proofs of the stored rules only see the change.
pub fn permit_managing(tx: Tx) {
  claim succeeds == (tx.role == admin_rank)

  if tx.role != admin_rank { fail not_allowed() }
}

// Fails unless the caller may see the drafts of every client together.
pub fn permit_review_queue(state: State, caller: http.SignedIn<Text>) {
  if state.users.get(caller.id)?.role is not some(:broker | :supervisor) { fail not_allowed() }
}

pub fn stamp(tx: Tx) -> Stamp { Stamp { by: tx.user_id, at: tx.now } }

pub fn Viewer.client(self) -> Str { @reader.owner }

pub fn Viewer.key(self, id: Str) -> Key { (@client(), id) }

// Opens a row that was found under the viewer's client.
pub fn Viewer.open<T>(self, stored: Private<T>) -> read T {
  from stored

  stored.read(@reader) else panic("a record belongs to the client that it's filed under")
}

// What `open` returns, for claims. It's none for another client's row.
pub spec fn Viewer.seen<T: Copy>(self, stored: Private<T>) -> T? { stored.read(@reader) }
