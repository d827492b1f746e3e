// Who may do what. Handlers don't test the caller themselves.
import codec
import keys
import server/auth
import server/http
import ./people { admin_rank }
import ./state { database, State }

// The caller of a route that's only for the administrator, who manages clients and users.
pub type Admin = http.Staff<Text>

pub fn sign_in(request: http.SignInRequest, admin_token: keys.Key) -> auth.SignIn<Text> {
  admin = auth.verify_key("admin", request.bearer(), admin_token) catch e {
    return auth.key_unavailable(e)
  }

  if admin is not none { return auth.by_proof(admin, admin_rank) }

  auth.by_hash(request.bearer(), hash => {
    (id, user) =
      database.state().users.find(it => it.token_hash, codec.hex(hash)) else return :unknown
    if user.is_active { :found(id, 0) } else { :unknown }
  })
}

// The only client that the caller may know of, or none if they may list them all.
pub fn own_client(state: State, caller: http.SignedIn<Text>) -> Text? {
  if caller.role == admin_rank { return none }
  user = state.users.get(caller.id) else panic("users are never removed")
  user.client
}
