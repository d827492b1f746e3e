// The routes with which the administrator gives out tokens, and takes them back.
import codec
import error
import json { Json }
import server/auth
import server/http { Created, Reply, Request, Response }
import server/rules
import server/verbs { Verbs }
import ../access { Admin }
import ../people { Name, Role, User }
import ../state { database }
import ./paging { Listing, listing, Wanted }

pub fn add_routes(edit router: http.Router<Text>) {
  router.write("POST /users", add)
  router.read("GET /users", list)
  router.write("POST /users/:id/deactivate", deactivate)
}

data NewUser is Json { name: Name, role: Role, client: Text? }
data UserView is Json { id: Text, name: Text, role: Role, client: Text?, is_active: Bool }

fn view_of(id: Str, user: User) -> UserView {
  UserView { id, name: user.name, role: user.role, client: user.client, is_active: user.is_active }
}

// The reply is the only place where the token is ever shown.
fn add(caller: Admin, request: Request, new: NewUser) -> Response {
  NewUser { name, role, client } = new
  if (role is :client) != (client is not none) {
    fail error.with_field(error.bad_request("goes with the role client, and no other"), "client")
  }

  database.write(request, caller, (state, tx) => {
    access.permit_managing(tx)
    if client is some(client_id) and not state.clients.has(client_id) {
      fail error.new(422, "there's no such client", code: "no_such_client")
    }

    (id, token) = (tx.new_id(), auth.new_token())
    user = User { name, role, client, token_hash: codec.hex(token.hash) }
    state.users.insert(id, user)
    Created(view_of(id, user)).respond().with_token("token", token)
  })
}

fn list(_: Admin, request: Request, wanted: Wanted) -> Listing<UserView> {
  database.read(request, state => {
    listing(state.users.all().page(wanted.from, wanted.limit, (id, user) => view_of(id, user)))
  })
}

// This is safe to repeat. It ignores an idempotency key, which the store may have no room to keep.
fn deactivate(caller: Admin, request: Request, id: Str) -> Response {
  database.write(request, rules.staff(caller).ignore_idempotency_key(), (state, tx) => {
    access.permit_managing(tx)
    var user = error.found(state.users.get(id))
    user.is_active = false
    state.users.put(id, user)
    http.json_of(200, view_of(id, user))
  })
}
