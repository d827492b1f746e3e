// The routes for the brokerage's clients.
import json { Json }
import server/http { Created, Reply, Request, Response, SignedIn }
import server/verbs { Verbs }
import ../access { Admin }
import ../people { Client, Name }
import ../state { database }
import ./paging { Listing, listing, Wanted }

pub fn add_routes(edit router: http.Router<Text>) {
  router.write("POST /clients", add)
  router.read("GET /clients", list)
}

data NewClient is Json { name: Name }
data ClientView is Json { id: Text, name: Text }

fn add(caller: Admin, request: Request, new: NewClient) -> Response {
  database.write(request, caller, (state, tx) => {
    access.permit_managing(tx)
    id = tx.new_id()
    state.clients.insert(id, Client { name: new.name })
    Created(ClientView { id, name: new.name }).respond()
  })
}

fn list(caller: SignedIn<Text>, request: Request, wanted: Wanted) -> Listing<ClientView> {
  database.read(request, state => {
    rows = match access.own_client(state, caller) {
      some(own) => state.clients.all().from(own).through(own)
      none => state.clients.all()
    }

    listing(rows.page(wanted.from, wanted.limit, (id, client) => ClientView {
      id,
      name: client.name,
    }))
  })
}
