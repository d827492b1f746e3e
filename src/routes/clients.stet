// The routes for the brokerage's clients.
import json { Json }
import server/http { Created, Reply, Request, Response, Staff }
import server/verbs { Verbs }
import ../people { Client, Name }
import ../state { database }

pub fn add_routes(edit router: http.Router<Text>) { router.write("POST /clients", add) }

data NewClient is Json { name: Name }
data ClientView is Json { id: Text, name: Text }

fn add(caller: Staff<Text>, request: Request, new: NewClient) -> Response {
  database.write(request, caller, (state, tx) => {
    id = tx.new_id()
    state.clients.insert(id, Client { name: new.name })
    Created(ClientView { id, name: new.name }).respond()
  })
}
