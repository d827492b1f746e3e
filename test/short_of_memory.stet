// Fills the built server's memory, and checks that a power of attorney can still be revoked.
import exec
import web
import ./built { add_user, invoice_json }

// Returns the reply's status.
fn post(caller: web.Client, path: Url, body: Str, idempotency_key: Str?) -> u16 {
  var headers = List<(Str, Str)>()
  if idempotency_key is some(key) { headers.push(("idempotency-key", key)) }
  request = web.Request { method: "POST", headers, body: :bytes("application/json", body) }
  :response(response) = caller.send(path, request) else panic("the server didn't reply")
  response.status
}

// Stores invoices until one is refused for lack of room.
fn fill(broker: web.Client, client: Str) {
  for number in 0..100_000 {
    status = post(broker, "/clients/{client}/invoices", invoice_json(16), "{number}")
    if status == 507 { return }
    if status != 201 { panic("an invoice got {status}") }
  }

  panic("memory never ran short")
}

fn main() {
  server = built.start(memory: "64M")
  (broker, supervisor) = (add_user("broker").api(), add_user("supervisor").api())
  client = built.add_client()
  power = built.add_power(supervisor, client)

  fill(broker, client)
  status = post(broker, "/clients/{client}/powers/{power}/revoke", "", "revoke")
  if status != 200 { panic("the revocation got {status}") }

  if exec.stop(server, :term, 10s) is not :exited(0) { panic("the server didn't stop cleanly") }
}
