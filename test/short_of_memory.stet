// Fills the built server's memory in stages, and checks at each that permission can still be taken
// away: in every way, by everyone who may, and with any idempotency key.
import exec
import json
import web
import ./built { add_user, admin, invoice_json, User }

type IdempotencyKey = absent | fresh | used_before

const used_key = "used"

// Returns the reply's status.
fn post(caller: web.Client, path: Url, body: Str, idempotency_key: Str?) -> u16 {
  var headers = List<(Str, Str)>()
  if idempotency_key is some(key) { headers.push(("idempotency-key", key)) }
  request = web.Request { method: "POST", headers, body: :bytes("application/json", body) }
  :response(response) = caller.send(path, request) else panic("the server didn't reply")
  response.status
}

// Repeats a write until it's refused for lack of room.
fn fill(caller: web.Client, path: Url, body: fn() -> Text, has_keys: Bool) {
  for number in 0..100_000 {
    key: Text = "{number}"
    status = post(caller, path, body(), if has_keys { key[..] } else { none })
    if status == 507 { return }
    if status != 201 { panic("filling got {status}") }
  }

  panic("memory never ran short")
}

// Sends a write that has to succeed, and returns a line about it if it doesn't.
fn refusal(what: Str, caller: web.Client, path: Url, key: IdempotencyKey) -> Text? {
  status = post(caller, path, "", match key {
    :absent => none
    :fresh => Str(path)
    :used_before => used_key
  })

  if status == 200 { none } else { "{what} got {status} when its key was {key}" }
}

data Power is json.Json { id: Text, standing: Text }
data Powers is json.Json { items: List<Power> }

// `powers` and `users` are spares, which were added while there was room.
type Desk {
  client: Text,
  broker: web.Client,
  supervisor: web.Client,
  powers: List<Text> = [],
  users: List<User> = [],
  problems: List<Text> = [],
}

fn Desk.check_revoking(edit self, stage: Str) {
  for role in ["broker", "supervisor"] {
    caller = if role == "broker" { @broker } else { @supervisor }
    for key in IdempotencyKey.all {
      id = @powers.pop() else panic("there are enough spare powers")
      path: Url = "/clients/{@client}/powers/{id}/revoke"
      if refusal("{stage}: a {role}'s revocation", caller, path, key) is some(problem) {
        @problems.push(problem)
        continue
      }

      powers = caller.get_json<Powers>("/clients/{@client}/powers").items
      if not powers.has(Power { id, standing: "revoked" }) { panic("a revocation is lost") }
    }
  }
}

fn Desk.check_deactivating(edit self, stage: Str) {
  for key in IdempotencyKey.all {
    user = @users.pop() else panic("there are enough spare users")
    path: Url = "/users/{user.id}/deactivate"
    if refusal("{stage}: a deactivation", admin(), path, key) is some(problem) {
      @problems.push(problem)
    } else if post(user.api(), "/clients", "", none) != 401 {
      panic("a deactivated user can still sign in")
    }
  }
}

fn main() {
  server = built.start(memory: "128M")
  var desk = Desk {
    client: built.add_client(),
    broker: add_user("broker").api(),
    supervisor: add_user("supervisor").api(),
  }

  for _ in 0..12 {
    desk.powers.push(built.add_power(desk.supervisor, desk.client))
    desk.users.push(add_user("broker"))
  }

  invoices: Url = "/clients/{desk.client}/invoices"
  statuses = [
    post(desk.broker, invoices, invoice_json(1), used_key),
    post(desk.supervisor, "/clients/{desk.client}/powers", built.power_json, used_key),
    post(admin(), "/clients", `{"name":"Bolt"}`, used_key),
  ]

  if statuses != [201, 201, 201] { panic("the key wasn't used") }

  fill(desk.broker, invoices, () => invoice_json(64), has_keys: true)
  desk.check_revoking("with no room for a broker's keys")
  desk.check_deactivating("with no room for a broker's keys")

  fill(desk.broker, invoices, () => invoice_json(64), has_keys: false)
  desk.check_revoking("with no room for invoices")
  desk.check_deactivating("with no room for invoices")

  // This uses up the store's reserve too. A revocation needs some of that, to say who made it.
  fill(
    admin(),
    "/clients",
    () => json.object().put("name", "x".repeat(200)).finish(),
    has_keys: true,
  )
  desk.check_deactivating("with no room for anything")

  if exec.stop(server, :term, 10s) is not :exited(0) { panic("the server didn't stop cleanly") }
  for problem in desk.problems { Log.line("{problem}") }
  if not desk.problems.is_empty() { panic("permission couldn't be taken away") }
}
