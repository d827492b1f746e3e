// Helpers for the scripts that run the built server. Each runs in an empty folder, with the
// program's path in PROGRAM and its address in URL.
import codec
import exec
import json
import settings
import web

const admin_token: Literal = "a-token-for-the-administrator"

// Starts the server with this memory limit, and waits until it says that it's ready.
pub fn start(memory: Setting = "2G") -> exec.Child {
  program = settings.program("PROGRAM") else panic("PROGRAM isn't set")
  options = exec.Start {
    output: :pipe,
    error: :inherit,
    settings: [
      exec.EnvVar { name: "ADMIN_TOKEN", value: "{admin_token}" },
      exec.EnvVar { name: "STET_MEMORY", value: memory },
    ],
    overrides: exec.any_environment(),
  }

  :started(server) = exec.start(program, options) else panic("the server didn't start")
  if Exec.stream(server, :output)?.next() is none { panic("the server didn't start") }
  server
}

fn client_with(token: Str) -> web.Client {
  url = settings.url("URL") else panic("URL isn't set")
  web.Client { site: web.site(url), auth: web.bearer_from_secret(copy token, url) }
}

pub fn admin() -> web.Client { client_with(admin_token) }

pub data Added is json.Json { id: Text }
pub data User is json.Json { id: Text, token: Text }

pub fn add_user(role: Str, client: Str? = none) -> User {
  var body = json.object().put("name", role).put("role", role)
  if client is some(id) { body = body.put("client", id) }
  admin().post_json<User>("/users", body.finish())
}

pub fn User.api(self) -> web.Client { client_with(@token) }

pub fn add_client() -> Text { admin().post_json<Added>("/clients", `{"name":"Acme"}`).id }

pub const power_json: Literal =
  `{"signed_by":"Cy","valid_from":"2000-01-01","valid_through":"9999-12-31"}`

pub fn add_power(supervisor: web.Client, client: Str) -> Text {
  supervisor.post_json<Added>("/clients/{client}/powers", power_json).id
}

pub const max_amount = "9999999999.99"
pub const max_lines = 999
pub const max_quantity = 999_999_999

// Each line has the longest description, made of `letter`, and the largest amounts. The number is
// random, so that no invoice is a duplicate.
pub fn invoice_json(line_count: Size, letter: Str = "x", replaces: Str? = none) -> Text {
  line = json.object()
    .put("description", letter.repeat(500))
    .put("quantity", max_quantity)
    .raw("value", max_amount)
    .raw("weight_kg", "999999999.999")
    .finish()
  var body = json.object().put("number", codec.hex(Random.bytes(16))).put("supplier", "Forge")
  if replaces is some(id) { body = body.put("replaces", id) }
  body.put("currency", "USD").raw_list("lines", List.filled(line_count, line)).finish()
}
