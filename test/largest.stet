// Takes the largest declaration through the built server: 999 lines of the longest text and the
// largest amounts, each from a different invoice. It's lodged, amended, and read back after a kill.
//
// This runs in an empty folder, with the program's path in PROGRAM and its address in URL.
import exec
import json
import settings
import web

const admin_token: Literal = "a-token-for-the-administrator"
const max_lines = 999
const max_amount = "9999999999.99"

// Starts the server, and waits until it says that it's ready.
fn start() -> exec.Child {
  program = settings.program("PROGRAM") else panic("PROGRAM isn't set")
  options = exec.Start {
    output: :pipe,
    error: :inherit,
    settings: [exec.EnvVar { name: "ADMIN_TOKEN", value: "{admin_token}" }],
    overrides: exec.any_environment(),
  }

  :started(server) = exec.start(program, options) else panic("the server didn't start")
  if Exec.stream(server, :output)?.next() is none { panic("the server didn't start") }
  server
}

fn client_with(token: Str) -> web.Client {
  url = settings.url("URL") else panic("URL isn't set")
  web.Client { site: web.site(url), auth: web.bearer_from_secret(copy token, url) }
}

data Added is json.Json { id: Text }
data NewUser is json.Json { token: Text }
data Line is json.Json { freight: Money }
data Version is json.Json { version: Int, customs_value: Money, lines: List<Line> }
type Money = Decimal(2)

fn add_user(role: Str) -> web.Client {
  body = json.object().put("name", role).put("role", role).finish()
  client_with(client_with(admin_token).post_json<NewUser>("/users", body).token)
}

// JSON takes six bytes for each byte of this description.
fn invoice_json(line_count: Size) -> Text {
  description = json.quote("\u{1}".repeat(500))
  line = "\{\"description\":{description},\"value\":{max_amount},\"weight_kg\":999999999.999}"
  lines = List.filled(line_count, line).join(",")
  "\{\"number\":\"1\",\"supplier\":\"Forge\",\"currency\":\"USD\",\"lines\":[{lines}]}"
}

fn statement_json(invoices: [Text], basis: Str) -> Text {
  lines = invoices.map(id => json.object().put("invoice", id).put("line", 1).finish()).join(",")
  "\{\"currency\":\"USD\",\"freight\":{max_amount},\"basis\":\"{basis}\",\"lines\":[{lines}]}"
}

fn lodge(broker: web.Client, supervisor: web.Client, client: Str, draft: Str) -> Version {
  seen = `{"revision":1}`
  _ = broker.post_json<Added>("/clients/{client}/drafts/{draft}/submit", seen)
  _ = supervisor.post_json<Added>("/clients/{client}/drafts/{draft}/approve", seen)
  version = broker.post_json<Version>("/clients/{client}/drafts/{draft}/lodge", seen)
  if version.lines.sum(line => line.freight).text() != max_amount { panic("a cent is lost") }
  if version.customs_value != 9_999_999_999_990.00 { panic("the total is wrong") }
  version
}

fn main() {
  var server = start()
  (broker, supervisor) = (add_user("broker"), add_user("supervisor"))
  client = client_with(admin_token).post_json<Added>("/clients", `{"name":"Acme"}`).id
  power = `{"signed_by":"Cy","valid_from":"2000-01-01","valid_through":"9999-12-31"}`
  _ = supervisor.post_json<Added>("/clients/{client}/powers", power)

  var invoices = List<Text>()
  for i in 0..max_lines {
    body = invoice_json(if i < 5 { max_lines } else { 1 })
    invoices.push(broker.post_json<Added>("/clients/{client}/invoices", body).id)
  }

  draft: Text = "\{\"statement\":{statement_json(invoices, "value")}}"
  id = broker.post_json<Added>("/clients/{client}/drafts", draft).id
  original = lodge(broker, supervisor, client, id)

  amendment: Text =
    "\{\"based_on\":0,\"reason\":\"By weight\",\"statement\":{statement_json(invoices, "weight")}}"
  amendment_id =
    broker.post_json<Added>("/clients/{client}/declarations/{id}/amendments", amendment).id
  amended = lodge(broker, supervisor, client, amendment_id)

  _ = exec.stop(server, :kill, 0s)
  server = start()
  for number, lodged in [original, amended] {
    if broker.get_json<Version>("/clients/{client}/declarations/{id}/versions/{number}") != lodged {
      panic("a version is lost")
    }
  }

  if exec.stop(server, :term, 10s) is not :exited(0) { panic("the server didn't stop cleanly") }
}
