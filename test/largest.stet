// Takes the largest declaration through the built server: 999 lines of the longest text and the
// largest amounts, each from a different invoice. It's lodged, amended, and read back after a kill.
// Then it's cut to half of each line, and another declaration takes the rest. The first amendment
// has a conversion, at a rate of 1, which is the highest that it can have. Last, every invoice is
// replaced, and both declarations move over.
import exec
import json
import web
import ./built { add_user, Added, invoice_json, max_amount, start }

const max_lines = 999

data Converted is json.Json { freight: Money, customs_value: Money }
data Line is json.Json { freight: Money, converted: Converted? }

data Version is json.Json {
  version: Int,
  customs_value: Money,
  converted: Converted?,
  lines: List<Line>,
}

data Left is json.Json { quantity_left: Int, value_left: Money }
data Invoice is json.Json { lines: List<Left>, declarations: List<Text> }
data Listing is json.Json { items: List<Added> }
type Money = Decimal(2)

fn statement_json(invoices: [Text], basis: Str, quantity: Int = 999_999_999) -> Text {
  lines = invoices
    .map(id => json.object().put("invoice", id).put("line", 1).put("quantity", quantity).finish())
    .join(",")
  "\{\"currency\":\"USD\",\"freight\":{max_amount},\"basis\":\"{basis}\",\"lines\":[{lines}]}"
}

fn in_euros(statement: Str) -> Text {
  "{statement.trim_suffix("}")},\"conversion\":\{\"currency\":\"EUR\",\"rate\":1}}"
}

fn lodge(
  broker: web.Client,
  supervisor: web.Client,
  client: Str,
  draft: Str,
  total: Money = 9_999_999_999_990.00,
) -> Version {
  seen = `{"revision":1}`
  _ = broker.post_json<Added>("/clients/{client}/drafts/{draft}/submit", seen)
  _ = supervisor.post_json<Added>("/clients/{client}/drafts/{draft}/approve", seen)
  version = broker.post_json<Version>("/clients/{client}/drafts/{draft}/lodge", seen)
  if version.lines.sum(line => line.freight).text() != max_amount { panic("a cent is lost") }
  if version.customs_value != total { panic("the total is wrong") }
  version
}

fn main() {
  var server = start()
  (broker, supervisor) = (add_user("broker").api(), add_user("supervisor").api())
  client = built.add_client()
  _ = built.add_power(supervisor, client)

  var invoices = List<Text>()
  for i in 0..max_lines {
    // JSON takes six bytes for each byte of these descriptions.
    body = invoice_json(if i < 5 { max_lines } else { 1 }, "\u{1}")
    invoices.push(broker.post_json<Added>("/clients/{client}/invoices", body).id)
  }

  draft: Text = "\{\"statement\":{statement_json(invoices, "value")}}"
  id = broker.post_json<Added>("/clients/{client}/drafts", draft).id
  original = lodge(broker, supervisor, client, id)

  amendment: Text = "\{\"based_on\":0,\"reason\":\"By weight\",\"statement\":{in_euros(statement_json(invoices, "weight"))}}"
  amendment_id =
    broker.post_json<Added>("/clients/{client}/declarations/{id}/amendments", amendment).id
  amended = lodge(broker, supervisor, client, amendment_id)
  if amended.converted?.customs_value != amended.customs_value { panic("the conversion is wrong") }
  if amended.lines.any(line => line.converted?.freight != line.freight) {
    panic("a converted share is wrong")
  }

  _ = exec.stop(server, :kill, 0s)
  server = start()
  for number, lodged in [original, amended] {
    if broker.get_json<Version>("/clients/{client}/declarations/{id}/versions/{number}") != lodged {
      panic("a version is lost")
    }
  }

  cut: Text = "\{\"based_on\":1,\"reason\":\"Half came\",\"statement\":{statement_json(invoices, "value", 500_000_000)}}"
  cut_id = broker.post_json<Added>("/clients/{client}/declarations/{id}/amendments", cut).id
  _ = lodge(broker, supervisor, client, cut_id, 5_005_000_004_985.00)

  rest: Text = "\{\"statement\":{statement_json(invoices, "weight", 499_999_999)}}"
  rest_id = broker.post_json<Added>("/clients/{client}/drafts", rest).id
  _ = lodge(broker, supervisor, client, rest_id, 5_004_999_995_004.99)

  first = broker.get_json<Invoice>("/clients/{client}/invoices/{invoices[0]}")
  if first.lines[0] != (Left { quantity_left: 0, value_left: 0 }) { panic("something is left") }
  if first.declarations != [id, rest_id] { panic("the invoice has the wrong declarations") }
  open = broker.get_json<Listing>("/clients/{client}/invoices?open=true").items
  if open.map(item => copy item.id) != invoices[..5] { panic("the wrong invoices are open") }

  replacements = invoices.map(invoice => {
    body: Text = "{invoice_json(1).trim_suffix("}")},\"replaces\":\"{invoice}\"}"
    broker.post_json<Added>("/clients/{client}/invoices", body).id
  })

  for (declaration, based_on, quantity, total) in [
    (id, 2, 500_000_000, Money(5_005_000_004_985.00)),
    (rest_id, 0, 499_999_999, Money(5_004_999_995_004.99)),
  ] {
    move: Text = "\{\"based_on\":{based_on},\"reason\":\"Corrected\",\"statement\":{statement_json(replacements, "value", quantity)}}"
    moved = broker.post_json<Added>("/clients/{client}/declarations/{declaration}/amendments", move)
    _ = lodge(broker, supervisor, client, moved.id, total)
  }

  if exec.stop(server, :term, 10s) is not :exited(0) { panic("the server didn't stop cleanly") }
}
