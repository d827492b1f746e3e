// Takes the largest declaration through the built server: 999 lines of the longest text and the
// largest amounts, each from a different invoice. Each scene in `main` carries on from the last.
import exec
import json
import web
import ./built { add_user, Added, invoice_json, max_amount, max_lines, max_quantity, start }

data Converted is json.Json { freight: Money, customs_value: Money }
data Line is json.Json { freight: Money, converted: Converted? }

data Version is json.Json {
  declaration: Text,
  version: Int,
  customs_value: Money,
  converted: Converted?,
  lines: List<Line>,
}

data Left is json.Json { quantity_left: Int, value_left: Money }
data Invoice is json.Json { lines: List<Left>, declarations: List<Text> }
data Listing is json.Json { items: List<Added> }
type Money = Decimal(2)

// So many units of each invoice's first line, and their customs value with the largest freight.
data Portion { quantity: Int, total: Money }

const whole = Portion { quantity: max_quantity, total: 9_999_999_999_990.00 }
const larger_half = Portion { quantity: 500_000_000, total: 5_005_000_004_985.00 }
const smaller_half = Portion { quantity: 499_999_999, total: 5_004_999_995_004.99 }

// The first few invoices have 999 lines, and the others have one.
const long_invoices = 5

// If it's in euros, that's at a rate of 1, which is the highest that it can have.
data Statement {
  invoices: [Text],
  portion: Portion,
  basis: Str = "value",
  is_in_euros: Bool = false,
}

fn Statement.json(self) -> Text {
  lines = @invoices.map(id => {
    json.object().put("invoice", id).put("line", 1).put("quantity", @portion.quantity).finish()
  })

  var body = json.object().put("currency", "USD").raw("freight", max_amount).put("basis", @basis)
  if @is_in_euros { body = body.raw("conversion", `{"currency":"EUR","rate":1}`) }
  body.raw_list("lines", lines).finish()
}

data Desk { client: Text, broker: web.Client, supervisor: web.Client }

fn open_desk() -> Desk {
  desk = Desk {
    client: built.add_client(),
    broker: add_user("broker").api(),
    supervisor: add_user("supervisor").api(),
  }

  _ = built.add_power(desk.supervisor, desk.client)
  desk
}

fn Desk.add_invoice(self, body: Str) -> Text {
  @broker.post_json<Added>("/clients/{@client}/invoices", body).id
}

fn Desk.lodge(self, draft: Str, total: Money) -> Version {
  seen = `{"revision":1}`
  _ = @broker.post_json<Added>("/clients/{@client}/drafts/{draft}/submit", seen)
  _ = @supervisor.post_json<Added>("/clients/{@client}/drafts/{draft}/approve", seen)
  version = @broker.post_json<Version>("/clients/{@client}/drafts/{draft}/lodge", seen)
  if version.lines.sum(line => line.freight).text() != max_amount { panic("a cent is lost") }
  if version.customs_value != total { panic("the total is wrong") }
  version
}

fn Desk.declare(self, statement: Statement) -> Version {
  body = json.object().raw("statement", statement.json()).finish()
  @lodge(@broker.post_json<Added>("/clients/{@client}/drafts", body).id, statement.portion.total)
}

fn Desk.amend(self, base: Version, statement: Statement) -> Version {
  body = json.object().put("based_on", base.version).put("reason", "Rebilled")
  draft = @broker.post_json<Added>(
    "/clients/{@client}/declarations/{base.declaration}/amendments",
    body.raw("statement", statement.json()).finish(),
  )
  amended = @lodge(draft.id, statement.portion.total)
  if amended.version != base.version + 1 { panic("the amendment has the wrong number") }
  amended
}

fn Desk.store_invoices(self) -> List<Text> {
  // JSON takes six bytes for each byte of these descriptions.
  List.filled_by(max_lines, i => {
    @add_invoice(invoice_json(if i < long_invoices { max_lines } else { 1 }, "\u{1}"))
  })
}

fn Desk.convert(self, original: Version, invoices: [Text]) -> Version {
  amended =
    @amend(original, Statement { invoices, portion: whole, basis: "weight", is_in_euros: true })
  if amended.converted?.customs_value != amended.customs_value { panic("the conversion is wrong") }
  if amended.lines.any(line => line.converted?.freight != line.freight) {
    panic("a converted share is wrong")
  }

  amended
}

fn Desk.read_back(self, history: [Version]) {
  for number, lodged in history {
    path: Url = "/clients/{@client}/declarations/{lodged.declaration}/versions/{number}"
    if @broker.get_json<Version>(path) != lodged { panic("a version is lost") }
  }
}

// Cuts the declaration to half of each line, and has another take the rest. Returns both.
fn Desk.split(self, current: Version, invoices: [Text]) -> (Version, Version) {
  cut = @amend(current, Statement { invoices, portion: larger_half })
  rest = @declare(Statement { invoices, portion: smaller_half, basis: "weight" })

  first = @broker.get_json<Invoice>("/clients/{@client}/invoices/{invoices[0]}")
  if first.lines[0] != (Left { quantity_left: 0, value_left: 0 }) { panic("something is left") }
  if first.declarations != [cut.declaration, rest.declaration] {
    panic("the invoice has the wrong declarations")
  }

  open = @broker.get_json<Listing>("/clients/{@client}/invoices?open=true").items
  if open.map(item => copy item.id) != invoices[..long_invoices] {
    panic("the wrong invoices are open")
  }

  (cut, rest)
}

// Replaces every invoice, and moves both halves over.
fn Desk.move_over(self, cut: Version, rest: Version, invoices: [Text]) {
  replacements = invoices.map(id => @add_invoice(invoice_json(1, replaces: id)))
  _ = @amend(cut, Statement { invoices: replacements, portion: larger_half })
  _ = @amend(rest, Statement { invoices: replacements, portion: smaller_half })
}

fn main() {
  var server = start()
  desk = open_desk()
  invoices = desk.store_invoices()
  original = desk.declare(Statement { invoices, portion: whole })
  converted = desk.convert(original, invoices)

  _ = exec.stop(server, :kill, 0s)
  server = start()
  desk.read_back([original, converted])

  (cut, rest) = desk.split(converted, invoices)
  desk.move_over(cut, rest, invoices)
  if exec.stop(server, :term, 10s) is not :exited(0) { panic("the server didn't stop cleanly") }
}
