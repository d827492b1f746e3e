// The bodies of the requests that tests send. They share no type with the routes, and check
// nothing, so a test can also send what the server has to refuse.
import json

// A number, spelled as it's to be sent.
pub type Number = Text

// One line of an invoice.
pub data GoodsBody {
  description: Text = "Bolts",
  quantity: Number? = none,
  value: Number,
  weight_kg: Number = "1",
}

pub const ten_bolts = GoodsBody { quantity: "10", value: "100.00" }

fn GoodsBody.json(self) -> Text {
  var body = json.object().put("description", @description)
  if @quantity is some(units) { body = body.raw("quantity", units) }
  body.raw("value", @value).raw("weight_kg", @weight_kg).finish()
}

pub data InvoiceBody {
  supplier: Text = "Forge",
  number: Text,
  currency: Text = "USD",
  lines: List<GoodsBody> = [ten_bolts],
  replaces: Text? = none,
}

pub fn InvoiceBody.json(self) -> Text {
  var body = json.object().put("supplier", @supplier).put("number", @number)
  if @replaces is some(id) { body = body.put("replaces", id) }
  body.put("currency", @currency).raw_list("lines", @lines.map(line => line.json())).finish()
}

// One line of a statement.
pub data PartBody { invoice: Text, line: Int = 1, quantity: Number? = none }

fn PartBody.json(self) -> Text {
  var body = json.object().put("invoice", @invoice).put("line", @line)
  if @quantity is some(units) { body = body.raw("quantity", units) }
  body.finish()
}

// `conversion` is in JSON.
pub data StatementBody {
  currency: Text = "USD",
  freight: Number = "0",
  basis: Text = "value",
  lines: List<PartBody>,
  conversion: Text? = none,
}

pub fn StatementBody.at_rate(self, rate: Str, currency: Str = "EUR") -> StatementBody {
  conversion = json.object().put("currency", currency).raw("rate", rate).finish()
  StatementBody { ..self, conversion }
}

fn StatementBody.json(self) -> Text {
  var body = json.object().put("currency", @currency).raw("freight", @freight).put("basis", @basis)
  if @conversion is some(given) { body = body.raw("conversion", given) }
  body.raw_list("lines", @lines.map(line => line.json())).finish()
}

// A statement of these parts of one invoice, each a line's number and maybe a quantity.
pub fn parts_of(
  invoice: Str,
  parts: [(Int, Int?)],
  freight: Str = "10",
  basis: Str = "value",
) -> StatementBody {
  lines = parts.map(((line, units)) => PartBody { invoice, line, quantity: units.map(n => "{n}") })
  StatementBody { freight, basis, lines }
}

// A statement of these lines of one invoice, with no quantities.
pub fn lines_of(
  invoice: Str,
  freight: Str,
  basis: Str = "value",
  lines: [Int] = [1, 2, 3],
) -> StatementBody {
  StatementBody { freight, basis, lines: lines.map(line => PartBody { invoice, line }) }
}

pub fn draft_body(statement: StatementBody) -> Text {
  json.object().raw("statement", statement.json()).finish()
}

pub fn revision_body(revision: Int, statement: StatementBody) -> Text {
  json.object().put("revision", revision).raw("statement", statement.json()).finish()
}

pub fn amendment_body(based_on: Int, reason: Str, statement: StatementBody) -> Text {
  body = json.object().put("based_on", based_on).put("reason", reason)
  body.raw("statement", statement.json()).finish()
}

pub fn power_body(first: Str, last: Str) -> Text {
  json.object().put("signed_by", "Cy").put("valid_from", first).put("valid_through", last).finish()
}
