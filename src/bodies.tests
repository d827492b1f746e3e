// The bodies of the requests that tests send. They share no type with the routes, and check
// nothing, so a test can also send what the server has to refuse.
import json

// A number, spelled as it's to be sent.
pub type Number = Text

// One line of an invoice.
pub data GoodsBody {
  description: Text = "Bolts",
  quantity: Number? = none,
  value: Number,
  weight_kg: Number = "1",
}

pub const ten_bolts = GoodsBody { quantity: "10", value: "100.00" }

fn GoodsBody.json(self) -> Text {
  var body = json.object().put("description", @description)
  if @quantity is some(units) { body = body.raw("quantity", units) }
  body.raw("value", @value).raw("weight_kg", @weight_kg).finish()
}

pub data InvoiceBody {
  supplier: Text = "Forge",
  number: Text,
  currency: Text = "USD",
  lines: List<GoodsBody> = [ten_bolts],
  replaces: Text? = none,
}

pub fn InvoiceBody.json(self) -> Text {
  var body = json.object().put("supplier", @supplier).put("number", @number)
  if @replaces is some(id) { body = body.put("replaces", id) }
  body.put("currency", @currency).raw_list("lines", @lines.map(line => line.json())).finish()
}
