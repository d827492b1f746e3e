// Checks that each kind of record is shown as it was sent. No two fields have the same value, so
// none can stand in for another.
import server/scenarios { Reply }
import ./bodies { amendment_body, GoodsBody, InvoiceBody, lines_of, StatementBody }
import ./scenes { admin, Desk, open_desk, take_step, with_server }

with scenarios

fn texts(reply: Reply, paths: [Str]) -> List<Text> { paths.map(path => reply.text_at(path)) }

// The names of the users whose ids are at these paths.
fn names(reply: Reply, paths: [Str]) -> List<Text> {
  users = admin().get("/users")
  var by_id = Map<Text, Text>()
  for i in 0..users.int_at("items.size") {
    by_id[users.text_at("items.{i}.id")] = users.text_at("items.{i}.name")
  }

  texts(reply, paths).map(id => by_id.get(id) else "nobody")
}

fn add_euro_invoice(desk: Desk) -> Text {
  lines: List<GoodsBody> = [
    GoodsBody { description: "Bolts", quantity: "40", value: "200.10", weight_kg: "12.5" },
    GoodsBody { description: "Nuts", quantity: "60", value: "99.20", weight_kg: "37.5" },
  ]

  desk.add_invoice(InvoiceBody { supplier: "Schmiede", number: "R-7", currency: "EUR", lines })
}

test "an invoice is shown as it was sent" {
  with_server(() => {
    desk = open_desk("acme")
    shown = desk.client.get("{desk.path}/invoices/{add_euro_invoice(desk)}")
    expect texts(shown, ["number", "supplier", "currency"]) == ["R-7", "Schmiede", "EUR"]
    expect shown.json_at("value") == "299.30" and names(shown, ["recorded.by"]) == ["acme-broker"]
    expect shown.json_at("lines.0")
      == `{"line":1,"description":"Bolts","quantity":40,"value":200.10,"weight_kg":12.500,`
        + `"quantity_left":40,"value_left":200.10}`
  })
}

test "a power is shown as it was sent" {
  with_server(() => {
    desk = open_desk("acme")
    body = `{"signed_by":"Di","valid_from":"2027-02-03","valid_through":"2027-04-05"}`
    id = desk.supervisor.post("{desk.path}/powers", body).text_at("id")
    _ = desk.post_revocation(id)

    shown = desk.client.get("{desk.path}/powers")
    expect texts(shown, ["items.0.id", "items.0.signed_by"]) == [id, "Di"]
    expect texts(shown, ["items.0.valid_from", "items.0.valid_through"])
      == ["2027-02-03", "2027-04-05"]
    expect names(shown, ["items.0.recorded.by", "items.0.revoked.by"])
      == ["acme-supervisor", "acme-broker"]
  })
}

test "a draft and its version show the same statement, and who took each step" {
  with_server(() => {
    // The second desk is for its staff, so that four people take part.
    (desk, other) = (open_desk("acme"), open_desk("bolt"))
    (power, invoice) = (desk.add_power(), add_euro_invoice(desk))
    declaration = desk.add_declaration()
    statement = StatementBody { ..lines_of(invoice, "10", "weight", [1, 2]), currency: "EUR" }
    body = amendment_body(0, "Wrong goods", statement)
    id = desk.broker.post("{declaration}/amendments", body).text_at("id")
    path = "{desk.path}/drafts/{id}"
    _ = take_step(desk.broker, path, "submit")
    _ = take_step(other.supervisor, path, "return")
    desk.get_approved(path)
    _ = take_step(other.broker, path, "lodge")

    (draft, version) = (desk.client.get(path), desk.client.get("{declaration}/versions/1"))
    for shown in [draft, version] {
      expect texts(shown, ["currency", "basis"]) == ["EUR", "weight"]
      expect ["goods_value", "freight", "customs_value"].map(name => shown.json_at(name))
        == ["299.30", "10.00", "309.30"]
      expect shown.json_at("lines.1").replace(invoice, "id")
        == `{"invoice":"id","line":2,"description":"Nuts","quantity":60,"weight_kg":37.500,`
          + `"value":99.20,"freight":7.50,"customs_value":106.70}`
      expect names(shown, ["prepared.by", "approved.by"]) == ["acme-broker", "acme-supervisor"]
    }

    declaration_id = declaration.trim_prefix("{desk.path}/declarations/")
    expect texts(draft, ["id", "amends.declaration", "amends.reason"])
      == [id, declaration_id, "Wrong goods"]
    expect names(draft, ["returned.by"]) == ["bolt-supervisor"]
    expect texts(version, ["draft", "declaration", "reason", "power"])
      == [id, declaration_id, "Wrong goods", power]
    expect names(version, ["lodged.by"]) == ["bolt-broker"]
  })
}
