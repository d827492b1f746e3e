import server/scenarios
import ../bodies { GoodsBody, InvoiceBody, ten_bolts }
import ../scenes { admin, open_desk, with_server }

with scenarios

test "an invoice is read back with numbered lines, by staff and by its own client" {
  with_server(() => {
    (acme, bolt) = (open_desk("acme"), open_desk("bolt"))
    path = "{acme.path}/invoices/{acme.add_invoice()}"
    for person in [acme.broker, bolt.supervisor, acme.client] {
      expect person.get(path).json_at("lines.2")
        == `{"line":3,"description":"acme goods","quantity":1,"value":100.00,"weight_kg":7.000,`
          + `"quantity_left":1,"value_left":100.00}`
      expect person.get("{acme.path}/invoices").json_at("items.0.value") == "300.00"
    }

    expect bolt.client.get(path).status() == 404
    expect bolt.client.get(path.replace(acme.path, bolt.path)).status() == 404
    expect admin().get(path).status() == 403
  })
}

test "only a broker records an invoice, and only for a client that exists" {
  with_server(() => {
    desk = open_desk("acme")
    for person in [desk.supervisor, desk.client, admin()] {
      expect person.post("{desk.path}/invoices", desk.sample_invoice().json()).status() == 403
    }

    expect desk.broker.post("/clients/nobody/invoices", desk.sample_invoice().json()).status()
      == 404
  })
}

test "an amount that's negative, too large or too fine is refused, and never rounded" {
  with_server(() => {
    desk = open_desk("acme")
    bad_lines = ["-0.01", "10000000000", "1.005", "1e30", "null"].map(value => GoodsBody { value })
      + ["0", "-1", "1.5", "1000000000", "null"].map(quantity => GoodsBody {
        ..ten_bolts,
        quantity,
      })
      + [GoodsBody { ..ten_bolts, weight_kg: "0.0005" }]
    for bad in bad_lines {
      expect desk.post_invoice(InvoiceBody { number: "A-1", lines: [ten_bolts, bad] }).status()
        == 400
    }

    expect desk.post_invoice(InvoiceBody { number: "A-1", currency: "usd" }).status() == 400
    expect desk.post_invoice(InvoiceBody { number: "A-1", lines: [] }).status() == 400
    expect desk.broker.get("{desk.path}/invoices").int_at("items.size") == 0
  })
}
