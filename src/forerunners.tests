import tasks
import server/scenarios { kill, start }
import ./bodies { GoodsBody, InvoiceBody, PartBody, StatementBody, ten_bolts }
import ./scenes { Desk, figures, is_pending, is_refusal, take_step, with_invoice }

with scenarios

// Replaces the invoice with one for 120.00, and returns the new id.
fn correct(desk: Desk, invoice: Str) -> Text {
  dearer = GoodsBody { ..ten_bolts, value: "120.00" }
  desk.add_invoice(InvoiceBody { number: "{invoice}R", lines: [dearer], replaces: invoice })
}

// A statement with so many units of each invoice's only line.
fn units_of(parts: [(Str, Int)], freight: Str = "0", currency: Str = "USD") -> StatementBody {
  lines = parts.map(((invoice, units)) => PartBody { invoice, quantity: "{units}" })
  StatementBody { currency, freight, lines }
}

test "a replacement is held up until every declaration of its forerunner has moved over" {
  with_invoice([ten_bolts], (desk, wrong) => {
    first = desk.add_declaration(units_of([(wrong, 2)]))
    second = desk.add_declaration(units_of([(wrong, 3)]))
    right = correct(desk, wrong)
    rest = desk.approved(desk.post_draft(units_of([(right, 5)])))
    expect desk.broker.get(rest).json_at("goods_value") == "60.00"
    expect is_pending(take_step(desk.broker, rest, "lodge"), right)
    expect desk.broker.get(rest).text_at("status") == "approved"
    expect is_pending(desk.lodge_amendment(first, 0, units_of([(wrong, 2), (right, 2)])), right)

    expect desk.lodge_amendment(first, 0, units_of([(right, 2)])).json_at("goods_value") == "24.00"
    expect is_pending(take_step(desk.broker, rest, "lodge"), right)
    kill()
    start([])
    expect is_pending(take_step(desk.broker, rest, "lodge"), right)
    expect is_pending(desk.lodge_amendment(first, 1, units_of([(right, 3)])), right)
    expect desk.lodge_amendment(first, 1, units_of([(right, 2)], "7")).json_at("freight") == "7.00"

    expect desk.lodge_amendment(second, 0, units_of([(right, 3)])).json_at("goods_value") == "36.00"
    expect take_step(desk.broker, rest, "lodge").json_at("goods_value") == "60.00"
    expect desk.left(right) == ["0 for 0.00"]
  })
}

test "moving over with no quantity takes the replacement's whole line" {
  with_invoice([ten_bolts], (desk, wrong) => {
    declaration = desk.add_declaration(units_of([(wrong, 2)]))
    right = correct(desk, wrong)
    unstated = StatementBody { lines: [PartBody { invoice: right }] }
    moved = desk.lodge_amendment(declaration, 0, unstated)
    expect moved.int_at("version") == 1 and figures(moved) == ["10 120.00 1.000 0.00"]
    expect desk.left(right) == ["0 for 0.00"]
  })
}

test "a forerunner holds up a correction of its correction, after every other refusal" {
  with_invoice([ten_bolts], (desk, first) => {
    _ = desk.add_declaration(units_of([(first, 10)]))
    third = correct(desk, correct(desk, first))
    draft = desk.add_draft(units_of([(third, 10)]))
    expect is_pending(desk.lodge(draft), third)

    power = desk.broker.get("{desk.path}/powers").text_at("items.0.id")
    _ = desk.post_revocation(power)
    expect is_refusal(take_step(desk.broker, draft, "lodge"), 409, "power_revoked")

    _ = desk.add_power()
    undeclared = desk.add_invoice(InvoiceBody { number: "2" })
    _ = desk.add_declaration(units_of([(correct(desk, undeclared), 10)]))
  })
}

test "dropping a forerunner frees its replacement in another currency" {
  with_invoice([ten_bolts], (desk, kept) => {
    wrong = desk.add_invoice(InvoiceBody { number: "2" })
    declaration = desk.add_declaration(units_of([(kept, 10), (wrong, 10)]))
    in_euros = desk.add_invoice(InvoiceBody { number: "2", currency: "EUR", replaces: wrong })
    draft = desk.add_draft(units_of([(in_euros, 10)], currency: "EUR"))
    expect is_pending(desk.lodge(draft), in_euros)
    expect desk.lodge_amendment(declaration, 0, units_of([(kept, 10)])).status() == 201
    expect take_step(desk.broker, draft, "lodge").status() == 201
  })
}

test "moving over from one invoice's forerunner doesn't excuse another invoice" {
  with_invoice([ten_bolts], (desk, one) => {
    other = desk.add_invoice(InvoiceBody { number: "2" })
    declaration = desk.add_declaration(units_of([(one, 2)]))
    _ = desk.add_declaration(units_of([(one, 2), (other, 2)]))
    (new_one, new_other) = (correct(desk, one), correct(desk, other))
    both = units_of([(new_one, 2), (new_other, 2)])
    expect is_pending(desk.lodge_amendment(declaration, 0, both), new_other)

    // The broker chooses a move's quantity, and may then cut it.
    expect desk.lodge_amendment(declaration, 0, units_of([(new_one, 7)])).status() == 201
    expect desk.lodge_amendment(declaration, 1, units_of([(new_one, 1)])).status() == 201
  })
}

test "a new declaration that races with its forerunner's move takes none of its units" {
  with_invoice([ten_bolts], (desk, wrong) => {
    declaration = desk.add_declaration(units_of([(wrong, 10)]))
    right = correct(desk, wrong)
    whole = units_of([(right, 10)])
    drafts = [desk.post_draft(whole), desk.post_amendment(declaration, 0, whole)].map(
      reply => desk.approved(reply)
    )
    replies =
      simulate(only: [], () => tasks.map_index(2, i => take_step(desk.broker, drafts[i], "lodge")))
    expect is_pending(replies[0], right) or is_refusal(replies[0], 409, "not_enough_left")
    expect replies[1].status() == 201 and desk.declarations_with(right) == [declaration]
  })
}

test "when a forerunner's lodging races with its correction's, just one is declared" {
  with_invoice([ten_bolts], (desk, wrong) => {
    draft = desk.approved(desk.post_draft(units_of([(wrong, 10)])))
    replies = simulate(only: [], () => tasks.map_index(2, i => {
      if i == 0 { return take_step(desk.broker, draft, "lodge") }
      desk.lodge(desk.add_draft(units_of([(correct(desk, wrong), 10)])))
    }))

    expect replies.map(reply => reply.status()).sorted() == [201, 409]
  })
}
