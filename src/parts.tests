import tasks
import server/scenarios { kill, start }
import ./bodies { GoodsBody, InvoiceBody, PartBody, parts_of, StatementBody }
import ./scenes {
  declaration_of, Desk, figures, is_about_line, is_refusal, take_step, with_invoice,
}

with scenarios

const a1_lines: List<GoodsBody> = [
  GoodsBody { description: "Bolts", quantity: "3", value: "100.00", weight_kg: "10.000" },
  GoodsBody { description: "Nuts", value: "50.00", weight_kg: "5.000" },
]

const b1_lines: List<GoodsBody> = [
  GoodsBody { description: "Pins", quantity: "10", value: "100.14" },
]

test "a part has its share of its line, and takes nothing until it's lodged" {
  with_invoice(a1_lines, (desk, invoice) => {
    draft = desk.add_draft(parts_of(invoice, [(1, 1), (2, none)]))
    expected: List<Text> = ["1 33.33 3.333 4.00", "1 50.00 5.000 6.00"]
    expect figures(desk.client.get(draft)) == expected
    expect desk.left(invoice) == ["3 for 100.00", "1 for 50.00"]
    expect figures(desk.lodge(draft)) == expected
    expect desk.left(invoice) == ["2 for 66.67", "0 for 0.00"]
    expect desk.declarations_with(invoice) == [declaration_of(draft)]
  })
}

test "a draft can't be made or revised to have more than is left" {
  with_invoice(a1_lines, (desk, invoice) => {
    expect is_about_line(
      desk.post_draft(parts_of(invoice, [(1, 4)])),
      "not_enough_left",
      invoice,
      1,
    )
    _ = desk.lodge(desk.add_draft(parts_of(invoice, [(1, 1), (2, none)])))
    spare = desk.add_draft(parts_of(invoice, [(1, 2)]))
    for line in [1, 2] {
      statement = parts_of(invoice, [(line, none)])
      expect is_about_line(desk.post_draft(statement), "not_enough_left", invoice, line)
      expect is_about_line(desk.post_revision(spare, statement), "not_enough_left", invoice, line)
    }

    for quantity in ["0", "1.5", "1000000000", "null"] {
      statement = StatementBody { lines: [PartBody { invoice, quantity }] }
      expect desk.post_draft(statement).status() == 400
    }
  })
}

test "a draft's other refusals come before what's left" {
  with_invoice(a1_lines, (desk, invoice) => {
    (lodged, spare) =
      (desk.add_draft(parts_of(invoice, [(2, 1)])), desk.add_draft(parts_of(invoice, [(1, 1)])))
    _ = desk.lodge(lodged)
    short = parts_of(invoice, [(2, 1)])
    expect is_refusal(desk.post_draft(parts_of(invoice, [(2, 1), (3, 1)])), 422, "no_such_line")
    expect is_refusal(desk.post_draft(parts_of(invoice, [(2, 1), (2, 1)])), 422, "repeated_line")
    expect is_refusal(desk.post_revision(lodged, parts_of(invoice, [(3, 1)])), 422, "no_such_line")
    expect is_refusal(desk.post_revision(lodged, short), 409, "wrong_status")
    expect is_refusal(desk.post_revision(spare, short, 2), 409, "stale_revision")
    expect desk.post_revision("{desk.path}/drafts/missing", short).status() == 404
  })
}

test "freight is spread by the parts' weights, and not by parts that weigh nothing" {
  light = GoodsBody { description: "Down", quantity: "2", value: "1", weight_kg: "0.001" }
  with_invoice(a1_lines + [light], (desk, invoice) => {
    by_weight = parts_of(invoice, [(1, 2), (2, 1)], basis: "weight")
    expect figures(desk.post_draft(by_weight)) == ["2 66.66 6.666 5.71", "1 50.00 5.000 4.29"]
    weightless = parts_of(invoice, [(3, 1)], basis: "weight")
    expect is_refusal(desk.post_draft(weightless), 422, "nothing_to_spread_by")
  })
}

// Lodges parts of 2, 3 and 1 units in turn, and returns their declarations' paths.
fn lodge_b1_parts(desk: Desk, invoice: Str) -> List<Text> {
  [(2, "20.02"), (3, "30.04"), (1, "10.01")].map(((quantity, value)) => {
    draft = desk.add_draft(parts_of(invoice, [(1, quantity)]))
    expect desk.lodge(draft).json_at("lines.0.value") == value
    declaration_of(draft)
  })
}

test "an amendment that keeps a line's quantity keeps its value" {
  with_invoice(b1_lines, (desk, invoice) => {
    first = lodge_b1_parts(desk, invoice)[0]
    expect desk.left(invoice) == ["4 for 40.07"]

    // Its own 2 units aren't counted, so it may have 6.
    expect is_about_line(
      desk.post_amendment(first, 0, parts_of(invoice, [(1, 7)])),
      "not_enough_left",
      invoice,
      1,
    )
    amendment = desk.post_amendment(first, 0, parts_of(invoice, [(1, 6)]))
    expect amendment.json_at("lines.0.value") == "60.09"

    draft = desk.path_of(amendment)
    expect figures(desk.post_revision(draft, parts_of(invoice, [(1, 2)], "7")))
      == ["2 20.02 0.200 7.00"]
    expect figures(desk.lodge(draft, 2)) == ["2 20.02 0.200 7.00"]
    expect desk.left(invoice) == ["4 for 40.07"]
  })
}

test "an amendment that gives no quantity keeps a line's, and takes the whole of a new line" {
  lines = [
    GoodsBody { description: "Bolts", quantity: "10", value: "100.00" },
    GoodsBody { description: "Nuts", quantity: "4", value: "60.00" },
  ]
  with_invoice(lines, (desk, invoice) => {
    original = desk.add_draft(parts_of(invoice, [(1, 2)]))
    _ = desk.lodge(original)
    unstated = parts_of(invoice, [(1, none), (2, none)], "8")
    expected: List<Text> = ["2 20.00 0.200 2.00", "4 60.00 1.000 6.00"]
    amendment = desk.post_amendment(declaration_of(original), 0, unstated)
    expect figures(amendment) == expected

    draft = desk.path_of(amendment)
    raised = desk.post_revision(draft, parts_of(invoice, [(1, 5), (2, none)], "8"))
    expect raised.json_at("lines.0.value") == "50.00"
    expect figures(desk.post_revision(draft, unstated, 2)) == expected
    expect figures(desk.lodge(draft, 3)) == expected

    expect desk.left(invoice) == ["8 for 80.00", "0 for 0.00"]
    whole = desk.post_draft(parts_of(invoice, [(1, none)]))
    expect is_about_line(whole, "not_enough_left", invoice, 1)
  })
}

test "a replaced invoice has nothing left, but an amendment can keep what it has of it" {
  with_invoice(b1_lines, (desk, invoice) => {
    declarations = lodge_b1_parts(desk, invoice)
    second = declarations[1]
    replacement = desk.add_invoice(InvoiceBody { number: "1", lines: b1_lines, replaces: invoice })
    expect desk.left(invoice) == ["0 for 0.00"] and desk.left(replacement) == ["10 for 100.14"]
    expect desk.declarations_with(invoice) == declarations
    expect desk.declarations_with(replacement).is_empty()
    expect desk.open_invoices() == [replacement]
    expect is_about_line(
      desk.post_draft(parts_of(invoice, [(1, 1)])),
      "not_enough_left",
      invoice,
      1,
    )

    kept = desk.post_amendment(second, 0, parts_of(invoice, [(1, 3)]))
    expect desk.lodge(desk.path_of(kept)).json_at("lines.0.value") == "30.04"
    expect is_about_line(
      desk.post_amendment(second, 1, parts_of(invoice, [(1, 2)])),
      "not_enough_left",
      invoice,
      1,
    )

    moved = desk.post_amendment(second, 1, parts_of(replacement, [(1, 3)]))
    expect desk.lodge(desk.path_of(moved)).status() == 201
    expect desk.left(invoice) == ["0 for 0.00"] and desk.left(replacement) == ["7 for 70.10"]
    expect desk.open_invoices() == [replacement]
  })
}

test "the last part takes the last cents, and an amendment frees what it drops" {
  with_invoice(a1_lines, (desk, invoice) => {
    first = desk.add_draft(parts_of(invoice, [(1, 1), (2, none)]))
    _ = desk.lodge(first)
    one_bolt = parts_of(invoice, [(1, 1)])
    [x, y, z] =
      [0, 1, 2].map(_ => desk.approved(desk.post_draft(one_bolt))) else panic("there are three")
    expect [x, y, z].all(draft => desk.broker.get(draft).json_at("lines.0.value") == "33.33")

    expect take_step(desk.broker, x, "lodge").status() == 201
    expect is_about_line(take_step(desk.broker, y, "lodge"), "balance_changed", invoice, 1)
    expect desk.broker.get(y).text_at("status") == "approved"
    expect desk.post_revision(y, parts_of(invoice, [(1, 1)])).json_at("lines.0.value") == "33.34"
    expect is_refusal(take_step(desk.broker, y, "lodge", 2), 409, "wrong_status")
    expect desk.lodge(y, 2).json_at("lines.0.value") == "33.34"
    expect is_about_line(take_step(desk.broker, z, "lodge"), "not_enough_left", invoice, 1)
    expect desk.open_invoices().is_empty()
    for query in ["", "?open=false"] {
      expect desk.client.get("{desk.path}/invoices{query}").text_at("items.0.id") == invoice
    }

    amendment =
      desk.approved(desk.post_amendment(declaration_of(first), 0, parts_of(invoice, [(2, none)])))
    expect is_about_line(take_step(desk.broker, z, "lodge"), "not_enough_left", invoice, 1)
    expect take_step(desk.broker, amendment, "lodge").status() == 201
    expect desk.left(invoice) == ["1 for 33.33", "0 for 0.00"]
    expect desk.open_invoices() == [invoice]
    expect take_step(desk.broker, z, "lodge").json_at("lines.0.value") == "33.33"
    expect desk.client.get("{declaration_of(first)}/versions/0").int_at("lines.size") == 2

    kill()
    start([])
    expect desk.left(invoice) == ["0 for 0.00", "0 for 0.00"]
    expect desk.declarations_with(invoice) == [first, x, y, z].map(draft => declaration_of(draft))
  })
}

test "a part can't be lodged for more value than is left, though it leaves some units" {
  with_invoice(
    [GoodsBody { description: "Pins", quantity: "8", value: "0.01" }],
    (desk, invoice) => {
      // While all else is declared, the last 2 units are worth the whole cent.
      first = desk.add_draft(parts_of(invoice, [(1, 6)], "0"))
      _ = desk.lodge(first)
      stale = desk.approved(desk.post_draft(parts_of(invoice, [(1, 2)])))
      _ = desk.lodge(desk.add_draft(parts_of(invoice, [(1, 2)])))
      cut = desk.post_amendment(declaration_of(first), 0, parts_of(invoice, [(1, 1)], "0"))
      _ = desk.lodge(desk.path_of(cut))
      expect desk.left(invoice) == ["5 for 0.00"]
      expect is_about_line(take_step(desk.broker, stale, "lodge"), "balance_changed", invoice, 1)
    },
  )
}

test "lodging looks at the status and the power, then for a short line, then for a changed value" {
  with_invoice(a1_lines, (desk, invoice) => {
    late = desk.add_draft(parts_of(invoice, [(1, 1), (2, 1)]))
    _ = desk.lodge(desk.add_draft(parts_of(invoice, [(1, 2), (2, 1)])))
    expect is_refusal(take_step(desk.broker, late, "lodge"), 409, "wrong_status")

    // Submitting and approving don't look at what's left.
    expect is_about_line(desk.lodge(late), "not_enough_left", invoice, 2)

    power = desk.broker.get("{desk.path}/powers").text_at("items.0.id")
    _ = desk.post_revocation(power)
    expect is_refusal(take_step(desk.broker, late, "lodge"), 409, "power_revoked")
  })
}

test "a draft that was approved before its invoice was replaced isn't lodged" {
  with_invoice(b1_lines, (desk, invoice) => {
    second = lodge_b1_parts(desk, invoice)[1]
    cut = desk.approved(desk.post_amendment(second, 0, parts_of(invoice, [(1, 2)])))
    drafts = [cut, desk.approved(desk.post_draft(parts_of(invoice, [(1, 1)])))]
    _ = desk.add_invoice(InvoiceBody { number: "1", lines: b1_lines, replaces: invoice })
    for draft in drafts {
      expect is_about_line(take_step(desk.broker, draft, "lodge"), "not_enough_left", invoice, 1)
    }
  })
}

test "the largest line is split exactly, and of two drafts that race for its rest, one is lodged" {
  largest = GoodsBody {
    description: "Rice",
    quantity: "999999999",
    value: "9999999999.99",
    weight_kg: "999999999.999",
  }

  with_invoice([largest], (desk, invoice) => {
    expect figures(desk.lodge(desk.add_draft(parts_of(invoice, [(1, 500_000_000)]))))
      == ["500000000 5000000004.99 500000000.499 10.00"]

    rivals = [0, 1].map(_ => desk.approved(desk.post_draft(parts_of(invoice, [(1, 499_999_999)]))))
    replies =
      simulate(only: [], () => tasks.map_index(2, i => take_step(desk.broker, rivals[i], "lodge")))
    expect replies.filter(reply => reply.status() == 201).flat_map(reply => figures(reply))
      == ["499999999 4999999995.00 499999999.499 10.00"]
    expect replies.count(reply => is_about_line(reply, "not_enough_left", invoice, 1)) == 1
    expect desk.left(invoice) == ["0 for 0.00"]
  })
}
