import tasks
import server/scenarios { kill, start }
import ../bodies { GoodsBody, lines_of, parts_of, StatementBody }
import ../scenes { converted_figures, declaration_of, figures, is_refusal, take_step, with_invoice }

with scenarios

const a1_lines = [
  GoodsBody { description: "Bolts", value: "200.00", weight_kg: "12.500" },
  GoodsBody { description: "Nuts", value: "100.00", weight_kg: "37.500" },
]

const largest_line = GoodsBody { description: "Gold", value: "9999999999.99" }

const at_0_90: List<Text> = ["180.00 54.00 234.00", "90.00 27.00 117.00", "270.00 81.00 351.00"]
const at_0_92: List<Text> = ["184.00 23.00 207.00", "92.00 69.00 161.00", "276.00 92.00 368.00"]

fn both_lines(invoice: Str, freight: Str = "90", basis: Str = "value") -> StatementBody {
  lines_of(invoice, freight, basis, [1, 2])
}

test "a conversion is shown beside the figures, in lists and the review queue too" {
  with_invoice(a1_lines, (desk, invoice) => {
    made = desk.post_draft(both_lines(invoice).at_rate("0.9"))
    draft = desk.path_of(made)
    _ = take_step(desk.broker, draft, "submit")
    queue = desk.supervisor.get("/review-queue")
    approved = take_step(desk.supervisor, draft, "approve")
    lodged = take_step(desk.broker, draft, "lodge")

    totals = `{"currency":"EUR","rate":0.900000,"goods_value":270.00,"freight":81.00,`
      + `"customs_value":351.00}`
    declaration = declaration_of(draft)
    for shown in [made, approved, lodged, desk.client.get("{declaration}/versions/0")] {
      expect converted_figures(shown) == at_0_90 and shown.json_at("converted") == totals
      expect figures(shown) == ["1 200.00 12.500 60.00", "1 100.00 37.500 30.00"]
      expect shown.json_at("lines.0.customs_value") == "260.00"
      expect shown.text_at("currency") == "USD" and shown.json_at("customs_value") == "390.00"
    }

    expect queue.json_at("items.0.converted") == totals
    for list in ["{desk.path}/drafts", "{desk.path}/declarations", "{declaration}/versions"] {
      expect desk.client.get(list).json_at("items.0.converted") == totals
    }
  })
}

test "a new rate needs a new approval, and each version keeps its own conversion or none" {
  with_invoice(a1_lines, (desk, invoice) => {
    original = desk.add_draft(both_lines(invoice).at_rate("0.9"))
    _ = desk.lodge(original)
    declaration = declaration_of(original)

    by_weight = both_lines(invoice, "100", "weight")
    amendment = desk.approved(desk.post_amendment(declaration, 0, by_weight.at_rate("0.9")))
    revised = desk.post_revision(amendment, by_weight.at_rate("0.92"))
    expect revised.text_at("status") == "preparing" and revised.int_at("revision") == 2
    expect is_refusal(take_step(desk.broker, amendment, "lodge", 2), 409, "wrong_status")
    expect converted_figures(desk.lodge(amendment, 2)) == at_0_92

    expect desk.lodge_amendment(declaration, 1, by_weight).status() == 201
    kill()
    start([])
    versions = [0, 1, 2].map(number => desk.client.get("{declaration}/versions/{number}"))
    expect converted_figures(versions[0]) == at_0_90 and converted_figures(versions[1]) == at_0_92
    expect versions[..2].map(it => it.json_at("converted.rate")) == ["0.900000", "0.920000"]
    expect versions[2].int_at("version") == 2 and not versions[2].contains("converted")
  })
}

test "a new rate that races a lodging is never lodged" {
  with_invoice(a1_lines, (desk, invoice) => {
    draft = desk.approved(desk.post_draft(both_lines(invoice).at_rate("0.9")))
    (lodged, revised) = simulate(only: [], () => {
      tasks.all(
        () => take_step(desk.broker, draft, "lodge"),
        () => desk.post_revision(draft, both_lines(invoice).at_rate("0.92")),
      )
    })

    version = desk.client.get(declaration_of(draft))
    if lodged.status() == 201 {
      expect is_refusal(revised, 409, "wrong_status") and converted_figures(version) == at_0_90
    } else {
      expect is_refusal(lodged, 409, "stale_revision") and version.status() == 404
    }
  })
}

test "a half cent goes up, and a revision that gives no conversion has none" {
  with_invoice([GoodsBody { description: "Pins", value: "10.01" }], (desk, invoice) => {
    statement = parts_of(invoice, [(1, none)], "0.03")
    made = desk.post_draft(statement.at_rate("0.5"))
    expect converted_figures(made) == ["5.01 0.02 5.03", "5.01 0.02 5.03"]
    expect converted_figures(desk.post_revision(desk.path_of(made), statement.at_rate("0.499999")))
      == ["5.00 0.01 5.01", "5.00 0.01 5.01"]

    unconverted = StatementBody { ..statement, conversion: each(none, some("null")) }
    revised = desk.post_revision(desk.path_of(made), unconverted, 2)
    expect revised.int_at("revision") == 3 and not revised.contains("converted")
  })
}

test "a part's own value is converted, and what's left stays in the invoice's currency" {
  with_invoice(
    [GoodsBody { description: "Pins", quantity: "3", value: "100", weight_kg: "3" }],
    (desk, invoice) => {
      made = desk.post_draft(parts_of(invoice, [(1, 1)], "0").at_rate("150.25", "JPY"))
      expect figures(made) == ["1 33.33 1.000 0.00"] and made.text_at("converted.currency") == "JPY"
      expect converted_figures(made) == ["5007.83 0.00 5007.83", "5007.83 0.00 5007.83"]
      _ = desk.lodge(desk.path_of(made))
      expect desk.left(invoice) == ["2 for 66.67"]
    },
  )
}

test "a conversion needs another currency, and a rate within the limits" {
  with_invoice(a1_lines, (desk, invoice) => {
    statement = both_lines(invoice)
    for rate in ["0", "-1", "0.0000001", "0.9000001", "1000000", "null"] {
      expect desk.post_draft(statement.at_rate(rate)).status() == 400
    }

    for bad in [`{"currency":"eur","rate":1}`, `{"currency":"EUR"}`, `{"rate":1}`] {
      expect desk.post_draft(StatementBody { ..statement, conversion: bad }).status() == 400
    }

    expect is_refusal(desk.post_draft(statement.at_rate("1", "USD")), 422, "same_currency")

    // Many JSON writers give the smallest rate an exponent.
    rates = ["0.000001", "1e-06", "999999.999999"]
    expect rates.map(rate => desk.post_draft(statement.at_rate(rate)).json_at("converted.rate"))
      == ["0.000001", "0.000001", "999999.999999"]
  })
}

test "a converted customs value can't pass 15 digits" {
  with_invoice(List.filled(max_lines, largest_line), (desk, invoice) => {
    made = desk.post_draft(lines_of(invoice, "0", lines: [1]).at_rate("1000"))
    expect made.json_at("converted.customs_value") == "9999999999990.00"

    with_freight = lines_of(invoice, "0.01", lines: [1]).at_rate("1000")
    every_line = lines_of(invoice, "0", lines: List.filled_by(max_lines, i => i + 1))
    for statement in [with_freight, every_line.at_rate("999999.999999")] {
      expect is_refusal(desk.post_draft(statement), 422, "too_large")
      expect is_refusal(desk.post_revision(desk.path_of(made), statement), 422, "too_large")
    }

    // A start checks each saved statement's figures, and this one's products don't fit in an Int.
    kill()
    start([])
    expect desk.client.get(desk.path_of(made)).body == made.body
  })
}

test "a part can be converted even if its whole line would be too large" {
  with_invoice([GoodsBody { ..largest_line, quantity: "9" }], (desk, invoice) => {
    part = parts_of(invoice, [(1, 1)], "0").at_rate("2000")
    made = desk.post_draft(part)
    for shown in [made, desk.post_revision(desk.path_of(made), part)] {
      expect shown.json_at("converted.customs_value") == "2222222222220.00"
    }
  })
}

test "every other refusal comes before a conversion's" {
  (currency, code) = each(("USD", "same_currency"), ("EUR", "too_large"))
  speck = GoodsBody { description: "Dust", quantity: "2", value: "0.01" }
  with_invoice([largest_line, speck], (desk, invoice) => {
    (whole, charge) = (parts_of(invoice, [(1, none)]), "9999999999.99")
    draft = desk.add_draft(whole)
    in_francs = desk.add_invoice(desk.sample_invoice(currency: "CHF"))
    for (statement, status, expected) in [
      (parts_of(invoice, [(1, 1), (3, 1)]), 422, "no_such_line"),
      (parts_of(invoice, [(1, 1), (1, 1)]), 422, "repeated_line"),
      (parts_of(in_francs, [(1, 1)], charge), 422, "wrong_currency"),
      (parts_of(invoice, [(2, 1)], charge), 422, "nothing_to_spread_by"),
      (parts_of(invoice, [(1, 1), (2, 3)]), 409, "not_enough_left"),
      (copy whole, 422, code),
    ] {
      refused = statement.at_rate("2000", currency)
      expect is_refusal(desk.post_draft(refused), status, expected)
      expect is_refusal(desk.post_revision(draft, refused), status, expected)
    }

    bad = whole.at_rate("2000", currency)
    expect is_refusal(desk.post_revision(draft, bad, 2), 409, "stale_revision")
    _ = desk.lodge(draft)
    expect is_refusal(desk.post_revision(draft, bad), 409, "wrong_status")
    expect is_refusal(desk.post_amendment(declaration_of(draft), 1, bad), 409, "outdated_amendment")
    expect is_refusal(desk.post_amendment(declaration_of(draft), 0, bad), 422, code)
  })
}

test "a declaration can't be amended down to no lines" {
  with_invoice(a1_lines, (desk, invoice) => {
    draft = desk.add_draft(both_lines(invoice))
    _ = desk.lodge(draft)
    expect desk.post_amendment(declaration_of(draft), 0, parts_of(invoice, [], "0")).status() == 400
  })
}
