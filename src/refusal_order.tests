// When a request has several faults, it's always refused for the same one.
import server/scenarios
import ./bodies { GoodsBody, parts_of, ten_bolts }
import ./scenes { is_about_line, is_refusal, take_step, with_invoice }

with scenarios

test "a revision's whole lines are judged first, then its draft, and then its parts" {
  weightless = GoodsBody { quantity: "1", value: "100.00", weight_kg: "0" }
  light = GoodsBody { quantity: "2", value: "100.00", weight_kg: "0.001" }
  with_invoice([ten_bolts, weightless, light], (desk, invoice) => {
    draft = desk.add_draft(parts_of(invoice, [(1, none)], "0"))
    twice = parts_of(invoice, [(1, none), (1, none)], "0")
    expect is_refusal(desk.post_revision(draft, twice, 2), 422, "repeated_line")

    for (line, units, revision, status, code) in [
      (2, 1, 2, 422, "nothing_to_spread_by"),
      (3, 1, 2, 409, "stale_revision"),
      (3, 1, 1, 422, "nothing_to_spread_by"),
      (2, 2, 1, 422, "nothing_to_spread_by"),
    ] {
      by_weight = parts_of(invoice, [(line, units)], "1.00", "weight")
      expect is_refusal(desk.post_revision(draft, by_weight, revision), status, code)
    }

    unknown = parts_of(invoice, [(4, none)], "0")
    expect is_refusal(desk.post_revision("{desk.path}/drafts/none", unknown), 422, "no_such_line")
  })
}

test "revising an amendment looks at its revision, its status and its base before what's left" {
  with_invoice([ten_bolts], (desk, invoice) => {
    [two, eleven, unknown] = [(1, 2), (1, 11), (2, 1)].map(
      ((line, units)) => parts_of(invoice, [(line, units)], "0")
    ) else panic("there are three")
    declaration = desk.add_declaration(two)
    beaten = desk.path_of(desk.post_amendment(declaration, 0, two))
    expect desk.lodge_amendment(declaration, 0, two).status() == 201
    expect is_refusal(desk.post_revision(beaten, eleven, 2), 409, "stale_revision")
    expect is_refusal(desk.post_revision(beaten, eleven), 409, "outdated_amendment")

    expect take_step(desk.broker, beaten, "withdraw").status() == 200
    expect is_refusal(desk.post_revision(beaten, eleven), 409, "wrong_status")
    expect is_refusal(desk.post_revision(beaten, unknown), 422, "no_such_line")

    // A new amendment is different, and has its base looked at before its lines.
    expect is_refusal(desk.post_amendment(declaration, 0, unknown), 409, "outdated_amendment")
  })
}

test "the short line that's named is the request's first, or when lodging, the draft's" {
  with_invoice([ten_bolts, ten_bolts], (desk, invoice) => {
    backward = parts_of(invoice, [(2, none), (1, none)], "0")
    draft = desk.approved(desk.post_draft(backward))
    _ = desk.add_declaration(parts_of(invoice, [(1, 1), (2, 1)], "0"))
    expect is_about_line(desk.post_draft(backward), "not_enough_left", invoice, 2)
    expect is_about_line(take_step(desk.broker, draft, "lodge"), "not_enough_left", invoice, 1)
  })
}
