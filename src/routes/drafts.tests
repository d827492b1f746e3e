import tasks
import server/scenarios
import ../bodies { lines_of, PartBody, StatementBody }
import ../scenes { admin, is_refusal, open_desk, shares, take_step, with_server }

with scenarios

test "a draft spreads its freight by value or by weight, however its lines are listed" {
  with_server(() => {
    desk = open_desk("acme")
    invoice = desk.add_invoice()
    by_value = desk.post_draft(lines_of(invoice, "100", lines: [3, 1, 2]))
    expect by_value.status() == 201 and shares(by_value) == ["33.34", "33.33", "33.33"]
    expect by_value.int_at("lines.0.line") == 1
      and by_value.json_at("lines.0.customs_value") == "133.34"
    expect ["goods_value", "freight", "customs_value"].map(name => by_value.json_at(name))
      == ["300.00", "100.00", "400.00"]
    expect shares(desk.post_draft(lines_of(invoice, "100", "weight")))
      == ["10.00", "20.00", "70.00"]

    expect desk.client.get("{desk.path}/drafts/{by_value.text_at("id")}").body == by_value.body
    expect desk.client.get("{desk.path}/drafts").int_at("items.size") == 2
  })
}

test "a draft can join two invoices, and the earlier one wins a tie" {
  with_server(() => {
    desk = open_desk("acme")
    (earlier, later) = (desk.add_invoice(), desk.add_invoice())
    lines = [PartBody { invoice: later, line: 1 }, PartBody { invoice: earlier, line: 2 }]
    reply = desk.post_draft(StatementBody { freight: "0.01", lines })
    expect reply.text_at("lines.0.invoice") == earlier
      and reply.json_at("lines.0.freight") == "0.01"
    expect reply.text_at("lines.1.invoice") == later and reply.json_at("lines.1.freight") == "0.00"
  })
}

test "a draft takes only its own client's lines, once each, in one currency" {
  with_server(() => {
    (acme, bolt) = (open_desk("acme"), open_desk("bolt"))
    invoice = acme.add_invoice()
    expect is_refusal(bolt.post_draft(lines_of(invoice, "1")), 422, "no_such_line")
    expect is_refusal(acme.post_draft(lines_of(invoice, "1", lines: [4])), 422, "no_such_line")
    expect is_refusal(
      acme.post_draft(lines_of(invoice, "1", lines: [1, 2, 1])),
      422,
      "repeated_line",
    )
    in_euros = acme.add_invoice(acme.sample_invoice(currency: "EUR"))
    expect is_refusal(acme.post_draft(lines_of(in_euros, "1")), 422, "wrong_currency")
    expect acme.post_draft(lines_of(invoice, "1", lines: [])).status() == 400
    expect acme.post_draft(lines_of(invoice, "1", lines: [0])).status() == 400
    expect acme.post_draft(lines_of(invoice, "-1")).status() == 400

    samples = acme.add_invoice(acme.sample_invoice(value: "0"))
    expect is_refusal(acme.post_draft(lines_of(samples, "1")), 422, "nothing_to_spread_by")
  })
}

test "a draft is returned with a note, revised and then approved" {
  with_server(() => {
    desk = open_desk("acme")
    draft = desk.add_draft()
    early = take_step(desk.supervisor, draft, "approve")
    expect is_refusal(early, 409, "wrong_status") and early.contains("status is preparing")

    _ = take_step(desk.broker, draft, "submit")
    expect take_step(desk.supervisor, draft, "return").text_at("status") == "returned"
    expect desk.broker.get(draft).text_at("returned.note") == "Check the freight"
    expect shares(desk.revise_freight(draft, "0.05")) == ["0.02", "0.02", "0.01"]
    expect is_refusal(take_step(desk.broker, draft, "submit", 1), 409, "stale_revision")

    desk.get_approved(draft, 2)
    expect take_step(desk.broker, draft, "withdraw", 2).text_at("status") == "withdrawn"
    expect is_refusal(desk.revise_freight(draft, "1", 2), 409, "wrong_status")
  })
}

test "no step is taken by someone who saw another revision" {
  with_server(() => {
    desk = open_desk("acme")
    _ = desk.add_power()
    draft = desk.add_draft()
    _ = desk.revise_freight(draft, "5")

    // Each step would succeed here, if it named revision 2.
    for stale in [1, 3] {
      expect is_refusal(desk.revise_freight(draft, "6", stale), 409, "stale_revision")
      expect is_refusal(take_step(desk.broker, draft, "withdraw", stale), 409, "stale_revision")
    }

    steps = [
      (desk.broker, "submit"),
      (desk.supervisor, "return"),
      (desk.broker, "submit"),
      (desk.supervisor, "approve"),
      (desk.broker, "lodge"),
    ]
    for (person, step) in steps {
      for stale in [1, 3] {
        expect is_refusal(take_step(person, draft, step, stale), 409, "stale_revision")
      }

      expect take_step(person, draft, step, 2).json_at("freight") == "5.00"
    }
  })
}

test "brokers prepare, supervisors review, and nobody else does either" {
  with_server(() => {
    desk = open_desk("acme")
    draft = desk.add_draft()
    for outsider in [desk.client, admin()] {
      for step in ["submit", "withdraw", "approve", "return"] {
        expect take_step(outsider, draft, step).status() == 403
      }
    }

    for step in ["submit", "withdraw"] {
      expect take_step(desk.supervisor, draft, step).status() == 403
    }

    for step in ["approve", "return"] { expect take_step(desk.broker, draft, step).status() == 403 }
  })
}

test "a revision that races an approval is never approved" {
  with_server(() => {
    desk = open_desk("acme")
    draft = desk.add_draft()
    _ = take_step(desk.broker, draft, "submit")
    simulate(only: [], () => {
      _ = tasks.all(
        () => take_step(desk.supervisor, draft, "approve"),
        () => {
          _ = desk.revise_freight(draft, "5")
          take_step(desk.broker, draft, "submit", 2)
        },
      )
    })

    after = desk.broker.get(draft)
    expect after.int_at("revision") == 2 and after.text_at("status") == "submitted"
  })
}

test "the review queue has every client's submitted drafts, oldest first, for staff alone" {
  with_server(() => {
    (acme, bolt) = (open_desk("acme"), open_desk("bolt"))
    for outsider in [acme.client, admin()] { expect outsider.get("/review-queue").status() == 403 }

    (older, newer, _unsubmitted) = (bolt.add_draft(), acme.add_draft(), acme.add_draft())
    for draft in [newer, older] { _ = take_step(acme.broker, draft, "submit") }

    queue = acme.supervisor.get("/review-queue")
    expect queue.int_at("items.size") == 2
    expect older
      == "/clients/{queue.text_at("items.0.client")}/drafts/{queue.text_at("items.0.id")}"
    expect acme.client.get("/review-queue").status() == 403

    _ = take_step(acme.supervisor, older, "approve")
    expect acme.broker.get("/review-queue").int_at("items.size") == 1
  })
}
