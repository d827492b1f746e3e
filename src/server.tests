// Tests of the whole server. The first two find every route by themselves.
import tasks
import server/access_test { Customer }
import server/request_search
import server/scenarios { anonymous, Reply, set_disk_fault, wait }
import ./bodies { GoodsBody, InvoiceBody, parts_of }
import ./scenes {
  add_user, admin, declaration_of, Desk, id_of_user, is_refusal, open_desk, post_deactivation,
  take_step, with_server,
}

with scenarios

// Sends each route a request that works, and leaves a draft in each status.
fn set_up_customer(name: Str) -> Customer {
  desk = open_desk(name)
  _ = desk.post_revocation(desk.add_power())
  _ = desk.add_power()
  declaration = desk.add_declaration()
  amendment = desk.approved(desk.post_amendment(declaration, 0, desk.sample_statement("1")))
  _rival = desk.approved(desk.post_amendment(declaration, 0, desk.sample_statement("2")))
  _ = take_step(desk.broker, amendment, "lodge")

  (returned, withdrawn, waiting) = (desk.add_draft(), desk.add_draft(), desk.add_draft())
  _ = desk.revise_freight(returned, "5")
  _ = take_step(desk.broker, returned, "submit", 2)
  _ = take_step(desk.supervisor, returned, "return", 2)
  _ = take_step(desk.broker, withdrawn, "withdraw")
  _ = take_step(desk.broker, waiting, "submit")

  pins = GoodsBody { description: "Pins", quantity: "4", value: "0.10" }
  invoice = InvoiceBody { number: "P", lines: [pins] }
  corrected = desk.add_invoice(InvoiceBody { ..invoice, replaces: desk.add_invoice(invoice) })
  part = parts_of(corrected, [(1, 1)]).at_rate("0.9")
  partial = desk.add_draft(part)
  _ = desk.post_revision(partial, part)
  _ = desk.lodge(partial, 2)
  _ = desk.post_amendment(declaration_of(partial), 0, part)

  spare = add_user("{name}-spare", :client, desk.path.trim_prefix("/clients/"))
  spare_id = id_of_user("{name}-spare")
  Customer {
    people: [desk.client],
    staff: [desk.broker, desk.supervisor, admin()],
    staff_only: ["POST /*", "GET /users", "GET /review-queue"],
    leavers: [(spare, admin().new_request("POST", "/users/{spare_id}/deactivate", ""))],
  }
}

test "each route keeps clients apart, and lets them change nothing" {
  set_time_limit(5m)
  access_test.run(with_server, set_up_customer)
}

test "no sequence of requests breaks a rule" (seed: request_search.Seed) {
  set_time_limit(5m)
  request_search.run(with_server, seed, set_up_customer)
}

fn lodge_once(desk: Desk, draft: Str) -> Reply {
  take_step(desk.broker.with_header("idempotency-key", draft), draft, "lodge")
}

// `simulate` tries a crash, a power loss, a full disk and a failed sync, at each write in turn.
test "whatever fails, an acknowledged lodging is kept, and a retry doesn't lodge twice" {
  set_time_limit(5m)
  with_server(() => {
    desk = open_desk("acme")
    _ = desk.add_power()
    declaration = desk.add_declaration()
    amendment = desk.path_of(desk.post_amendment(declaration, 0, desk.sample_statement("1")))
    drafts = [amendment, desk.add_draft()]
    for draft in drafts { desk.get_approved(draft) }
    replies = simulate(() => tasks.map_index(2, i => lodge_once(desk, drafts[i])))

    for i, reply in replies {
      is_filed = desk.broker.get("{desk.path}/declarations")
        .contains(drafts[i].trim_prefix("{desk.path}/drafts/"))
      expect is_filed == (desk.broker.get(drafts[i]).text_at("status") == "lodged")
      if reply.end is :status(201) { expect is_filed }

      invoice = desk.broker.get(drafts[i]).text_at("lines.0.invoice")
      expect desk.left(invoice)[0] == if is_filed { "0 for 0.00" } else { "1 for 100.00" }
    }

    for draft in drafts { expect lodge_once(desk, draft).status() == 201 }
    expect desk.broker.get("{declaration}/versions").int_at("items.size") == 2
    expect desk.broker.get("{desk.path}/declarations").int_at("items.size") == 2
  })
}

test "whatever fails, an acknowledged revocation stops every later lodging" {
  set_time_limit(5m)
  with_server(() => {
    desk = open_desk("acme")
    (power, draft) = (desk.add_power(), desk.add_draft())
    desk.get_approved(draft)
    revoked = simulate(() => desk.post_revocation(power))

    standing = desk.broker.get("{desk.path}/powers").text_at("items.0.standing")
    if revoked.end is :status(200) { expect standing == "revoked" }
    lodged = take_step(desk.broker, draft, "lodge")
    expect if standing == "revoked" {
      is_refusal(lodged, 409, "power_revoked")
    } else {
      lodged.status() == 201
    }
  })
}

test "while the disk takes no writes, a revocation is refused, and so is a lodging" {
  with_server(() => {
    desk = open_desk("acme")
    (power, draft) = (desk.add_power(), desk.add_draft())
    desk.get_approved(draft)
    set_disk_fault(:full)
    expect desk.post_revocation(power).status() == 507
    expect take_step(desk.broker, draft, "lodge").status() == 507
    expect desk.client.get("{desk.path}/powers").text_at("items.0.standing") == "in_force"

    set_disk_fault(:ok)
    wait(1m)
    expect desk.post_revocation(power).status() == 200
    expect is_refusal(take_step(desk.broker, draft, "lodge"), 409, "power_revoked")
  })
}

test "while the disk takes no writes, a deactivation is refused, and the health check passes" {
  with_server(() => {
    desk = open_desk("acme")
    _ = desk.add_power()
    broker = id_of_user("acme-broker")
    set_disk_fault(:full)
    expect post_deactivation(broker).status() == 507
    expect desk.broker.get("{desk.path}/powers").int_at("items.size") == 1
    expect anonymous().get("/healthz").status() == 200
  })
}
