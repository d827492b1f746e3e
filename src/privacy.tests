// Each of these plays a scene twice, with a secret and without it. Another client's user then tries
// every route, and has to be sent the same bytes both times.
import server/scenarios
import server/two_worlds
import ./bodies { amendment_body, draft_body, lines_of, revision_body }
import ./scenes { admin, Desk, open_desk, take_step, with_server }

with scenarios

// Sends the writes whose bodies two_worlds can't make up by itself.
fn try_writes(outsider: Desk, path: Str, id: Str, invoice: Str) {
  statement = lines_of(invoice, "1")
  _ = outsider.client.post("{path}/invoices", outsider.sample_invoice().json())
  _ = outsider.client.post("{path}/drafts", draft_body(statement))
  _ = outsider.client.post("{path}/drafts/{id}/revise", revision_body(1, statement))
  amendment = amendment_body(0, "Why", statement)
  _ = outsider.client.post("{path}/declarations/{id}/amendments", amendment)
}

test "a client can't tell whether another has a power, an invoice, a draft or a declaration" {
  set_time_limit(5m)
  two_worlds.run(with_server, worlds => {
    (acme, bolt) = (open_desk("acme"), open_desk("bolt"))
    lodged = worlds.secretly(owner: acme.client, outsiders: [bolt.client], () => {
      _ = acme.add_power()
      draft = acme.add_draft()
      acme.get_approved(draft)
      _ = acme.add_invoice()
      take_step(acme.broker, draft, "lodge")
    })

    worlds.also_get([acme.path, bolt.path].map(path => "{path}/invoices?open=true"))

    for path in [acme.path, bolt.path] {
      try_writes(bolt, path, lodged.text_at("draft"), lodged.text_at("lines.0.invoice"))
    }
  })
}

test "a client can't tell who the other clients are" {
  set_time_limit(5m)
  two_worlds.run(with_server, worlds => {
    bolt = open_desk("bolt")
    added = worlds.secretly(
      owner: bolt.broker,
      outsiders: [bolt.client],
      () => admin().post("/clients", `{"name":"Acme"}`),
    )
    worlds.also_get(["/clients?limit=1"])
    try_writes(bolt, "/clients/{added.text_at("id")}", "none", "none")
  })
}

fn first_cursor(desk: Desk, list: Str) -> Text {
  desk.client.get("{desk.path}/{list}?limit=1").text_at("next")
}

test "a cursor from another list only gets the first page of a client's own" {
  with_server(() => {
    desks = ["acme", "bolt", "core"].map(name => open_desk(name))
    for desk in desks {
      for _ in 0..2 {
        _ = desk.add_power()
        _ = desk.add_declaration()
      }
    }

    own = desks[1]
    for list in ["invoices", "powers", "drafts", "declarations"] {
      path = "{own.path}/{list}"
      for other in [desks[0], desks[2]] {
        expect own.client.get("{path}?from={first_cursor(other, list)}").body
          == own.client.get(path).body
      }
    }

    for desk in desks {
      for _ in 0..2 { _ = desk.add_invoice() }
    }

    open = "{own.path}/invoices?open=true"
    for other in [desks[0], desks[2]] {
      next = other.client.get("{other.path}/invoices?open=true&limit=1").text_at("next")
      expect own.client.get("{open}&from={next}").body == own.client.get(open).body
    }

    cursor = own.broker.get("/clients?limit=1").text_at("next")
    last = desks[2].client
    expect last.get("/clients?from={cursor}").body == last.get("/clients").body
  })
}
