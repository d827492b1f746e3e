import server/scenarios { anonymous }
import ../scenes { admin, is_refusal, open_desk, with_server }

with scenarios

test "the administrator adds a client, and a stranger can't" {
  with_server(() => {
    added = admin().post("/clients", `{"name":"Acme"}`)
    expect added.status() == 201 and added.text_at("name") == "Acme"
    expect admin().post("/clients", `{"name":" "}`).status() == 400

    guesser = anonymous().with_header("authorization", "Bearer [REDACTED]")
    expect guesser.post("/clients", `{"name":"Acme"}`).status() == 401
    expect anonymous().post("/clients", `{"name":"Acme"}`).status() == 401
  })
}

test "staff list every client a page at a time, and a client lists only itself" {
  with_server(() => {
    (acme, bolt) = (open_desk("acme"), open_desk("bolt"))
    first = acme.broker.get("/clients?limit=1")
    second = acme.broker.get("/clients?limit=1&from={first.text_at("next")}")
    expect first.text_at("items.0.name") == "acme" and second.text_at("items.0.name") == "bolt"
    expect second.json_at("next") == "null"

    own = bolt.client.get("/clients")
    expect own.int_at("items.size") == 1 and own.text_at("items.0.name") == "bolt"
  })
}

test "a retry gets the first reply, and its key can't be used for another client" {
  with_server(() => {
    keyed = admin().with_header("idempotency-key", "first")
    replies = [0, 1].map(_ => keyed.post("/clients", `{"name":"Bolt"}`))
    expect replies.all(reply => reply.status() == 201 and reply.body == replies[0].body)
    expect is_refusal(keyed.post("/clients", `{"name":"Core"}`), 409, "key_reused")
    expect admin().get("/clients").int_at("items.size") == 1
  })
}
