import tasks
import server/scenarios { as_user, kill, start, wait }
import ../scenes { admin, is_refusal, open_desk, post_deactivation, with_server }

with scenarios

test "a token works until its user is deactivated, even across restarts" {
  with_server(() => {
    added = admin().post("/users", `{"name":"Bo","role":"broker"}`)
    bo = as_user("bo").with_login(added, token_at: "token")
    kill()
    start([])
    expect bo.get("/clients").status() == 200
    expect not admin().get("/users").contains(added.text_at("token"))

    expect post_deactivation(added.text_at("id")).status() == 200
    expect bo.get("/clients").status() == 401
    kill()
    start([])
    expect bo.get("/clients").status() == 401
  })
}

test "a client's user needs a client that exists, and staff have none" {
  with_server(() => {
    expect admin().post("/users", `{"name":"Cy","role":"client"}`).status() == 400
    expect admin().post("/users", `{"name":"Cy","role":"client","client":"x"}`).status() == 422
    expect admin().post("/users", `{"name":"Cy","role":"broker","client":"x"}`).status() == 400
    expect admin().post("/users", `{"name":"Cy","role":"admin"}`).status() == 400
  })
}

test "only the administrator manages users and clients" {
  with_server(() => {
    desk = open_desk("acme")
    for person in [desk.broker, desk.supervisor, desk.client] {
      expect person.post("/users", `{"name":"Sy","role":"supervisor"}`).status() == 403
      expect person.get("/users").status() == 403
      expect person.post("/clients", `{"name":"Bolt"}`).status() == 403
    }
  })
}

test "a request that's under way when its user is deactivated saves nothing" {
  with_server(() => {
    desk = open_desk("acme")
    added = admin().post("/users", `{"name":"Bo","role":"broker"}`)
    bo = as_user("bo").with_login(added, token_at: "token").with_slow_body(4s)
    (late, _) = tasks.all(
      () => bo.post("{desk.path}/invoices", desk.sample_invoice().json()),
      () => {
        wait(1s)
        post_deactivation(added.text_at("id"))
      },
    )

    expect late.status() == 401
      and desk.broker.get("{desk.path}/invoices").int_at("items.size") == 0
  })
}

test "a retry adds no second user, and doesn't show the token again" {
  with_server(() => {
    (keyed, body) = (admin().with_header("idempotency-key", "k"), `{"name":"Bo","role":"broker"}`)
    added = keyed.post("/users", body)
    retried = keyed.post("/users", body)
    expect added.status() == 201 and is_refusal(retried, 409, "already_done")
    expect not retried.contains(added.text_at("token"))
    expect admin().get("/users").int_at("items.size") == 1
  })
}
