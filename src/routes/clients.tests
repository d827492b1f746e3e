import server/scenarios { anonymous }
import ../scenes { admin, with_server }

with scenarios

test "the administrator adds a client, and a stranger can't" {
  with_server(() => {
    added = admin().post("/clients", `{"name":"Acme"}`)
    expect added.status() == 201 and added.text_at("name") == "Acme"
    expect admin().post("/clients", `{"name":" "}`).status() == 400

    guesser = anonymous().with_header("authorization", "Bearer [REDACTED]")
    expect guesser.post("/clients", `{"name":"Acme"}`).status() == 401
    expect anonymous().post("/clients", `{"name":"Acme"}`).status() == 401
  })
}
