// Clients are outsiders, so none may take more than a share of the server, however it behaves.
import tasks
import server/scenarios { TestClient, wait }
import ./bodies { power_body }
import ./scenes { add_user, admin, open_desk, with_server }

with scenarios

// Has these people take turns to open `count` requests, whose bodies each take 4 s to arrive.
// Returns their statuses.
fn crowd(people: [TestClient], count: Size, path: Str, body: concurrent fn() -> Text) -> List<Int> {
  tasks.map_index(count, i => {
    people[i % people.size].with_slow_body(4s).post(path, body()).status()
  })
}

test "a client's users have 32 requests open between them at most, and keep nobody else out" {
  (user_count, count) = (each(1, 3), each(32, 33, 100))
  with_server(() => {
    (acme, bolt) = (open_desk("acme"), open_desk("bolt"))
    id = acme.path.trim_prefix("/clients/")
    people = List.filled_by(user_count, i => add_user("acme-{i}", :client, id))
    (statuses, others) = tasks.all(
      () => crowd(people, count, "{acme.path}/invoices", () => acme.sample_invoice().json()),
      () => {
        wait(1s)
        [bolt.client, acme.broker, acme.supervisor, admin()].map(
          person => person.get("/clients").status()
        )
      },
    )

    // A client may not store an invoice, so those that are let in end with 403.
    expect statuses.count(status => status == 403) == 32
    expect statuses.count(status => status == 429) == count - 32
    expect others == [200, 200, 200, 200]
    expect people[0].get("{acme.path}/invoices").status() == 200
  })
}

test "staff and the administrator have no such limit" {
  with_server(() => {
    desk = open_desk("acme")
    statuses = crowd([desk.broker], 100, "{desk.path}/invoices", () => desk.sample_invoice().json())
      + crowd(
        [desk.supervisor],
        100,
        "{desk.path}/powers",
        () => power_body("2027-01-01", "2027-12-31"),
      )
      + crowd([admin()], 100, "/clients", () => `{"name":"Bolt"}`)
    expect statuses.all(status => status == 201)
  })
}
