import server/scenarios { day, move_clock }
import ../bodies { power_body }
import ../scenes { open_desk, with_server }

with scenarios

test "a power's standing follows the calendar" {
  with_server(() => {
    desk = open_desk("acme")
    _ = desk.add_power("2027-03-02", "2027-03-02")
    for standing in ["not_yet_valid", "in_force", "expired"] {
      expect desk.client.get("{desk.path}/powers").text_at("items.0.standing") == standing
      move_clock(day)
    }
  })
}

test "only a supervisor records a power, and its dates have to be in order" {
  with_server(() => {
    desk = open_desk("acme")
    path = "{desk.path}/powers"
    for person in [desk.broker, desk.client] {
      expect person.post(path, power_body("2027-01-01", "2027-12-31")).status() == 403
    }

    expect desk.supervisor.post(path, power_body("2027-03-02", "2027-03-01")).status() == 400
    expect desk.supervisor.post(path, power_body("2027-02-30", "2027-03-31")).status() == 400
  })
}

test "any of the staff can revoke a power, and the first revocation stands" {
  with_server(() => {
    desk = open_desk("acme")
    path = "{desk.path}/powers/{desk.add_power()}/revoke"
    expect desk.client.post(path, "").status() == 403

    first = desk.broker.post(path, "")
    expect first.text_at("standing") == "revoked"
    expect desk.supervisor.post(path, "").json_at("revoked") == first.json_at("revoked")
  })
}
