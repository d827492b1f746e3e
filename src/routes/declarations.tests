import tasks
import server/scenarios { day, move_clock }
import ../scenes { is_refusal, open_desk, shares, take_step, with_server }

with scenarios

test "an approved draft is lodged once, by a broker, and then can't be touched" {
  with_server(() => {
    desk = open_desk("acme")
    (power, draft) = (desk.add_power(), desk.add_draft())
    expect is_refusal(take_step(desk.broker, draft, "lodge"), 409, "wrong_status")
    desk.get_approved(draft)
    for person in [desk.supervisor, desk.client] {
      expect take_step(person, draft, "lodge").status() == 403
    }

    lodged = take_step(desk.broker, draft, "lodge")
    expect lodged.status() == 201
      and lodged.int_at("version") == 0
      and lodged.text_at("power") == power
    expect shares(lodged) == ["33.34", "33.33", "33.33"]

    for step in ["lodge", "submit", "withdraw"] {
      expect is_refusal(take_step(desk.broker, draft, step), 409, "wrong_status")
    }

    expect is_refusal(take_step(desk.supervisor, draft, "return"), 409, "wrong_status")
    expect is_refusal(desk.revise(draft, "1"), 409, "wrong_status")
    expect desk.client.get("{desk.path}/declarations/{lodged.text_at("declaration")}").body
      == lodged.body
    expect desk.client.get("{desk.path}/declarations").int_at("items.size") == 1
  })
}

test "lodging needs the client's own power, in force at that moment" {
  with_server(() => {
    (desk, other) = (open_desk("acme"), open_desk("bolt"))
    _ = other.add_power()
    draft = desk.add_draft()
    desk.get_approved(draft)
    expect is_refusal(take_step(desk.broker, draft, "lodge"), 409, "power_missing")

    power = desk.add_power("2027-03-02", "2027-03-02")
    expect is_refusal(take_step(desk.broker, draft, "lodge"), 409, "power_not_yet_valid")
    expect desk.broker.get(draft).text_at("status") == "approved"

    // A newer power that isn't in force doesn't hide one that is.
    _ = desk.add_power("2028-01-01", "2028-12-31")
    move_clock(day)
    expect take_step(desk.broker, draft, "lodge").text_at("power") == power
  })
}

test "a power that was good at approval is no use once it has expired or been revoked" {
  with_server(() => {
    desk = open_desk("acme")
    _ = desk.add_power("2027-03-01", "2027-03-01")
    draft = desk.add_draft()
    desk.get_approved(draft)
    move_clock(15h)
    expect is_refusal(take_step(desk.broker, draft, "lodge"), 409, "power_expired")

    _ = desk.broker.post("{desk.path}/powers/{desk.add_power()}/revoke", "")
    expect is_refusal(take_step(desk.broker, draft, "lodge"), 409, "power_revoked")
    expect desk.broker.get("{desk.path}/declarations").int_at("items.size") == 0
  })
}

test "a lodging that races a revocation comes first, or is refused" {
  with_server(() => {
    desk = open_desk("acme")
    (power, draft) = (desk.add_power(), desk.add_draft())
    desk.get_approved(draft)
    (lodged, revoked) = simulate(
      only: [],
      () => tasks.all(
        () => take_step(desk.broker, draft, "lodge"),
        () => desk.supervisor.post("{desk.path}/powers/{power}/revoke", ""),
      ),
    )

    count = desk.broker.get("{desk.path}/declarations").int_at("items.size")
    if lodged.status() == 201 {
      expect count == 1 and lodged.text_at("lodged.at") <= revoked.text_at("revoked.at")
    } else {
      expect count == 0 and is_refusal(lodged, 409, "power_revoked")
    }
  })
}
