import tasks
import server/scenarios { day, kill, move_clock, start }
import ../scenes {
  add_user, declaration_of, id_of_user, is_refusal, open_desk, post_deactivation, shares, take_step,
  with_server,
}

with scenarios

test "an approved draft is lodged once, by a broker, and then can't be touched" {
  with_server(() => {
    desk = open_desk("acme")
    (power, draft) = (desk.add_power(), desk.add_draft())
    expect is_refusal(take_step(desk.broker, draft, "lodge"), 409, "wrong_status")
    desk.get_approved(draft)
    for person in [desk.supervisor, desk.client] {
      expect take_step(person, draft, "lodge").status() == 403
    }

    lodged = take_step(desk.broker, draft, "lodge")
    expect lodged.status() == 201
      and lodged.int_at("version") == 0
      and lodged.text_at("power") == power
    expect shares(lodged) == ["33.34", "33.33", "33.33"]

    for step in ["lodge", "submit", "withdraw"] {
      expect is_refusal(take_step(desk.broker, draft, step), 409, "wrong_status")
    }

    expect is_refusal(take_step(desk.supervisor, draft, "return"), 409, "wrong_status")
    expect is_refusal(desk.revise_freight(draft, "1"), 409, "wrong_status")
    expect desk.client.get("{desk.path}/declarations/{lodged.text_at("declaration")}").body
      == lodged.body
    expect desk.client.get("{desk.path}/declarations").int_at("items.size") == 1
  })
}

test "lodging needs the client's own power, in force at that moment" {
  with_server(() => {
    (desk, other) = (open_desk("acme"), open_desk("bolt"))
    _ = other.add_power()
    draft = desk.add_draft()
    desk.get_approved(draft)
    expect is_refusal(take_step(desk.broker, draft, "lodge"), 409, "power_missing")

    power = desk.add_power("2027-03-02", "2027-03-02")
    expect is_refusal(take_step(desk.broker, draft, "lodge"), 409, "power_not_yet_valid")
    expect desk.broker.get(draft).text_at("status") == "approved"

    // A newer power that isn't in force doesn't hide one that is.
    _ = desk.add_power("2028-01-01", "2028-12-31")
    move_clock(day)
    expect take_step(desk.broker, draft, "lodge").text_at("power") == power
  })
}

test "a power that was good at approval is no use once it has expired or been revoked" {
  with_server(() => {
    desk = open_desk("acme")
    _ = desk.add_power("2027-03-01", "2027-03-01")
    draft = desk.add_draft()
    desk.get_approved(draft)
    move_clock(15h)
    expect is_refusal(take_step(desk.broker, draft, "lodge"), 409, "power_expired")

    _ = desk.post_revocation(desk.add_power())
    expect is_refusal(take_step(desk.broker, draft, "lodge"), 409, "power_revoked")
    expect desk.broker.get("{desk.path}/declarations").int_at("items.size") == 0
  })
}

test "revoking the newer of two powers leaves the older in force" {
  with_server(() => {
    desk = open_desk("acme")
    (older, newer) = (desk.add_power(), desk.add_power())
    _ = desk.post_revocation(newer)
    expect desk.lodge(desk.add_draft()).text_at("power") == older
    _ = desk.post_revocation(older)
    expect is_refusal(desk.lodge(desk.add_draft()), 409, "power_revoked")
  })
}

test "an approval outlasts its supervisor's deactivation, until another returns the draft" {
  with_server(() => {
    desk = open_desk("acme")
    _ = desk.add_power()
    (first, second) = (desk.add_draft(), desk.add_draft())
    for draft in [first, second] { desk.get_approved(draft) }
    approver = id_of_user("acme-supervisor")
    expect post_deactivation(approver).status() == 200
    expect take_step(desk.broker, first, "lodge").text_at("approved.by") == approver

    returned = take_step(add_user("successor", :supervisor), second, "return")
    expect returned.text_at("status") == "returned"
    expect not desk.broker.get(second).contains("approved")
    expect is_refusal(take_step(desk.broker, second, "lodge"), 409, "wrong_status")
  })
}

test "a lodging that races a revocation comes first, or is refused" {
  with_server(() => {
    desk = open_desk("acme")
    (power, draft) = (desk.add_power(), desk.add_draft())
    desk.get_approved(draft)
    (lodged, revoked) = simulate(
      only: [],
      () => tasks.all(
        () => take_step(desk.broker, draft, "lodge"),
        () => desk.supervisor.post("{desk.path}/powers/{power}/revoke", ""),
      ),
    )

    count = desk.broker.get("{desk.path}/declarations").int_at("items.size")
    if lodged.status() == 201 {
      expect count == 1 and lodged.text_at("lodged.at") <= revoked.text_at("revoked.at")
    } else {
      expect count == 0 and is_refusal(lodged, 409, "power_revoked")
    }
  })
}

test "amendments are numbered without gaps, and every version stays readable" {
  with_server(() => {
    desk = open_desk("acme")
    _ = desk.add_power()
    declaration = desk.add_declaration()
    var history: List<Text> = [desk.client.get(declaration).body]
    for number in 1..=11 {
      abandoned =
        desk.path_of(desk.post_amendment(declaration, number - 1, desk.sample_statement("999")))
      expect is_refusal(take_step(desk.broker, abandoned, "lodge"), 409, "wrong_status")
      _ = take_step(desk.broker, abandoned, "withdraw")

      draft = desk.approved(
        desk.post_amendment(declaration, number - 1, desk.sample_statement("{number}"))
      )
      expect some(desk.client.get(declaration).body) == history.last()
      lodged = take_step(desk.broker, draft, "lodge")
      expect lodged.int_at("version") == number and lodged.json_at("freight") == "{number}.00"
      history.push(lodged.body)
    }

    kill()
    start([])
    for number, body in history {
      expect desk.client.get("{declaration}/versions/{number}").body == body
    }

    expect desk.client.get("{declaration}/versions/12").status() == 404
    expect desk.client.get("{declaration}/versions").text_at("items.11.reason")
      == "acme was rebilled"

    listed = desk.client.get("{desk.path}/declarations")
    expect listed.int_at("items.size") == 1 and listed.int_at("items.0.version") == 11
  })
}

test "an amendment starts from the current version of a lodged declaration" {
  with_server(() => {
    desk = open_desk("acme")
    _ = desk.add_power()
    unlodged = declaration_of(desk.add_draft())
    statement = desk.sample_statement("1")
    expect desk.post_amendment(unlodged, 0, statement).status() == 404
    expect desk.broker.get("{unlodged}/versions").status() == 404

    declaration = desk.add_declaration()
    expect is_refusal(desk.post_amendment(declaration, 1, statement), 409, "outdated_amendment")
    expect desk.post_amendment(declaration, -1, statement).status() == 400

    // Once one is lodged, its rivals can only be returned or withdrawn.
    unsubmitted = desk.path_of(desk.post_amendment(declaration, 0, desk.sample_statement("1")))
    submitted = desk.path_of(desk.post_amendment(declaration, 0, desk.sample_statement("2")))
    _ = take_step(desk.broker, submitted, "submit")
    winner = desk.approved(desk.post_amendment(declaration, 0, desk.sample_statement("3")))
    _ = take_step(desk.broker, winner, "lodge")
    expect [winner, submitted].map(draft => desk.broker.get(draft).json_at("is_outdated"))
      == ["false", "true"]
    expect is_refusal(desk.post_amendment(declaration, 0, statement), 409, "outdated_amendment")
    expect is_refusal(take_step(desk.broker, unsubmitted, "submit"), 409, "outdated_amendment")
    expect is_refusal(desk.revise_freight(unsubmitted, "5"), 409, "outdated_amendment")
    expect is_refusal(take_step(desk.supervisor, submitted, "approve"), 409, "outdated_amendment")
    expect take_step(desk.supervisor, submitted, "return").status() == 200
    expect take_step(desk.broker, unsubmitted, "withdraw").status() == 200
  })
}

test "an amendment needs a power of attorney too" {
  with_server(() => {
    desk = open_desk("acme")
    power = desk.add_power()
    draft =
      desk.approved(desk.post_amendment(desk.add_declaration(), 0, desk.sample_statement("1")))
    _ = desk.post_revocation(power)
    expect is_refusal(take_step(desk.broker, draft, "lodge"), 409, "power_revoked")

    _ = desk.add_power()
    expect take_step(desk.broker, draft, "lodge").int_at("version") == 1
  })
}

test "when approved amendments race to be lodged, exactly one is" {
  with_server(() => {
    desk = open_desk("acme")
    _ = desk.add_power()
    declaration = desk.add_declaration()
    rivals = ["1", "2", "3"].map(
      freight => desk.approved(desk.post_amendment(declaration, 0, desk.sample_statement(freight)))
    )
    replies =
      simulate(only: [], () => tasks.map_index(3, i => take_step(desk.broker, rivals[i], "lodge")))

    current = desk.broker.get(declaration)
    expect current.int_at("version") == 1
    expect replies.count(reply => reply.body == current.body) == 1
    expect replies.count(reply => is_refusal(reply, 409, "outdated_amendment")) == 2
  })
}
