// Ties and "the newest power" go by the order of ids, which begin with a time. These tests set the
// machine's clock back, and check that it's still the order of storing.
import server/scenarios { day, kill, move_clock, power_loss, send_sigterm, start, wait }
import ./bodies { PartBody, StatementBody }
import ./scenes { is_refusal, open_desk, take_step, with_server }

with scenarios

type Stop = keep_running | shut_down | crash | lose_power

fn set_clock_back(stop: Stop) {
  match stop {
    :keep_running => {}
    :shut_down => {
      send_sigterm()
      wait(1m)
    }
    :crash => kill()
    :lose_power => power_loss()
  }

  move_clock(day * -7)
  if stop is not :keep_running { start([]) }
}

test "a tie goes to the invoice that was stored first, though the clock was set back" {
  stop = each(Stop.all)
  with_server(() => {
    desk = open_desk("acme")
    earlier = desk.add_invoice()

    // The second restart has no newer change to learn the last id from.
    for _ in 0..2 { set_clock_back(stop) }
    later = desk.add_invoice()
    stored_at = [earlier, later].map(
      id => desk.broker.get("{desk.path}/invoices/{id}").text_at("recorded.at")
    )
    expect stored_at[1] < stored_at[0]

    lines = [PartBody { invoice: later, line: 1 }, PartBody { invoice: earlier, line: 2 }]
    reply = desk.post_draft(StatementBody { freight: "0.01", lines })
    expect reply.text_at("lines.0.invoice") == earlier
      and reply.json_at("lines.0.freight") == "0.01"
  })
}

test "the newest power is the last to be recorded, though the clock was set back" {
  stop = each(Stop.all)
  with_server(() => {
    desk = open_desk("acme")
    older = desk.add_power()
    set_clock_back(stop)
    newer = desk.add_power()
    expect desk.broker.get(desk.add_declaration()).text_at("power") == newer

    // With none in force, the refusal is about the newest.
    for power in [older, newer] { _ = desk.post_revocation(power) }

    set_clock_back(stop)
    _ = desk.add_power("2026-01-01", "2026-12-31")
    draft = desk.add_draft()
    desk.get_approved(draft)
    expect is_refusal(take_step(desk.broker, draft, "lodge"), 409, "power_expired")
  })
}

test "the review queue stays in order, though the clock was set back" {
  stop = each(Stop.all)
  with_server(() => {
    desk = open_desk("acme")
    older = desk.add_draft()
    set_clock_back(stop)
    newer = desk.add_draft()
    for draft in [newer, older] { _ = take_step(desk.broker, draft, "submit") }
    queue = desk.supervisor.get("/review-queue")
    expect [0, 1].map(i => "{desk.path}/drafts/{queue.text_at("items.{i}.id")}") == [older, newer]
  })
}
