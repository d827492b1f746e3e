// These tests break each rule on purpose. The routes never do, so nothing else would notice if a
// rule were weakened or removed.
import time
import server/saved_state
import ./amounts { Amount }
import ./draft { Amends, Draft, Step }
import ./filing { Version }
import ./invoice { Invoice }
import ./people { Client, Stamp }
import ./samples { bolts, draft_after, stamp_of, statement_of }
import ./state { Key }

fn user(role: Role) -> User {
  User {
    name: "Ann",
    role,
    client: if role is :client { "acme" } else { none },
    token_hash: role.name,
  }
}

// Has a user for each role, whose id is the role's name.
fn staffed() -> State {
  var state = State {}
  state.clients.insert("acme", Client { name: "Acme" })
  for role in Role.all { state.users.insert(role.name, user(role)) }
  state
}

fn is_allowed(before: State, who: Str, make_edit: fn(edit State)) -> Bool {
  var after = copy before
  var tx = saved_state.fake_tx(who, Moment.epoch(), if who == "admin" { admin_rank } else { 0 })
  make_edit(edit after)
  saved_state.run_rules(before, after, edit tx)
  tx.broken_rule is none
}

test "only the administrator adds clients, and they stay" {
  who = each("admin", "broker", "supervisor", "client")
  added = is_allowed(staffed(), who, state => state.clients.put("bolt", Client { name: "Bolt" }))
  expect added == (who == "admin")
  expect not is_allowed(staffed(), who, state => state.clients.remove("acme"))
}

test "only the administrator adds users, who can then only be deactivated" {
  who = each("admin", "broker", "supervisor", "client")
  (newcomer, left) =
    (User { ..user(:broker), token_hash: "new" }, User { ..user(:broker), is_active: false })
  expect is_allowed(staffed(), who, state => state.users.put("new", newcomer)) == (who == "admin")
  expect is_allowed(staffed(), who, state => state.users.put("broker", left)) == (who == "admin")

  promoted = User { ..user(:broker), role: :supervisor }
  expect not is_allowed(staffed(), who, state => state.users.put("broker", promoted))
  expect not is_allowed(staffed(), who, state => state.users.remove("broker"))
}

const stamp = stamp_of("broker")

fn invoice(number: Str) -> Invoice {
  Invoice { number, supplier: "Forge", currency: "USD", lines: [bolts()], recorded: stamp }
}

test "a broker records an invoice, and it never changes" {
  who = each("admin", "broker", "supervisor", "client")
  var before = staffed()
  before.invoices.insert(("acme", "1"), Private("acme", invoice("A")))
  (own, foreign) = (Private("acme", invoice("B")), Private("bolt", invoice("B")))
  expect is_allowed(before, who, state => state.invoices.put(("acme", "2"), own))
    == (who == "broker")
  expect not is_allowed(before, who, state => state.invoices.put(("acme", "2"), foreign))
  expect not is_allowed(before, who, state => state.invoices.put(("acme", "1"), own))
  expect not is_allowed(before, who, state => state.invoices.remove(("acme", "1")))
}

fn power(last_day: Int, revoked: Stamp? = none) -> Private<Power> {
  (valid_from, valid_through) =
    (time.Date.from_day_number(-10), time.date(Moment.epoch() + 24h * last_day))
  Private("acme", Power { signed_by: "Cy", valid_from, valid_through, recorded: stamp, revoked })
}

test "a supervisor records a power, which can then only be revoked" {
  who = each("admin", "broker", "supervisor", "client")
  key: Key = ("acme", "p")
  expect is_allowed(staffed(), who, state => state.powers.put(key, power(1)))
    == (who == "supervisor")
  expect not is_allowed(staffed(), who, state => state.powers.put(("bolt", "p"), power(1)))

  var before = staffed()
  before.powers.put(key, power(1))
  expect is_allowed(before, "broker", state => state.powers.put(key, power(1, stamp)))
  expect not is_allowed(before, who, state => state.powers.put(key, power(2)))
  expect not is_allowed(before, who, state => state.powers.remove(key))

  before.powers.put(key, power(1, stamp))
  expect not is_allowed(before, who, state => state.powers.put(key, power(1)))
}

fn put_draft(edit state: State, draft: Draft) {
  state.drafts.put(("acme", "d"), Private("acme", draft))
}

test "a draft stays with its client" {
  draft = Draft(statement_of(1), stamp)
  var before = staffed()
  expect is_allowed(before, "broker", state => put_draft(edit state, draft))
  expect not is_allowed(
    before,
    "broker",
    state => state.drafts.put(("acme", "d"), Private("bolt", draft)),
  )

  put_draft(edit before, draft)
  expect not is_allowed(before, "broker", state => state.drafts.remove(("acme", "d")))
}

fn may_replace(who: Str, earlier: Draft?, draft: Draft) -> Bool {
  var before = staffed()
  if earlier is some(stored) { put_draft(edit before, stored) }
  is_allowed(before, who, state => put_draft(edit state, draft))
}

test "only a broker writes a statement, and then it's unapproved" {
  who = each("admin", "broker", "supervisor", "client")
  (first, second) = (draft_after([]), draft_after([:revise(statement_of(2))]))
  expect may_replace(who, none, first) == (who == "broker")
  expect may_replace(who, first, second) == (who == "broker")
  expect not may_replace(who, first, Draft(statement_of(2), stamp))

  amends = Amends { declaration: "other", based_on: 0, reason: "Why" }
  expect not may_replace(who, first, Draft(statement_of(1), stamp, amends))

  still_approved = draft_after([:revise(statement_of(2)), :submit, :approve])
  expect not may_replace(who, draft_after([:submit, :approve]), still_approved)
}

test "only a supervisor approves, and only what was submitted" {
  who = each("admin", "broker", "supervisor", "client")
  var approved = draft_after([:submit])
  approved.advance(:approve, 1, stamp_of(who))
  expect may_replace(who, draft_after([:submit]), approved) == (who == "supervisor")
  expect not may_replace(who, draft_after([]), approved)
  expect not may_replace(who, none, approved)
}

fn version(freight: Amount) -> Private<Version> {
  statement = statement_of(freight)
  Private("acme", Version {
    statement,
    reason: none,
    draft: "d",
    power: "p",
    prepared: stamp,
    approved: stamp,
    lodged: stamp,
  })
}

// Has an approved draft with freight of 1.00, and a power that's in force.
fn ready_to_lodge() -> State {
  var state = staffed()
  put_draft(edit state, draft_after([:submit, :approve]))
  state.powers.put(("acme", "p"), power(0))
  state
}

fn may_lodge(before: State, freight: Amount = 1) -> Bool {
  is_allowed(before, "broker", state => state.versions.put(("acme", "d", 0), version(freight)))
}

test "a lodged version is never changed or removed" {
  var before = ready_to_lodge()
  expect may_lodge(before)
  before.versions.put(("acme", "d", 0), version(2))
  expect not may_lodge(before)
  expect not is_allowed(before, "broker", state => state.versions.remove(("acme", "d", 0)))
}

test "lodging takes a power of attorney that's in force" {
  var before = ready_to_lodge()
  before.powers.put(("acme", "p"), each(power(-1), power(1, stamp)))
  expect not may_lodge(before)
  before.powers.remove(("acme", "p"))
  expect not may_lodge(before)
}

test "what's lodged is what was approved" {
  var before = ready_to_lodge()
  expect not may_lodge(before, freight: 2)
  put_draft(edit before, draft_after([:submit]))
  expect not may_lodge(before)
}

test "an amendment directly follows the version that it was based on" {
  (based_on, number) = (each(0..3), each(0..5))
  var before = ready_to_lodge()
  for lodged in 0..=1 { before.versions.put(("acme", "d", lodged), version(2)) }

  var amendment =
    Draft(statement_of(1), stamp, Amends { declaration: "d", based_on, reason: "Why" })
  for step in [Step.submit, Step.approve] { amendment.advance(step, 1, stamp) }
  put_draft(edit before, amendment)
  expect is_allowed(
    before,
    "broker",
    state => state.versions.put(("acme", "d", number), version(1)),
  ) == (based_on == 1 and number == 2)
}
