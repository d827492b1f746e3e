// These tests break each rule on purpose. The routes never do, so nothing else would notice if a
// rule were weakened or removed.
import time
import server/saved_state
import ./amounts { Amount }
import ./draft { Amends, Draft, Step }
import ./invoice { Invoice }
import ./people { Client }
import ./samples { bolts, draft_after, stamp_of, statement_of }
import ./state { Key, VersionKey }

fn user(role: Role) -> User {
  User {
    name: "Ann",
    role,
    client: if role is :client { "acme" } else { none },
    token_hash: role.name,
  }
}

// Has a user for each role, whose id is the role's name.
fn staffed() -> State {
  var state = State {}
  state.clients.insert("acme", Client { name: "Acme" })
  for role in Role.all { state.users.insert(role.name, user(role)) }
  state
}

// Returns the name of the first rule that refuses the edit.
fn broken_rule(before: State, who: Str, make_edit: fn(edit State)) -> Text? {
  var after = copy before
  var tx = saved_state.fake_tx(who, Moment.epoch(), if who == "admin" { admin_rank } else { 0 })
  make_edit(edit after)
  saved_state.run_rules(before, after, edit tx)
  tx.broken_rule.map(name => "{name}")
}

fn is_allowed(before: State, who: Str, make_edit: fn(edit State)) -> Bool {
  broken_rule(before, who, make_edit) is none
}

test "only the administrator adds clients, and they stay" {
  who = each("admin", "broker", "supervisor", "client")
  added = is_allowed(staffed(), who, state => state.clients.put("bolt", Client { name: "Bolt" }))
  expect added == (who == "admin")
  expect not is_allowed(staffed(), who, state => state.clients.remove("acme"))
}

test "only the administrator adds users, who can then only be deactivated" {
  who = each("admin", "broker", "supervisor", "client")
  (newcomer, left) =
    (User { ..user(:broker), token_hash: "new" }, User { ..user(:broker), is_active: false })
  expect is_allowed(staffed(), who, state => state.users.put("new", newcomer)) == (who == "admin")
  expect is_allowed(staffed(), who, state => state.users.put("broker", left)) == (who == "admin")

  promoted = User { ..user(:broker), role: :supervisor }
  expect not is_allowed(staffed(), who, state => state.users.put("broker", promoted))
  expect not is_allowed(staffed(), who, state => state.users.remove("broker"))
}

const stamp = stamp_of("broker")

fn late(true_stamp: Stamp) -> Stamp { Stamp { ..true_stamp, at: true_stamp.at + 1s } }

fn invoice(number: Str) -> Invoice {
  Invoice { number, supplier: "Forge", currency: "USD", lines: [bolts()], recorded: stamp }
}

test "a broker records an invoice, and it never changes" {
  who = each("admin", "broker", "supervisor", "client")
  var before = staffed()
  before.invoices.insert(("acme", "1"), Private("acme", invoice("A")))
  (own, foreign) = (Private("acme", invoice("B")), Private("bolt", invoice("B")))
  expect is_allowed(before, who, state => state.invoices.put(("acme", "2"), own))
    == (who == "broker")
  expect not is_allowed(before, who, state => state.invoices.put(("acme", "2"), foreign))
  expect not is_allowed(before, who, state => state.invoices.put(("acme", "1"), own))
  expect not is_allowed(before, who, state => state.invoices.remove(("acme", "1")))
}

fn power(last_day: Int, revoked: Stamp? = none) -> Private<Power> {
  (valid_from, valid_through) =
    (time.Date.from_day_number(-10), time.date(Moment.epoch() + 24h * last_day))
  Private("acme", Power { signed_by: "Cy", valid_from, valid_through, recorded: stamp, revoked })
}

test "a supervisor records a power, which can then only be revoked" {
  who = each("admin", "broker", "supervisor", "client")
  key: Key = ("acme", "p")
  expect is_allowed(staffed(), who, state => state.powers.put(key, power(1)))
    == (who == "supervisor")
  expect not is_allowed(staffed(), who, state => state.powers.put(("bolt", "p"), power(1)))

  var before = staffed()
  before.powers.put(key, power(1))
  expect is_allowed(before, "broker", state => state.powers.put(key, power(1, stamp)))
  expect not is_allowed(before, who, state => state.powers.put(key, power(2)))
  expect not is_allowed(before, who, state => state.powers.remove(key))

  before.powers.put(key, power(1, stamp))
  expect not is_allowed(before, who, state => state.powers.put(key, power(1)))
}

fn put_draft(edit state: State, draft: Draft) {
  state.drafts.put(("acme", "d"), Private("acme", draft))
}

test "a draft stays with its client" {
  draft = Draft(statement_of(1), stamp)
  var before = staffed()
  expect is_allowed(before, "broker", state => put_draft(edit state, draft))
  expect not is_allowed(
    before,
    "broker",
    state => state.drafts.put(("acme", "d"), Private("bolt", draft)),
  )

  put_draft(edit before, draft)
  expect not is_allowed(before, "broker", state => state.drafts.remove(("acme", "d")))
}

fn may_replace(who: Str, earlier: Draft?, draft: Draft) -> Bool {
  var before = staffed()
  if earlier is some(stored) { put_draft(edit before, stored) }
  is_allowed(before, who, state => put_draft(edit state, draft))
}

test "a lodged or withdrawn draft is final" {
  ended = draft_after([:submit, :approve, each(Step.lodge, Step.withdraw)])
  var before = staffed()
  put_draft(edit before, ended)
  reopened = each(draft_after([]), draft_after([:submit]), draft_after([:submit, :approve]))
  expect broken_rule(before, "broker", state => put_draft(edit state, reopened))
    == "a lodged or withdrawn draft is final"
}

test "only a broker writes a statement, and then it's unapproved" {
  who = each("admin", "broker", "supervisor", "client")
  (first, second) = (draft_after([]), draft_after([:revise(statement_of(2))]))
  expect may_replace(who, none, first) == (who == "broker")
  expect may_replace(who, first, second) == (who == "broker")
  expect not may_replace(who, first, Draft(statement_of(2), stamp))

  amends = Amends { declaration: "other", based_on: 0, reason: "Why" }
  expect not may_replace(who, first, Draft(statement_of(1), stamp, amends))

  still_approved = draft_after([:revise(statement_of(2)), :submit, :approve])
  expect not may_replace(who, draft_after([:submit, :approve]), still_approved)
}

test "only a supervisor approves, and only what was submitted" {
  who = each("admin", "broker", "supervisor", "client")
  var approved = draft_after([:submit])
  approved.advance(:approve, 1, stamp_of(who))
  expect may_replace(who, draft_after([:submit]), approved) == (who == "supervisor")
  expect not may_replace(who, draft_after([]), approved)
  expect not may_replace(who, none, approved)
}

// The version that the draft of `ready_to_lodge` should become.
fn version(freight: Amount = 1) -> Version {
  Version {
    statement: statement_of(freight),
    reason: none,
    draft: "d",
    power: "p",
    prepared: stamp,
    approved: stamp_of("supervisor"),
    lodged: stamp,
  }
}

// Has an approved draft with freight of 1.00, and a power that's in force.
fn ready_to_lodge(amends: Amends? = none) -> State {
  var state = staffed()
  put_draft(edit state, draft_after([:submit, :approve], amends))
  state.powers.put(("acme", "p"), power(0))
  state
}

const original: VersionKey = ("acme", "d", 0)

fn put_version(edit state: State, key: VersionKey, filed: Version) {
  state.versions.put(key, Private("acme", filed))
}

// Marks the draft as lodged, if it's approved.
fn end_draft(edit state: State) {
  row = state.drafts.get(("acme", "d")) else return
  var draft = copy opened(row)
  draft.advance(:lodge, draft.revision, stamp) catch _ { return }
  put_draft(edit state, draft)
}

// Returns the name of the rule that refuses to lodge the draft as this version.
fn lodging_refusal(before: State, filed: Version, key: VersionKey = original) -> Text? {
  broken_rule(before, "broker", state => {
    end_draft(edit state)
    put_version(edit state, key, filed)
  })
}

test "a lodged version is never changed or removed" {
  rule = "a lodged version is never changed or removed"
  var before = ready_to_lodge()
  expect lodging_refusal(before, version()) is none
  put_version(edit before, original, version(2))
  expect lodging_refusal(before, version()) == rule
  expect broken_rule(before, "broker", state => state.versions.remove(original)) == rule
}

test "lodging takes a power of attorney that's in force" {
  rule = "lodging takes a power of attorney that's in force"
  var before = ready_to_lodge()
  before.powers.put(("acme", "p"), each(power(-1), power(1, stamp)))
  expect lodging_refusal(before, version()) == rule
  before.powers.remove(("acme", "p"))
  expect lodging_refusal(before, version()) == rule
}

test "what's lodged is what was approved" {
  rule = "what's lodged is what was approved"
  var before = ready_to_lodge()
  expect lodging_refusal(before, version(2)) == rule
  put_draft(edit before, draft_after([:submit]))
  expect lodging_refusal(before, version()) == rule
}

test "a version names its draft's preparer, approver and reason" {
  rule = "what's lodged is what was approved"
  forged = each(stamp_of("other"), late(stamp), late(stamp_of("supervisor")))
  expect lodging_refusal(ready_to_lodge(), Version { ..version(), prepared: forged }) == rule
  expect lodging_refusal(ready_to_lodge(), Version { ..version(), approved: forged }) == rule
  expect lodging_refusal(ready_to_lodge(), Version { ..version(), reason: "Why" }) == rule

  var before = ready_to_lodge(Amends { declaration: "x", based_on: 0, reason: "Why" })
  put_version(edit before, ("acme", "x", 0), version(2))
  amended = Version { ..version(), reason: each(none, some("Why"), some("Why not")) }
  expect lodging_refusal(before, amended, ("acme", "x", 1))
    == if amended.reason == "Why" { none } else { some(rule) }
}

test "a broker lodges, in their own name" {
  rule = "a broker lodges, in their own name"
  who = each("admin", "supervisor", "client")
  filed = Version { ..version(), lodged: stamp_of(who) }
  expect broken_rule(ready_to_lodge(), who, state => put_version(edit state, original, filed))
    == rule
  expect lodging_refusal(ready_to_lodge(), filed) == rule
  expect lodging_refusal(ready_to_lodge(), Version { ..version(), lodged: late(stamp) }) == rule
}

const sequence_rule =
  "a version is its draft's original, or directly follows the one that it amends"

test "an original is version 0, and has its draft's id" {
  key: VersionKey = ("acme", each("d", "other"), each(-1..=1))
  expect lodging_refusal(ready_to_lodge(), version(), key)
    == if key == original { none } else { some(sequence_rule) }
}

test "an amendment directly follows the version that it was based on" {
  (based_on, declaration, number) = (each(0..3), each("x", "y"), each(0..5))
  var before = ready_to_lodge(Amends { declaration: "x", based_on, reason: "Why" })
  for id in ["x", "y"] {
    for lodged in 0..=1 { put_version(edit before, ("acme", id, lodged), version(2)) }
  }

  amended = Version { ..version(), reason: "Why" }
  refusal = lodging_refusal(before, amended, ("acme", declaration, number))
  expect (refusal is none) == (based_on == 1 and declaration == "x" and number == 2)
  if refusal is some(rule) and number >= 2 { expect rule == sequence_rule }
}

test "a version can't leave its draft open to be lodged again" {
  refusal = broken_rule(ready_to_lodge(), "broker", state => {
    put_version(edit state, original, version())
    put_draft(edit state, draft_after([:submit, :approve] + each([], [Step.withdraw])))
  })

  expect refusal == "lodging a version ends its draft"
}

test "a draft is only marked lodged along with its version" {
  rule = "a draft is only marked lodged along with its version"
  var before = ready_to_lodge()
  expect broken_rule(before, "broker", state => end_draft(edit state)) == rule

  // Another draft's version doesn't count.
  put_version(edit before, original, Version { ..version(), draft: "other" })
  expect broken_rule(before, "broker", state => end_draft(edit state)) == rule
}
