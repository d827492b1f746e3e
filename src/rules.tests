// These tests break each rule on purpose. The routes never do, so nothing else would notice if a
// rule were weakened or removed. The shared helpers come first, and then the tests, in the order of
// the rules.
import time
import server/saved_state
import ./amounts { Amount, Money }
import ./conversion { Conversion, Rate }
import ./draft { Amends, Draft, Step }
import ./invoice { Goods, Invoice }
import ./people { Client }
import ./samples { bolts, draft_after, stamp_of, statement_of, taker_of }
import ./statement { Pick }

// Records that pass the rules, for a test to spoil.

const stamp = stamp_of("broker")

fn late(true_stamp: Stamp) -> Stamp { Stamp { ..true_stamp, at: true_stamp.at + 1s } }

fn user(role: Role) -> User {
  User {
    name: "Ann",
    role,
    client: if role is :client { "acme" } else { none },
    token_hash: role.name,
  }
}

fn invoice(number: Str, recorded: Stamp = stamp) -> Invoice {
  Invoice { number, supplier: "Forge", currency: "USD", lines: [bolts()], recorded }
}

fn power(
  last_day: Int,
  revoked: Stamp? = none,
  recorded: Stamp = stamp_of("supervisor"),
) -> Private<Power> {
  (valid_from, valid_through) =
    (time.Date.from_day_number(-10), time.date(Moment.epoch() + 24h * last_day))
  Private("acme", Power { signed_by: "Cy", valid_from, valid_through, recorded, revoked })
}

fn pick_of(invoice_id: Str, line: Int, goods: Goods = bolts()) -> Pick {
  Pick { source: Source { invoice: invoice_id, line }, goods }
}

fn after_step_by(take draft: Draft, step: Step, taken: Stamp) -> Draft {
  draft.advance(step, draft.revision, taken)
  draft
}

// The version that the draft of `ready_to_lodge` should become.
fn version(freight: Amount = 1) -> Version {
  Version {
    statement: statement_of(freight),
    reason: none,
    draft: "d",
    power: "p",
    prepared: stamp,
    approved: stamp_of("supervisor"),
    lodged: stamp,
  }
}

const original: VersionKey = ("acme", "d", 0)

// States to start from.

// Has a user for each role, whose id is the role's name, and the invoice of `statement_of`.
fn staffed() -> State {
  var state = State { count: :done }
  state.clients.insert("acme", Client { name: "Acme" })
  for role in Role.all { state.users.insert(role.name, user(role)) }
  put_invoice(edit state, "1", Private("acme", invoice("A")))
  state
}

// Has an approved draft with freight of 1.00, and a power that's in force.
fn ready_to_lodge(amends: Amends? = none) -> State {
  var state = staffed()
  put_draft(edit state, draft_after([:submit, :approve], amends))
  state.powers.put(("acme", "p"), power(0))
  state
}

// Edits, which write to the tables as no route could.

fn put_invoice(edit state: State, id: Str, row: Private<Invoice>) {
  state.invoices.put(("acme", id), row)
  state.open_invoices.put(("acme", id), ())
  if opened(row).replaces is some(replaced) { state.open_invoices.remove(("acme", replaced)) }
}

// Sets the balance of an invoice's only line.
fn put_balance(edit state: State, id: Str, balance: Lot) {
  state.balances.put(("acme", id, 1), Private("acme", balance))
  state.open_invoices.put(("acme", id), ())
  if balance.quantity <= 0 { state.open_invoices.remove(("acme", id)) }
}

fn put_draft(edit state: State, draft: Draft) {
  state.drafts.put(("acme", "d"), Private("acme", draft))
}

fn put_version(edit state: State, key: VersionKey, filed: Version) {
  state.versions.put(key, Private("acme", filed))
}

// Marks the draft as lodged, if it's approved.
fn end_draft(edit state: State) {
  row = state.drafts.get(("acme", "d")) else return
  var draft = copy opened(row)
  draft.advance(:lodge, draft.revision, stamp) catch _ { return }
  put_draft(edit state, draft)
}

// Lodges the draft of `ready_to_lodge` as this version, and leaves its invoice's line with this
// balance, if there is one.
fn lodge_leaving(edit state: State, key: VersionKey, balance: Lot?) {
  end_draft(edit state)
  put_version(edit state, key, Version {
    ..version(),
    reason: if key.2 > 0 { "Why" } else { none },
  })

  if balance is some(left) { put_balance(edit state, "1", left) }
}

// What the rules say of an edit.

// Returns the name of the first rule that refuses the edit.
fn broken_rule(before: State, who: Str, make_edit: fn(edit State)) -> Text? {
  var after = copy before
  var tx = saved_state.fake_tx(who, Moment.epoch(), if who == "admin" { admin_rank } else { 0 })
  make_edit(edit after)
  saved_state.run_rules(before, after, edit tx)
  tx.broken_rule.map(name => "{name}")
}

fn is_allowed(before: State, who: Str, make_edit: fn(edit State)) -> Bool {
  broken_rule(before, who, make_edit) is none
}

fn draft_refusal(who: Str, earlier: Draft?, draft: Draft) -> Text? {
  var before = staffed()
  if earlier is some(stored) { put_draft(edit before, stored) }
  broken_rule(before, who, state => put_draft(edit state, draft))
}

// Returns the name of the rule that refuses to lodge the draft as this version.
fn lodging_refusal(before: State, filed: Version, key: VersionKey = original) -> Text? {
  broken_rule(before, "broker", state => {
    end_draft(edit state)
    put_version(edit state, key, filed)
    if key.2 == 0 { put_balance(edit state, "1", parts.no_units) }
  })
}

const statement_rule = "only a broker writes a statement, and then it's unapproved"

const sequence_rule =
  "a version is its draft's original, or directly follows the one that it amends"

const balance_rule = "a lodging moves the balances by just what its version adds and drops"

// The rules on clients and users.

test "only the administrator adds clients, and they stay" {
  who = each("admin", "broker", "supervisor", "client")
  added = is_allowed(staffed(), who, state => state.clients.put("bolt", Client { name: "Bolt" }))
  expect added == (who == "admin")
  expect not is_allowed(staffed(), who, state => state.clients.remove("acme"))
}

test "only the administrator adds users, who can then only be deactivated" {
  who = each("admin", "broker", "supervisor", "client")
  (newcomer, left) =
    (User { ..user(:broker), token_hash: "new" }, User { ..user(:broker), is_active: false })
  expect is_allowed(staffed(), who, state => state.users.put("new", newcomer)) == (who == "admin")
  expect is_allowed(staffed(), who, state => state.users.put("broker", left)) == (who == "admin")

  promoted = User { ..user(:broker), role: :supervisor }
  expect not is_allowed(staffed(), who, state => state.users.put("broker", promoted))
  expect not is_allowed(staffed(), who, state => state.users.remove("broker"))
}

// The rules on invoices.

test "a broker records an invoice, and it never changes" {
  who = each("admin", "broker", "supervisor", "client")
  before = staffed()
  (own, foreign) = (Private("acme", invoice("B", stamp_of(who))), Private("bolt", invoice("B")))
  expect is_allowed(before, who, state => put_invoice(edit state, "2", own)) == (who == "broker")
  expect not is_allowed(before, who, state => put_invoice(edit state, "2", foreign))
  expect not is_allowed(before, who, state => put_invoice(edit state, "1", own))
  expect not is_allowed(before, who, state => state.invoices.remove(("acme", "1")))

  forged = Private("acme", invoice("B", each(stamp_of("other"), late(stamp))))
  expect not is_allowed(before, who, state => put_invoice(edit state, "2", forged))
}

test "an invoice only replaces one of its client's, which no other has replaced" {
  rule = "an invoice only replaces one of its client's, which no other has replaced"
  var before = staffed()
  before.invoices.put(("acme", "2"), Private("acme", Invoice { ..invoice("A"), replaces: "1" }))
  before.invoices.put(("bolt", "foreign"), Private("bolt", invoice("A")))

  id = each("1", "2", "3", "foreign", "missing")
  correction = Private("acme", Invoice { ..invoice("A"), replaces: id })
  expect broken_rule(before, "broker", state => put_invoice(edit state, "3", correction))
    == if id == "2" { none } else { some(rule) }
}

// The rules on powers.

test "a supervisor records a power, and staff can then only revoke it" {
  who = each("admin", "broker", "supervisor", "client")
  key: Key = ("acme", "p")
  expect is_allowed(
    staffed(),
    who,
    state => state.powers.put(key, power(1, recorded: stamp_of(who))),
  ) == (who == "supervisor")
  expect not is_allowed(staffed(), who, state => state.powers.put(("bolt", "p"), power(1)))

  var before = staffed()
  before.powers.put(key, power(1))
  expect is_allowed(before, who, state => state.powers.put(key, power(1, stamp_of(who))))
    == (who == "broker" or who == "supervisor")
  expect not is_allowed(before, who, state => state.powers.put(key, power(2, stamp_of(who))))
  expect not is_allowed(before, who, state => state.powers.put(key, power(2)))
  expect not is_allowed(before, who, state => state.powers.remove(key))

  before.powers.put(key, power(1, stamp))
  expect not is_allowed(before, who, state => state.powers.put(key, power(1)))
}

test "a power says who really recorded and revoked it, and when" {
  forged = each(stamp_of("other"), late(stamp_of("supervisor")))
  key: Key = ("acme", "p")
  var before = staffed()
  for made_up in [power(1, recorded: forged), power(1, revoked: forged)] {
    expect not is_allowed(before, "supervisor", state => state.powers.put(key, made_up))
  }

  before.powers.put(key, power(1))
  expect not is_allowed(before, "supervisor", state => state.powers.put(key, power(1, forged)))
}

// The rules on drafts.

test "a draft stays with its client" {
  draft = Draft(statement_of(1), stamp)
  var before = staffed()
  expect is_allowed(before, "broker", state => put_draft(edit state, draft))
  expect not is_allowed(
    before,
    "broker",
    state => state.drafts.put(("acme", "d"), Private("bolt", draft)),
  )

  put_draft(edit before, draft)
  expect not is_allowed(before, "broker", state => state.drafts.remove(("acme", "d")))
}

test "a lodged or withdrawn draft is final" {
  ended = draft_after([:submit, :approve, each(Step.lodge, Step.withdraw)])
  reopened = each(draft_after([]), draft_after([:submit]), draft_after([:submit, :approve]))
  expect draft_refusal("broker", ended, reopened) == "a lodged or withdrawn draft is final"
}

test "only a broker writes a statement, and then it's unapproved" {
  who = each("admin", "broker", "supervisor", "client")
  unless_broker = if who == "broker" { none } else { some(statement_rule) }
  first = draft_after([])
  expect draft_refusal(who, none, Draft(statement_of(1), stamp_of(who))) == unless_broker
  expect draft_refusal(who, first, after_step_by(first, :revise(statement_of(2)), stamp_of(who)))
    == unless_broker
  expect draft_refusal(who, first, Draft(statement_of(2), stamp)) == statement_rule

  amends = Amends { declaration: "other", based_on: 0, reason: "Why" }
  expect draft_refusal(who, first, Draft(statement_of(1), stamp, amends)) == statement_rule

  still_approved = draft_after([:revise(statement_of(2)), :submit, :approve])
  expect draft_refusal(who, draft_after([:submit, :approve]), still_approved) == statement_rule
}

test "a draft says who really prepared it, and when" {
  (first, forged) = (draft_after([]), each(stamp_of("other"), late(stamp)))
  expect draft_refusal("broker", none, Draft(statement_of(1), forged)) == statement_rule
  expect draft_refusal("broker", first, Draft(statement_of(1), forged)) == statement_rule
  expect draft_refusal("broker", first, after_step_by(first, :revise(statement_of(2)), forged))
    == statement_rule
}

// Otherwise a supervisor who saw revision 1 could approve the statement of revision 2.
test "a draft's revision never goes back" {
  second = draft_after([:revise(statement_of(2))])
  expect draft_refusal("broker", second, Draft(statement_of(2), stamp)) == statement_rule
}

test "a statement's lines are parts of its client's invoice lines, in its currency" {
  rule = "a statement's lines are parts of its client's invoice lines, in its currency"
  var before = staffed()
  before.invoices.put(("acme", "2"), Private("acme", invoice("B")))
  before.invoices.put(("acme", "euro"), Private("acme", Invoice {
    ..invoice("C"),
    currency: "EUR",
  }))

  before.invoices.put(("bolt", "foreign"), Private("bolt", invoice("D")))

  pick = each(
    pick_of("2", 1),
    pick_of("2", 2),
    pick_of("2", 1, Goods { ..bolts(), value: 9.99 }),
    pick_of("2", 1, Goods { ..bolts(), weight_kg: 2 }),
    pick_of("2", 1, Goods { ..bolts(), description: "Nuts" }),
    pick_of("euro", 1),
    pick_of("foreign", 1),
    pick_of("missing", 1),
  )

  stated = statement.assemble("USD", 1, :value, [pick_of("1", 1), pick])
  is_revision = each(false, true)
  if is_revision { put_draft(edit before, draft_after([])) }
  draft = if is_revision { draft_after([:revise(stated)]) } else { Draft(stated, stamp) }
  expect broken_rule(before, "broker", state => put_draft(edit state, draft))
    == if pick == pick_of("2", 1) { none } else { some(rule) }
}

test "a part has the figures that what's left of its line gives it" {
  var before = staffed()
  whole = Goods { ..bolts(), quantity: 3 }
  before.invoices.put(("acme", "2"), Private("acme", Invoice { ..invoice("B"), lines: [whole] }))
  before.balances.put(("acme", "2", 1), Private("acme", Lot { quantity: 2, value: 6.68 }))

  right = Goods { ..bolts(), value: 3.34, weight_kg: 0.333 }
  part = each(right, Goods { ..right, value: 3.33 }, Goods { ..right, weight_kg: 0.334 }, whole)
  draft = Draft(statement.assemble("USD", 1, :value, [pick_of("2", 1, part)]), stamp)
  expect is_allowed(before, "broker", state => put_draft(edit state, draft)) == (part == right)
}

test "only a supervisor approves, and only what was submitted" {
  rule = "only a supervisor approves, and only what was submitted"
  who = each("admin", "broker", "supervisor", "client")
  submitted = draft_after([:submit])
  approved = after_step_by(submitted, :approve, stamp_of(who))
  expect draft_refusal(who, submitted, approved)
    == if who == "supervisor" { none } else { some(rule) }
  expect draft_refusal(who, draft_after([]), approved) == rule
  expect draft_refusal(who, none, approved) is not none

  forged = each(stamp_of("other"), late(stamp_of("supervisor")))
  expect draft_refusal(who, submitted, after_step_by(submitted, :approve, forged)) == rule
}

test "supervisors approve and return drafts, and brokers take the other steps" {
  rule = "supervisors approve and return drafts, and brokers take the other steps"
  who = each("admin", "broker", "supervisor", "client")
  step: Step = each(:submit, :send_back("Why?"), :withdraw)
  earlier = if step is :submit { draft_after([]) } else { draft_after([:submit]) }
  expect draft_refusal(who, earlier, after_step_by(earlier, step, stamp_of(who)))
    == if who == taker_of(step) { none } else { some(rule) }
}

test "a draft keeps its last return, in that supervisor's own name" {
  rule = "a draft keeps its last return, in that supervisor's own name"
  submitted = draft_after([:submit])
  forged = after_step_by(submitted, :send_back("Why?"), each(stamp, late(stamp_of("supervisor"))))
  expect draft_refusal("supervisor", submitted, forged) == rule
  expect draft_refusal("broker", draft_after([:submit, :send_back("Why?")]), submitted) == rule
  expect draft_refusal("broker", none, after_step_by(forged, :revise(statement_of(1)), stamp))
    == rule
}

test "a second return isn't put down to the first supervisor" {
  first = after_step_by(draft_after([:submit]), :send_back("Why?"), stamp_of("other"))
  resubmitted = after_step_by(first, :submit, stamp)
  second = after_step_by(resubmitted, :send_back("Why?"), stamp_of("supervisor"))
  expect draft_refusal("supervisor", resubmitted, second) is none
  expect draft_refusal("supervisor", resubmitted, first)
    == "a draft keeps its last return, in that supervisor's own name"
}

// The rules on versions.

test "a lodged version is never changed or removed" {
  rule = "a lodged version is never changed or removed"
  var before = ready_to_lodge()
  expect lodging_refusal(before, version()) is none
  put_version(edit before, original, version(2))
  expect lodging_refusal(before, version()) == rule
  expect broken_rule(before, "broker", state => state.versions.remove(original)) == rule
}

test "lodging takes a power of attorney that's in force" {
  rule = "lodging takes a power of attorney that's in force"
  var before = ready_to_lodge()
  before.powers.put(("acme", "p"), each(power(-1), power(1, stamp)))
  expect lodging_refusal(before, version()) == rule
  before.powers.remove(("acme", "p"))
  expect lodging_refusal(before, version()) == rule
}

test "what's lodged is what was approved" {
  rule = "what's lodged is what was approved"
  var before = ready_to_lodge()
  expect lodging_refusal(before, version(2)) == rule
  put_draft(edit before, draft_after([:submit]))
  expect lodging_refusal(before, version()) == rule
}

fn in_euros(rate: Rate?) -> Statement {
  statement_of(1)
    .with_conversion(Conversion { currency: "EUR", rate: rate else return statement_of(1) })
}

// The two rates give the same figures, so only the rate tells them apart.
test "a version has the rate that was approved, or none if none was" {
  rates: List<Rate?> = [none, 0.9, 0.900001]
  (approved, lodged) = (each(rates), each(rates))
  var before = ready_to_lodge()
  put_draft(edit before, draft_after([:revise(in_euros(approved)), :submit, :approve]))
  expect lodging_refusal(before, Version { ..version(), statement: in_euros(lodged) })
    == if lodged == approved { none } else { some("what's lodged is what was approved") }
}

test "a version names its draft's preparer, approver and reason" {
  rule = "what's lodged is what was approved"
  forged = each(stamp_of("other"), late(stamp), late(stamp_of("supervisor")))
  expect lodging_refusal(ready_to_lodge(), Version { ..version(), prepared: forged }) == rule
  expect lodging_refusal(ready_to_lodge(), Version { ..version(), approved: forged }) == rule
  expect lodging_refusal(ready_to_lodge(), Version { ..version(), reason: "Why" }) == rule

  var before = ready_to_lodge(Amends { declaration: "x", based_on: 0, reason: "Why" })
  put_version(edit before, ("acme", "x", 0), version(2))
  amended = Version { ..version(), reason: each(none, some("Why"), some("Why not")) }
  expect lodging_refusal(before, amended, ("acme", "x", 1))
    == if amended.reason == "Why" { none } else { some(rule) }
}

test "a broker lodges, in their own name" {
  rule = "a broker lodges, in their own name"
  who = each("admin", "supervisor", "client")
  filed = Version { ..version(), lodged: stamp_of(who) }
  expect broken_rule(ready_to_lodge(), who, state => put_version(edit state, original, filed))
    == rule
  expect lodging_refusal(ready_to_lodge(), filed) == rule
  expect lodging_refusal(ready_to_lodge(), Version { ..version(), lodged: late(stamp) }) == rule
}

test "an original is version 0, and has its draft's id" {
  key: VersionKey = ("acme", each("d", "other"), each(-1..=1))
  expect lodging_refusal(ready_to_lodge(), version(), key)
    == if key == original { none } else { some(sequence_rule) }
}

test "an amendment directly follows the version that it was based on" {
  (based_on, declaration, number) = (each(0..3), each("x", "y"), each(0..5))
  var before = ready_to_lodge(Amends { declaration: "x", based_on, reason: "Why" })
  for id in ["x", "y"] {
    for lodged in 0..=1 { put_version(edit before, ("acme", id, lodged), version(2)) }
  }

  amended = Version { ..version(), reason: "Why" }
  refusal = lodging_refusal(before, amended, ("acme", declaration, number))
  expect (refusal is none) == (based_on == 1 and declaration == "x" and number == 2)
  if refusal is some(rule) and number >= 2 { expect rule == sequence_rule }
}

test "a version can't leave its draft open to be lodged again" {
  refusal = broken_rule(ready_to_lodge(), "broker", state => {
    put_version(edit state, original, version())
    put_draft(edit state, draft_after([:submit, :approve] + each([], [Step.withdraw])))
  })

  expect refusal == "lodging a version ends its draft"
}

test "a draft is only marked lodged along with its version" {
  rule = "a draft is only marked lodged along with its version"
  var before = ready_to_lodge()
  expect broken_rule(before, "broker", state => end_draft(edit state)) == rule

  // Another draft's version doesn't count.
  put_version(edit before, original, Version { ..version(), draft: "other" })
  expect broken_rule(before, "broker", state => end_draft(edit state)) == rule
}

// The rules on balances.

test "once old data is counted, only a lodging moves a balance" {
  rule = "once old data is counted, only a lodging moves a balance"
  var before = staffed()
  expect broken_rule(before, "broker", state => put_balance(edit state, "1", parts.no_units))
    == rule
  expect broken_rule(before, "broker", state => state.count = :from(("", ""))) == rule
  put_balance(edit before, "1", parts.no_units)
  expect broken_rule(before, "broker", state => state.balances.remove(("acme", "1", 1))) == rule
}

test "a lodging takes just its own parts from the balances" {
  var before = ready_to_lodge()
  put_invoice(edit before, "2", Private("acme", invoice("B")))
  wrong = each(none, some(Lot { quantity: 1, value: 0 }), some(Lot { quantity: 0, value: 0.01 }))
  expect broken_rule(before, "broker", state => lodge_leaving(edit state, original, wrong))
    == balance_rule
  expect broken_rule(before, "broker", state => {
    lodge_leaving(edit state, original, parts.no_units)
    put_balance(edit state, "2", parts.no_units)
  }) == balance_rule
}

test "an amendment gives back what it drops" {
  var before = ready_to_lodge(Amends { declaration: "x", based_on: 0, reason: "Why" })
  put_invoice(edit before, "2", Private("acme", invoice("B")))
  put_balance(edit before, "2", parts.no_units)
  dropped = statement.assemble("USD", 1, :value, [pick_of("2", 1)])
  put_version(edit before, ("acme", "x", 0), Version { ..version(), statement: dropped })

  is_freed = each(false, true)
  expect broken_rule(before, "broker", state => {
    lodge_leaving(edit state, ("acme", "x", 1), parts.no_units)
    if is_freed { put_balance(edit state, "2", lot_of(bolts())) }
  }) == if is_freed { none } else { some(balance_rule) }
}

test "no more is taken of a line than is left, and its last units take its last cents" {
  rule = "no more is taken of a line than is left, and its last units take its last cents"
  left = Lot { quantity: each(-1..=1), value: Money.units(each(-1..=1)) }
  is_replaced = each(false, true)
  var before = ready_to_lodge()
  put_balance(edit before, "1", left.plus(lot_of(bolts())))
  if is_replaced {
    put_invoice(edit before, "2", Private("acme", Invoice { ..invoice("A"), replaces: "1" }))
  }

  fits = (left.quantity == 0 and left.value == 0) or (left.quantity == 1 and left.value >= 0)
  expect broken_rule(before, "broker", state => lodge_leaving(edit state, original, left))
    == if fits and not is_replaced { none } else { some(rule) }
}

test "the open invoices are those with units left" {
  rule = "the open invoices are those with units left"
  before = ready_to_lodge()
  correction = Private("acme", Invoice { ..invoice("A"), replaces: "1" })
  mistake = each(0..5)
  expect broken_rule(before, "broker", state => match mistake {
    0 => state.open_invoices.remove(("acme", "1"))
    1 => state.open_invoices.put(("acme", "missing"), ())
    2 => state.invoices.put(("acme", "2"), Private("acme", invoice("B")))
    3 => {
      put_invoice(edit state, "2", correction)
      state.open_invoices.put(("acme", "1"), ())
    }
    else => {
      lodge_leaving(edit state, original, parts.no_units)
      state.open_invoices.put(("acme", "1"), ())
    }
  }) == rule
}
