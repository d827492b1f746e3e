// Takes stored drafts through their steps, the last of which lodges a version of a declaration.
import error
import server/private_rows { Private }
import server/saved_state { Tx }
import ./access { Viewer }
import ./attorney
import ./balances
import ./draft { Amends, Draft, Refusal, Step }
import ./forerunners
import ./forerunners_spec
import ./ledger
import ./parts_spec
import ./people { Note, Stamp }
import ./state { Key, State, VersionKey }
import ./statement { Statement }

// One version of a declaration, as it was filed. `draft` and `power` are the ids of the draft that
// it came from and of the power of attorney that it was lodged under. An amendment has a `reason`.
pub data Version {
  statement: Statement,
  reason: Note?,
  draft: Text,
  power: Text,
  prepared: Stamp,
  approved: Stamp,
  lodged: Stamp,
}

// Returns the number of the declaration's newest version, or none if there's no such declaration.
pub fn current_number(state: State, viewer: Viewer, declaration: Str) -> Int? {
  newest = state.versions.all().under((viewer.client(), declaration)).reversed().limit(1).keys()
  (try newest.first()).2
}

// Returns the current versions that have any of the invoice's lines, in the order of their keys.
pub fn versions_with(state: State, invoice: Key) -> List<VersionKey> {
  claim result.strictly_sorted((one, other) => one < other)
  claim every key: VersionKey {
    result.has(key) == (has_invoice(state, key, invoice) and is_newest(state, key))
  }

  keys = state.versions.all_with_key(it => it.invoices, invoice).keys()
  prove every key: VersionKey { keys.has(key) == has_invoice(state, key, invoice) }
  keys.filter(key => is_newest(state, key))
}

spec fn has_invoice(state: State, key: VersionKey, invoice: Key) -> Bool {
  key.0 == invoice.0
    and ledger.contents(state.versions.row(key)) is some(version)
    and any line in version.statement.lines { line.source.invoice == invoice.1 }
}

pub fn is_newest(state: State, key: VersionKey) -> Bool {
  next = key.2.checked_add(1) else return true
  not state.versions.has((key.0, key.1, next))
}

fn is_based_on_current(state: State, viewer: Viewer, amends: Amends) -> Bool {
  state.versions.has((viewer.client(), amends.declaration, amends.based_on))
    and not state.versions.has((viewer.client(), amends.declaration, amends.based_on + 1))
}

// Fails unless the amendment starts from its declaration's current version.
pub fn check_base(state: State, viewer: Viewer, amends: Amends) {
  if not state.versions.has((viewer.client(), amends.declaration, 0)) { fail error.not_found() }
  if not is_based_on_current(state, viewer, amends) { fail outdated() }
}

// Says whether the draft is an amendment that another has beaten to its number. Lodging it would
// undo that one, which its broker and supervisor never saw.
pub fn is_outdated(state: State, viewer: Viewer, draft: Draft) -> Bool {
  amends = draft.amends else return false
  draft.status is not :lodged and not is_based_on_current(state, viewer, amends)
}

fn outdated() -> error.Error {
  error.conflict("the amendment isn't based on the current version", code: "outdated_amendment")
}

spec fn stored_draft(state: State, viewer: Viewer, id: Str) -> Draft? {
  viewer.seen(try state.drafts.row(viewer.key(id)))
}

spec fn stored_base(state: State, viewer: Viewer, amends: Amends?) -> Statement? {
  Amends { declaration, based_on, .. } = try amends
  viewer.seen(try state.versions.row((viewer.client(), declaration, based_on)))?.statement
}

// Returns the statement that an amendment is based on, or none for an original.
pub fn base_of(state: State, viewer: Viewer, amends: Amends?) -> Statement? {
  claim result == stored_base(state, viewer, amends)

  Amends { declaration, based_on, .. } = try amends
  state.versions.read(
    (viewer.client(), declaration, based_on),
    row => copy viewer.open(row).statement,
  )
}

// Returns the draft as it is after the step.
pub fn advance(edit state: State, tx: Tx, viewer: Viewer, id: Str, step: Step, seen: Int) -> Draft {
  // A step is only taken on the revision that it names.
  claim if succeeds { stored_draft(old state, viewer, id)?.revision == seen }

  var draft = find_draft(state, viewer, id)
  was_outdated = is_outdated(state, viewer, draft)
  draft.advance(step, seen, access.stamp(tx)) catch refusal { fail conflict_for(refusal) }
  if was_outdated and step is not (:send_back(_) | :withdraw) { fail outdated() }
  state.drafts.put(viewer.key(id), Private(viewer.client(), draft))
  draft
}

// Returns the draft, or fails if no statement could revise it.
pub fn find_revisable(state: State, viewer: Viewer, id: Str, seen: Int) -> Draft {
  draft = find_draft(state, viewer, id)
  draft.check_open(seen) catch refusal { fail conflict_for(refusal) }
  if is_outdated(state, viewer, draft) { fail outdated() }
  draft
}

fn find_draft(state: State, viewer: Viewer, id: Str) -> Draft {
  error.found(state.drafts.read(viewer.key(id), row => copy viewer.open(row)))
}

fn conflict_for(refusal: Refusal) -> error.Error {
  match refusal {
    :stale_revision =>
      error.conflict("that isn't the draft's current revision", code: "stale_revision")
    :wrong_status(status) => error.conflict("the draft's status is {status}", code: "wrong_status")
  }
}

spec fn is_in_force(state: State, viewer: Viewer, id: Str, now: Moment) -> Bool {
  state.powers.row(viewer.key(id)) is some(row)
    and viewer.seen(row) is some(power)
    and attorney.is_current(power, now)
}

// Says that the draft is approved at this revision, and isn't an amendment of anything but its
// declaration's current version.
spec fn is_ready(state: State, viewer: Viewer, id: Str, revision: Int) -> Bool {
  draft = stored_draft(state, viewer, id) else return false
  if draft.status is not :approved or draft.revision != revision { return false }
  amends = draft.amends else return true
  state.versions.row((viewer.client(), amends.declaration, amends.based_on)) is not none
    and state.versions.row((viewer.client(), amends.declaration, amends.based_on + 1)) is none
}

spec fn parts_fit(state: State, viewer: Viewer, id: Str) -> Bool {
  draft = stored_draft(state, viewer, id) else return false
  base = stored_base(state, viewer, draft.amends)
  every line in draft.statement.lines { parts_spec.fits(state, viewer.client(), base, line) }
}

spec fn is_held_up(state: State, viewer: Viewer, id: Str) -> Bool {
  draft = stored_draft(state, viewer, id) else return false
  base = stored_base(state, viewer, draft.amends)
  any line in draft.statement.lines {
    forerunners_spec.is_held_up(state, viewer.client(), base, draft.statement, line)
  }
}

// Files an approved draft. An amendment only gets its number here, so one that's returned or
// withdrawn leaves no gap.
pub fn lodge(
  edit state: State,
  tx: Tx,
  viewer: Viewer,
  id: Str,
  seen: Int,
) -> (VersionKey, Version) {
  // A lodging is refused for the spec's reasons, and for no other.
  claim succeeds
    == (is_ready(old state, viewer, id, seen)
      and any power: Text { is_in_force(old state, viewer, power, tx.now) }
      and parts_fit(old state, viewer, id)
      and not is_held_up(old state, viewer, id))

  // It records the newest power that's in force.
  claim if succeeds {
    every power: Text {
      if is_in_force(old state, viewer, power, tx.now) { power <= result.1.power }
    }
  }

  // The draft is marked as lodged, and no other changes. The stored rules' proofs rely on this.
  claim if succeeds {
    state.drafts.differs_only_at(old state.drafts, viewer.key(id))
      and stored_draft(old state, viewer, id) is some(earlier)
      and stored_draft(state, viewer, id) is some(lodged)
      and lodged.is_lodged_from(earlier)
  }

  // One version is added, which is that draft's.
  claim if succeeds {
    state.versions.differs_only_at(old state.versions, result.0)
      and (old state.versions).row(result.0) is none
      and state.versions.row(result.0) is some(row)
      and viewer.seen(row) == result.1
      and stored_draft(old state, viewer, id) is some(draft)
      and result.0.0 == viewer.client()
      and (result.0.1, result.0.2) == draft.target(id)
      and result.1.draft == id
  }

  // The balances follow that version.
  claim if succeeds {
    stored_draft(old state, viewer, id) is some(draft)
      and parts_spec.is_recorded(
        old state,
        state,
        viewer.client(),
        stored_base(old state, viewer, draft.amends),
        draft.statement,
      )
  }

  claim if succeeds and ledger.versions_match_drafts(old state) {
    ledger.versions_match_drafts(state)
  }

  claim if succeeds and ledger.drafts_name_staff(old state) { ledger.drafts_name_staff(state) }

  draft = advance(edit state, tx, viewer, id, :lodge, seen)
  version = Version {
    statement: draft.statement,
    reason: draft.amends?.reason,
    draft: id,
    power: power_in_force(state, viewer, tx.now),
    prepared: draft.prepared,
    approved: draft.approved else panic("a lodged draft was approved"),
    lodged: access.stamp(tx),
  }

  base = base_of(state, viewer, draft.amends)
  balances.check_lodging(state, viewer, base, draft.statement)
  forerunners.check_lodging(state, viewer, base, draft.statement)
  balances.record(edit state, viewer, base, draft.statement)

  (declaration, number) = draft.target(id)
  key: VersionKey = (viewer.client(), declaration, number)
  state.versions.insert(key, Private(viewer.client(), version))
  (key, version)
}

// Returns the id of the newest power that's in force. If none is, it says why the newest isn't.
fn power_in_force(state: State, viewer: Viewer, now: Moment) -> Text {
  claim if succeeds { is_in_force(state, viewer, result, now) }

  // It passes over no power that's in force. Ids sort in the order that they were made.
  claim every id: Text {
    if is_in_force(state, viewer, id, now) { succeeds and id <= result }
  }

  powers = state.powers.all().under(viewer.client()).to_list()
  prove every id: Text {
    if is_in_force(state, viewer, id, now) {
      any i in 0..powers.size { powers[i].0.1 == id }
    }
  }

  for at, (key, row) in reverse powers {
    invariant every i in at..powers.size { not is_in_force(state, viewer, powers[i].0.1, now) }

    if viewer.open(row).standing(now) is :in_force { return key.1 }
  }

  (_, newest) = powers.last()
    else fail error.conflict("the client has no power of attorney", code: "power_missing")
  fail match viewer.open(newest).standing(now) {
    :not_yet_valid =>
      error.conflict("the power of attorney hasn't begun", code: "power_not_yet_valid")
    :expired => error.conflict("the power of attorney has expired", code: "power_expired")
    :revoked => error.conflict("the power of attorney was revoked", code: "power_revoked")
    :in_force => panic("a power that's in force was found above")
  }
}
