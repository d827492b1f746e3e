// Lodges an approved draft as a version of a declaration.
import server/private_rows { Private }
import server/saved_state { Tx }
import ./access { Viewer }
import ./authority { is_in_force }
import ./balances
import ./drafting { stored_draft }
import ./forerunners
import ./forerunners_spec
import ./history { stored_base }
import ./ledger
import ./parts_spec
import ./state { State, VersionKey }
import ./version { Version }

// Says that the draft is approved at this revision, and isn't an amendment of anything but its
// declaration's current version.
spec fn is_ready(state: State, viewer: Viewer, id: Str, revision: Int) -> Bool {
  draft = stored_draft(state, viewer, id) else return false
  if draft.status is not :approved or draft.revision != revision { return false }
  amends = draft.amends else return true
  state.versions.row((viewer.client(), amends.declaration, amends.based_on)) is not none
    and state.versions.row((viewer.client(), amends.declaration, amends.based_on + 1)) is none
}

spec fn parts_fit(state: State, viewer: Viewer, id: Str) -> Bool {
  draft = stored_draft(state, viewer, id) else return false
  base = stored_base(state, viewer, draft.amends)
  every line in draft.statement.lines { parts_spec.fits(state, viewer.client(), base, line) }
}

spec fn is_held_up(state: State, viewer: Viewer, id: Str) -> Bool {
  draft = stored_draft(state, viewer, id) else return false
  base = stored_base(state, viewer, draft.amends)
  any line in draft.statement.lines {
    forerunners_spec.is_held_up(state, viewer.client(), base, draft.statement, line)
  }
}

// Files an approved draft. An amendment only gets its number here, so one that's returned or
// withdrawn leaves no gap.
pub fn lodge(
  edit state: State,
  tx: Tx,
  viewer: Viewer,
  id: Str,
  seen: Int,
) -> (VersionKey, Version) {
  // A lodging is refused for the spec's reasons, and for no other.
  claim succeeds
    == (is_ready(old state, viewer, id, seen)
      and any power: Text { is_in_force(old state, viewer, power, tx.now) }
      and parts_fit(old state, viewer, id)
      and not is_held_up(old state, viewer, id))

  // It records the newest power that's in force.
  claim if succeeds {
    every power: Text {
      if is_in_force(old state, viewer, power, tx.now) { power <= result.1.power }
    }
  }

  // The draft is marked as lodged, and no other changes. The stored rules' proofs rely on this.
  claim if succeeds {
    state.drafts.differs_only_at(old state.drafts, viewer.key(id))
      and stored_draft(old state, viewer, id) is some(earlier)
      and stored_draft(state, viewer, id) is some(lodged)
      and lodged.is_lodged_from(earlier)
  }

  // One version is added, which is that draft's.
  claim if succeeds {
    state.versions.differs_only_at(old state.versions, result.0)
      and (old state.versions).row(result.0) is none
      and state.versions.row(result.0) is some(row)
      and viewer.seen(row) == result.1
      and stored_draft(old state, viewer, id) is some(draft)
      and result.0.0 == viewer.client()
      and (result.0.1, result.0.2) == draft.target(id)
      and result.1.draft == id
  }

  // The balances follow that version.
  claim if succeeds {
    stored_draft(old state, viewer, id) is some(draft)
      and parts_spec.is_recorded(
        old state,
        state,
        viewer.client(),
        stored_base(old state, viewer, draft.amends),
        draft.statement,
      )
  }

  claim if succeeds and ledger.versions_match_drafts(old state) {
    ledger.versions_match_drafts(state)
  }

  claim if succeeds and ledger.drafts_name_staff(old state) { ledger.drafts_name_staff(state) }

  draft = drafting.advance(edit state, tx, viewer, id, :lodge, seen)
  version = Version {
    statement: draft.statement,
    reason: draft.amends?.reason,
    draft: id,
    power: authority.power_in_force(state, viewer, tx.now),
    prepared: draft.prepared,
    approved: draft.approved else panic("a lodged draft was approved"),
    lodged: access.stamp(tx),
  }

  base = history.base_of(state, viewer, draft.amends)
  balances.check_lodging(state, viewer, base, draft.statement)
  forerunners.check_lodging(state, viewer, base, draft.statement)
  balances.record(edit state, viewer, base, draft.statement)

  (declaration, number) = draft.target(id)
  key: VersionKey = (viewer.client(), declaration, number)
  state.versions.insert(key, Private(viewer.client(), version))
  (key, version)
}
