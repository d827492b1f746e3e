// Takes stored drafts through their steps, the last of which lodges a version of a declaration.
import error
import server/private_rows { Private }
import server/saved_state { Tx }
import ./access { Viewer }
import ./draft { Draft, Refusal, Step }
import ./people { Stamp }
import ./state { State }
import ./statement { Statement }

// One version of a declaration, as it was filed. `draft` and `power` are the ids of the draft that
// it came from and of the power of attorney that it was lodged under.
pub data Version {
  statement: Statement,
  draft: Text,
  power: Text,
  prepared: Stamp,
  approved: Stamp,
  lodged: Stamp,
}

// Returns the draft as it is after the step.
pub fn advance(edit state: State, tx: Tx, viewer: Viewer, id: Str, step: Step, seen: Int) -> Draft {
  row = error.found(state.drafts.get(viewer.key(id)))
  var draft = copy viewer.open(row)
  draft.advance(step, seen, access.stamp(tx)) catch refusal { fail conflict_for(refusal) }
  state.drafts.put(viewer.key(id), Private(viewer.client(), draft))
  draft
}

fn conflict_for(refusal: Refusal) -> error.Error {
  match refusal {
    :stale_revision =>
      error.conflict("that isn't the draft's current revision", code: "stale_revision")
    :wrong_status(status) => error.conflict("the draft's status is {status}", code: "wrong_status")
  }
}

// Files an approved draft as version 0 of a declaration, which takes the draft's id.
pub fn lodge(edit state: State, tx: Tx, viewer: Viewer, id: Str, seen: Int) -> Version {
  draft = advance(edit state, tx, viewer, id, :lodge, seen)
  version = Version {
    statement: draft.statement,
    draft: id,
    power: power_in_force(state, viewer, tx.now),
    prepared: draft.prepared,
    approved: draft.approved else panic("a lodged draft was approved"),
    lodged: access.stamp(tx),
  }

  state.versions.insert((viewer.client(), id, 0), Private(viewer.client(), version))
  version
}

// Returns the id of the newest power that's in force. If none is, it says why the newest isn't.
fn power_in_force(state: State, viewer: Viewer, now: Moment) -> Text {
  var refusal: error.Error? = none
  for ((_, id), row) in state.powers.all().under(viewer.client()).reversed().to_list() {
    lapse = match viewer.open(row).standing(now) {
      :in_force => return id
      :not_yet_valid =>
        error.conflict("the power of attorney hasn't begun", code: "power_not_yet_valid")
      :expired => error.conflict("the power of attorney has expired", code: "power_expired")
      :revoked => error.conflict("the power of attorney was revoked", code: "power_revoked")
    }

    if refusal is none { refusal = lapse }
  }

  fail refusal else error.conflict("the client has no power of attorney", code: "power_missing")
}
