// Takes stored drafts through their steps. lodging.stet does the rest of the last one.
import error
import server/private_rows { Private }
import server/saved_state { Tx }
import ./access { Viewer }
import ./draft { Amends, Draft, Refusal, Step }
import ./history
import ./state { State }

fn is_based_on_current(state: State, viewer: Viewer, amends: Amends) -> Bool {
  history.is_current(state, (viewer.client(), amends.declaration, amends.based_on))
}

// Fails unless the amendment starts from its declaration's current version.
pub fn check_base(state: State, viewer: Viewer, amends: Amends) {
  if not state.versions.has((viewer.client(), amends.declaration, 0)) { fail error.not_found() }
  if not is_based_on_current(state, viewer, amends) { fail outdated() }
}

// Says whether the draft is an amendment that another has beaten to its number. Lodging it would
// undo that one, which its broker and supervisor never saw.
pub fn is_outdated(state: State, viewer: Viewer, draft: Draft) -> Bool {
  amends = draft.amends else return false
  draft.status is not :lodged and not is_based_on_current(state, viewer, amends)
}

fn outdated() -> error.Error {
  error.conflict("the amendment isn't based on the current version", code: "outdated_amendment")
}

pub spec fn stored_draft(state: State, viewer: Viewer, id: Str) -> Draft? {
  viewer.seen(try state.drafts.row(viewer.key(id)))
}

// Returns the draft as it is after the step.
pub fn advance(edit state: State, tx: Tx, viewer: Viewer, id: Str, step: Step, seen: Int) -> Draft {
  // A step is only taken on the revision that it names.
  claim if succeeds { stored_draft(old state, viewer, id)?.revision == seen }

  var draft = find_draft(state, viewer, id)
  was_outdated = is_outdated(state, viewer, draft)
  draft.advance(step, seen, access.stamp(tx)) catch refusal { fail conflict_for(refusal) }
  if was_outdated and step is not (:send_back(_) | :withdraw) { fail outdated() }
  state.drafts.put(viewer.key(id), Private(viewer.client(), draft))
  draft
}

// Returns the draft, or fails if no statement could revise it.
pub fn find_revisable(state: State, viewer: Viewer, id: Str, seen: Int) -> Draft {
  draft = find_draft(state, viewer, id)
  draft.check_open(seen) catch refusal { fail conflict_for(refusal) }
  if is_outdated(state, viewer, draft) { fail outdated() }
  draft
}

fn find_draft(state: State, viewer: Viewer, id: Str) -> Draft {
  error.found(state.drafts.read(viewer.key(id), row => copy viewer.open(row)))
}

fn conflict_for(refusal: Refusal) -> error.Error {
  match refusal {
    :stale_revision =>
      error.conflict("that isn't the draft's current revision", code: "stale_revision")
    :wrong_status(status) => error.conflict("the draft's status is {status}", code: "wrong_status")
  }
}
