// What a client or an auditor would check, given everything that was ever lodged. The rules in
// rules.stet look at one change at a time, and this is what they're meant to add up to. It's true
// of a new server, and `State.rules` proves that every change keeps it true. None of it ever runs.
import server/private_rows { Private }
import ./people { Role }
import ./state { State, VersionKey }

spec fn is_sound(state: State) -> Bool {
  has_no_gaps(state) and versions_match_drafts(state) and drafts_name_staff(state)
}

pub proof fn new_state_is_sound() { claim is_sound(State {}) }

pub spec fn contents<T: Copy>(row: Private<T>?) -> T? {
  stored = try row
  stored.read(private_rows.read_as(stored.owner))
}

// Each version but an original has one before it.
pub spec fn has_no_gaps(state: State) -> Bool {
  every client: Text, declaration: Text, number: Int {
    if state.versions.row((client, declaration, number)) is not none {
      number == 0
        or (number > 0 and state.versions.row((client, declaration, number - 1)) is not none)
    }
  }
}

pub spec fn versions_match_drafts(state: State) -> Bool {
  every key: VersionKey {
    if contents(state.versions.row(key)) is some(version) {
      contents(state.drafts.row((key.0, version.draft))) is some(draft)
        and draft.status is :lodged
        and draft.target(version.draft) == (key.1, key.2)
        and draft.prepared == version.prepared
        and draft.approved == version.approved
    }
  }
}

spec fn has_role(state: State, user: Str, role: Role) -> Bool {
  state.users.row(user)?.role == role
}

pub spec fn drafts_name_staff(state: State) -> Bool {
  every key: (Text, Text) {
    if contents(state.drafts.row(key)) is some(draft) {
      has_role(state, draft.prepared.by, :broker)
        and (draft.approved is not some(approval) or has_role(state, approval.by, :supervisor))
    }
  }
}

// No draft, and so no approval, is ever lodged twice.
pub proof fn nothing_is_lodged_twice(state: State, one: VersionKey, other: VersionKey) {
  require is_sound(state), one.0 == other.0, one != other
  claim if contents(state.versions.row(one)) is some(first)
      and contents(state.versions.row(other)) is some(second) {
    first.draft != second.draft
  }
}

// Nothing is ever lodged on the word of one person.
pub proof fn nobody_approves_their_own_work(state: State, key: VersionKey) {
  require is_sound(state)
  claim if contents(state.versions.row(key)) is some(version) {
    version.prepared.by != version.approved.by
  }
}
