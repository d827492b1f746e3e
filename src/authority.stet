// Finds the power of attorney that a client's lodging is made under.
import error
import ./access { Viewer }
import ./attorney
import ./state { State }

pub spec fn is_in_force(state: State, viewer: Viewer, id: Str, now: Moment) -> Bool {
  state.powers.row(viewer.key(id)) is some(row)
    and viewer.seen(row) is some(power)
    and attorney.is_current(power, now)
}

// Returns the id of the newest power that's in force. If none is, it says why the newest isn't.
pub fn power_in_force(state: State, viewer: Viewer, now: Moment) -> Text {
  claim if succeeds { is_in_force(state, viewer, result, now) }

  // It passes over no power that's in force. Ids sort in the order that they were made.
  claim every id: Text {
    if is_in_force(state, viewer, id, now) { succeeds and id <= result }
  }

  powers = state.powers.all().under(viewer.client()).to_list()
  prove every id: Text {
    if is_in_force(state, viewer, id, now) {
      any i in 0..powers.size { powers[i].0.1 == id }
    }
  }

  for at, (key, row) in reverse powers {
    invariant every i in at..powers.size { not is_in_force(state, viewer, powers[i].0.1, now) }

    if viewer.open(row).standing(now) is :in_force { return key.1 }
  }

  (_, newest) = powers.last()
    else fail error.conflict("the client has no power of attorney", code: "power_missing")
  fail match viewer.open(newest).standing(now) {
    :not_yet_valid =>
      error.conflict("the power of attorney hasn't begun", code: "power_not_yet_valid")
    :expired => error.conflict("the power of attorney has expired", code: "power_expired")
    :revoked => error.conflict("the power of attorney was revoked", code: "power_revoked")
    :in_force => panic("a power that's in force was found above")
  }
}
