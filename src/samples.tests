// Values for the tests that run without a server.
import ./amounts { Amount }
import ./draft { Amends, Draft, Step }
import ./invoice { Goods }
import ./people { Stamp }
import ./statement { Pick, Source, Statement }

pub fn stamp_of(user_id: Str) -> Stamp { Stamp { by: user_id, at: Moment.epoch() } }

pub fn bolts() -> Goods { Goods { description: "Bolts", value: 10, weight_kg: 1 } }

pub fn statement_of(freight: Amount) -> Statement {
  pick = Pick { source: Source { invoice: "1", line: 1 }, goods: bolts() }
  statement.assemble("USD", freight, :value, [pick])
}

// The role that takes the step.
pub fn taker_of(step: Step) -> Text {
  if step is :approve | :send_back(_) { "supervisor" } else { "broker" }
}

pub fn draft_after(steps: [Step], amends: Amends? = none) -> Draft {
  var draft = Draft(statement_of(1), stamp_of("broker"), amends)
  for step in steps {
    draft.advance(step, draft.revision, stamp_of(taker_of(step)))
  }

  draft
}
