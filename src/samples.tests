// Values and plain models for the tests that run without a server.
import ./amounts { Amount, Weight }
import ./draft { Amends, Draft, Step }
import ./invoice { Goods }
import ./people { Stamp }
import ./statement { Pick, Source, Statement }

pub fn stamp_of(user_id: Str) -> Stamp { Stamp { by: user_id, at: Moment.epoch() } }

pub fn bolts() -> Goods { Goods { description: "Bolts", value: 10, weight_kg: 1 } }

pub fn statement_of(freight: Amount) -> Statement {
  pick = Pick { source: Source { invoice: "1", line: 1 }, goods: bolts() }
  statement.assemble("USD", freight, :value, [pick])
}

// Lines 1, 2, 3 and so on of one invoice, each with a value and a weight.
pub fn picks_of(sizes: [(Amount, Weight)]) -> List<Pick> {
  List.filled_by(sizes.size, i => Pick {
    source: Source { invoice: "a", line: i + 1 },
    goods: Goods { description: "Bolts", value: sizes[i].0, weight_kg: sizes[i].1 },
  })
}

// Rounds each share down, and then hands out the leftover cents one at a time.
pub fn plain_shares(charge: Int, weights: [Int]) -> List<Int> {
  whole = i128(weights.sum())
  var shares = weights.map(weight => Int(i128(charge) * weight / whole))
  while shares.sum() < charge {
    owed = List.filled_by(shares.size, i => i128(charge) * weights[i] - whole * shares[i])
    var neediest = 0
    for i in 1..owed.size {
      if owed[i] > owed[neediest] { neediest = i }
    }

    shares[neediest] += 1
  }

  shares
}

// The role that takes the step.
pub fn taker_of(step: Step) -> Text {
  if step is :approve | :send_back(_) { "supervisor" } else { "broker" }
}

pub fn draft_after(steps: [Step], amends: Amends? = none) -> Draft {
  var draft = Draft(statement_of(1), stamp_of("broker"), amends)
  for step in steps {
    draft.advance(step, draft.revision, stamp_of(taker_of(step)))
  }

  draft
}
