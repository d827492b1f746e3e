import ./samples { stamp_of, statement_of }

fn after(steps: [Step]) -> Draft {
  var draft = Draft(statement_of(1), stamp_of("bo"))
  for step in steps { draft.advance(step, draft.revision, stamp_of("sy")) }
  draft
}

expect after([:submit, :approve]).approved == stamp_of("sy")
expect after([:approve]) fails :wrong_status(:preparing)
expect after([:send_back("Why?")]) fails :wrong_status(:preparing)
expect after([:submit, :submit]) fails :wrong_status(:submitted)
expect after([:submit, :approve, :approve]) fails :wrong_status(:approved)
expect after([:submit, :send_back("Why?"), :approve]) fails :wrong_status(:returned)
expect after([:withdraw, :revise(statement_of(2))]) fails :wrong_status(:withdrawn)

test "an approval ends if the draft is revised, returned or withdrawn" {
  step: Step = each(:revise(statement_of(2)), :send_back("Why?"), :withdraw)
  expect after([:submit, :approve, step]).approved is none
}

test "a returned draft keeps its note while it's revised and approved" {
  draft = after([:submit, :send_back("Too low"), :revise(statement_of(2)), :submit, :approve])
  expect draft.revision == 2 and draft.statement.freight == 2 and draft.returned?.note == "Too low"
}

test "a supervisor can't approve a revision that they haven't seen" {
  var draft = after([:submit, :revise(statement_of(2)), :submit])
  expect draft.advance(:approve, 1, stamp_of("sy")) fails :stale_revision
}
