import ./samples { draft_after, stamp_of, statement_of }

expect draft_after([:submit, :approve]).approved == stamp_of("supervisor")
expect draft_after([:approve]) fails :wrong_status(:preparing)
expect draft_after([:send_back("Why?")]) fails :wrong_status(:preparing)
expect draft_after([:submit, :submit]) fails :wrong_status(:submitted)
expect draft_after([:submit, :approve, :approve]) fails :wrong_status(:approved)
expect draft_after([:submit, :send_back("Why?"), :approve]) fails :wrong_status(:returned)
expect draft_after([:withdraw, :revise(statement_of(2))]) fails :wrong_status(:withdrawn)

test "an approval ends if the draft is revised, returned or withdrawn" {
  step: Step = each(:revise(statement_of(2)), :send_back("Why?"), :withdraw)
  expect draft_after([:submit, :approve, step]).approved is none
}

test "a returned draft keeps its note while it's revised and approved" {
  draft = draft_after([:submit, :send_back("Too low"), :revise(statement_of(2)), :submit, :approve])
  expect draft.revision == 2 and draft.statement.freight == 2 and draft.returned?.note == "Too low"
}

test "a supervisor can't approve a revision that they haven't seen" {
  var draft = draft_after([:submit, :revise(statement_of(2)), :submit])
  expect draft.advance(:approve, 1, stamp_of("supervisor")) fails :stale_revision
}
