// A statement on its way to being lodged, and the steps that take it there.
import json { Json }
import server/store
import ./people { Note, Stamp }
import ./statement { Statement }

pub type Status = preparing | submitted | returned | approved | lodged | withdrawn
pub Status is Json

// A supervisor's reason for sending a draft back.
pub data Return is Json { by: Text, at: Moment, note: Note }

// What makes a draft an amendment. `based_on` is the version that its statement is to replace.
pub data Amends is Json { declaration: Text, based_on: Size, reason: Note }

// `revision` counts the statements that the draft has had, and `prepared` is the latest one's.
// `returned` is the last return, which is kept so that the next review can check it.
pub type Draft {
  pub readonly amends: Amends?,
  pub readonly statement: Statement,
  pub readonly prepared: Stamp,
  pub readonly revision: Int = 1,
  pub readonly status: Status = :preparing,
  pub readonly approved: Stamp? = none,
  pub readonly returned: Return? = none,
}
  claim (@approved is not none) == (@status is :approved | :lodged)

pub Draft is store.Row
pub Draft is Equal

pub fn Draft.new(take statement: Statement, prepared: Stamp, take amends: Amends? = none) -> Draft {
  Draft { amends, statement, prepared }
}

// The declaration and the version that lodging this draft makes. A new declaration takes its
// draft's id and begins at version 0, so amendment n is version n.
pub fn Draft.target(self, own_id: Str) -> (Text, Int) {
  if @amends is some(amends) { (amends.declaration, amends.based_on + 1) } else { (own_id, 0) }
}

// Says that this is `earlier`, with only its status changed to lodged.
pub spec fn Draft.is_lodged_from(self, earlier: Draft) -> Bool {
  self == Draft { ..earlier, status: :lodged }
}

pub type Step = revise(Statement) | submit | approve | send_back(Note) | lodge | withdraw

// The status that a step leads to, or none if the step can't be taken.
table next_status(status: Status, step: Step) -> Status? {
  :lodged or :withdrawn   | _             => none
  _                       | :revise(_)    => :preparing
  :preparing or :returned | :submit       => :submitted
  :submitted              | :approve      => :approved
  :submitted or :approved | :send_back(_) => :returned
  :approved               | :lodge        => :lodged
  _                       | :withdraw     => :withdrawn
  _                       | _             => none
}

pub type Refusal = stale_revision | wrong_status(Status)

// Fails unless `seen`, the revision that the user was looking at, is the current one, and the draft
// isn't final. Every step needs that, and a revision needs no more.
pub fn Draft.check_open(self, seen: Int) {
  claim succeeds == (seen == @revision and next_status(@status, :revise(@statement)) is not none)

  if seen != @revision { fail Refusal.stale_revision }
  if @status is :lodged | :withdrawn { fail Refusal.wrong_status(@status) }
}

pub fn Draft.advance(edit self, step: Step, seen: Int, stamp: Stamp) {
  claim @amends == old @amends
  claim if fails { self == old self }
  claim succeeds == (seen == old @revision and next_status(old @status, step) is not none)

  // A supervisor only ever approves the statement that they saw.
  claim if succeeds and @status is :approved {
    step is :approve and old @status is :submitted and seen == @revision and @approved == stamp
  }

  claim if succeeds and step is :lodge {
    old @status is :approved and @approved == old @approved and @statement == old @statement
  }

  // A revision and a return keep what they were given.
  claim if succeeds and step is :revise(revised) { @statement == revised }
  claim if succeeds and step is :send_back(given) { @returned?.note == given }

  // A different statement always has a new revision, and has to be approved afresh.
  claim @revision >= old @revision
  claim if @statement != old @statement { @revision > old @revision and @approved is none }

  @check_open(seen)
  status = next_status(@status, step) else fail Refusal.wrong_status(@status)
  match step {
    :revise(statement) => {
      @revision += 1
      @statement = statement
      @prepared = stamp
    }
    :send_back(note) => @returned = Return { by: stamp.by, at: stamp.at, note }
    :approve => @approved = stamp
    :submit | :lodge | :withdraw => {}
  }

  if status is not (:approved | :lodged) { @approved = none }
  @status = status
}
