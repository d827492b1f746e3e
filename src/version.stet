// One version of a declaration, as it was filed. Once it's stored, it never changes.
import ./people { Note, Stamp }
import ./statement { Statement }

// `draft` and `power` are the ids of the draft that it came from and of the power of attorney that
// it was lodged under. An amendment has a `reason`.
pub data Version {
  statement: Statement,
  reason: Note?,
  draft: Text,
  power: Text,
  prepared: Stamp,
  approved: Stamp,
  lodged: Stamp,
}
