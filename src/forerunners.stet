// An invoice's forerunners are those that it replaces, directly or through other corrections. They
// have the same goods, so while one of them is declared, the invoice is held up.
import error
import ./access { Viewer }
import ./forerunners_spec { corrects, earlier, is_held_up }
import ./history
import ./parts { lot_in }
import ./state { State, VersionKey }
import ./statement { Statement }

// Fails if the statement adds units of an invoice that's held up, unless it moves over to that
// invoice. `base` is the statement that it amends, if it does.
pub fn check_lodging(state: State, viewer: Viewer, base: Statement?, stated: Statement) {
  claim succeeds
    == every line in stated.lines { not is_held_up(state, viewer.client(), base, stated, line) }

  var cleared = Set<Text>()  // so that each invoice's forerunners are only looked up once
  for line in stated.lines {
    invariant every other: Text {
      if cleared.has(other) {
        forerunners_spec.may_add(state, viewer.client(), base, stated, other)
      }
    }

    id = line.source.invoice
    if line.goods.quantity <= lot_in(base, line.source).quantity or cleared.has(id) { continue }
    if not may_add(state, viewer, base, stated, id) {
      pending =
        error.conflict("an invoice that it corrects is still declared", code: "correction_pending")
      fail error.with_field(pending, "invoice {id}")
    }

    cleared.add(id)
  }
}

fn may_add(state: State, viewer: Viewer, base: Statement?, stated: Statement, id: Str) -> Bool {
  claim result == forerunners_spec.may_add(state, viewer.client(), base, stated, id)

  forerunners = forerunners_of(state, viewer, id)
  moves_over =
    base is some(amended) and has_any(amended, forerunners) and not has_any(stated, forerunners)
  moves_over or not is_any_declared(state, viewer, forerunners)
}

// The walk ends, since an invoice only replaces one that was stored before it.
fn forerunners_of(state: State, viewer: Viewer, id: Str) -> Set<Text> {
  claim every other: Text {
    result.has(other) == corrects(state, viewer.client(), id, other)
  }

  var found = List<Text>(), oldest: Text = id
  while direct_forerunner(state, viewer, oldest) is some(older) {
    invariant earlier(state.invoices, viewer.client(), id, found.size) == oldest
    invariant every i in 0..found.size {
      earlier(state.invoices, viewer.client(), id, i + 1) == found[i]
    }

    found.push(older)
    oldest = older
  }

  prove every steps: Int {
    if steps > 0 {
      earlier(state.invoices, viewer.client(), id, steps) == found.get(steps - 1)
    }
  } by {
    forerunners_spec.stays_ended(state.invoices, viewer.client(), id, found.size + 1, steps)
  }

  Set.of(found)
}

// Returns the id of the invoice that this one replaces.
fn direct_forerunner(state: State, viewer: Viewer, id: Str) -> Text? {
  state.invoices.read(viewer.key(id), row => copy viewer.open(row).replaces)
    else panic("the invoice is stored")
}

fn has_any(stated: Statement, invoices: Set<Text>) -> Bool {
  not invoices.is_empty() and stated.lines.any(line => invoices.has(line.source.invoice))
}

fn is_any_declared(state: State, viewer: Viewer, invoices: Set<Text>) -> Bool {
  claim result == any key: VersionKey {
    key.0 == viewer.client()
      and not history.is_superseded(state, key)
      and forerunners_spec.statement_at(state, key) is some(stated)
      and any line in stated.lines { invoices.has(line.source.invoice) }
  }

  invoices.any(id => not history.current_with(state, viewer.key(id)).is_empty())
}
