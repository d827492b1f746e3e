// An invoice's forerunners are those that it replaces, directly or through other corrections. They
// have the same goods, so while one of them is declared, the invoice is held up.
import error
import ./access { Viewer }
import ./filing
import ./parts { lot_in }
import ./state { State }
import ./statement { Statement }

// Fails if the statement adds units of an invoice that's held up, unless it moves over to that
// invoice. `base` is the statement that it amends, if it does.
pub fn check_lodging(state: State, viewer: Viewer, base: Statement?, stated: Statement) {
  added = stated.lines.filter(line => line.goods.quantity > lot_in(base, line.source).quantity)
  for id in Set.of(added.map(line => copy line.source.invoice)) {
    forerunners = forerunners_of(state, viewer, id)
    moves_over =
      base is some(amended) and has_any(amended, forerunners) and not has_any(stated, forerunners)
    if not moves_over and forerunners.any(forerunner => is_declared(state, viewer, forerunner)) {
      pending =
        error.conflict("an invoice that it corrects is still declared", code: "correction_pending")
      fail error.with_field(pending, "invoice {id}")
    }
  }
}

// The walk ends, since an invoice only replaces one that was stored before it.
fn forerunners_of(state: State, viewer: Viewer, id: Str) -> Set<Text> {
  var found = Set<Text>(), oldest: Text = id
  while replaced(state, viewer, oldest) is some(older) {
    found.add(older)
    oldest = older
  }

  found
}

fn replaced(state: State, viewer: Viewer, id: Str) -> Text? {
  state.invoices.read(viewer.key(id), row => copy viewer.open(row).replaces)
    else panic("the invoice is stored")
}

fn has_any(stated: Statement, invoices: Set<Text>) -> Bool {
  not invoices.is_empty() and stated.lines.any(line => invoices.has(line.source.invoice))
}

fn is_declared(state: State, viewer: Viewer, id: Str) -> Bool {
  not filing.versions_with(state, viewer.key(id)).is_empty()
}
