// An invoice is stored only once, and is corrected by storing another that replaces it.
import error
import ./access { Viewer }
import ./invoice { Invoice }
import ./state { Key, State }

pub fn is_replaced(state: State, key: Key) -> Bool {
  state.invoices.count_by(it => it.replaces, key) > 0
}

// Returns the id of the invoice that replaced this one.
pub fn replacement_of(state: State, viewer: Viewer, id: Str) -> Text? {
  (try state.invoices.all_with_key(it => it.replaces, viewer.key(id)).keys().first()).1
}

// Fails unless the invoice may be stored beside the client's others.
pub fn check_new(state: State, viewer: Viewer, invoice: Invoice) {
  if invoice.replaces is some(id) {
    if not state.invoices.has(viewer.key(id)) {
      unknown = error.new(422, "this client has no such invoice", code: "no_such_invoice")
      fail error.with_field(unknown, "replaces")
    }

    if is_replaced(state, viewer.key(id)) {
      fail error.conflict("that invoice has already been replaced", code: "already_replaced")
    }
  }

  // There can be several, if they were stored before duplicates were refused.
  reference = (copy viewer.client(), copy invoice.supplier, copy invoice.number)
  duplicates = state.invoices
    .all_with_key(it => it.references, reference)
    .keys()
    .filter(key => not is_replaced(state, key))
  if not duplicates.is_empty() and not duplicates.any(key => invoice.replaces == key.1) {
    fail error.conflict(
      "an invoice already has this supplier and number",
      code: "duplicate_invoice",
    )
  }
}
