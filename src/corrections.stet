// An invoice is stored only once, and is corrected by storing another that replaces it.
import error
import ./access { Viewer }
import ./invoice { Invoice }
import ./ledger
import ./state { Key, State }

spec fn replaces(state: State, client: Str, newer: Str, older: Str) -> Bool {
  ledger.contents(state.invoices.row((client, newer))) is some(invoice)
    and invoice.replaces == older
}

pub fn is_replaced(state: State, key: Key) -> Bool {
  claim result == any id: Text { replaces(state, key.0, id, key.1) }

  replacement_of(state, key) is not none
}

// Returns the id of the invoice that replaced this one.
pub fn replacement_of(state: State, key: Key) -> Text? {
  claim result is not some(found) or replaces(state, key.0, found, key.1)
  claim every other: Text {
    if replaces(state, key.0, other, key.1) { result is some(found) and found <= other }
  }

  (try state.invoices.all_with_key(it => it.replaces, key).keys().first()).1
}

// Fails unless the invoice may be stored beside the client's others.
pub fn check_new(state: State, viewer: Viewer, invoice: Invoice) {
  if invoice.replaces is some(id) {
    if not state.invoices.has(viewer.key(id)) {
      unknown = error.new(422, "this client has no such invoice", code: "no_such_invoice")
      fail error.with_field(unknown, "replaces")
    }

    if is_replaced(state, viewer.key(id)) {
      fail error.conflict("that invoice has already been replaced", code: "already_replaced")
    }
  }

  // A correction may take a replaced invoice's number, which may have been typed in error. Several
  // unreplaced invoices can match, if they were stored before duplicates were refused.
  duplicates = state.invoices
    .all_with_key(it => it.references, invoice.reference(viewer.client()))
    .keys()
    .filter(key => invoice.replaces is none or not is_replaced(state, key))
  if not duplicates.is_empty() and not duplicates.any(key => invoice.replaces == key.1) {
    fail error.conflict(
      "an invoice already has this supplier and number",
      code: "duplicate_invoice",
    )
  }
}
