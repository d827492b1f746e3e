// The routes for a client's invoices.
import error
import format
import json { Json }
import server/http { Created, Reply, Request, Response, SignedIn }
import server/private_rows { Private }
import server/verbs { Verbs }
import ../access { Viewer }
import ../amounts { Amount, Currency, Money, Quantity, Weight }
import ../balances
import ../corrections
import ../history
import ../invoice { Goods, Invoice, Lines }
import ../parts { Lot }
import ../people { Name, Stamp }
import ../state { database, State }
import ./paging { Listing, listing, Wanted }

pub fn add_routes(edit router: http.Router<Text>) {
  // This has room for the longest invoice, even if all of its text is escaped.
  router.with(http.Options { max_body: 4 << 20 }, group => {
    group.write("POST /clients/:client/invoices", add)
  })

  router.read("GET /clients/:client/invoices", list)
  router.read("GET /clients/:client/invoices/:id", show)
}

data NewInvoice is Json {
  number: Name,
  supplier: Name,
  currency: Currency,
  lines: Lines,
  replaces: Text?,
}

pub data Summary is Json {
  id: Text,
  number: Text,
  supplier: Text,
  currency: Text,
  value: Money,
  recorded: Stamp,
  replaces: Text?,
  replaced_by: Text?,
}

pub data LineView is Json {
  line: Int,
  description: Text,
  quantity: Quantity,
  value: Amount,
  weight_kg: Weight,
  quantity_left: Int,
  value_left: Money,
}

pub data InvoiceView is Json {
  summary: format.Flat<Summary>,
  lines: List<LineView>,
  declarations: List<Text>,
}

fn summary_of(state: State, viewer: Viewer, id: Str, invoice: Invoice) -> Summary {
  Invoice { number, supplier, currency, lines, recorded, replaces } = invoice
  value = lines.sum(goods => goods.value)
  replaced_by = corrections.replacement_of(state, viewer.key(id))
  Summary { id, number, supplier, currency, value, recorded, replaces, replaced_by }
}

fn lines_of(invoice: Invoice, left: [Lot]) -> List<LineView> {
  var lines = List<LineView>()
  for index, goods in invoice.lines {
    Goods { description, quantity, value, weight_kg } = goods
    Lot { quantity: quantity_left, value: value_left } = left[index]
    lines.push(LineView {
      line: index + 1,
      description,
      quantity,
      value,
      weight_kg,
      quantity_left,
      value_left,
    })
  }

  lines
}

fn view_of(state: State, viewer: Viewer, id: Str, invoice: Invoice) -> InvoiceView {
  InvoiceView {
    summary: format.Flat(summary_of(state, viewer, id, invoice)),
    lines: lines_of(invoice, balances.left_of(state, viewer, id, invoice)),
    declarations: history.current_with(state, viewer.key(id)).map(key => copy key.1),
  }
}

fn add(caller: SignedIn<Text>, request: Request, client: Str, new: NewInvoice) -> Response {
  database.write(request, caller, (state, tx) => {
    viewer = access.writer_for(state, tx, client, :record_invoice)
    NewInvoice { number, supplier, currency, lines, replaces } = new
    invoice = Invoice { number, supplier, currency, lines, recorded: access.stamp(tx), replaces }
    corrections.check_new(state, viewer, invoice)
    id = tx.new_id()
    state.invoices.insert(viewer.key(id), Private(client, invoice))
    balances.update_open(edit state, viewer, id)
    if replaces is some(replaced) { balances.update_open(edit state, viewer, replaced) }
    Created(view_of(state, viewer, id, invoice)).respond()
  })
}

// With `open=true`, a list has only the invoices that have units left.
data Filter is http.Query { open: Bool = false }

fn list(
  caller: SignedIn<Text>,
  request: Request,
  client: Str,
  wanted: Wanted,
  filter: Filter,
) -> Listing<Summary> {
  database.read(request, state => {
    viewer = access.viewer_for(state, caller, client)
    if filter.open {
      open = state.open_invoices.all().under(client)
      return listing(open.page(wanted.from, wanted.limit, (key, _) => {
        state.invoices.read(key, row => summary_of(state, viewer, key.1, viewer.open(row)))
      }))
    }

    rows = state.invoices.all().under(client)
    listing(
      rows.page(
        wanted.from,
        wanted.limit,
        ((_, id), row) => summary_of(state, viewer, id, viewer.open(row)),
      )
    )
  })
}

fn show(caller: SignedIn<Text>, request: Request, client: Str, id: Str) -> InvoiceView {
  database.read(request, state => find(state, caller, client, id))
}

pub fn find(state: State, caller: SignedIn<Text>, client: Str, id: Str) -> InvoiceView {
  viewer = access.viewer_for(state, caller, client)
  error.found(
    state.invoices.read(viewer.key(id), row => view_of(state, viewer, id, viewer.open(row)))
  )
}
