// The one-time count of data that was saved before there were balances. It reads every client's
// records, but shows them to nobody.
import server/private_rows { Private }
import server/rules
import ../balances
import ../history
import ../parts { lot_of }
import ../state { database, Key, State }

// Call this before serving any request. Only the first start has anything to count, so later ones
// work on a full disk.
pub fn count_balances() {
  while database.state().count is not :done {
    database.change(rules.no_caller(), (state, _) => count_batch(edit state))
  }
}

// Counts the next invoices, until they come to so many lines.
fn count_batch(edit state: State, batch_lines: Size = 10_000) {
  :from(first) = state.count else return
  var lines = 0
  for key in state.invoices.all().from(first).limit(batch_lines + 1).keys() {
    if lines >= batch_lines {
      state.count = :from(key)
      return
    }

    lines += count_invoice(edit state, key)
  }

  state.count = :done
}

// Works out an invoice's balances from the versions alone. Returns how many lines it has.
fn count_invoice(edit state: State, key: Key) -> Size {
  (client, id) = key
  var left = state.invoices.read(key, row => opened(row, client).lines.map(goods => lot_of(goods)))
    else panic("the invoice is stored")
  var declared = Set<Int>()
  for current in history.current_with(state, key) {
    lines = state.versions.read(
      current,
      row => opened(row, client).statement.lines.filter(line => line.source.invoice == id),
    ) else panic("the version was just found")
    for line in lines {
      number = line.source.line
      left[number - 1] = left[number - 1].minus(lot_of(line.goods))
      declared.add(number)
    }
  }

  for number in declared {
    state.balances.put((client, id, number), Private(client, left[number - 1]))
  }

  balances.list_if_open(edit state, key, left.size)
  left.size
}

fn opened<T>(row: Private<T>, client: Str) -> read T {
  from row

  row.read(private_rows.read_as(client))
    else panic("a record belongs to the client that it's filed under")
}
