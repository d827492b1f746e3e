import ../invoice { Invoice }
import ../parts { Lot }
import ../samples { bolts, stamp_of, statement_of }
import ../version { Version }

test "old data gets the same balances, however its count is split into batches" {
  (batch_lines, batches) = each((1, 3), (2, 2), (3, 1), (4, 1))
  (clients, by) = (["acme", "bolt", "core"], stamp_of("broker"))
  var state = State {}
  for declarations, client in clients {
    invoice = Invoice {
      number: "A",
      supplier: "Forge",
      currency: "USD",
      lines: [bolts()],
      recorded: by,
    }

    state.invoices.insert((client, "1"), Private(client, invoice))
    version = Version {
      statement: statement_of(1),
      reason: none,
      draft: "d",
      power: "p",
      prepared: by,
      approved: by,
      lodged: by,
    }

    for id in 0..declarations {
      for number in 0..2 {
        state.versions.insert((client, "{id}", number), Private(client, version))
      }
    }
  }

  for _ in 0..batches {
    expect state.count is not :done
    count_batch(edit state, batch_lines)
  }

  expect state.count is :done
  expect state.balances.all().to_list() == [
    (("bolt", "1", 1), Private("bolt", Lot { quantity: 0, value: 0 })),
    (("core", "1", 1), Private("core", Lot { quantity: -1, value: -10 })),
  ]
}
