// Opens a data folder that the program wrote before lines had quantities. Its one client has a
// power of attorney, and the invoice A-1 stored twice, with bolts for 100.00 and nuts for 50.00. Of
// the first copy, the bolts are on two declarations. The second had the nuts too, until it was
// amended. The last two drafts are approved, and have the bolts of the first copy and of the
// second.
import server/scenarios { kill, start }
import ../bodies { InvoiceBody, parts_of }
import ../scenes { figures, is_about_line, is_refusal, take_step }
import ./folders { with_old_data }

with scenarios

const old_files: [(Str, [u8])] = embed "before_quantities/data/"

test "old versions keep their figures, with a quantity of 1" {
  with_old_data(old_files, stored => {
    versions = [(0, 0), (1, 0), (1, 1)].map(((declaration, number)) => {
      figures(stored.desk.client.get("{stored.declarations[declaration]}/versions/{number}"))
    })

    expect versions == [
      ["1 100.00 10.000 10.00"],
      ["1 100.00 10.000 20.00", "1 50.00 5.000 10.00"],
      ["1 100.00 10.000 20.00"],
    ]
  })
}

test "an old line that was lodged twice has nothing left, and one that was dropped has it all" {
  with_old_data(old_files, stored => {
    // The second start mustn't count them again.
    for _ in 0..2 {
      expect stored.desk.left(stored.invoices[0]) == ["0 for 0.00", "1 for 50.00"]
      expect stored.desk.left(stored.invoices[1]) == ["1 for 100.00", "1 for 50.00"]
      expect stored.desk.declarations_with(stored.invoices[0]) == stored.declarations
      expect stored.desk.open_invoices() == stored.invoices
      kill()
      start([])
    }
  })
}

test "a line that was lodged twice can be kept by both declarations, and taken by no other" {
  with_old_data(old_files, stored => {
    (desk, invoice) = (stored.desk, stored.invoices[0])
    bolts = parts_of(invoice, [(1, none)], "7")
    for based_on, declaration in stored.declarations {
      amendment = desk.post_amendment(declaration, based_on, bolts)
      expect figures(desk.lodge(desk.path_of(amendment))) == ["1 100.00 10.000 7.00"]
    }

    expect is_about_line(desk.post_draft(bolts), "not_enough_left", invoice, 1)
    expect is_about_line(
      take_step(desk.broker, stored.drafts[3], "lodge"),
      "not_enough_left",
      invoice,
      1,
    )
    expect take_step(desk.broker, stored.drafts[4], "lodge").status() == 201

    nuts = desk.post_draft(parts_of(invoice, [(2, none)]))
    expect figures(desk.lodge(desk.path_of(nuts))) == ["1 50.00 5.000 10.00"]
    expect desk.open_invoices() == [stored.invoices[1]]
  })
}

test "a line that was lodged twice is only freed once both declarations drop it" {
  with_old_data(old_files, stored => {
    desk = stored.desk
    for i, declaration in stored.declarations {
      expect desk.left(stored.invoices[0])[0] == "0 for 0.00"
      other = parts_of(stored.invoices[1], [(i + 1, none)])
      _ = desk.lodge_amendment(declaration, i, other)
    }

    expect desk.left(stored.invoices[0])[0] == "1 for 100.00"
  })
}

test "either of two old duplicates can be replaced under the same number" {
  which = each(0, 1)
  with_old_data(old_files, stored => {
    again = InvoiceBody { number: "A-1" }
    expect is_refusal(stored.desk.post_invoice(again), 409, "duplicate_invoice")
    correction = InvoiceBody { ..again, replaces: stored.invoices[which] }
    expect stored.desk.post_invoice(correction).status() == 201
  })
}
