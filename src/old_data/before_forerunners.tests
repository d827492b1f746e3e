// Opens a data folder that the program wrote before lodgings looked at forerunners. Its one client
// has a power of attorney, and five invoices of 10 bolts for 100.00:
// - "H-1" and "h-1 " are undeclared.
// - J-1 is on the first declaration, and its replacement J-1R is on the second.
// - Two units of K-1 are on the third. The last draft is an approved amendment of that, which took
//   all 10 by giving no quantity.
import server/scenarios
import ../bodies { InvoiceBody, parts_of }
import ../scenes { figures, is_refusal, take_step }
import ./folders { with_old_data }

with scenarios

const old_files: [(Str, [u8])] = embed "before_forerunners/data/"
const old_replies: Str = embed "before_forerunners/replies.txt"

test "what was stored before forerunners reads exactly as it did" {
  with_old_data(old_files, stored => stored.expect_replies(old_replies))
}

test "of two old invoices that differ in case and spacing, each can be declared or replaced" {
  (declared, replaced, number) = each((0, 1, "h-1 "), (1, 0, "H-1"))
  with_old_data(old_files, stored => {
    desk = stored.desk
    draft = desk.post_draft(parts_of(stored.invoices[declared], [(1, none)]))
    expect desk.lodge(desk.path_of(draft)).status() == 201
    expect desk.post_invoice(InvoiceBody { number, replaces: stored.invoices[replaced] }).status()
      == 201
  })
}

test "an old invoice that's retyped is a duplicate" {
  with_old_data(old_files, stored => {
    for number in ["h-1", "j-1", "k - 1"] {
      expect is_refusal(stored.desk.post_invoice(InvoiceBody { number }), 409, "duplicate_invoice")
    }
  })
}

test "old declarations of an invoice and of its replacement can both have their freight amended" {
  with_old_data(old_files, stored => {
    desk = stored.desk
    for i in 0..2 {
      statement = parts_of(stored.invoices[2 + i], [(1, none)], "7")
      amendment = desk.post_amendment(stored.declarations[i], 0, statement)
      expect figures(desk.lodge(desk.path_of(amendment))) == ["10 100.00 1.000 7.00"]
    }
  })
}

test "an old amendment that took a whole line is lodged as it was approved" {
  with_old_data(old_files, stored => {
    lodged = take_step(stored.desk.broker, stored.drafts[3], "lodge")
    expect figures(lodged) == ["10 100.00 1.000 0.00"]
  })
}
