// Opens a data folder that the program wrote before there were conversions, and compares the
// replies with those that it sent then. Its one client has a power of attorney, and an invoice with
// bolts for 200.00 and three nuts for 100.00. The bolts and one nut are on a lodged declaration,
// with freight of 10.00, and the other nuts are on an approved draft.
import server/scenarios
import ../bodies { parts_of }
import ../scenes { converted_figures, figures, take_step }
import ./folders { with_old_data }

with scenarios

const old_files: [(Str, [u8])] = embed "before_conversions/data/"
const old_replies: Str = embed "before_conversions/replies.txt"

test "an old declaration and draft read exactly as they did, and the draft can be lodged" {
  with_old_data(old_files, stored => {
    stored.expect_replies(old_replies)
    lodged = take_step(stored.desk.broker, stored.drafts[1], "lodge")
    expect figures(lodged) == ["2 66.67 25.000 5.00"] and not lodged.contains("converted")
  })
}

test "an amendment can add a conversion to an old declaration, and change nothing else" {
  with_old_data(old_files, stored => {
    (desk, invoice, declaration) = (stored.desk, stored.invoices[0], stored.declarations[0])
    original = desk.client.get(declaration)
    statement = parts_of(invoice, [(1, 1), (2, 1)]).at_rate("0.9")
    lodged = desk.lodge_amendment(declaration, 0, statement)
    expect lodged.int_at("version") == 1 and figures(lodged) == figures(original)
    expect converted_figures(lodged)
      == ["180.00 7.71 187.71", "30.00 1.29 31.29", "210.00 9.00 219.00"]

    expect desk.client.get("{declaration}/versions/0").body == original.body
    expect desk.left(invoice) == ["0 for 0.00", "2 for 66.67"]
  })
}
