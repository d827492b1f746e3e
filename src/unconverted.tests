// Opens a data folder that the program wrote before there were conversions, and compares the
// replies with those that it sent then. Its one client has a power of attorney, and an invoice with
// bolts for 200.00 and three nuts for 100.00. The bolts and one nut are on a lodged declaration,
// with freight of 10.00, and the other nuts are on an approved draft.
import json
import server/scenarios
import ./bodies { parts_of }
import ./scenes { converted_figures, figures, take_step, with_saved_desk }

with scenarios

const old_files: [(Str, [u8])] = embed "before_conversions/data/"
const old_declaration: Str = embed "before_conversions/declaration.json"
const old_declarations: Str = embed "before_conversions/declarations.json"
const old_draft: Str = embed "before_conversions/draft.json"
const old_drafts: Str = embed "before_conversions/drafts.json"

fn text_in(reply: Str, field: Str) -> Text { json.parse(reply).at(field).text() }

test "an old declaration and draft read exactly as they did, and the draft can be lodged" {
  with_saved_desk(old_files, desk => {
    declaration = "{desk.path}/declarations/{text_in(old_declaration, "declaration")}"
    draft = "{desk.path}/drafts/{text_in(old_draft, "id")}"
    expect desk.client.get(declaration).body == old_declaration
    expect desk.client.get(draft).body == old_draft
    expect desk.client.get("{desk.path}/declarations").body == old_declarations
    expect desk.client.get("{desk.path}/drafts").body == old_drafts

    lodged = take_step(desk.broker, draft, "lodge")
    expect figures(lodged) == ["2 66.67 25.000 5.00"] and not lodged.contains("converted")
  })
}

test "an amendment can add a conversion to an old declaration, and change nothing else" {
  with_saved_desk(old_files, desk => {
    declaration = "{desk.path}/declarations/{text_in(old_declaration, "declaration")}"
    original = desk.client.get(declaration)
    invoice = original.text_at("lines.0.invoice")
    statement = parts_of(invoice, [(1, 1), (2, 1)]).at_rate("0.9")
    lodged = desk.lodge_amendment(declaration, 0, statement)
    expect lodged.int_at("version") == 1 and figures(lodged) == figures(original)
    expect converted_figures(lodged)
      == ["180.00 7.71 187.71", "30.00 1.29 31.29", "210.00 9.00 219.00"]

    expect desk.client.get("{declaration}/versions/0").body == old_declaration
    expect desk.left(invoice) == ["0 for 0.00", "2 for 66.67"]
  })
}
