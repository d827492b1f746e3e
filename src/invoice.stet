// A supplier's invoice to a client. Once it's stored, it never changes.
import json { Json }
import ./amounts { Amount, Currency, max_lines, Quantity, Weight }
import ./people { Name, Stamp }

pub type Description = Text
  where it.size <= 500 and not it.is_blank(), "must be 1 to 500 bytes of text"

// One line of an invoice. The value and the weight are those of all its units together.
pub data Goods is Json {
  description: Description,
  value: Amount,
  weight_kg: Weight,
  quantity: Quantity = 1,
}

pub type Lines = List<Goods> where 1 <= it.size <= max_lines, "must have 1 to 999 lines"

// `number` is the supplier's own reference. `replaces` is the id of the invoice that this corrects.
pub data Invoice {
  number: Name,
  supplier: Name,
  currency: Currency,
  lines: Lines,
  recorded: Stamp,
  replaces: Text? = none,
}

// What duplicates have in common: the client's id, and the supplier and number, however they're
// typed.
pub type Reference = (Text, Text, Text)

pub fn Invoice.reference(self, client: Str) -> Reference {
  (client, comparable(@supplier), comparable(@number))
}

// Leaves out all Unicode white space, and the case of the letters A to Z.
fn comparable(typed: Str) -> Text {
  var kept = ""
  for char in typed.chars {
    if not char.is_space() { kept.push_char(char.lower_ascii()) }
  }

  kept
}
