import random { Rng }
import tasks
import server/scenarios { kill, start }
import ./bodies { InvoiceBody }
import ./scenes { is_refusal, open_desk, with_server }

with scenarios

test "a duplicate has the same client, supplier and number, whatever its case and spacing" {
  with_server(() => {
    (acme, bolt) = (open_desk("acme"), open_desk("bolt"))
    first = acme.add_invoice(InvoiceBody { number: "E-1" })
    for number in ["E-1", "E-1 ", "e-1", "E - 1", "E-1\n", "E-1\u{a0}"] {
      expect is_refusal(acme.post_invoice(InvoiceBody { number }), 409, "duplicate_invoice")
    }

    for supplier in [" FORGE", "Forge "] {
      reply = acme.post_invoice(InvoiceBody { supplier, number: "E-1" })
      expect is_refusal(reply, 409, "duplicate_invoice")
    }

    expect bolt.post_invoice(InvoiceBody { number: "e-1" }).status() == 201
    for (supplier, number) in [("Forge", "E1"), ("Forge", "E-01"), ("ForgeE", "-1")] {
      expect acme.post_invoice(InvoiceBody { supplier, number }).status() == 201
    }

    retyped = acme.add_invoice(InvoiceBody { supplier: " FORGE", number: "e-1 ", replaces: first })
    shown = acme.client.get("{acme.path}/invoices/{retyped}")
    expect shown.text_at("supplier") == " FORGE" and shown.text_at("number") == "e-1 "
  })
}

test "an invoice is replaced once, by one of its own client's, and stays readable" {
  with_server(() => {
    (acme, bolt) = (open_desk("acme"), open_desk("bolt"))
    original = InvoiceBody { number: "B-1" }
    first = acme.add_invoice(original)
    correction = InvoiceBody { ..original, replaces: first }
    stray = InvoiceBody { ..original, replaces: "missing" }
    expect is_refusal(bolt.post_invoice(correction), 422, "no_such_invoice")
    expect is_refusal(acme.post_invoice(stray), 422, "no_such_invoice")
    expect not acme.client.get("{acme.path}/invoices/{first}").contains("replace")

    second = acme.post_invoice(correction)
    expect second.text_at("replaces") == first and not second.contains("replaced_by")

    kill()
    start([])
    expect acme.client.get("{acme.path}/invoices/{first}").text_at("replaced_by")
      == second.text_at("id")
    listed = acme.client.get("{acme.path}/invoices")
    expect listed.text_at("items.0.replaced_by") == second.text_at("id")
    expect listed.text_at("items.1.replaces") == first
    expect is_refusal(acme.post_invoice(correction), 409, "already_replaced")
    expect is_refusal(acme.post_invoice(original), 409, "duplicate_invoice")
  })
}

test "a replacement may change its number, but not to another invoice's" {
  with_server(() => {
    desk = open_desk("acme")
    mistyped = desk.add_invoice(InvoiceBody { number: "B-1" })
    _ = desk.post_invoice(InvoiceBody { number: "B-2" })
    taken = desk.post_invoice(InvoiceBody { number: "B-2", replaces: mistyped })
    expect is_refusal(taken, 409, "duplicate_invoice")
    expect desk.post_invoice(InvoiceBody { number: "B-3", replaces: mistyped }).status() == 201
  })
}

test "a replaced invoice's number can only be used again through a correction" {
  with_server(() => {
    desk = open_desk("acme")
    first = desk.add_invoice(InvoiceBody { number: "F-1" })
    expect desk.post_invoice(InvoiceBody { number: "F-1R", replaces: first }).status() == 201
    for number in ["F-1", "f-1"] {
      expect is_refusal(desk.post_invoice(InvoiceBody { number }), 409, "duplicate_invoice")
    }

    stand_in = desk.add_invoice(InvoiceBody { number: "F-2" })
    expect desk.post_invoice(InvoiceBody { number: "F-1", replaces: stand_in }).status() == 201
  })
}

test "when two brokers store or replace one invoice at once, only one does" {
  is_correction = each(false, true)
  with_server(() => {
    desk = open_desk("acme")
    replaces = if is_correction {
      some(desk.add_invoice(InvoiceBody { number: "B-1" }))
    } else {
      none
    }

    body = InvoiceBody { number: "B-1", replaces }
    replies = simulate(only: [], () => tasks.map_index(2, _ => desk.post_invoice(body)))
    code = if is_correction { "already_replaced" } else { "duplicate_invoice" }
    expect replies.count(reply => reply.status() == 201) == 1
    expect replies.count(reply => is_refusal(reply, 409, code)) == 1
  })
}

// All of Unicode's white space.
const spaces =
  "\t\n\u{b}\u{c}\r \u{85}\u{a0}\u{1680}\u{2000}\u{2001}\u{2002}\u{2003}\u{2004}\u{2005}"
    + "\u{2006}\u{2007}\u{2008}\u{2009}\u{200a}\u{2028}\u{2029}\u{202f}\u{205f}\u{3000}"

// Each has the ways to type one sign. No two signs are the same, however alike they look.
const signs: List<Text> = [
  "aA",
  "kK",
  "zZ",
  "\u{212a}",
  "é",
  "É",
  "@",
  "`",
  "[",
  "\{",
  "-",
  "0",
  "\u{1f}",
  "\u{200b}",
  "\u{feff}",
]

fn one_char(edit rng: Rng, choices: Str) -> Char {
  rng.choice(choices.char_list()) else panic("there are choices")
}

// Types each sign in any of its ways, with any white space around them.
fn typed(edit rng: Rng, meant: [Str]) -> Text {
  var text = ""
  for i in 0..=meant.size {
    for _ in 0..rng.below(3) { text.push_char(one_char(edit rng, spaces)) }
    if meant.get(i) is some(sign) { text.push_char(one_char(edit rng, sign)) }
  }

  text
}

// A stored invoice, with the signs that tell its supplier and its number from others.
data Keyed { id: Text, meant: (Int, Int), is_replaced: Bool = false }

test "however invoices are typed and corrected, just the duplicates are refused" (seed: u32) {
  set_time_limit(5m)
  with_server(() => {
    desk = open_desk("acme")
    var rng = random.new(seed), stored = List<Keyed>()
    for _ in 0..60 {
      meant = (rng.below(2), rng.below(signs.size))
      unreplaced = stored.filter(it => not it.is_replaced)
      replaces: Text? = if rng.below(2) == 0 { rng.choice(unreplaced)?.id } else { none }
      supplier = typed(edit rng, ["fF", signs[meant.0]])
      number = typed(edit rng, [signs[meant.1], "1"])
      reply = desk.post_invoice(InvoiceBody { supplier, number, replaces })

      compared = if replaces is none { stored } else { unreplaced }
      matches = compared.filter(it => it.meant == meant)
      if matches.is_empty() or matches.any(it => replaces == it.id) {
        expect reply.text_at("supplier") == supplier and reply.text_at("number") == number
        if edit stored.first_where(it => replaces == it.id) is some(corrected) {
          corrected.is_replaced = true
        }

        stored.push(Keyed { id: reply.text_at("id"), meant })
      } else {
        expect is_refusal(reply, 409, "duplicate_invoice")
      }
    }
  })
}
