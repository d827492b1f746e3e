import json
import random { Rng }
import tasks
import server/scenarios { kill, Reply, start }
import ./scenes { Desk, is_refusal, open_desk, with_server }

with scenarios

fn store(desk: Desk, supplier: Str, number: Str, replaces: Text? = none) -> Reply {
  var body = json.object().put("supplier", supplier).put("number", number).put("currency", "USD")
  if replaces is some(id) { body = body.put("replaces", id) }
  line = json.object().put("description", "Bolts").put("value", 1).put("weight_kg", 1).finish()
  desk.broker.post("{desk.path}/invoices", "{body.finish().trim_suffix("}")},\"lines\":[{line}]}")
}

test "a duplicate has the same client, supplier and number, whatever its case and spacing" {
  with_server(() => {
    (acme, bolt) = (open_desk("acme"), open_desk("bolt"))
    first = store(acme, "Forge", "E-1").text_at("id")
    for number in ["E-1", "E-1 ", "e-1", "E - 1", "E-1\n", "E-1\u{a0}"] {
      expect is_refusal(store(acme, "Forge", number), 409, "duplicate_invoice")
    }

    for supplier in [" FORGE", "Forge "] {
      expect is_refusal(store(acme, supplier, "E-1"), 409, "duplicate_invoice")
    }

    expect store(bolt, "Forge", "e-1").status() == 201
    for (supplier, number) in [("Forge", "E1"), ("Forge", "E-01"), ("ForgeE", "-1")] {
      expect store(acme, supplier, number).status() == 201
    }

    retyped = store(acme, " FORGE", "e-1 ", first).text_at("id")
    shown = acme.client.get("{acme.path}/invoices/{retyped}")
    expect shown.text_at("supplier") == " FORGE" and shown.text_at("number") == "e-1 "
  })
}

test "an invoice is replaced once, by one of its own client's, and stays readable" {
  with_server(() => {
    (acme, bolt) = (open_desk("acme"), open_desk("bolt"))
    first = store(acme, "Forge", "B-1").text_at("id")
    expect is_refusal(store(bolt, "Forge", "B-1", first), 422, "no_such_invoice")
    expect is_refusal(store(acme, "Forge", "B-1", "missing"), 422, "no_such_invoice")
    expect not acme.client.get("{acme.path}/invoices/{first}").contains("replace")

    second = store(acme, "Forge", "B-1", first)
    expect second.text_at("replaces") == first and not second.contains("replaced_by")

    kill()
    start([])
    expect acme.client.get("{acme.path}/invoices/{first}").text_at("replaced_by")
      == second.text_at("id")
    listed = acme.client.get("{acme.path}/invoices")
    expect listed.text_at("items.0.replaced_by") == second.text_at("id")
    expect listed.text_at("items.1.replaces") == first
    expect is_refusal(store(acme, "Forge", "B-1", first), 409, "already_replaced")
    expect is_refusal(store(acme, "Forge", "B-1"), 409, "duplicate_invoice")
  })
}

test "a replacement may change its number, but not to another invoice's" {
  with_server(() => {
    desk = open_desk("acme")
    mistyped = store(desk, "Forge", "B-1").text_at("id")
    _ = store(desk, "Forge", "B-2")
    expect is_refusal(store(desk, "Forge", "B-2", mistyped), 409, "duplicate_invoice")
    expect store(desk, "Forge", "B-3", mistyped).status() == 201
  })
}

test "a replaced invoice's number can only be used again through a correction" {
  with_server(() => {
    desk = open_desk("acme")
    expect store(desk, "Forge", "F-1R", store(desk, "Forge", "F-1").text_at("id")).status() == 201
    for number in ["F-1", "f-1"] {
      expect is_refusal(store(desk, "Forge", number), 409, "duplicate_invoice")
    }

    expect store(desk, "Forge", "F-1", store(desk, "Forge", "F-2").text_at("id")).status() == 201
  })
}

test "when two brokers store or replace one invoice at once, only one does" {
  is_correction = each(false, true)
  with_server(() => {
    desk = open_desk("acme")
    replaces = if is_correction { some(store(desk, "Forge", "B-1").text_at("id")) } else { none }
    replies =
      simulate(only: [], () => tasks.map_index(2, _ => store(desk, "Forge", "B-1", replaces)))
    code = if is_correction { "already_replaced" } else { "duplicate_invoice" }
    expect replies.count(reply => reply.status() == 201) == 1
    expect replies.count(reply => is_refusal(reply, 409, code)) == 1
  })
}

// All of Unicode's white space.
const spaces =
  "\t\n\u{b}\u{c}\r \u{85}\u{a0}\u{1680}\u{2000}\u{2001}\u{2002}\u{2003}\u{2004}\u{2005}"
    + "\u{2006}\u{2007}\u{2008}\u{2009}\u{200a}\u{2028}\u{2029}\u{202f}\u{205f}\u{3000}"

// Each has the ways to type one sign. No two signs are the same, however alike they look.
const signs: List<Text> = [
  "aA",
  "kK",
  "zZ",
  "\u{212a}",
  "é",
  "É",
  "@",
  "`",
  "[",
  "\{",
  "-",
  "0",
  "\u{1f}",
  "\u{200b}",
  "\u{feff}",
]

fn one_char(edit rng: Rng, choices: Str) -> Char {
  rng.choice(choices.char_list()) else panic("there are choices")
}

// Types each sign in any of its ways, with any white space around them.
fn typed(edit rng: Rng, meant: [Str]) -> Text {
  var text = ""
  for i in 0..=meant.size {
    for _ in 0..rng.below(3) { text.push_char(one_char(edit rng, spaces)) }
    if meant.get(i) is some(sign) { text.push_char(one_char(edit rng, sign)) }
  }

  text
}

// A stored invoice, with the signs that tell its supplier and its number from others.
data Keyed { id: Text, meant: (Int, Int), is_replaced: Bool = false }

test "however invoices are typed and corrected, just the duplicates are refused" (seed: u32) {
  set_time_limit(5m)
  with_server(() => {
    desk = open_desk("acme")
    var rng = random.new(seed), stored = List<Keyed>()
    for _ in 0..60 {
      meant = (rng.below(2), rng.below(signs.size))
      unreplaced = stored.filter(it => not it.is_replaced)
      replaces: Text? = if rng.below(2) == 0 { rng.choice(unreplaced)?.id } else { none }
      supplier = typed(edit rng, ["fF", signs[meant.0]])
      number = typed(edit rng, [signs[meant.1], "1"])
      reply = store(desk, supplier, number, replaces)

      compared = if replaces is none { stored } else { unreplaced }
      matches = compared.filter(it => it.meant == meant)
      if matches.is_empty() or matches.any(it => replaces == it.id) {
        expect reply.text_at("supplier") == supplier and reply.text_at("number") == number
        if edit stored.first_where(it => replaces == it.id) is some(corrected) {
          corrected.is_replaced = true
        }

        stored.push(Keyed { id: reply.text_at("id"), meant })
      } else {
        expect is_refusal(reply, 409, "duplicate_invoice")
      }
    }
  })
}
