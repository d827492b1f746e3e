// Compares the server with a plain model of drafts, amendments, lodgings and corrections, which
// adds up every declaration afresh. The lines have few units and awkward values, so that drafts
// often compete for the last of them.
import random { Rng }
import server/scenarios { kill, Reply, start }
import ./bodies { GoodsBody, InvoiceBody, PartBody, StatementBody }
import ./scenes {
  declaration_of, Desk, is_about_line, is_pending, is_refusal, open_desk, take_step, with_server,
}

with scenarios

// Every invoice has the same two whole lines.
data Whole { units: Int, cents: Int, grams: Int }
data Part { invoice: Text, line: Int, units: Int, cents: Int = 0, grams: Int = 0 }
data Declaration { version: Int, parts: List<Part> }

// `declaration` is the one that lodging it makes or amends, and `version` the number that it gets.
data Approved { path: Text, revision: Int, declaration: Text, version: Int, parts: List<Part> }

const lines = [Whole { units: 7, cents: 10, grams: 100 }, Whole { units: 3, cents: 100, grams: 2 }]

const goods = [
  GoodsBody { description: "Pins", quantity: "7", value: "0.10", weight_kg: "0.1" },
  GoodsBody { description: "Nuts", quantity: "3", value: "1", weight_kg: "0.002" },
]

type Model {
  desk: Desk,
  rng: Rng,
  invoices: List<Text> = [],
  replaced: Set<Text> = Set(),
  forerunners: Map<Text, List<Text>> = Map(),
  declarations: Map<Text, Declaration> = Map(),
  drafts: List<Approved> = [],
}

fn Part.is_of(self, other: Part) -> Bool { @invoice == other.invoice and @line == other.line }

// The units and cents of the part's line that are on declarations other than `own`.
fn Model.declared(self, part: Part, own: Str) -> (Int, Int) {
  var units = 0, cents = 0
  for path, declaration in @declarations {
    for other in declaration.parts {
      if path != own and other.is_of(part) {
        units += other.units
        cents += other.cents
      }
    }
  }

  (units, cents)
}

fn Model.left(self, part: Part, own: Str) -> (Int, Int) {
  if @replaced.has(part.invoice) { return (0, 0) }
  (units, cents) = @declared(part, own)
  (lines[part.line - 1].units - units, lines[part.line - 1].cents - cents)
}

// The cents that the declaration has on that line, if the part keeps its quantity.
fn Model.kept(self, part: Part, own: Str) -> Int? {
  (try @declarations.get(own)).parts.first_where(
    it => it.is_of(part) and it.units == part.units
  )?.cents
}

fn Model.first_short(self, parts: [Part], own: Str) -> Part? {
  parts.first_where(part => @kept(part, own) is none and part.units > @left(part, own).0)
}

fn Model.parts_of(self, declaration: Str) -> List<Part> {
  @declarations.get(declaration)?.parts else []
}

fn Model.has_forerunner(self, parts: [Part], invoice: Str) -> Bool {
  parts.any(part => @forerunners[invoice].has(part.invoice))
}

// The first part that adds units while a forerunner of its invoice is declared, without moving
// over.
fn Model.first_held_up(self, draft: Approved) -> Part? {
  amended = @parts_of(draft.declaration)
  draft.parts.first_where(part => {
    adds_units = not amended.any(it => it.is_of(part) and it.units >= part.units)
    is_declared = @declarations.any((_, other) => @has_forerunner(other.parts, part.invoice))
    moves_over =
      @has_forerunner(amended, part.invoice) and not @has_forerunner(draft.parts, part.invoice)
    adds_units and is_declared and not moves_over
  })
}

fn Model.is_outdated(self, draft: Approved) -> Bool {
  draft.version > 0 and @declarations.get(draft.declaration)?.version != draft.version - 1
}

// Picks some lines of the newest three invoices, in order.
fn Model.pick_parts(edit self) -> List<Part> {
  var parts = List<Part>()
  while parts.is_empty() {
    for invoice in copy @invoices.last_items(3) {
      for line in 1..=2 {
        if @rng.below(4) == 0 {
          parts.push(Part { invoice, line, units: max(@rng.below(4), 1) })
        }
      }
    }
  }

  parts
}

// It often leaves out a quantity that goes without saying.
fn Model.statement_of(edit self, parts: [Part], own: Str) -> StatementBody {
  wanted = parts.map(part => {
    implied =
      @parts_of(own).first_where(it => it.is_of(part))?.units else lines[part.line - 1].units
    is_given = part.units != implied or @rng.below(2) == 0
    quantity: Text? = if is_given { "{part.units}" } else { none }
    PartBody { invoice: part.invoice, line: part.line, quantity }
  })

  StatementBody { lines: wanted }
}

fn units_at(reply: Reply, path: Str) -> Int {
  reply.json_at(path).replace(".", "").to_int() else panic("it's a number")
}

fn shown_parts(reply: Reply) -> List<Part> {
  List.filled_by(reply.int_at("lines.size"), i => Part {
    invoice: reply.text_at("lines.{i}.invoice"),
    line: reply.int_at("lines.{i}.line"),
    units: reply.int_at("lines.{i}.quantity"),
    cents: units_at(reply, "lines.{i}.value"),
    grams: units_at(reply, "lines.{i}.weight_kg"),
  })
}

// Checks the reply to making or revising a draft, and has the draft approved if there is one.
fn Model.expect_drafted(edit self, reply: Reply, wanted: [Part], own: Str, version: Int) {
  if @first_short(wanted, own) is some(short) {
    expect is_about_line(reply, "not_enough_left", short.invoice, short.line)
    return
  }

  parts = wanted.map(part => {
    ((units, cents), whole) = (@left(part, own), lines[part.line - 1])
    Part {
      ..part,
      cents: @kept(part, own) else (cents * part.units / units),
      grams: whole.grams * part.units / whole.units,
    }
  })

  expect shown_parts(reply) == parts
  (path, revision) = (@desk.path_of(reply), reply.int_at("revision"))
  @desk.get_approved(path, revision)
  declaration = if version == 0 { declaration_of(path) } else { copy own }
  @drafts.retain(draft => draft.path != path)
  @drafts.push(Approved { path, revision, declaration, version, parts })
}

// Makes up to three drafts of the same parts, since it takes rivals to make a value stale.
fn Model.draft(edit self) {
  parts = @pick_parts()
  for _ in 0..=@rng.below(3) {
    statement = @statement_of(parts, "")
    @expect_drafted(@desk.post_draft(statement), parts, "", 0)
  }
}

fn Model.amend(edit self) {
  path = copy (@rng.choice(@declarations.keys()) else return)
  current = copy (@declarations.get(path) else panic("it was just chosen"))
  var parts = if @rng.below(3) == 0 { @pick_parts() } else { copy current.parts }
  parts[0].units = 1 + @rng.below(3)
  statement = @statement_of(parts, path)
  reply = @desk.post_amendment(path, current.version, statement)
  @expect_drafted(reply, parts, path, current.version + 1)
}

fn Model.revise(edit self) {
  draft = copy (@rng.choice(@drafts) else return)
  statement = @statement_of(draft.parts, draft.declaration)
  reply = @desk.post_revision(draft.path, statement, draft.revision)
  if @is_outdated(draft) {
    expect is_refusal(reply, 409, "outdated_amendment")
  } else {
    @expect_drafted(reply, draft.parts, draft.declaration, draft.version)
  }
}

fn Model.lodge(edit self) {
  draft = copy (@rng.choice(@drafts.last_items(3)) else return)
  reply = take_step(@desk.broker, draft.path, "lodge", draft.revision)
  changed = draft.parts.first_where(part => {
    (units, cents) = @left(part, draft.declaration)
    @kept(part, draft.declaration) is none
      and (part.cents > cents or (part.units == units and part.cents != cents))
  })

  if @is_outdated(draft) {
    expect is_refusal(reply, 409, "outdated_amendment")
  } else if @first_short(draft.parts, draft.declaration) is some(short) {
    expect is_about_line(reply, "not_enough_left", short.invoice, short.line)
  } else if changed is some(part) {
    expect is_about_line(reply, "balance_changed", part.invoice, part.line)
  } else if @first_held_up(draft) is some(held_up) {
    expect is_pending(reply, held_up.invoice)
  } else {
    expect reply.status() == 201 and shown_parts(reply) == draft.parts
    @declarations[draft.declaration] = Declaration { version: draft.version, parts: draft.parts }
    @drafts.retain(other => other.path != draft.path)
  }
}

fn Model.add_invoice(edit self) {
  replaces = if @rng.below(2) == 0 { @invoices.last().map(id => copy id) } else { none }
  if replaces is some(id) { @replaced.add(id) }
  invoice = @desk.add_invoice(InvoiceBody { number: "{@invoices.size}", lines: goods, replaces })
  @forerunners[invoice] = if replaces is some(id) { @forerunners[id] + [id] } else { [] }
  @invoices.push(invoice)
}

fn Model.expect_invoices(self) {
  var open = List<Text>()
  for invoice in @invoices {
    shown = @desk.client.get("{@desk.path}/invoices/{invoice}")
    for i, whole in lines {
      part = Part { invoice, line: i + 1, units: 0 }
      left = @left(part, "")
      expect (shown.int_at("lines.{i}.quantity_left"), units_at(shown, "lines.{i}.value_left"))
        == left
      if left.0 > 0 { open.push_unique(invoice) }

      // However that came about, the client never pays on more than the line, or on less for all of
      // it.
      (units, cents) = @declared(part, "")
      expect units <= whole.units and cents <= whole.cents
      expect units < whole.units or cents == whole.cents
    }

    having = @declarations.keys()
      .filter(path => @declarations[path].parts.any(part => part.invoice == invoice))
    expect @desk.declarations_with(invoice) == having.sorted()
  }

  expect @desk.open_invoices() == open
}

test "any run of drafts, amendments, lodgings and corrections matches a plain model" (seed: u32) {
  set_time_limit(5m)
  with_server(() => {
    var model = Model { desk: open_desk("acme"), rng: random.new(seed) }
    _ = model.desk.add_power()
    model.add_invoice()
    for step in 1..=150 {
      match model.rng.below(20) {
        0..=1 => model.add_invoice()
        2..=4 => model.draft()
        5..=7 => model.amend()
        8..=9 => model.revise()
        else => model.lodge()
      }

      if step % 25 == 0 { model.expect_invoices() }
    }

    kill()
    start([])
    model.expect_invoices()
  })
}
