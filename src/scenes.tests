// Helpers for the tests that run the real server on a simulated network, disk and clock.
//
// A desk's `post_…` methods send one request and return its reply, which may be a refusal. Its
// `add_…` methods have to succeed, and return the new record's id or path.
import codec
import json
import server/scenarios { Reply, TestClient, as_user }
import ./bodies {
  amendment_body, draft_body, GoodsBody, InvoiceBody, lines_of, power_body, revision_body,
  StatementBody,
}
import ./main
import ./people { Role }

const admin_token = "a-token-for-the-administrator"

// The clock starts on 2027-03-01, just after 09:00 UTC.
pub fn with_server(scene: fn()) { with_files([], scene) }

pub fn with_files(files: [(Str, [u8])], scene: fn()) {
  scenarios.run(main.main, settings: ["ADMIN_TOKEN={admin_token}"], files: files, scene)
}

// Runs the scene for a client who has a power in force, and one invoice with these lines.
pub fn with_invoice(lines: [GoodsBody], scene: fn(Desk, Str)) {
  with_server(() => {
    desk = open_desk("acme")
    _ = desk.add_power()
    scene(desk, desk.add_invoice(InvoiceBody { number: "1", lines }))
  })
}

pub fn admin() -> TestClient {
  as_user("admin").with_header("authorization", "Bearer {admin_token}")
}

pub fn add_user(name: Str, role: Role, client: Text? = none) -> TestClient {
  var body = json.object().put("name", name).put("role", role.name)
  if client is some(id) { body = body.put("client", id) }
  as_user(name).with_login(admin().post("/users", body.finish()), token_at: "token")
}

pub fn id_of_user(name: Str) -> Text {
  users = admin().get("/users")
  for i in 0..users.int_at("items.size") {
    if users.text_at("items.{i}.name") == name { return users.text_at("items.{i}.id") }
  }

  panic("no user has that name")
}

pub fn post_deactivation(user: Str) -> Reply { admin().post("/users/{user}/deactivate", "") }

// A client, and someone in each role. `path` is where the client's records are.
pub data Desk {
  name: Text,
  path: Text,
  broker: TestClient,
  supervisor: TestClient,
  client: TestClient,
}

pub fn open_desk(name: Str) -> Desk {
  id = admin().post("/clients", json.object().put("name", name).finish()).text_at("id")
  desk_for(name, id)
}

pub fn desk_for(name: Str, id: Str) -> Desk {
  Desk {
    name,
    path: "/clients/{id}",
    broker: add_user("{name}-broker", :broker),
    supervisor: add_user("{name}-supervisor", :supervisor),
    client: add_user("{name}-client", :client, id),
  }
}

pub fn Desk.add_power(self, first: Str = "2027-01-01", last: Str = "2027-12-31") -> Text {
  @supervisor.post("{@path}/powers", power_body(first, last)).text_at("id")
}

pub fn Desk.post_revocation(self, power: Str) -> Reply {
  @broker.post("{@path}/powers/{power}/revoke", "")
}

// Three lines of equal value, which weigh 1, 2 and 7 kg, under a number that no other invoice has.
pub fn Desk.sample_invoice(self, value: Str = "100", currency: Str = "USD") -> InvoiceBody {
  lines =
    ["1", "2", "7"].map(kg => GoodsBody { description: "{@name} goods", value, weight_kg: kg })
  InvoiceBody { number: codec.hex(Random.bytes(8)), currency, lines }
}

pub fn Desk.post_invoice(self, invoice: InvoiceBody) -> Reply {
  @broker.post("{@path}/invoices", invoice.json())
}

// Returns the id of a new invoice, which is a sample unless one is given.
pub fn Desk.add_invoice(self, invoice: InvoiceBody? = none) -> Text {
  @post_invoice(invoice else @sample_invoice()).text_at("id")
}

// Stores a sample invoice, and returns a statement of its three lines.
pub fn Desk.sample_statement(self, freight: Str = "100") -> StatementBody {
  lines_of(@add_invoice(), freight)
}

pub fn Desk.post_draft(self, statement: StatementBody) -> Reply {
  @broker.post("{@path}/drafts", draft_body(statement))
}

// Returns the path of a new draft, whose statement is a sample unless one is given.
pub fn Desk.add_draft(self, statement: StatementBody? = none) -> Text {
  @path_of(@post_draft(statement else @sample_statement()))
}

pub fn Desk.post_amendment(
  self,
  declaration: Str,
  based_on: Int,
  statement: StatementBody,
) -> Reply {
  body = amendment_body(based_on, "{@name} was rebilled", statement)
  @broker.post("{declaration}/amendments", body)
}

pub fn Desk.post_revision(self, draft: Str, statement: StatementBody, revision: Int = 1) -> Reply {
  @broker.post("{draft}/revise", revision_body(revision, statement))
}

// Revises a draft of a sample statement to have this freight.
pub fn Desk.revise_freight(self, draft: Str, freight: Str, revision: Int = 1) -> Reply {
  @post_revision(draft, lines_of(@broker.get(draft).text_at("lines.0.invoice"), freight), revision)
}

// The path of the draft that this reply shows.
pub fn Desk.path_of(self, draft: Reply) -> Text { "{@path}/drafts/{draft.text_at("id")}" }

pub fn declaration_of(draft: Str) -> Text { draft.replace("drafts", "declarations") }

pub fn take_step(person: TestClient, draft: Str, step: Str, revision: Int = 1) -> Reply {
  var body = json.object().put("revision", revision)
  if step == "return" { body = body.put("note", "Check the freight") }
  person.post("{draft}/{step}", body.finish())
}

pub fn Desk.get_approved(self, draft: Str, revision: Int = 1) {
  expect take_step(@broker, draft, "submit", revision).text_at("status") == "submitted"
  expect take_step(@supervisor, draft, "approve", revision).text_at("status") == "approved"
}

// Has the draft that this reply shows approved, and returns its path.
pub fn Desk.approved(self, made: Reply) -> Text {
  draft = @path_of(made)
  @get_approved(draft)
  draft
}

// Has the draft approved, and asks for it to be lodged.
pub fn Desk.lodge(self, draft: Str, revision: Int = 1) -> Reply {
  @get_approved(draft, revision)
  take_step(@broker, draft, "lodge", revision)
}

// Returns the path of a new declaration. The client needs a power of attorney.
pub fn Desk.add_declaration(self, statement: StatementBody? = none) -> Text {
  lodged = @lodge(@add_draft(statement))
  expect lodged.status() == 201
  "{@path}/declarations/{lodged.text_at("declaration")}"
}

// Makes an amendment, has it approved, and returns the reply to lodging it.
pub fn Desk.lodge_amendment(
  self,
  declaration: Str,
  based_on: Int,
  statement: StatementBody,
) -> Reply {
  @lodge(@path_of(@post_amendment(declaration, based_on, statement)))
}

// What's left of each of the invoice's lines, as in "2 for 66.67".
pub fn Desk.left(self, invoice: Str) -> List<Text> {
  shown = @client.get("{@path}/invoices/{invoice}")
  List.filled_by(shown.int_at("lines.size"), i => {
    "{shown.int_at("lines.{i}.quantity_left")} for {shown.json_at("lines.{i}.value_left")}"
  })
}

// The paths of the declarations that the invoice lists.
pub fn Desk.declarations_with(self, invoice: Str) -> List<Text> {
  shown = @client.get("{@path}/invoices/{invoice}")
  List.filled_by(shown.int_at("declarations.size"), i => {
    "{@path}/declarations/{shown.text_at("declarations.{i}")}"
  })
}

// The ids of the invoices that are listed as open.
pub fn Desk.open_invoices(self) -> List<Text> {
  listed = @client.get("{@path}/invoices?open=true")
  List.filled_by(listed.int_at("items.size"), i => listed.text_at("items.{i}.id"))
}

// The three lines' shares of the freight.
pub fn shares(reply: Reply) -> List<Text> { [0, 1, 2].map(i => reply.json_at("lines.{i}.freight")) }

// Each line's quantity, value, weight and freight, in a draft or a version.
pub fn figures(reply: Reply) -> List<Text> {
  List.filled_by(reply.int_at("lines.size"), i => {
    ["quantity", "value", "weight_kg", "freight"]
      .map(name => reply.json_at("lines.{i}.{name}"))
      .join(" ")
  })
}

// The converted value, freight and customs value of each line, and then of the whole statement.
pub fn converted_figures(reply: Reply) -> List<Text> {
  lines = List.filled_by(reply.int_at("lines.size"), i => {
    ["value", "freight", "customs_value"]
      .map(name => reply.json_at("lines.{i}.converted.{name}"))
      .join(" ")
  })

  totals =
    ["goods_value", "freight", "customs_value"].map(name => reply.json_at("converted.{name}"))
  lines + [totals.join(" ")]
}

pub fn is_refusal(reply: Reply, status: Int, code: Str) -> Bool {
  reply.status() == status and reply.text_at("error") == code
}

// Says that the reply is a 409 with this code, whose message names the invoice and the line.
pub fn is_about_line(reply: Reply, code: Str, invoice: Str, line: Int) -> Bool {
  is_refusal(reply, 409, code) and reply.text_at("message").contains("{invoice}, line {line}")
}

// Says that the reply is a `correction_pending`, whose message names the invoice.
pub fn is_pending(reply: Reply, invoice: Str) -> Bool {
  is_refusal(reply, 409, "correction_pending") and reply.text_at("message").contains(invoice)
}
