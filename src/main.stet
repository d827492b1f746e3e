// A customs brokerage's desk for import declarations. routes/ has the handlers, and state.stet has
// the stored data. NOTES.md lists what must always hold.

import cores
import settings
import system
import server/config
import server/http
import server/private_rows
import server/saved_state
import ./access
import ./old_data/counting
import ./people { admin_rank }
import ./privacy  // Nothing calls it, but its proofs are part of this program.
import ./routes/clients
import ./routes/declarations
import ./routes/drafts
import ./routes/invoices
import ./routes/powers
import ./routes/users
import ./state { database }

// A client's record can only be opened for staff or that client's own users, as the claims on these
// two functions in access.stet say, or by the count of old data and the rules, which show it to
// nobody.
claim never uses private_rows.read_as except [
  access.viewer_for,
  access.writer_for,
  counting.count_balances,
  state.State.rules,
]

fn add_routes(edit router: http.Router<Text>) {
  // Nobody gets past the health check without a token.
  claim before http.Router.adds(_, route, _) {
    route.entry is :credential | :staff or route.text == "GET /healthz"
  }

  clients.add_routes(edit router)
  users.add_routes(edit router)
  invoices.add_routes(edit router)
  powers.add_routes(edit router)
  drafts.add_routes(edit router)
  declarations.add_routes(edit router)
  router.health("/healthz", () => true)
}

// Refuses a token that could be guessed, or that no request could carry.
fn read_admin_token() -> config.Tokens {
  secret = settings.secret("ADMIN_TOKEN") else fail settings.invalid("ADMIN_TOKEN", "is required")
  token = secret.expose()
  if token.size < 16 {
    fail settings.invalid("ADMIN_TOKEN", "must have at least 16 bytes")
  }

  if token.chars.any(char => Int(char) is 0..=0x1f | 0x7f..=0x9f) {
    fail settings.invalid("ADMIN_TOKEN", "must not have a control character, such as a newline")
  }

  if token.starts_with(" ") or token.ends_with(" ") {
    fail settings.invalid("ADMIN_TOKEN", "must not begin or end with a space")
  }

  config.token_from_env("ADMIN_TOKEN", "admin")
}

fn main() {
  system.private_file_modes()  // so that this machine's other users can't read what it saves
  host = settings.host("HOST") else "127.0.0.1"
  port = settings.port("PORT") else 8080
  admin_token = read_admin_token()
  http_config = http.Config {
    max_body: 256 << 10,
    staff_role: admin_rank,
    calls_per_tenant: access.max_open_requests,
  }

  // Check the settings first, since opening the data may upgrade it, and that can't be undone.
  http_config.validate(host)
  with saved_state.Store = database.open() {
    counting.count_balances()
    cores.each(config.core_count(port), _ => {
      http.serve(
        host,
        port,
        http_config,
        request => access.sign_in(request, admin_token),
        http.coded_errors,
        add_routes,
        store: database.upkeep(),
      )
    })
  }
}
