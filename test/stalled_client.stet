// A client asks for a large draft on hundreds of connections, and never reads the replies. Staff
// have to be able to go on working with large records meanwhile.
import exec
import json
import net
import settings
import tasks
import ./built { add_user, Added, invoice_json, max_lines }

fn draft_json(invoice: Str) -> Text {
  lines = List
    .filled_by(max_lines, i => {
      json.object().put("invoice", invoice).put("line", i + 1).finish()
    })
    .join(",")
  "\{\"statement\":\{\"currency\":\"USD\",\"freight\":1,\"basis\":\"value\",\"lines\":[{lines}]}}"
}

// Asks for more than the system's buffers hold, so that the server is left with a reply to send.
fn stall(token: Str, path: Str) -> net.Conn {
  port = settings.port("PORT") else panic("PORT isn't set")
  connection = net.connect("127.0.0.1", port)
  request: Text = "GET {path} HTTP/1.1\r\nhost: localhost\r\nauthorization: Bearer {token}\r\n\r\n"
  connection.add(request.repeat(10))
  connection
}

fn main() {
  server = built.start(memory: "256M")
  client = built.add_client()
  (broker, reader) = (add_user("broker").api(), add_user("client", client))
  invoice = broker.post_json<Added>("/clients/{client}/invoices", invoice_json(max_lines)).id
  draft = broker.post_json<Added>("/clients/{client}/drafts", draft_json(invoice)).id

  // These take a little under half of memory, which is as much as README.md advises.
  for _ in 0..160 {
    _ = broker.post_json<Added>("/clients/{client}/drafts", draft_json(invoice))
  }

  var stalled = List<net.Conn>()
  for _ in 0..300 {
    stalled.push(stall(reader.token, "/clients/{client}/drafts/{draft}"))
  }

  for _ in 0..10 {
    _ = tasks.sleep(100ms)
    _ = broker.get_json<Added>("/clients/{client}/drafts/{draft}")
    _ = broker.post_json<Added>("/clients/{client}/invoices", invoice_json(max_lines))
  }

  stalled.clear()
  if exec.stop(server, :term, 10s) is not :exited(0) { panic("the server didn't stop cleanly") }
}
