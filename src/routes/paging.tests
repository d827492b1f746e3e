import server/scenarios { TestClient }
import ../scenes { admin, open_desk, take_step, with_server }

with scenarios

// Reads the list whole, and then an item at a time.
fn check_pages(person: TestClient, path: Str, size: Int) {
  whole = person.get(path)
  expect whole.int_at("items.size") == size and whole.json_at("next") == "null"

  first = "{path}{if path.contains("?") { "&" } else { "?" }}limit=1"
  var page = person.get(first)
  for i in 0..size {
    if i > 0 { page = person.get("{first}&from={page.text_at("next")}") }

    expect page.int_at("items.size") == 1 and page.json_at("items.0") == whole.json_at("items.{i}")
  }

  expect page.json_at("next") == "null"
}

test "paging through any list gives each item once, in order" {
  with_server(() => {
    desks = ["acme", "bolt", "core"].map(name => open_desk(name))
    for desk in desks {
      _ = desk.add_power()
      _ = take_step(desk.broker, desk.add_draft(), "submit")
    }

    // The middle client has others' rows on both sides of its own.
    desk = desks[1]
    _ = desk.add_power()
    declarations = [desk.add_declaration(), desk.add_declaration()]
    for based_on in 0..2 {
      _ = desk.lodge_amendment(declarations[0], based_on, desk.sample_statement("1"))
    }

    check_pages(admin(), "/clients", 3)
    check_pages(admin(), "/users", 9)
    check_pages(desk.supervisor, "/review-queue", 3)
    check_pages(desk.client, "{desk.path}/powers", 2)
    check_pages(desk.client, "{desk.path}/invoices", 5)
    check_pages(desk.client, "{desk.path}/invoices?open=true", 3)
    check_pages(desk.client, "{desk.path}/drafts", 5)
    check_pages(desk.client, "{desk.path}/declarations", 2)
    check_pages(desk.client, "{declarations[0]}/versions", 3)
  })
}
