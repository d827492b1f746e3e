import server/scenarios { kill, set_disk_fault, start, wait }
import ./bodies { lines_of }
import ./scenes { declaration_of, open_desk, take_step, with_server }

with scenarios

const untouched: List<Text> = ["1 for 100.00", "1 for 100.00", "1 for 100.00"]
const all_declared: List<Text> = ["0 for 0.00", "0 for 0.00", "0 for 0.00"]

test "only a declaration's current version counts against what's left, before and after a restart" {
  with_server(() => {
    desk = open_desk("acme")
    _ = desk.add_power()
    draft = desk.add_draft()
    first = desk.broker.get(draft).text_at("lines.0.invoice")
    expect desk.left(first) == untouched and desk.declarations_with(first).is_empty()
    _ = desk.lodge(draft)
    declaration = declaration_of(draft)
    expect desk.left(first) == all_declared and desk.declarations_with(first) == [declaration]

    amended = desk.lodge_amendment(declaration, 0, desk.sample_statement("1"))
    second = amended.text_at("lines.0.invoice")
    expect desk.left(first) == untouched and desk.left(second) == all_declared

    kill()
    start([])
    expect desk.left(first) == untouched and desk.left(second) == all_declared
    expect desk.declarations_with(first).is_empty()
    expect desk.declarations_with(second) == [declaration]
  })
}

test "a lodging that the disk refuses takes nothing, and the server starts on a full disk" {
  with_server(() => {
    desk = open_desk("acme")
    _ = desk.add_power()
    invoice = desk.add_invoice()
    drafts = [1, 2].map(line => desk.add_draft(lines_of(invoice, "1", lines: [line])))
    _ = desk.lodge(drafts[0])
    desk.get_approved(drafts[1])
    left = desk.left(invoice)

    set_disk_fault(:full)
    expect take_step(desk.broker, drafts[1], "lodge").status() == 507
    expect desk.left(invoice) == left
    kill()
    start([])
    expect desk.left(invoice) == left

    set_disk_fault(:ok)
    wait(1m)
    expect take_step(desk.broker, drafts[1], "lodge").status() == 201
    expect desk.left(invoice) == ["0 for 0.00", "0 for 0.00", "1 for 100.00"]
  })
}
