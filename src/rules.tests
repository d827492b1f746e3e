// These tests break each rule on purpose. The routes never do, so nothing else would notice if a
// rule were weakened or removed.
import server/saved_state
import ./people { Client, Role }

fn user(role: Role) -> User {
  User {
    name: "Ann",
    role,
    client: if role is :client { "acme" } else { none },
    token_hash: role.name,
  }
}

// Has a user for each role, whose id is the role's name.
fn staffed() -> State {
  var state = State {}
  state.clients.insert("acme", Client { name: "Acme" })
  for role in Role.all { state.users.insert(role.name, user(role)) }
  state
}

fn is_allowed(before: State, who: Str, make_edit: fn(edit State)) -> Bool {
  var after = copy before
  var tx = saved_state.fake_tx(who, Moment.epoch(), if who == "admin" { admin_rank } else { 0 })
  make_edit(edit after)
  saved_state.run_rules(before, after, edit tx)
  tx.broken_rule is none
}

test "only the administrator adds clients, and they stay" {
  who = each("admin", "broker", "supervisor", "client")
  added = is_allowed(staffed(), who, state => state.clients.put("bolt", Client { name: "Bolt" }))
  expect added == (who == "admin")
  expect not is_allowed(staffed(), who, state => state.clients.remove("acme"))
}

test "only the administrator adds users, who can then only be deactivated" {
  who = each("admin", "broker", "supervisor", "client")
  (newcomer, left) =
    (User { ..user(:broker), token_hash: "new" }, User { ..user(:broker), is_active: false })
  expect is_allowed(staffed(), who, state => state.users.put("new", newcomer)) == (who == "admin")
  expect is_allowed(staffed(), who, state => state.users.put("broker", left)) == (who == "admin")

  promoted = User { ..user(:broker), role: :supervisor }
  expect not is_allowed(staffed(), who, state => state.users.put("broker", promoted))
  expect not is_allowed(staffed(), who, state => state.users.remove("broker"))
}
