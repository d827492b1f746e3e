import server/scenarios { as_user, read_file_bytes, start_command }
import ./main

with scenarios

const head = "0123456789"
const tail = "abcdef0123"

fn expect_refused(token: Str, reason: Str) {
  scenarios.run(main.main, autostart: false, settings: ["ADMIN_TOKEN={token}"], () => {
    server = start_command("")
    expect server.wait_for_exit(10s) == 2
    output = server.stdout() + server.stderr()
    expect output.contains("ADMIN_TOKEN") and output.contains(reason)
    for part in [head, tail] { expect not output.contains(part) }
    expect read_file_bytes("data/state.0") is none
  })
}

fn expect_accepted(token: Str) {
  scenarios.run(main.main, settings: ["ADMIN_TOKEN={token}"], () => {
    expect as_user("admin").with_header("authorization", "Bearer {token}").get("/users").status()
      == 200
    expect read_file_bytes("data/state.0") is not none
  })
}

test "the server doesn't start if the administrator's token is too short" {
  expect_refused("{head}12345", "at least 16 bytes")
}

test "the server doesn't start if the administrator's token has a control character" {
  expect_refused(each("{head}{tail}\n", "{head}\n{tail}"), "control character")
}

test "the server doesn't start if the administrator's token has a space at either end" {
  expect_refused(each(" {head}{tail}", "{head}{tail} "), "space")
}

test "the administrator's token may have spaces inside it, or just 16 bytes" {
  expect_accepted(each("two words {head}{tail}", "{head}123456"))
}

test "whatever character is in the administrator's token, it works or the server doesn't start" {
  set_time_limit(5m)
  (code, at) = (each(1..=0xa1), each(0, head.size, head.size + tail.size))
  var token: Text = "{head}{tail}"
  token.insert(at, "{Char.of(u32(code)) else panic("it's a character")}")
  if code is 1..=0x1f | 0x7f..=0x9f {
    expect_refused(token, "control character")
  } else if code == 0x20 and at != head.size {
    expect_refused(token, "space")
  } else {
    expect_accepted(token)
  }
}
