// These tests run the real main on a simulated network and clock.
import server/scenarios { checkpoint, send_sigterm, write_bytes }

fn with_server(scenario: fn()) {
  scenarios.run(main, settings: ["--listen", "127.0.0.1:8090"], scenario)
}

// Sends text on the named connection, which stays open, and returns what arrives within a second.
fn send(connection: Str, text: Str) -> Text {
  write_bytes(connection, text, 1s).bytes().utf8_lossy()
}

// Expects `text` to be answered with `expected`, and then the connection to be closed.
fn expect_error(text: Str, expected: Str) {
  reply = write_bytes("mistaken", text, 1s)
  expect reply.bytes().utf8_lossy() == expected
  expect reply.is_closed()
  scenarios.close("mistaken")
}

test "captures get no reply, and a mistake closes the connection" with scenarios {
  with_server(() => {
    good = "capture 2001-01-01 http://a.org/\r\n"
    expect send("a", good + good) == ""
    expect_error(good + "capture 2001-02-30 http://a.org/\n", "error bad date in command 2\n")
    expect_error("capture 2001-01-01 a.org/b\n", "error bad address in command 1\n")
    expect_error("capture 2001-01-01\n" + good, "error unknown command in command 1\n")
    expect_error("capture 2001-01-01 {"a".repeat(20_000)}\n", "error line too long\n")
  })
}

test "a shutdown doesn't wait for an idle caller" with scenarios {
  with_server(() => {
    expect send("a", "capture 2001-01-01 http://a.org/\n") == ""
    since = checkpoint()
    send_sigterm()
    expect since.exit_codes() == [0]
    elapsed_ms = checkpoint().at - since.at
    expect elapsed_ms < 1000
  })
}
