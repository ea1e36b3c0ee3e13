// A client of the real server, which runs on a simulated network and clock. Whatever isn't given
// the name of a connection uses the one called "a".
import server/scenarios { write_bytes }

// The address of a document, unless a test gives another.
pub const here = "http://a.org/d/p.html"

// How a link to the archive begins, for an address on that host that wasn't captured.
pub const unsaved = "/web/20010101000000/http://a.org"

// Sends text on the named connection, which stays open, and returns what arrives within a second.
pub fn send(connection: Str, text: Str) -> Text {
  write_bytes(connection, text, 1s).bytes().utf8_lossy()
}

// Sends commands that have no reply.
pub fn send_lines(lines: [Str]) {
  expect send("a", lines.map(line => "{line}\n").join("")) == ""
}

pub fn chunk(text: Str) -> Text { "data {text.size}\n{text}\n" }

// Expects `text` to be answered with `expected`, and then the connection to be closed.
pub fn expect_error(text: Str, expected: Str) {
  reply = write_bytes("mistaken", text, 1s)
  expect reply.bytes().utf8_lossy() == expected
  expect reply.is_closed()
  scenarios.close("mistaken")
}

// Sends a document of 2001-01-01. Returns its rewritten bytes and the lines after them, or just the
// line that refuses it.
pub fn reply_to(source: [u8], chunk_size: Int, command: Str, address: Str) -> List<u8> {
  var request = concat(["{command} 2001-01-01 {address}\n"]), document = List<u8>()
  for part in source.chunks(chunk_size) { request += concat(["data {part.size}\n", part, "\n"]) }

  received = write_bytes("a", request + "end\n", 1s).bytes()
  var rest = received[..]
  while rest.cut('\n') is (line, some(after))
      and line.strip_prefix("data ")?.to_int() is some(size) {
    document.extend(after[..size])
    rest = after[size + 1..]
  }

  if rest.starts_with("refused ") { copy rest } else { concat([document, "\n", rest]) }
}

// Expects the same reply whether the document is sent whole or a byte at a time.
pub fn expect_reply(source: [u8], expected: [u8], command: Str = "page", address: Str = here) {
  for size in [1, 1 << 20] { expect reply_to(source, size, command, address) == expected }
}
