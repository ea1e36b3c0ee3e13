// What the scripts share. The built server's path is in PROGRAM, and a free port is in PORT.
import exec
import net
import settings

pub fn with_server<E>(cases: fn(net.Port) fails E) {
  program = Env.get("PROGRAM") else panic("PROGRAM isn't set")
  port = settings.port("PORT") else panic("PORT isn't set")
  command = exec.any_program(program, ["--listen", "127.0.0.1:{port}"])
  :started(server) = exec.start(command, exec.Start { output: :pipe, error: :inherit })
    else panic("the server didn't start")
  if Exec.stream(server, :output)?.next() is none { panic("the server didn't start") }

  cases(port)

  if exec.stop(server, :term, 20s) is not :exited(0) { panic("the server didn't stop cleanly") }
}

pub data Reply { document: List<u8> = [], missing_count: Int = 0, last_line: Text = "" }

// Sends all of `commands` and one page before it reads anything, as a simple caller would.
pub fn ask(port: net.Port, commands: Str, source: Str) -> Reply {
  client = net.connect("127.0.0.1", port)
  client.add(commands.bytes)
  client.add("page 2001-01-01 http://s/\ndata {source.size}\n{source}\nend\ngoodbye\n".bytes)

  // The unknown command at the end makes the server close the connection.
  var received = List<u8>()
  while client.next() is some(bytes) { received.extend(bytes) }
  parse_reply(received)
}

fn parse_reply(received: [u8]) -> Reply {
  var reply = Reply {}, at = 0
  loop {
    line = received[at..].cut('\n').0
    at += line.size + 1
    if line.strip_prefix("data ")?.to_int() is some(size) {
      reply.document.extend(received[at..at + size])
      at += size + 1
    } else if line.starts_with("missing ") {
      reply.missing_count += 1
    } else {
      return Reply { ..reply, last_line: line.utf8_lossy() }
    }
  }
}

pub fn expect_done(reply: Reply, document: Str, missing_count: Int) {
  if reply.last_line != "done" { panic("the document wasn't finished") }
  if reply.document != document.bytes { panic("the document is wrong") }
  if reply.missing_count != missing_count { panic("the missing list is wrong") }
}

// Short addresses take the most memory for their size, so these fill each limit with those.
pub fn fill_every_limit(port: net.Port, same_lines: Str) {
  var captures: Text = same_lines, source = "", expected = ""
  for n in 0..(256 << 20) / "capture 2001-01-01 ftp:00000".size {
    captures += "capture 2001-01-01 ftp:{n.to_radix(36, 5)}\n"
  }

  missing_count = (64 << 20) / "http://s/00000".size
  for n in 0..missing_count {
    start = if n % 1_000_000 == 0 { "'><img srcset='" } else { ", " }
    source += start + n.to_radix(36, 5)
    expected += "{start}/web/20010101000000/http://s/{n.to_radix(36, 5)}"
  }

  expect_done(ask(port, captures, source + "'>"), expected + "'>", missing_count)
}
