// What the scripts share. The built server's path is in PROGRAM, and a free port is in PORT.
import exec
import net
import settings

pub fn with_server<E>(cases: fn(net.Port) fails E) {
  program = Env.get("PROGRAM") else panic("PROGRAM isn't set")
  port = settings.port("PORT") else panic("PORT isn't set")
  command = exec.any_program(program, ["--listen", "127.0.0.1:{port}"])
  :started(server) = exec.start(command, exec.Start { output: :pipe, error: :inherit })
    else panic("the server didn't start")
  if Exec.stream(server, :output)?.next() is none { panic("the server didn't start") }

  cases(port)

  if exec.stop(server, :term, 20s) is not :exited(0) { panic("the server didn't stop cleanly") }
}

// `size` is that of the rewritten document, even if `document` wasn't kept.
pub data Reply {
  document: List<u8> = [],
  size: Int = 0,
  missing_count: Int = 0,
  last_line: Text = "",
}

// One connection. What has arrived from `read_size` on hasn't been read yet.
pub type Caller { connection: net.Conn, received: List<u8> = [], read_size: Int = 0 }

pub fn Caller.new(port: net.Port) -> Caller {
  Caller { connection: net.connect("127.0.0.1", port) }
}

pub fn Caller.send(edit self, bytes: [u8]) { @connection.add(bytes) }

pub fn Caller.send_page(edit self, address: Str, source: Str, chunk_size: Int) {
  @send("page 2001-01-01 {address}\n")
  for chunk in source.bytes.chunks(chunk_size) {
    @send(concat(["data {chunk.size}\n", chunk, "\n"]))
  }

  @send("end\n")
}

pub fn Caller.read_reply(edit self, keeps_document: Bool = true) -> Reply {
  var reply = Reply {}
  loop {
    line = @read_line()
    if line.strip_prefix("data ")?.to_int() is some(size) {
      while @unread().size <= size { @receive() }
      if keeps_document { reply.document.extend(@unread()[..size]) }
      reply.size += size
      @read_size += size + 1
    } else if line.starts_with("missing ") {
      reply.missing_count += 1
    } else {
      return Reply { ..reply, last_line: line }
    }
  }
}

fn Caller.read_line(edit self) -> Text {
  while not @unread().has('\n') { @receive() }
  line = @unread().cut('\n').0
  text = line.utf8_lossy()
  @read_size += line.size + 1
  text
}

fn Caller.unread(self) -> [u8] { @received[@read_size..] }

fn Caller.receive(edit self) {
  @received.remove_range(0, @read_size)
  @read_size = 0
  @received.append(@connection.next() else panic("the connection was closed"))
}

// Sends all of `commands` and one page in one chunk, on a new connection, before it reads anything.
// That's what a simple caller would do.
pub fn ask(port: net.Port, commands: Str, source: Str) -> Reply {
  var caller = Caller(port)
  caller.send(commands)
  caller.send_page("http://s/", source, source.size)
  caller.send("goodbye\n")  // An unknown command makes the server close the connection.

  reply = caller.read_reply()
  while caller.connection.next() is not none {}
  reply
}

pub fn expect_done(reply: Reply, document: Str, missing_count: Int) {
  expect_done_with_size(reply, document.size, missing_count)
  if reply.document != document.bytes { panic("the document is wrong") }
}

pub fn expect_done_with_size(reply: Reply, size: Int, missing_count: Int) {
  if reply.last_line != "done" { panic("the document wasn't finished") }
  if reply.size != size { panic("the document has the wrong size") }
  if reply.missing_count != missing_count { panic("the missing list is wrong") }
}

pub fn expect_refused(reply: Reply, reason: Str) {
  if reply.last_line != "refused {reason}" { panic("it wasn't refused") }
}

// Short addresses take the most memory for their size, so these fill each limit with those.
pub fn fill_every_limit(port: net.Port, same_lines: Str) {
  var captures: Text = same_lines, source = "", expected = ""
  for n in 0..(256 << 20) / "capture 2001-01-01 ftp:00000".size {
    captures += "capture 2001-01-01 ftp:{n.to_radix(36, 5)}\n"
  }

  missing_count = (64 << 20) / "http://s/00000".size
  for n in 0..missing_count {
    start = if n % 1_000_000 == 0 { "'><img srcset='" } else { ", " }
    source += start + n.to_radix(36, 5)
    expected += "{start}/web/20010101000000/http://s/{n.to_radix(36, 5)}"
  }

  expect_done(ask(port, captures, source + "'>"), expected + "'>", missing_count)
}
