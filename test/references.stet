// Sends the built server the pages whose references take the most memory, and checks that none
// costs the caller its captures. Its path is in PROGRAM, and a free port is in PORT.
import codec
import exec
import net
import settings

// A rewritten page may be too large to keep, so this only has its size.
data Reply { size: Int = 0, missing_count: Int = 0, last_line: Text = "" }

type Caller { connection: net.Conn, unread: List<u8> = [] }

fn Caller.ask(edit self, address: Str, source: Str) -> Reply {
  @connection.add("page 2001-01-01 {address}\n".bytes)
  for chunk in source.bytes.chunks(64 << 10) {
    @connection.add(concat(["data {chunk.size}\n", chunk, "\n"]))
  }

  @connection.add("end\n".bytes)

  var reply = Reply {}
  loop {
    line = @read_line()
    if line.strip_prefix("data ")?.to_int() is some(size) {
      reply.size += size
      @skip(size + 1)
    } else if line.starts_with("missing ") {
      reply.missing_count += 1
    } else {
      return Reply { ..reply, last_line: line }
    }
  }
}

fn Caller.receive(edit self) {
  @unread.append(@connection.next() else panic("the connection was closed"))
}

fn Caller.read_line(edit self) -> Text {
  while not @unread.has('\n') { @receive() }
  line = @unread.cut('\n').0.utf8_lossy()
  @skip(line.size + 1)
  line
}

fn Caller.skip(edit self, size: Int) {
  var left = size
  while left > @unread.size {
    left -= @unread.size
    @unread.clear()
    @receive()
  }

  @unread.remove_range(0, left)
}

fn expect_done(reply: Reply, size: Int, missing_count: Int = 1) {
  if reply != (Reply { size, missing_count, last_line: "done" }) { panic("the reply is wrong") }
}

fn expect_too_many(reply: Reply) {
  if reply.last_line != "refused a token has too many references" { panic("it wasn't refused") }
}

const archive = "/web/20010101000000/"
const short_folder = "http://s/"
const long_folder: Text = "http://a.org/{"d".repeat(16_000)}/"

fn srcset(count: Int) -> Text { "<img srcset=\"{"a, ".repeat(count)}\">" }

// The size of `source` once each of its `count` references has been put in `folder`, and archived.
fn rewritten_size(source: Str, count: Int, folder: Str) -> Int {
  source.size + count * (archive.size + folder.size)
}

fn the_most_references_in_a_token(edit caller: Caller) {
  most = srcset(1_000_000)
  expect_done(caller.ask(short_folder, most), rewritten_size(most, 1_000_000, short_folder))
  for count in [1_000_001, 10_000_000] { expect_too_many(caller.ask(short_folder, srcset(count))) }
  expect_too_many(caller.ask(long_folder, srcset(100_000)))
}

// The images arrive while the comment is waiting to be scanned again, and come to over 3 GB.
fn many_tokens_after_a_long_one(edit caller: Caller) {
  source = "<!--{"c".repeat(2_200_000)}-->{"<img src=a>".repeat(200_000)}"
  expect_done(caller.ask(long_folder, source), rewritten_size(source, 200_000, long_folder))
}

// Each `&` of the address is escaped nine times, so one token of 64 MiB of addresses becomes 2.5
// GB.
fn the_most_escapes_in_a_token(edit caller: Caller) {
  folder = long_folder.replace("d", "&")
  var source = srcset(4_190)
  for _ in 0..8 {
    source = "<iframe srcdoc='{source.replace("&", "&amp;").replace("'", "&#39;")}'>"
  }

  size = rewritten_size(source, 4_190, folder.replace("&", "&" + "amp;".repeat(9)))
  expect_done(caller.ask(folder, source), size)

  start = "<embed src=data:text/html;base64,"
  in_data_url = caller.ask(folder, "{start}{codec.base64(source)}>")
  expect_done(in_data_url, start.size + size.ceil_div(3) * 4 + ">".size)
}

fn main() {
  program = Env.get("PROGRAM") else panic("PROGRAM isn't set")
  port = settings.port("PORT") else panic("PORT isn't set")
  command = exec.any_program(program, ["--listen", "127.0.0.1:{port}"])
  :started(server) = exec.start(command, exec.Start { output: :pipe, error: :inherit })
    else panic("the server didn't start")
  if Exec.stream(server, :output)?.next() is none { panic("the server didn't start") }

  var caller = Caller { connection: net.connect("127.0.0.1", port) }
  caller.connection.add("capture 2000-01-01 {short_folder}saved\n".bytes)
  the_most_references_in_a_token(edit caller)
  many_tokens_after_a_long_one(edit caller)
  the_most_escapes_in_a_token(edit caller)

  saved = "<img src=saved>"
  expect_done(caller.ask(short_folder, saved), rewritten_size(saved, 1, short_folder), 0)
  if exec.stop(server, :term, 20s) is not :exited(0) { panic("the server didn't stop cleanly") }
}
