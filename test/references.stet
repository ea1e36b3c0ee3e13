// Sends the built server the pages whose references take the most memory, and checks that none
// costs the caller its captures.
import codec
import ./caller { Caller, Reply, expect_done_with_size, expect_refused, with_server }

const too_many = "a token has too many references"
const archive = "/web/20010101000000/"
const short_folder = "http://s/"
const long_folder: Text = "http://a.org/{"d".repeat(16_000)}/"

// A rewritten page may be too large to keep, so the reply only has its size.
fn measure(edit caller: Caller, address: Str, source: Str) -> Reply {
  caller.send_page(address, source, 64 << 10)
  caller.read_reply(keeps_document: false)
}

fn srcset(count: Int) -> Text { "<img srcset=\"{"a, ".repeat(count)}\">" }

// The size of `source` once each of its `count` references has been put in `folder`, and archived.
fn rewritten_size(source: Str, count: Int, folder: Str) -> Int {
  source.size + count * (archive.size + folder.size)
}

fn the_most_references_in_a_token(edit caller: Caller) {
  most = srcset(1_000_000)
  reply = measure(edit caller, short_folder, most)
  expect_done_with_size(reply, rewritten_size(most, 1_000_000, short_folder), 1)
  for count in [1_000_001, 10_000_000] {
    expect_refused(measure(edit caller, short_folder, srcset(count)), too_many)
  }

  expect_refused(measure(edit caller, long_folder, srcset(100_000)), too_many)
}

// The images arrive while the comment is waiting to be scanned again, and come to over 3 GB.
fn many_tokens_after_a_long_one(edit caller: Caller) {
  source = "<!--{"c".repeat(2_200_000)}-->{"<img src=a>".repeat(200_000)}"
  reply = measure(edit caller, long_folder, source)
  expect_done_with_size(reply, rewritten_size(source, 200_000, long_folder), 1)
}

// Each `&` of the address is escaped nine times, so one token of 64 MiB of addresses becomes 2.5
// GB.
fn the_most_escapes_in_a_token(edit caller: Caller) {
  folder = long_folder.replace("d", "&")
  var source = srcset(4_190)
  for _ in 0..8 {
    source = "<iframe srcdoc='{source.replace("&", "&amp;").replace("'", "&#39;")}'>"
  }

  size = rewritten_size(source, 4_190, folder.replace("&", "&" + "amp;".repeat(9)))
  expect_done_with_size(measure(edit caller, folder, source), size, 1)

  start = "<embed src=data:text/html;base64,"
  in_data_url = measure(edit caller, folder, "{start}{codec.base64(source)}>")
  expect_done_with_size(in_data_url, start.size + size.ceil_div(3) * 4 + ">".size, 1)
}

fn main() {
  with_server(port => {
    var caller = Caller(port)
    caller.send("capture 2000-01-01 {short_folder}saved\n")
    the_most_references_in_a_token(edit caller)
    many_tokens_after_a_long_one(edit caller)
    the_most_escapes_in_a_token(edit caller)

    saved = "<img src=saved>"
    reply = measure(edit caller, short_folder, saved)
    expect_done_with_size(reply, rewritten_size(saved, 1, short_folder), 0)
  })
}
