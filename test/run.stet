// Runs the built server on real sockets, with large inputs and many callers.
import net
import tasks
import ./caller { ask, expect_done, expect_refused }

fn many_captures_and_a_large_page(port: net.Port) {
  var captures = "", source = "", expected = ""
  for n in 0..1_000_000 {
    source += "<p>Words <img src={n}#a>"
    if n % 2 == 0 {
      captures += "capture 1999-01-01 http://s/{n}\ncapture 2002-01-01 http://s/{n}\n"
    }

    year = if n % 2 == 0 { 2002 } else { 2001 }
    expected += "<p>Words <img src=/web/{year}0101000000/http://s/{n}#a>"
  }

  expect_done(ask(port, captures, source), expected, 500_000)
}

fn one_address_newest_first(port: net.Port) {
  var captures = ""
  for year in reverse 2002..10_000 {
    for day in reverse 101..129 { captures += "capture {year}0{day}000000 http://s/\n" }
  }

  expect_done(ask(port, captures, "<a href=/>"), "<a href=/web/20020101000000/http://s/>", 0)
}

fn the_largest_token(port: net.Port) {
  start = "<img src='data:image/png;base64,"
  largest = start + "A".repeat((32 << 20) - start.size - 2) + "'>"
  expect_done(ask(port, "", largest), largest, 0)

  for size in [32 << 20, 33 << 20] {
    expect_refused(ask(port, "", start + "A".repeat(size) + "'>"), "a token is too large")
  }
}

fn the_longest_list_of_captures(port: net.Port) {
  // Each line is 16 KiB without its line break, so these come to exactly 256 MiB.
  start = "capture 1999-01-01 http://s/#"
  longest = (start + "a".repeat((16 << 10) - start.size) + "\n").repeat(16 << 10)
  expected = "<a href=/web/19990101000000/http://s/>"
  expect_done(ask(port, longest, "<a href=/>"), expected, 0)

  one_byte_more = ask(port, longest[..longest.size - 1] + "a\n", "<a href=/>")
  if one_byte_more.last_line != "error too many captures in command 16384" {
    panic("the last capture wasn't refused")
  }

  if not one_byte_more.document.is_empty() { panic("a page was rewritten with part of the list") }

  // The limit is each connection's own.
  expect_done(ask(port, "{start}\n", "<a href=/>"), expected, 0)
}

fn the_longest_missing_list(port: net.Port) {
  // Each address is 16 KiB, so these come to exactly 64 MiB.
  var source = ""
  for n in 0..4096 {
    source += "<a href=http://s/{n.zero_pad((16 << 10) - "http://s/".size)}>"
  }

  expect_done(ask(port, "", source), source, 4096)

  expect_refused(ask(port, "", source + "<a href=/>"), "too many missing addresses")
}

// Each host has 8,000 labels, and its last 253 bytes may or may not be one of 1,000 live hosts.
fn the_most_live_hosts(port: net.Port) {
  var commands = "", source = ""
  for n in 0..1000 { commands += "live {"a.".repeat(124)}{n.zero_pad(5)}\n" }
  for n in 0..4000 {
    source += "<a href=http://{"a.".repeat(7999)}{n.zero_pad(5)}/>"
  }

  // This takes a few seconds, where looking up every ending of each host would take minutes.
  start = Clock.monotonic()
  expect_done(ask(port, commands, source), source, 3000)
  if Clock.monotonic() - start > 60s { panic("the live hosts were too slow") }
}

fn many_callers(port: net.Port) {
  _ = tasks.map_index(100, i => {
    reply = ask(port, "capture {1900 + i}-01-01 http://s/\n", "<a href=/>".repeat(1000))
    expect_done(reply, "<a href=/web/{1900 + i}0101000000/http://s/>".repeat(1000), 0)
  })
}

fn main() {
  caller.with_server(port => {
    many_captures_and_a_large_page(port)
    one_address_newest_first(port)
    the_largest_token(port)
    the_longest_list_of_captures(port)
    the_longest_missing_list(port)
    the_most_live_hosts(port)
    caller.fill_every_limit(port, "")
    many_callers(port)
  })
}
