// Runs the built server on a million spellings of one address.
import net
import ./caller { ask, expect_done }

// The captures are of 1,000 instants or of a million, and arrive out of order.
fn a_forum_with_session_numbers(port: net.Port) {
  for instant_count in [1000, 1_000_000] {
    var commands = "same without sid\n", source = ""
    for n in 0..1_000_000 {
      session = n * 7919 % 1_000_000
      fraction = (session % instant_count).zero_pad(6)
      commands += "capture 2002-01-01T00:00:00.{fraction}Z http://s/?sid={session.zero_pad(6)}\n"
    }

    // An image of the page's own address has to find its own spelling among them all.
    var expected = ""
    for n in 0..100_000 {
      own = "http://s/?sid={n.zero_pad(6)}"
      nearest = if n % instant_count == 0 { own } else { "http://s/?sid=000000" }
      source += "<a href={own}><img src={own}>"
      expected += "<a href=/web/20020101000000/{nearest}><img src=/web/20020101000000/{own}>"
    }

    // This takes a few seconds, where a search of every spelling for each link would take minutes.
    start = Clock.monotonic()
    expect_done(ask(port, commands, source), expected, 0)
    if Clock.monotonic() - start > 60s { panic("the forum was too slow") }
  }
}

fn main() {
  caller.with_server(port => a_forum_with_session_numbers(port))
}
