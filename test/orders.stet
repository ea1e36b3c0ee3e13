// Sends the built server the captures of one address in several orders, each followed by a page
// that links to it. No order may take much longer than oldest first.
import net
import random
import ./caller

const count = 250_000
const round_size = 2500

// A connection, the order of its captures in hours from the oldest, and how long it has taken.
type Run { name: Text, hours: List<Int>, connection: net.Conn, elapsed: Duration = 0s }

fn digits_of(hour: Int) -> Text {
  start_of_1996 = Moment.from_seconds(820_454_400)
  "{start_of_1996 + 1h * hour}".bytes.filter(c => c.is_digit()).first_items(14).utf8_lossy()
}

fn Run.send_round(edit self, start: Int) {
  var commands = "", expected = "", received = List<u8>()
  for hour in @hours[start..start + round_size] {
    time = digits_of(hour)
    commands += "capture {time} http://a.org/\npage {time} http://a.org/\ndata 10\n<a href=/>\nend\n"
    expected += "data 42\n<a href=/web/{time}/http://a.org/>\ndone\n"
  }

  sent_at = Clock.monotonic()
  @connection.add(commands.bytes)
  while received.size < expected.size {
    received.append(@connection.next() else panic("the connection was closed"))
  }

  @elapsed += Clock.monotonic() - sent_at
  if received != expected.bytes { panic("a reply is wrong") }
}

// Oldest first comes first.
fn orders() -> List<(Text, List<Int>)> {
  oldest_first = List.filled_by(count, n => n)
  var shuffled = copy oldest_first, rng = random.new(1)
  rng.shuffle(edit shuffled)

  // Several crawls are joined: each is in order, one way or the other, and has any length.
  var crawls = List<Int>(), left = copy shuffled
  while not left.is_empty() {
    crawl = left.split_off(max(left.size - (1 << rng.below(15)), 0)).sorted()
    crawls += if rng.below(2) == 0 { crawl } else { crawl.reversed() }
  }

  [
    ("oldest first", oldest_first),
    ("newest first", oldest_first.reversed()),
    ("shuffled", shuffled),
    ("crawl by crawl", crawls),
  ]
}

fn compare_orders(port: net.Port, same_lines: Str) {
  var runs = List<Run>()
  for (name, hours) in take orders() {
    connection = net.connect("127.0.0.1", port)
    connection.add(same_lines.bytes)
    runs.push(Run { name, hours, connection })
  }

  // The orders take turns, so that a busy machine slows them all alike.
  for start in 0..count by round_size {
    for edit run in runs { run.send_round(start) }
  }

  for run in runs { Console.print("{run.name}: {run.elapsed}") }
  if runs.any(run => run.elapsed > runs[0].elapsed * 2 + 1s) { panic("an order was too slow") }
}

fn main() {
  caller.with_server(port => {
    for same_lines in ["", "same www\n"] { compare_orders(port, same_lines) }
  })
}
