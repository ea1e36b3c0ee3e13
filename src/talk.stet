// Handles one connection: it reads each command, and sends the reply.
import net
import tasks
import server/config
import server/listener
import ./address { Address }
import ./catalog { Catalog }
import ./document { Kind, Refusal }
import ./linker { Archive, Linker, Terms }
import ./live_hosts { Host, LiveHosts }
import ./rewriter { Rewriter }
import ./sameness { Step }
import ./timestamp { Timestamp }

const max_line_size = address.max_size + 100
const max_list_size = 256 << 20  // the bytes of all of a connection's capture lines
const max_same_count = 100
const max_live_count = 1000
const max_piece_size = 64 << 10  // how much of a chunk is rewritten at a time

// A caller may send this much before it reads any reply, and neither side will be stuck.
const max_read_ahead = 64 << 20

pub const options: listener.Options = listener.Options {
  shutdown_timeout: 10s,
  files_per_connection: 0,
  memory_per_connection: 16 << 20,
  // A caller that fills every limit at once, with short addresses, takes about 2.5 GiB, or 3 GiB
  // after a `same` line.
  limits: tasks.Limits { cpu: :per_slice(10s), memory: 4 << 30 },
}

// A mistake that ends the connection. Skipping a bad capture would send links to the wrong place.
table Mistake       | message: Str {
  unknown_command   | "unknown command"
  bad_date          | "bad date"
  bad_address       | "bad address"
  bad_same          | "bad same"
  bad_live          | "bad live"
  bad_chunk         | "bad chunk"
  too_many_captures | "too many captures"
}

// The DATE and ADDRESS of a capture or a document.
type DatedAddress { address: Address, time: Timestamp }
type Command = same(Step) | live(Host) | capture(DatedAddress) | rewrite(Kind, DatedAddress)

fn parse_command(line: [u8]) -> Command {
  words = line.words_n(3)
  match words {
    ["same", ..] => :same(sameness.parse_step(words[1..]) else fail Mistake.bad_same)
    ["live", host] => :live(live_hosts.parse_host(host) else fail Mistake.bad_live)
    ["live", ..] => fail Mistake.bad_live
    ["capture", date, written] => :capture(parse_dated_address(date, written))
    ["page", date, written] => :rewrite(:page, parse_dated_address(date, written))
    ["style", date, written] => :rewrite(:style, parse_dated_address(date, written))
    else => fail Mistake.unknown_command
  }
}

fn parse_dated_address(date: [u8], written: [u8]) -> DatedAddress {
  time = timestamp.parse(date) else fail Mistake.bad_date
  DatedAddress { address: address.parse(written) else fail Mistake.bad_address, time }
}

type Session {
  archive: Archive,
  catalog: Catalog = Catalog.new(),
  list_size: Int = 0,
  same_lines_left: Size = max_same_count,  // There are none after a capture or a document.
  live: Frozen<LiveHosts> = Frozen.of(LiveHosts.new()),
  live_lines_left: Size = max_live_count,
}

pub fn handle_connection(edit connection: listener.Connection, archive: Archive) {
  var session = Session { archive }, command_number = 0
  loop {
    connection.mark_idle()  // A shutdown doesn't wait for a connection that is between commands.
    line = connection.read_line(max_line_size)
    command_number += 1
    session.run_command(edit connection, line) catch Mistake(mistake) {
      return connection.send("error {mistake.message} in command {command_number}\n")
    }
  }
}

fn Session.run_command(edit self, edit connection: listener.Connection, line: [u8]) {
  command = parse_command(line)
  if command is :capture(_) | :rewrite(_, _) { @same_lines_left = 0 }
  match command {
    :same(step) => {
      if @same_lines_left == 0 { fail Mistake.bad_same }
      @same_lines_left -= 1

      // There are no captures yet to lose.
      var steps = copy @catalog.sameness
      steps.add(step)
      @catalog = Catalog(steps)
    }
    :live(host) => {
      if @live_lines_left == 0 { fail Mistake.bad_live }
      @live_lines_left -= 1
      @live.edit_value(hosts => hosts.add(host))
    }
    :capture(capture) => {
      @list_size += line.size
      if @list_size > max_list_size or not config.has_memory_for_growth() {
        fail Mistake.too_many_captures
      }

      @catalog.add(capture.address.text, capture.time)
    }
    :rewrite(kind, origin) => @rewrite_document(edit connection, kind, origin)
  }
}

fn Session.rewrite_document(
  edit self,
  edit connection: listener.Connection,
  kind: Kind,
  origin: DatedAddress,
) {
  spec terms = Terms {
    catalog: @catalog,
    archive: @archive,
    time: origin.time,
    key: @catalog.sameness.key_of(origin.address.text),
    live: @live.value,
  }

  linker = Linker(@archive, origin.time, @catalog.sameness.key(origin.address.text), @live)
  var rewriter = Rewriter(kind, origin.address, linker), body = Body {}
  {
    while body.next(edit connection) is some(piece) {
      // All that's been rewritten is right, by the captures that the document began with.
      invariant rewriter.is_right(terms) and rewriter.terms(@catalog).is_same_as(terms)

      rewriter.feed(edit @catalog, piece)
      while rewriter.next_output(edit @catalog, false) is some(bytes) {
        send_chunk(edit connection, bytes)
      }
    }

    while rewriter.next_output(edit @catalog, true) is some(bytes) {
      invariant rewriter.is_right(terms) and rewriter.terms(@catalog).is_same_as(terms)

      send_chunk(edit connection, bytes)
    }
  } catch Refusal(refusal) {
    // One bad document shouldn't cost the caller its list of captures.
    while body.next(edit connection) is not none {}
    return reply(edit connection, "refused {refusal.message}\n")
  }

  reply(edit connection, ending_of(rewriter, proof_only(terms)))
}

// Returns the lines that tell a caller that its document is whole.
fn ending_of(rewriter: Rewriter, terms: ProofOnly<Terms>) -> Text {
  proved require rewriter.is_right(terms) and rewriter.has_passed_everything_on()

  var ending = ""
  for missing in rewriter.missing() { ending += "missing {missing}\n" }
  ending + "done\n"
}

// A document as it arrives: chunks of `data SIZE`, the bytes and a line break, and then `end`.
type Body { left_in_chunk: Int? = none, has_ended: Bool = false }

// Returns the next piece of the document, or none at its end.
fn Body.next(edit self, edit connection: listener.Connection) -> List<u8>? {
  while not @has_ended {
    match @left_in_chunk {
      none => match connection.read_line(max_line_size).words_n(2) {
        ["data", size] => @left_in_chunk = size.parse_digits(10) else fail Mistake.bad_chunk
        ["end"] => @has_ended = true
        else => fail Mistake.bad_chunk
      }
      some(0) => {
        if not connection.read_line(max_line_size).is_empty() { fail Mistake.bad_chunk }
        @left_in_chunk = none
      }
      some(left) => {
        piece = connection.read_some(min(left, max_piece_size))
        @left_in_chunk = left - piece.size
        return piece
      }
    }
  }

  none
}

fn send_chunk(edit connection: listener.Connection, bytes: [u8]) {
  reply(edit connection, concat(["data {bytes.size}\n", bytes, "\n"]))
}

fn reply(edit connection: listener.Connection, bytes: [u8]) {
  connection.send_while_reading(bytes, max_read_ahead)
}

// The listener calls this whenever a connection ends, unless handle_connection returned normally.
pub fn send_goodbye(socket: net.Conn, reason: listener.EndReason) {
  match reason {
    :full => _ = Net.write(socket, "error server is full\n")
    :too_long => _ = Net.write(socket, "error line too long\n")
    :draining | :idle | :stopped(_) | :closed | :aborted => {}
  }
}
