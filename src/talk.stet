// Handles one connection: it reads each command, and sends the reply.
import net
import tasks
import server/config
import server/listener
import ./address { Address }
import ./catalog { Catalog }
import ./timestamp { Timestamp }

const max_line_size = address.max_size + 100
const max_list_size = 256 << 20  // the bytes of all of a connection's capture lines

pub const options: listener.Options = listener.Options {
  shutdown_timeout: 10s,
  files_per_connection: 0,
  memory_per_connection: 16 << 20,
  limits: tasks.Limits { cpu: :per_slice(10s), memory: 2 << 30 },
}

// A mistake that ends the connection. Skipping a bad capture would send links to the wrong place.
table Mistake       | message: Str {
  unknown_command   | "unknown command"
  bad_date          | "bad date"
  bad_address       | "bad address"
  too_many_captures | "too many captures"
}

// An address, and when it was captured.
type Capture { address: Address, time: Timestamp }
type Command = capture(Capture)

fn parse_command(line: [u8]) -> Command {
  match line.words_n(3) {
    ["capture", date, written] => :capture(parse_capture(date, written))
    else => fail Mistake.unknown_command
  }
}

fn parse_capture(date: [u8], written: [u8]) -> Capture {
  time = timestamp.parse(date) else fail Mistake.bad_date
  Capture { address: address.parse(written) else fail Mistake.bad_address, time }
}

type Session { catalog: Catalog = Catalog.new(), list_size: Int = 0 }

fn Session.run_command(edit self, line: [u8]) {
  match parse_command(line) {
    :capture(capture) => {
      @list_size += line.size
      if @list_size > max_list_size or not config.has_memory_for_growth() {
        fail Mistake.too_many_captures
      }

      @catalog.add(capture.address.text, capture.time)
    }
  }
}

pub fn handle_connection(edit connection: listener.Connection) {
  var session = Session {}, command_number = 0
  loop {
    connection.mark_idle()  // A shutdown doesn't wait for a connection that is between commands.
    line = connection.read_line(max_line_size)
    command_number += 1
    session.run_command(line) catch Mistake(mistake) {
      return connection.send("error {mistake.message} in command {command_number}\n")
    }
  }
}

// The listener calls this whenever a connection ends, unless handle_connection returned normally.
pub fn send_goodbye(socket: net.Conn, reason: listener.EndReason) {
  match reason {
    :full => _ = Net.write(socket, "error server is full\n")
    :too_long => _ = Net.write(socket, "error line too long\n")
    :draining | :idle | :stopped(_) | :closed | :aborted => {}
  }
}
