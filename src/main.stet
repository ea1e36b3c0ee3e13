// Rewrites the links in pages and style sheets to point at their nearest saved copies. README.md
// describes the protocol.

import cli
import cores
import net
import tasks
import server/listener
import ./linker { Archive }
import ./talk

data Options is cli.Cli {
  listen: net.Address,         // where callers connect
  archive: Archive = "/web/",  // where the saved copies are served
}

// The exit code is 2 for a bad option, and 1 for any other failure.
fn main() {
  Options { listen: address, archive } = cli.read<Options>("links-into-the-archive")

  // Connections share nothing, so every core can serve them.
  cores.each(cores.count(), _ => {
    has_listened = listener.serve(
      address.host,
      address.port,
      talk.options,
      port => Console.line("listening on {address.line_with_port(port)}"),
      connection => talk.handle_connection(edit connection, archive),
      talk.send_goodbye,
    )
    if not has_listened { tasks.quit(1) }
  })
}
