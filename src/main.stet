// gibbons --listen HOST:PORT [--seed NUMBER]
//
// Serves Gibbons Across the Gap to players with a line-by-line client, such as netcat.

import cli
import net
import tasks
import server/listener
import ./lobby { Shared }
import ./talk

data Options is cli.Cli {
  listen: net.Address,  // where players connect
  seed: Int?,           // deals the same canopy and cards every time, for practice
}

// The exit code is 2 for a bad option, and 1 for any other failure.
fn main() {
  Options { listen: address, seed } = cli.read<Options>("gibbons")
  with Shared = lobby.new(seed) {
    has_listened = listener.serve(
      address.host,
      address.port,
      talk.options,
      port => Console.line("listening on {address.line_with_port(port)}"),
      connection => talk.handle_connection(edit connection),
      talk.send_goodbye,
    )
    if not has_listened { tasks.quit(1) }
  }
}
