// lunch --listen HOST:PORT
//
// Serves Lunch Goes Down, a classroom game about digestion, to plain line-by-line clients.

import cli
import net
import tasks
import server/listener
import ./room { Room }
import ./school { School, Shared }
import ./talk

data Options is cli.Cli {
  listen: net.Address,  // where players connect
}

// The claims on School.run say who may play at a table or come to one, so nothing may go around it.
claim never uses Room.run except [School.run]
claim never uses Room.enter except [School.run]

// The exit code is 2 for a bad option, and 1 for any other failure.
fn main() {
  Options { listen: address } = cli.read<Options>("lunch")
  with Shared = school.new() {
    has_listened = listener.serve(
      address.host,
      address.port,
      talk.options,
      port => Console.line("listening on {address.line_with_port(port)}"),
      connection => talk.handle_connection(edit connection),
      talk.send_goodbye,
    )
    if not has_listened { tasks.quit(1) }
  }
}
