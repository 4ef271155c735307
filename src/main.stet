// unfold --listen HOST:PORT
//
// Restores the wrapped wind speeds in a weather radar's beams. README.md has the protocol.

import cli
import net
import semaphore
import tasks
import server/listener
import ./lanes
import ./talk

data Options is cli.Cli {
  listen: net.Address,  // where clients connect
}

// The exit code is 2 for a bad option, and 1 for any other failure.
fn main() {
  Options { listen: address } = cli.read<Options>("unfold")
  with lanes.SlowLane = semaphore.Semaphore.new(1),
      lanes.SearchLane = semaphore.Semaphore.new(1),
      lanes.ExpressLane = semaphore.Semaphore.new(1) {
    has_listened = listener.serve(
      address.host,
      address.port,
      talk.options,
      port => Console.line("listening on {address.line_with_port(port)}"),
      connection => talk.handle_connection(edit connection),
      talk.send_goodbye,
    )
    if not has_listened { tasks.quit(1) }
  }
}
