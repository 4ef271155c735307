// Reads one connection's lines and sends their replies. Each connection is one radar's stream, and
// they share no data.
import net
import tasks
import server/listener
import ./commands
import ./reply
import ./stream { Stream }
import ./sweep { Sweep }

const max_line_size = 64 << 10  // The longest beam fits, with every decimal written.

pub const options: listener.Options = listener.Options {
  idle_timeout: 15m,  // A radar may pause between scans.
  read_timeout: 60s,
  shutdown_timeout: 4s,
  files_per_connection: 0,
  memory_per_connection: 13 << 20,  // A full sweep takes 12 MB.

  // A search takes up to 50 MB more, if the sweep has the most beams and one of the longest.
  limits: tasks.Limits { cpu: :per_slice(10s), memory: 96 << 20 },
}

pub fn handle_connection(edit connection: listener.Connection) {
  // The sweep is kept out of the stream, since that's copied for each beam.
  var stream = Stream(), sweep: Sweep? = none
  loop {
    connection.mark_idle()
    line = connection.read_line(max_line_size) catch :closed {
      // What's left may have been cut short, so it isn't carried out.
      if not is_blank(connection.buffered()) { connection.send(reply.error_text(:no_newline)) }

      return
    }

    if is_blank(line) { continue }
    response = commands.respond(edit stream, edit sweep, line)
    connection.send(response.text)
    if response.is_last { return }
  }
}

fn is_blank(line: [u8]) -> Bool { line.trim().is_empty() }

pub fn send_goodbye(socket: net.Conn, reason: listener.EndReason) {
  match reason {
    :full => _ = Net.write(socket, reply.error_text(:full))
    :too_long => _ = Net.write(socket, reply.error_text(:long_line))
    :idle => _ = Net.write(socket, reply.error_text(:silence))
    :draining | :stopped(_) | :closed | :aborted => {}
  }
}
