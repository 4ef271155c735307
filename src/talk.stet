// Handles one connection, which is one radar's stream. Connections share no data.
import net
import tasks
import server/listener
import ./beam { Beam, Cell }
import ./history { Trace }
import ./lanes { ExpressLane, SearchLane, SlowLane }
import ./pairs { Query }
import ./reply
import ./request
import ./rotations
import ./stream { Stream }
import ./sweep { Sweep, is_added }
import ./unfold { unfold }

const max_line_size = 64 << 10  // The longest beam fits, with every decimal written.

pub const options: listener.Options = listener.Options {
  idle_timeout: 15m,  // A radar may pause between scans.
  read_timeout: 60s,
  shutdown_timeout: 4s,
  files_per_connection: 0,
  memory_per_connection: 13 << 20,  // A full sweep takes 12 MB.

  // A search takes up to 50 MB more, if the sweep has the most beams and one of the longest.
  limits: tasks.Limits { cpu: :per_slice(10s), memory: 96 << 20 },
}

pub fn handle_connection(edit connection: listener.Connection) {
  // The sweep is kept out of the stream, since that's copied for each beam.
  var stream = Stream(), sweep: Sweep? = none
  loop {
    connection.mark_idle()
    line = connection.read_line(max_line_size) catch :closed {
      // What's left may have been cut short, so it isn't carried out.
      if not is_blank(connection.buffered()) {
        connection.send("error the last line has no newline\n")
      }

      return
    }

    if is_blank(line) { continue }
    response = respond(edit stream, edit sweep, line)
    connection.send(response.text)
    if response.is_last { return }
  }
}

fn is_blank(line: [u8]) -> Bool { line.trim().is_empty() }

data Response { text: Text, is_last: Bool = false }

// The list of ports keeps out any data that connections could share.
fn respond(edit stream: Stream, edit sweep: Sweep?, line: [u8]) -> Response
    uses tasks, SlowLane, SearchLane, ExpressLane {
  // A line that's refused, for any reason, changes nothing.
  claim if fails or result.text.starts_with("error") {
    identical(stream, old stream) and identical(sweep, old sweep)
  }

  claim if succeeds and request.parse(line) returns some(:beam(beam)) {
    answers(result.text, old stream, stream, beam)
      and (result.text.starts_with("error") or records(old sweep, sweep, old stream, beam))
  }

  // A beam's reply is worked out from the stream alone, so these two can't change one.
  claim if succeeds and request.parse(line) returns some(:sweep) {
    identical(stream, old stream) and sweep == some(Sweep())
  }

  claim if succeeds and request.parse(line) returns some(:rotations(query)) {
    identical(stream, old stream)
      and identical(sweep, old sweep)
      and lists_rotations(result.text, sweep, query)
  }

  parsed = request.parse(line) catch e { return Response { text: "error {e.reason}\n" } }

  // The client may be speaking some other protocol, so this closes the connection.
  command = parsed else return Response { text: "error unknown command\n", is_last: true }
  match command {
    :wind(profile) => {
      stream.set_profile(profile)
      Response { text: "ok\n" }
    }
    :beam(beam) => Response { text: answer_beam(edit stream, edit sweep, beam) }
    :sweep => {
      sweep = Sweep()
      Response { text: "ok\n" }
    }
    :rotations(query) => Response { text: answer_rotations(sweep, query) }
    :reset => {
      stream.forget_beams()
      sweep = none
      Response { text: "ok\n" }
    }
    :quit => Response { text: "bye\n", is_last: true }
  }
}

// Unless there's no profile or time runs out, the reply has the beam's unfolded cells, and they're
// remembered with those of the last two beams.
spec fn answers(text: [u8], before: Stream, after: Stream, beam: Beam) -> Bool {
  wind = before.profile else return text.starts_with("error")
  if text == "error the beam took too long\n" { return true }
  cells = unfold(beam, wind, before.history)
  reply.reports(text, cells)
    and after.history.traces == before.history.traces.last_items(2) + [Trace.of(beam.aim, cells)]
}

// If there's a sweep, it gets the same cells as the reply.
spec fn records(before: Sweep?, after: Sweep?, stream: Stream, beam: Beam) -> Bool {
  open = before else return after is none
  stream.profile is some(wind)
    and after is some(added)
    and is_added(open, added, beam, unfold(beam, wind, stream.history))
}

spec fn lists_rotations(text: [u8], sweep: Sweep?, query: Query) -> Bool {
  open = sweep else return text.starts_with("error")
  text == "error the search took too long\n"
    or text == reply.rotations_text(rotations.find(open, query)).bytes
}

fn answer_beam(
  edit stream: Stream,
  edit sweep: Sweep?,
  beam: Beam,
  max_cpu: Duration = 10s,
) -> Text {
  claim if fails or result.starts_with("error") {
    identical(stream, old stream) and identical(sweep, old sweep)
  } else {
    records(old sweep, sweep, old stream, beam)
  }

  claim if succeeds { answers(result, old stream, stream, beam) }

  advanced = lanes.run_beam(max_cpu, () => advance(copy stream, beam))
    else return "error the beam took too long\n"
  stream = advanced.stream
  if edit sweep is some(open) and advanced.cells is some(cells) { open.add(beam, cells) }
  advanced.text
}

// `cells` is none if the beam was refused.
data Advanced { stream: Stream, text: Text, cells: List<Cell>? = none }

spec fn has_cells(advanced: Advanced, before: Stream, beam: Beam) -> Bool {
  cells = advanced.cells else return advanced.text.starts_with("error")
  advanced.text.starts_with("beam ")
    and before.profile is some(wind)
    and cells == unfold(beam, wind, before.history)
}

fn advance(take stream: Stream, beam: Beam) -> Advanced {
  claim if result.text.starts_with("error") { identical(result.stream, old stream) }
  claim answers(result.text, old stream, result.stream, beam)
  claim has_cells(result, old stream, beam)

  answer = stream.add(beam)
    else return Advanced { stream, text: "error send wind before the first beam\n" }
  text = reply.beam_text(beam.aim, answer.cells, answer.notes)
  Advanced { stream, text, cells: answer.cells }
}

fn answer_rotations(sweep: Sweep?, query: Query, max_cpu: Duration = 10s) -> Text {
  claim if succeeds { lists_rotations(result, sweep, query) }

  open = sweep else return "error send sweep before rotations\n"
  report = lanes.run_search(max_cpu, () => rotations.find(open, query))
  reply.rotations_text(report else return "error the search took too long\n")
}

pub fn send_goodbye(socket: net.Conn, reason: listener.EndReason) {
  match reason {
    :full => _ = Net.write(socket, "error the server is full\n")
    :too_long => _ = Net.write(socket, "error the line is too long\n")
    :idle => _ = Net.write(socket, "error silent for too long\n")
    :draining | :stopped(_) | :closed | :aborted => {}
  }
}
