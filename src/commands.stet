// Carries out one line from a radar, and returns its reply.
import tasks
import ./beam { Beam, Cell }
import ./history { Trace }
import ./lanes { ExpressLane, SearchLane, SlowLane }
import ./pairs { Query }
import ./reply
import ./request
import ./rotations
import ./stream { Answer, Stream }
import ./sweep { Sweep, is_added }
import ./unfold { unfold }

// `is_last` closes the connection.
pub data Response { text: Text, is_last: Bool = false }

// The list of ports keeps out any data that connections could share.
pub fn respond(edit stream: Stream, edit sweep: Sweep?, line: [u8]) -> Response
    uses tasks, SlowLane, SearchLane, ExpressLane {
  // A line that's refused, for any reason, changes nothing.
  claim if fails or result.text.starts_with("error") {
    identical(stream, old stream) and identical(sweep, old sweep)
  }

  claim if succeeds and request.parse(line) returns some(:beam(beam)) {
    answers(result.text, old stream, stream, beam)
      and (result.text.starts_with("error") or records(old sweep, sweep, old stream, beam))
  }

  // A beam's reply is worked out from the stream alone, so these two can't change one.
  claim if succeeds and request.parse(line) returns some(:sweep) {
    identical(stream, old stream) and sweep == some(Sweep())
  }

  claim if succeeds and request.parse(line) returns some(:rotations(query)) {
    identical(stream, old stream)
      and identical(sweep, old sweep)
      and lists_rotations(result.text, sweep, query)
  }

  parsed = request.parse(line) catch e {
    return Response { text: reply.error_text(:invalid(e.reason)) }
  }

  // The client may be speaking some other protocol, so this closes the connection.
  command = parsed else return Response { text: reply.error_text(:unknown_command), is_last: true }
  match command {
    :wind(profile) => {
      stream.set_profile(profile)
      Response { text: reply.ok }
    }
    :beam(beam) => Response { text: answer_beam(edit stream, edit sweep, beam) }
    :sweep => {
      sweep = Sweep()
      Response { text: reply.ok }
    }
    :rotations(query) => Response { text: answer_rotations(sweep, query) }
    :reset => {
      stream.forget_beams()
      sweep = none
      Response { text: reply.ok }
    }
    :quit => Response { text: reply.bye, is_last: true }
  }
}

fn answer_beam(
  edit stream: Stream,
  edit sweep: Sweep?,
  beam: Beam,
  max_cpu: Duration = 10s,
) -> Text {
  claim if fails or result.starts_with("error") {
    identical(stream, old stream) and identical(sweep, old sweep)
  } else {
    records(old sweep, sweep, old stream, beam)
  }

  claim if succeeds { answers(result, old stream, stream, beam) }

  if stream.profile is none { return reply.error_text(:no_profile) }
  advanced = lanes.run_beam(max_cpu, () => advance(copy stream, beam))
    else return reply.error_text(:slow_beam)
  stream = advanced.stream
  if edit sweep is some(open) { open.add(beam, advanced.cells) }
  advanced.text
}

// The stream with a new beam in it, and that beam's cells and reply.
data Advanced { stream: Stream, cells: List<Cell>, text: Text }

// This works on a copy of the stream, so that nothing has changed if it's stopped.
fn advance(take stream: Stream, beam: Beam) -> Advanced {
  proved require stream.profile is not none

  claim result.text.starts_with("beam ") and answers(result.text, old stream, result.stream, beam)
  claim (old stream).profile is some(wind)
    and result.cells == unfold(beam, wind, (old stream).history)

  Answer { cells, notes } = stream.add(beam) else panic("it has a profile")
  Advanced { stream, text: reply.beam_text(beam.aim, cells, notes), cells }
}

fn answer_rotations(sweep: Sweep?, query: Query, max_cpu: Duration = 10s) -> Text {
  claim if succeeds { lists_rotations(result, sweep, query) }

  open = sweep else return reply.error_text(:no_sweep)
  report = lanes.run_search(max_cpu, () => rotations.find(open, query))
  reply.rotations_text(report else return reply.error_text(:slow_search))
}

// The rest of this file defines the terms that the claims use.

// Unless there's no profile or time runs out, the reply has the beam's unfolded cells, and they're
// remembered with those of the last two beams.
spec fn answers(text: [u8], before: Stream, after: Stream, beam: Beam) -> Bool {
  wind = before.profile else return text.starts_with("error")
  if text == "error the beam took too long\n" { return true }
  cells = unfold(beam, wind, before.history)
  reply.reports(text, cells)
    and after.history.traces == before.history.traces.last_items(2) + [Trace.of(beam.aim, cells)]
}

// If there's a sweep, it gets the same cells as the reply.
spec fn records(before: Sweep?, after: Sweep?, stream: Stream, beam: Beam) -> Bool {
  open = before else return after is none
  stream.profile is some(wind)
    and after is some(added)
    and is_added(open, added, beam, unfold(beam, wind, stream.history))
}

spec fn lists_rotations(text: [u8], sweep: Sweep?, query: Query) -> Bool {
  open = sweep else return text.starts_with("error")
  text == "error the search took too long\n"
    or text == reply.rotations_text(rotations.find(open, query)).bytes
}
