// What mustn't change a radar's answers: other radars, refused lines, sweeps and searches.
import tasks
import server/scenarios
import ../main { with_server }
import ./client { answer, ask, beam_line, begin_sweep, listing, send, send_beams, set_wind }
import ./samples { Action, Actions, line_for, storm, storm_core }

test "radars that stream at once don't affect each other" with scenarios {
  with_server(() => {
    replies = simulate(only: [], () => tasks.map_index(3, i => {
      set_wind("radar-{i}", "0:270:{50 * i}")
      send("radar-{i}", beam_line(90, "1")) + send("radar-{i}", beam_line(91, "2"))
    }))

    for i, reply in replies {
      expect reply == answer(90, "{50 * i + 1}", "L") + answer(91, "{50 * i + 2}", "H")
    }
  })
}

test "radars that sweep at once each get their own rotations" with scenarios {
  with_server(() => {
    replies = simulate(only: [], () => tasks.map_index(3, i => {
      set_wind("radar-{i}")
      begin_sweep("radar-{i}")
      _ = send_beams("radar-{i}", F64(88 + i), storm)
      ask("radar-{i}", 30, 2000)
    }))

    for i, reply in replies {
      expect reply == listing(6, [storm_core.replace("az=90", "az={90 + i}")])
    }
  })
}

// Sends each line after the reply to the last, and returns the replies.
fn replies_to(connection: Str, lines: [Text]) -> List<Text> {
  lines.map(line => send(connection, line))
}

test "neither refused lines nor other radars change a radar's answers" (
  actions: Actions,
  others: Actions,
) with scenarios {
  // The first beam is refused for want of a profile, and the last two show what's remembered.
  whole: List<Action> = [Action.beam([9, 9, 9]), :wind(15), :beam([-10, -9, -8])]
    + actions
    + [Action.beam([-10, 20, 5]), :beam([15, 15, -15])]
  lines = List.filled_by(whole.size, at => line_for(whole[at], F64(90 + at % 3)))
  var proper = List<Text>()
  for at in 1..whole.size {
    if whole[at] is not :mistake(_) { proper.push(lines[at]) }
  }

  with_server(() => {
    expected = replies_to("alone", proper)
    expect not expected.any(reply => reply.is_empty() or reply.starts_with("error "))

    streams = [lines, others.map(action => line_for(action, 91))]
    replies = tasks.map_index(2, radar => replies_to("radar-{radar}", streams[radar]))
    expect replies[0].filter(reply => not reply.starts_with("error ")) == expected
  })
}

test "sweeps and searches change no other reply" (actions: Actions, restart: u8) with scenarios {
  lines = List.filled_by(actions.size, at => line_for(actions[at], F64(90 + at % 5)))
  with_server(() => {
    set_wind("no sweep")
    set_wind("a")
    begin_sweep("a")
    for at, line in lines {
      if at == restart % 12 { begin_sweep("a") }
      _ = ask("a", 1, 20_000)
      expect send("a", line) == send("no sweep", line)
    }
  })
}
