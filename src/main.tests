// These tests run the real main on a simulated network and clock.
import net
import sim
import tasks
import server/scenarios { checkpoint, send_sigterm, wait, write_bytes }
import ./protocol/client {
  answer, beam_line, begin_sweep, equal_cells, even_beams, send, send_beams, set_wind,
}

fn with_server(scenario: fn()) {
  scenarios.run(main, settings: ["--listen", "127.0.0.1:8090"], scenario)
}

test "a beam comes back, however its line was split" with scenarios {
  with_server(() => {
    set_wind("a", "0:270:25")
    line = beam_line(90, "21.50 . -23")
    expect send("a", line[..20]) == ""
    expect send("a", line[20..]) == answer(90, "21.5 . 27", "L.L")
  })
}

test "a beam needs a profile, and goes by the latest" with scenarios {
  with_server(() => {
    expect send("a", beam_line(90, "-10")) == "error send wind before the first beam\n"
    set_wind("a")
    set_wind("a", "0:270:40")
    expect send("a", beam_line(90, "-10")) == answer(90, "40", "L")
  })
}

test "earlier beams correct a later one, through errors and profiles, until a reset"
    with scenarios {
  with_server(() => {
    set_wind("a", "0:270:40")
    expect send("a", beam_line(90, "-11 . -11")) == answer(90, "39 . 39", "L.L")
    set_wind("a")
    for _ in 0..3 { expect send("a", beam_line(90, "0 x")).starts_with("error ") }

    // The 23 keeps the echo from being adrift, and is too far from 41 to back it.
    expect send("a", beam_line(91, "23 . -9")) == answer(91, "23 . 41", "H.H")
    expect send("a", "reset\n" + beam_line(92, "23 . -9")) == "ok\n" + answer(92, "23 . -9", "?.L")
  })
}

test "a wrapped rotation is restored and noted, where an ambiguous one is left alone"
    with scenarios {
  with_server(() => {
    set_wind("a", "0:270:10")
    _ = send("a", beam_line(90, "10 8 -2 -12 -2 8 10"))
    expect send("a", beam_line(91, "10 12 24 -14 24 12 10")) == answer(
      91,
      "10 12 24 36 24 12 10",
      "HHHLHHH",
      "note counterclockwise first=2 last=4 from=-12 to=36 sure\n",
    )

    set_wind("b", "0:270:4")
    _ = send("b", beam_line(90, ". 22 ."))
    expect send("b", beam_line(91, ". -22 ."))
      == answer(91, ". -22 .", ".?.", "note clockwise first=1 last=1 from=22 to=-22 unsure\n")
    expect send("b", "reset\n" + beam_line(92, ". 22 .")) == "ok\n" + answer(92, ". 22 .", ".?.")
  })
}

const small_rotation: List<Text> = [
  "-12 -18 -20 -18 -12",
  "12 18 20 18 12",
  "6 9 10 9 6",
  "2 3 3 3 2",
  "0 0 0 0 0",
]

test "a rotation that fills a small echo is flagged and noted, and the calm after it is calm"
    with scenarios {
  with_server(() => {
    note = "note counterclockwise first=0 last=4 from=-20 to=20 unsure\n"
    set_wind("a")
    expect send_beams("a", 90, small_rotation) == [
      answer(90, small_rotation[0], "LLLLL"),
      answer(91, small_rotation[1], "?????", note),
      answer(92, small_rotation[2], "LLLLL"),
      answer(93, small_rotation[3], "HHHHH"),
      answer(94, small_rotation[4], "HHHHH"),
    ]
  })
}

test "a calm echo elsewhere in the beam doesn't vouch for one that's adrift" with scenarios {
  with_server(() => {
    beams = small_rotation.map(cells => "0 0 0 {". ".repeat(100)}{cells}")
    gap = ".".repeat(100)
    note = "note counterclockwise first=103 last=107 from=-20 to=20 unsure\n"
    set_wind("a")
    expect send_beams("a", 90, beams) == [
      answer(90, beams[0], "LLL{gap}LLLLL"),
      answer(91, beams[1], "HHH{gap}?????", note),
      answer(92, beams[2], "HHH{gap}LLLLL"),
      answer(93, beams[3], "HHH{gap}HHHHH"),
      answer(94, beams[4], "HHH{gap}HHHHH"),
    ]
  })
}

test "a wrong guess in a wide echo ends once it's adrift" with scenarios {
  with_server(() => {
    set_wind("a")
    replies = send_beams("a", 90, even_beams(20, [-15, 20, 9, 3, 0]))
    note = "note counterclockwise first=0 last=19 from=-30 to=9 unsure\n"
    expect replies[1..] == [
      answer(91, equal_cells(20, -30), "H".repeat(20)),
      answer(92, equal_cells(20, 9), "?".repeat(20), note),
      answer(93, equal_cells(20, 3), "L".repeat(20)),
      answer(94, equal_cells(20, 0), "H".repeat(20)),
    ]
  })
}

test "one speed that's just the limit from the profile keeps a small echo" with scenarios {
  with_server(() => {
    set_wind("a")
    expect send_beams("a", 90, ["12 12 12", "22 22 22", "-25 -24 -23"])[2]
      == answer(92, "25 26 27", "HHH")
    set_wind("b")
    expect send_beams("b", 90, ["12 12 12", "22 22 22", "-24 -24 -23"])[2]
      == answer(92, "-24 -24 -23", "???", "note clockwise first=0 last=2 from=22 to=-24 unsure\n")
  })
}

test "an echo of more than 16 cells may be up to 4/3 of the limit from the profile" with scenarios {
  (size, sent, restored) =
    each<(Size, Int, Int?)>((17, -20, 30), (16, -20, none), (17, -17, 33), (17, -16, none))
  expected = if restored is some(speed) {
    answer(92, equal_cells(size, speed), "H".repeat(size))
  } else {
    note = "note clockwise first=0 last={size - 1} from=22 to={sent} unsure\n"
    answer(92, equal_cells(size, sent), "?".repeat(size), note)
  }

  with_server(() => {
    set_wind("a")
    expect send_beams("a", 90, even_beams(size, [12, 22, sent]))[2] == expected
  })
}

test "nine empty cells part two echoes, and eight don't" with scenarios {
  with_server(() => {
    near = "0 6 12 18 24{" .".repeat(8)}"
    set_wind("a")
    expect send_beams("a", 90, ["{near} -20 -20 -20"])
      == [answer(90, "{near} 30 30 30", "LLLLL........LLL")]
    set_wind("b")
    expect send_beams("b", 90, ["{near} . -20 -20 -20"])
      == [answer(90, "{near} . -20 -20 -20", "LLLLL.........???")]
  })
}

test "a small echo in a gale is restored if the profile has the gale too" with scenarios {
  with_server(() => {
    set_wind("a", "0:270:40")
    expect send_beams("a", 90, ["-10 -9 -8", "-9 -8 -7"])
      == [answer(90, "40 41 42", "LLL"), answer(91, "41 42 43", "HHH")]
  })
}

test "the README's example gets its answer" with scenarios {
  with_server(() => {
    lines = """
      wind 0:270:10 3000:250:30
      beam az=90 el=0.5 start=20000 step=250 limit=25 10 8 -2 -12 -2 8 10 . 11 12 11
      beam az=91 el=0.5 start=20000 step=250 limit=25 10 12 24 -14 24 12 10 . 11 -14 11
      quit
      """
    replies = """
      ok
      beam az=90 el=0.5
      speeds 10 8 -2 -12 -2 8 10 . 11 12 11
      marks LLLLLLL.LLL
      end
      beam az=91 el=0.5
      speeds 10 12 24 36 24 12 10 . 11 -14 11
      marks HHHLHHH.H?H
      note counterclockwise first=2 last=4 from=-12 to=36 sure
      note clockwise first=9 last=9 from=12 to=-14 unsure
      note converging first=8 last=9 from=11 to=-14 unsure
      note diverging first=9 last=10 from=-14 to=11 unsure
      end
      bye
      """
    expect send("a", "{lines}\n") == "{replies}\n"
  })
}

test "radars that stream at once don't affect each other" with scenarios {
  with_server(() => {
    replies = simulate(only: [], () => tasks.map_index(3, i => {
      set_wind("radar-{i}", "0:270:{50 * i}")
      send("radar-{i}", beam_line(90, "1")) + send("radar-{i}", beam_line(91, "2"))
    }))

    for i, reply in replies {
      expect reply == answer(90, "{50 * i + 1}", "L") + answer(91, "{50 * i + 2}", "H")
    }
  })
}

// Each of these is a line that would change later answers, but for one mistake.
table Mistake | line: Str {
  last_cell   | "beam az=91 el=0.5 start=20000 step=250 limit=25 -20 -20 x"
  past_limit  | "beam az=91 el=0.5 start=20000 step=250 limit=25 20 20 26.1"
  decimals    | "beam az=91 el=0.5 start=20000 step=250 limit=25 5 5 5.0000001"
  no_cells    | "beam az=91 el=0.5 start=20000 step=250 limit=25"
  no_limit    | "beam az=91 el=0.5 start=20000 step=250 limit=0 0 0 0"
  wrong_field | "beam az=91 el=0.5 begin=20000 step=250 limit=25 -9 -9 -9"
  no_levels   | "wind"
  last_level  | "wind 0:90:45 100:90:151"
  level_order | "wind 100:90:45 0:90:45"
}

type Measured = Int where -25 <= it <= 25
type Step = beam([Measured; 3]) | wind(Measured) | reset | mistake(Mistake)
type Steps = List<Step> where it.size <= 12

fn line_for(step: Step, azimuth: F64) -> Text {
  match step {
    :beam([a, b, c]) => beam_line(azimuth, "{a} {b} {c}")
    :wind(change) => "wind 0:270:{25 + change}\n"
    :reset => "reset\n"
    :mistake(mistake) => "{mistake.line}\n"
  }
}

// Sends each line after the reply to the last, and returns the replies.
fn replies_to(connection: Str, lines: [Text]) -> List<Text> {
  lines.map(line => send(connection, line))
}

test "neither refused lines nor other radars change a radar's answers" (steps: Steps, others: Steps)
    with scenarios {
  // The first beam is refused for want of a profile, and the last two show what's remembered.
  whole: List<Step> = [Step.beam([9, 9, 9]), :wind(15), :beam([-10, -9, -8])]
    + steps
    + [Step.beam([-10, 20, 5]), :beam([15, 15, -15])]
  lines = List.filled_by(whole.size, at => line_for(whole[at], F64(90 + at % 3)))
  var proper = List<Text>()
  for at in 1..whole.size {
    if whole[at] is not :mistake(_) { proper.push(lines[at]) }
  }

  with_server(() => {
    expected = replies_to("alone", proper)
    expect not expected.any(reply => reply.is_empty() or reply.starts_with("error "))

    streams = [lines, others.map(step => line_for(step, 91))]
    replies = tasks.map_index(2, radar => replies_to("radar-{radar}", streams[radar]))
    expect replies[0].filter(reply => not reply.starts_with("error ")) == expected
  })
}

test "a wrong beam is refused, and the stream goes on" with scenarios {
  with_server(() => {
    set_wind("a")
    expect send("a", beam_line(90, "99") + "\r\n" + beam_line(91, "."))
      == "error cell 0 is beyond the limit\n" + answer(91, ".", ".")
  })
}

test "a degree sign in Latin-1 gets its line refused, and the stream goes on" with scenarios {
  with_server(() => {
    set_wind("a", "0:270:40")
    expect send("a", beam_line(90, "-10")) == answer(90, "40", "L")
    reply = write_bytes("a", concat(["wind 0:270", [0xb0], ":5\n"]), 1s)
    expect reply.bytes().starts_with("error a level must be ")
    expect send("a", beam_line(91, "-9")) == answer(91, "41", "H")
  })
}

test "quit, an unknown command and an endless line close the connection" with scenarios {
  (line, last_words) = each(
    ("quit", "bye\n"),
    ("hello", "error unknown command\n"),
    ("1".repeat(65_537), "error the line is too long\n"),
  )
  with_server(() => {
    reply = write_bytes("a", "{line}\n{beam_line(90, "1")}", 1s)
    expect reply.bytes() == last_words
    expect reply.is_closed()
  })
}

test "a radar may pause for up to 15 minutes" with scenarios {
  with_server(() => {
    set_wind("a")
    wait(14m)
    expect send("a", "") == ""
    wait(1m)
    expect send("a", "") == "error silent for too long\n"
  })
}

test "half a line is given a minute" with scenarios {
  with_server(() => {
    set_wind("a")
    expect send("a", "beam az=90") == ""
    wait(55s)
    expect send("a", "") == ""
    wait(5s)
    expect send("a", "") == "error silent for too long\n"
  })
}

test "a shutdown doesn't wait for an idle client" with scenarios {
  with_server(() => {
    set_wind("a")
    since = checkpoint()
    send_sigterm()
    expect since.exit_codes() == [0]
    expect checkpoint().at - since.at < 1000
  })
}

fn ask(connection: Str, delta: F64, width: Int) -> Text {
  send(connection, "rotations delta={delta} width={width}\n")
}

fn listing(beams: Int, rotations: [Str], skipped: Int = 0) -> Text {
  lines = rotations.map(rotation => "rotation {rotation}\n").join("")
  "rotations beams={beams} skipped={skipped} found={rotations.size}\n{lines}end\n"
}

const storm: List<Text> = [
  "0 0 0 0 0 0 0",
  "0 -3 -6 -8 -6 -3 0",
  "0 -8 -16 -22 -16 -8 0",
  "0 10 20 -20 20 10 0",
  "0 3 6 8 6 3 0",
  "0 0 0 0 0 0 0",
]

const storm_core = "counterclockwise az=90.5 range=20750 width=362 left=-22 right=30 delta=52 sure"

test "a storm has one rotation, which is sure once the beams beside it have come" with scenarios {
  with_server(() => {
    set_wind("a")
    begin_sweep("a")
    _ = send_beams("a", 88, storm[..4])
    expect ask("a", 30, 2000) == listing(4, [storm_core.replace("sure", "unsure")])

    _ = send_beams("a", 92, storm[4..])
    expect ask("a", 30, 2000) == listing(6, [storm_core])
    expect ask("a", 15, 2000) == listing(6, [storm_core])
    expect ask("a", 36, 362) == listing(6, [storm_core])
    expect ask("a", 36.1, 2000) == "rotations beams=6 skipped=0 found=0\nend\n"
    expect ask("a", 30, 361) == listing(6, [
      "counterclockwise az=90.5 range=20500 width=358 left=-16 right=20 delta=36 sure",
    ])
  })
}

test "a rotation is found whichever way the radar turns, and across north" with scenarios {
  with_server(() => {
    set_wind("a")
    begin_sweep("a")
    for turn, cells in reverse storm { _ = send("a", beam_line(F64(88 + turn), cells)) }
    expect ask("a", 30, 2000) == listing(6, [storm_core])

    set_wind("b")
    begin_sweep("b")
    _ = send_beams("b", 0.5, storm[3..])
    _ = send_beams("b", 357.5, storm[..3])
    expect ask("b", 30, 2000) == listing(6, [storm_core.replace("az=90.5", "az=0")])
  })
}

test "flagged values make no rotation, but one can span them" with scenarios {
  with_server(() => {
    set_wind("a")
    begin_sweep("a")
    _ = send_beams("a", 90, small_rotation[..3])
    expect ask("a", 30, 2000) == listing(3, [])
    expect ask("a", 25, 2000) == listing(3, [
      "counterclockwise az=91 range=20500 width=716 left=-20 right=10 delta=30 unsure",
    ])
  })
}

test "a broad rotation is found, though it gets no note" with scenarios {
  with_server(() => {
    set_wind("a")
    begin_sweep("a")
    for turn, speed in [10, 20, 20, 10, 0, -10, -20, -10] {
      expect not send("a", beam_line(F64(86 + turn), equal_cells(3, speed))).contains("note")
    }

    expect ask("a", 30, 2000)
      == listing(8, ["clockwise az=90 range=20000 width=1396 left=20 right=-20 delta=40 unsure"])
    expect ask("a", 30, 1100)
      == listing(8, ["clockwise az=89.5 range=20000 width=1047 left=20 right=-10 delta=30 unsure"])
  })
}

test "a stronger rival hides a rotation, whichever way it turns" with scenarios {
  with_server(() => {
    set_wind("a")
    begin_sweep("a")
    _ = send_beams("a", 89, [
      equal_cells(15, 0),
      "0 -10 -20 -20 -10 0 0 0 0 0 8 16 18 8 0",
      "0 10 20 20 10 0 0 0 0 0 -8 -16 -18 -8 0",
      equal_cells(15, 0),
    ])
    strong = "counterclockwise az=90.5 range=20500 width=358 left=-20 right=20 delta=40 sure"
    weak = "clockwise az=90.5 range=23000 width=401 left=18 right=-18 delta=36 sure"
    expect ask("a", 30, 2249) == listing(4, [strong, weak])
    expect ask("a", 30, 2250) == listing(4, [strong])
  })
}

test "a skipped beam is answered as usual, and a refused one isn't counted" with scenarios {
  with_server(() => {
    set_wind("a")
    begin_sweep("a")
    set_wind("no sweep")
    replies = ["a", "no sweep"].map(radar => {
      _ = send_beams(radar, 88, storm)
      send(radar, beam_line(90, storm[0]))
        + send(radar, beam_line(94, storm[0], el: 0.9))
        + send(radar, beam_line(95, storm[0], step: 500))
        + send(radar, beam_line(96, storm[0], el: 0.8))
    })

    expect replies[0] == replies[1] and replies[0].count("end\n") == 4
    expect send("a", beam_line(97, "999")).starts_with("error ")
    expect ask("a", 30, 2000) == listing(7, [storm_core], skipped: 3)

    begin_sweep("no wind")
    expect send("no wind", beam_line(90, "0")).starts_with("error ")
    expect ask("no wind", 30, 2000) == listing(0, [])
  })
}

test "a sweep lasts through errors and profiles, until another or a reset" with scenarios {
  with_server(() => {
    expect ask("a", 30, 2000) == "error send sweep before rotations\n"
    set_wind("a")
    begin_sweep("a")
    _ = send_beams("a", 88, storm)
    for line in [
      "rotations",
      "rotations delta=0.5 width=2000",
      "rotations delta=30 width=20001",
      "sweep now",
    ] {
      expect send("a", "{line}\n").starts_with("error ")
    }

    set_wind("a", "0:270:40")
    expect ask("a", 30, 2000) == listing(6, [storm_core])

    set_wind("a")
    begin_sweep("a")
    expect ask("a", 30, 2000) == listing(0, [])
    expect send("a", beam_line(94, storm[0])).contains("marks HHHHHHH\n")
    expect send("a", "reset\n") == "ok\n"
    expect ask("a", 30, 2000) == "error send sweep before rotations\n"
  })
}

test "all the rotations are counted, and the best 100 are listed" with scenarios {
  with_server(() => {
    set_wind("a")
    begin_sweep("a")
    _ = send("a", beam_line(90, "0 -10 -20 -20 -10 0 ".repeat(101), limit: 60))
    _ = send("a", beam_line(90.1, "0 10 20 20 10 0 ".repeat(101), limit: 60))
    reply = ask("a", 30, 500)
    lines = reply.lines()
    expect lines.size == 102 and lines[0] == "rotations beams=2 skipped=0 found=101"
    expect lines[100]
      == "rotation counterclockwise az=90.05 range=169000 width=295 left=-20 right=20 delta=40 unsure"
  })
}

test "the beam after the 1,500th is skipped" with scenarios {
  with_server(() => {
    set_wind("a")
    begin_sweep("a")
    for turn in 0..1501 { _ = send("a", beam_line(F64(turn) / 5.0, "0")) }
    expect ask("a", 30, 2000) == listing(1500, [], skipped: 1)
  })
}

test "radars that sweep at once each get their own rotations" with scenarios {
  with_server(() => {
    replies = simulate(only: [], () => tasks.map_index(3, i => {
      set_wind("radar-{i}")
      begin_sweep("radar-{i}")
      _ = send_beams("radar-{i}", F64(88 + i), storm)
      ask("radar-{i}", 30, 2000)
    }))

    for i, reply in replies {
      expect reply == listing(6, [storm_core.replace("az=90", "az={90 + i}")])
    }
  })
}

test "sweeps and searches change no other reply" (steps: Steps, restart: u8) with scenarios {
  lines = List.filled_by(steps.size, at => line_for(steps[at], F64(90 + at % 5)))
  with_server(() => {
    set_wind("no sweep")
    set_wind("a")
    begin_sweep("a")
    for at, line in lines {
      if at == restart % 12 { begin_sweep("a") }
      _ = ask("a", 1, 20_000)
      expect send("a", line) == send("no sweep", line)
    }
  })
}

test "the codes for an empty cell come back as dots" with scenarios {
  codes = each("-999 -9999 -32768 -64.5 -64", "-999.0 -64.500000 nan NaN .")
  with_server(() => {
    set_wind("a")
    expect send("a", beam_line(90, "5 6 7 {codes} 7 6 5"))
      == answer(90, "5 6 7 . . . . . 7 6 5", "LLL.....LLL")
  })
}

test "a code is empty to its own beam and to the next" with scenarios {
  with_server(() => {
    set_wind("a", "0:270:24")
    expect send("a", beam_line(90, "22 23 24 -64 -24 -23 -22"))
      == answer(90, "22 23 24 . 26 27 28", "LLL.LLL")
    expect send("a", beam_line(91, "22 23 24 25 -24 -9999 -22"))
      == answer(91, "22 23 24 25 26 . 28", "HHHHH.H")
  })
}

test "other wrong cells are refused by their place, and change nothing" with scenarios {
  with_server(() => {
    set_wind("a")
    for cell in ["999", "64.5", "-64.4", "-998"] {
      expect send("a", beam_line(90, "5 6 {cell}")) == "error cell 2 is beyond the limit\n"
    }

    for cell in ["-nan", "inf"] {
      expect send("a", beam_line(90, "5 6 {cell}"))
        == "error cell 2 must be . or a number with at most 6 decimals\n"
    }

    expect send("a", beam_line(90, "5 6 -999 27")) == "error cell 3 is beyond the limit\n"
    expect send("a", beam_line(91, "5 6 7")) == answer(91, "5 6 7", "LLL")
  })
}

test "an elevation is never a code" with scenarios {
  with_server(() => {
    set_wind("a")
    expect send("a", "beam az=90 el=nan start=20000 step=250 limit=25 5 6 7\n")
      == "error el must be a number with at most 6 decimals\n"
    expect send("a", beam_line(90, "5 6 7", el: -64)) == answer(90, "5 6 7", "LLL", el: -64)
  })
}

test "a code is empty in a sweep" with scenarios {
  with_server(() => {
    set_wind("a")
    begin_sweep("a")
    _ = send_beams("a", 88, storm.map(cells => cells.replace("-20", "-64")))
    expect ask("a", 30, 2000) == listing(6, [])
    expect ask("a", 18, 2000) == listing(6, [
      "counterclockwise az=90.5 range=20500 width=358 left=-16 right=20 delta=36 unsure",
    ])
  })
}

test "the longest beam may have nothing but the longest code" with scenarios {
  with_server(() => {
    set_wind("a")
    begin_sweep("a")
    expect send("a", beam_line(90, "-32768.000000 ".repeat(4096)))
      == answer(90, ". ".repeat(4096).trim(), ".".repeat(4096))
    expect ask("a", 30, 2000) == listing(1, [])
  })
}

test "a real wind of -64 or -64.5 isn't dropped, whether it's measured or restored" with scenarios {
  (limit, cells) = each((70, "-63 -64 -64.5 -65 -999"), (25, "-13 -14 -14.5 -15 -64"))
  with_server(() => {
    set_wind("a", "0:90:64")
    expect send("a", beam_line(90, cells, limit: limit))
      == answer(90, "-63 -64 -64.5 -65 .", "LLLL.")
  })
}

table Code | word: Str {
  dot      | "."
  whole    | "-64"
  half     | "-64.50"
  short    | "-999.0"
  long     | "-9999"
  smallest | "-32768"
  nan      | "NaN"
}

type Written = speed(Measured) | empty(Code)
type Scan = List<[Written; 8]> where it.size <= 6

fn cells_text(cells: [Written], with_codes: Bool) -> Text {
  words = cells.map(cell => match cell {
    :speed(speed) => "{speed}"
    :empty(code) => if with_codes { code.word } else { "." }
  })

  words.join(" ")
}

test "an empty cell gives the same results, however it's written" (scan: Scan) with scenarios {
  with_server(() => {
    set_wind("codes")
    begin_sweep("codes")
    set_wind("dots")
    begin_sweep("dots")
    for turn, cells in scan {
      // The storm gives the replies some notes and rotations to compare.
      codes = "{storm[turn]} {cells_text(cells, with_codes: true)}"
      dots = "{storm[turn]} {cells_text(cells, with_codes: false)}"
      expect send("codes", beam_line(F64(88 + turn), codes))
        == send("dots", beam_line(F64(88 + turn), dots))
    }

    rotations = ask("codes", 1, 500)
    expect rotations.starts_with("rotations beams={scan.size} skipped=0 ")
    expect rotations == ask("dots", 1, 500)
  })
}

const wind_aloft = "2000:270:0 4000:270:45"

test "a beam that tilts up into a gale isn't folded to match the calm below" with scenarios {
  with_server(() => {
    set_wind("a", wind_aloft)
    for azimuth in 87..90 {
      _ = send("a", beam_line(F64(azimuth), equal_cells(68, 0), start: 70_000, step: 500))
    }

    near = "{equal_cells(20, 0)} 5 10 15 20 25"
    sent = "{near} -20 -15 -10 {equal_cells(40, -5)}"
    expect send("a", beam_line(90, sent, el: 2.5, start: 70_000, step: 500))
      == answer(90, "{near} 30 35 40 {equal_cells(40, 45)}", "L".repeat(68), el: 2.5)
  })
}

// The true speeds of `wind_aloft` along a beam of 500 cells, rounded to 0.5 m/s.
fn speeds_aloft(azimuth: F64, elevation: F64) -> List<F64> {
  (radius, tilt) = (6_371_000.0 * 4.0 / 3.0, elevation.to_radians())
  List.filled_by(500, at => {
    range = 1000.0 + 250.0 * F64(at)
    height = (range * range + radius * radius + 2.0 * range * radius * tilt.sin()).sqrt() - radius
    strength = 45.0 * ((height - 2000.0) / 2000.0).clamp(0.0, 1.0)
    (2.0 * strength * azimuth.to_radians().sin() * tilt.cos() + 0.5).floor() / 2.0
  })
}

test "the sweep after a tilt is all trusted and right, with no reset" with scenarios {
  set_time_limit(120s)
  sim.allow_panics(4)  // Each search is moved to another lane, which stops two tasks.
  with_server(() => {
    for elevation in [0.5, 2.5] {
      set_wind("a", wind_aloft)
      begin_sweep("a")
      for turn in 0..360 {
        azimuth = F64((90 + turn) % 360)
        truth = speeds_aloft(azimuth, elevation)
        sent = truth.map(speed => "{speed - 50.0 * (speed / 50.0).round()}").join(" ")
        reply = send("a", beam_line(azimuth, sent, el: elevation, start: 1000))
        expect reply.lines()[1] == "speeds {truth.map(speed => "{speed}").join(" ")}"
        expect not reply.has('?')
      }

      expect ask("a", 20, 4000) == listing(360, [])
    }
  })
}

test "a beam at another elevation counts if the profile is within a third of the limit"
    with scenarios {
  (aloft, marks) = each((8, "HHH"), (9, "LLL"))
  with_server(() => {
    set_wind("a", "500:270:0 1000:270:{aloft}")
    _ = send("a", beam_line(90, "4 4 4", el: 0, start: 40_000))
    expect send("a", beam_line(90, "4 4 4", el: 2, start: 40_000))
      == answer(90, "4 4 4", marks, el: 2)
  })
}

test "a gentle rotation that never wrapped isn't turned around" with scenarios {
  with_server(() => {
    set_wind("a")
    begin_sweep("a")
    expect send_beams("a", 88, even_beams(17, [-10, -21, -7, 7, 21]))[4]
      == answer(92, equal_cells(17, 21), "H".repeat(17))
    expect ask("a", 30, 2000) == listing(5, [
      "counterclockwise az=90.5 range=20000 width=1047 left=-21 right=21 delta=42 unsure",
    ])
  })
}

test "an older beam doesn't fold a value far from the latest beam's speed" with scenarios {
  with_server(() => {
    set_wind("a")
    expect send_beams("a", 88, even_beams(17, [-16, 1, 18]))[2]
      == answer(90, equal_cells(17, 18), "?".repeat(17))

    set_wind("b", "0:90:5")
    expect send_beams("b", 88, even_beams(5, [-21, -7, 7, 21]))[3]
      == answer(91, equal_cells(5, 21), "?????")
  })
}

test "an older beam still backs a reading that the profile backs" with scenarios {
  with_server(() => {
    set_wind("a")
    note = "note clockwise first=0 last=16 from=14 to=-14 sure\n"
    expect send_beams("a", 88, even_beams(17, [-14, 0, 14, -14]))[3]
      == answer(91, equal_cells(17, -14), "H".repeat(17), note)
  })
}

const false_shear = "1000:90:15 2000:270:20"

// Two echoes of 20 equal cells, with 30 empty cells between them.
fn two_echoes(near: Int, far: Int) -> Text {
  "{equal_cells(20, near)} {". ".repeat(30)}{equal_cells(20, far)}"
}

test "calm air isn't folded across a gap by a shear that's only in the profile" with scenarios {
  with_server(() => {
    set_wind("a", false_shear)
    expect send("a", beam_line(90, two_echoes(0, 0), el: 10, start: 250))
      == answer(90, two_echoes(0, 0), "L".repeat(20) + ".".repeat(30) + "?".repeat(20), el: 10)
  })
}

test "a wind that has the profile's shear is trusted on both sides of a gap" with scenarios {
  with_server(() => {
    set_wind("a", false_shear)
    expect send("a", beam_line(90, two_echoes(-15, 20), el: 10, start: 250))
      == answer(90, two_echoes(-15, 20), "L".repeat(20) + ".".repeat(30) + "L".repeat(20), el: 10)
  })
}

test "calm air isn't folded between touching cells by a sharp shear in the profile" with scenarios {
  with_server(() => {
    set_wind("a", "1000:90:15 1050:270:20")
    expect send("a", beam_line(90, equal_cells(40, 0), el: 15, start: 100))
      == answer(90, equal_cells(40, 0), "L".repeat(16) + "?".repeat(24), el: 15)
  })
}

// Sends text on a new connection and closes its sending side. Returns all that arrives until the
// server closes the other side.
fn send_and_finish(text: [u8]) -> Text {
  socket = net.connect("127.0.0.1", scenarios.port)
  expect Net.write(socket, text) is :sent
  Net.shutdown(socket)

  var replies = List<u8>()
  loop {
    outcome = tasks.limit_waits(1s, () => Net.read(socket, edit replies, 4096))
    if outcome is :closed { return replies.utf8_lossy() }
    expect outcome is :ok(_)
  }
}

const no_newline = "error the last line has no newline\n"

test "a last line with no newline gets an error, and isn't carried out" with scenarios {
  line = each(beam_line(88, "5 6 7").trim(), "rotations delta=30 width=2000", "quit\r")
  with_server(() => {
    expect send_and_finish("wind 0:0:0\n{line}") == "ok\n{no_newline}"
  })
}

test "a blank after the last newline gets no error" with scenarios {
  blank = each("", "   ", " \t\r")
  with_server(() => { expect send_and_finish("wind 0:0:0\n{blank}") == "ok\n" })
}

test "a stream that's cut anywhere has every line answered, and only whole ones carried out" (
  steps: Steps,
  cut: u16,
) with scenarios {
  whole = "wind 0:0:0\n" + steps.map(step => " {line_for(step, 90)}").join("")
  sent = whole[..cut % (whole.size + 1)]
  end = sent.find_last('\n').map(at => at + 1) else 0
  with_server(() => {
    expect send_and_finish(sent)
      == send("whole lines", sent[..end]) + if sent[end..].is_blank() { "" } else { no_newline }
  })
}

test "a browser's request or handshake is closed without a word" with scenarios {
  first = each<List<u8>>(
    concat(["POST / HTTP/1.1\r\nHost: a\r\n\r\nwind 0:0:0\nsweep"]),
    concat([[0x16, 3, 1, 2, 0, 1, 0, 1, 0xfc, 3, 3], "x".repeat(506)]),
  )
  with_server(() => {
    reply = write_bytes("a", first, 1s)
    expect reply.bytes().is_empty() and reply.is_closed()
  })
}

test "a note needs the very last beam, and H needs one of the last three" with scenarios {
  (between, marks, notes) = each(
    (0, "HHH", "note counterclockwise first=1 last=1 from=-12 to=12 sure\n"),
    (1, "HHH", ""),
    (2, "HHH", ""),
    (3, "LLL", ""),
  )
  with_server(() => {
    set_wind("a")
    _ = send("a", beam_line(90, "0 -12 0"))
    for _ in 0..between { _ = send("a", beam_line(200, "0 0 0")) }
    expect send("a", beam_line(91, "0 12 0")) == answer(91, "0 12 0", marks, notes)
  })
}

test "a beam that points elsewhere doesn't take the latest neighbor's place" with scenarios {
  with_server(() => {
    set_wind("a")
    _ = send_beams("a", 88, even_beams(17, [-16, 1]))
    _ = send("a", beam_line(200, equal_cells(17, 0)))
    expect send("a", beam_line(90, equal_cells(17, 18)))
      == answer(90, equal_cells(17, 18), "?".repeat(17))
  })
}

test "the profile in force judges a tilt" with scenarios {
  (sheared, calm) = ("500:270:0 1000:270:9", "0:0:0")
  (before, after, marks) = each((sheared, calm, "HHH"), (calm, sheared, "LLL"))
  with_server(() => {
    set_wind("a", before)
    _ = send("a", beam_line(90, "4 4 4", el: 0, start: 40_000))
    set_wind("a", after)
    expect send("a", beam_line(90, "4 4 4", el: 2, start: 40_000))
      == answer(90, "4 4 4", marks, el: 2)
  })
}

test "a beam that's sent twice confirms itself, as far as it reached" with scenarios {
  with_server(() => {
    set_wind("a")
    _ = send("a", beam_line(90, equal_cells(3, -10)))
    expect send("a", beam_line(90, equal_cells(5, -10))) == answer(90, equal_cells(5, -10), "HHHLL")
  })
}

test "a note takes no account of how far apart its cells are" with scenarios {
  (el, start, azimuth) = each<(F64, Int, F64)>((90, 20_000, 91), (0.5, 200_000, 95))
  with_server(() => {
    set_wind("a")
    note = "note counterclockwise first=1 last=1 from=-12 to=12 sure\n"
    _ = send("a", beam_line(90, "0 -12 0", el: el, start: start))
    expect send("a", beam_line(azimuth, "0 12 0", el: el, start: start))
      == answer(azimuth, "0 12 0", "HHH", note, el: el)
  })
}

test "the two wrong guesses that README.md gives are made" with scenarios {
  with_server(() => {
    set_wind("a")
    expect send_beams("a", 88, even_beams(17, [15, 0, -15, 19]))[3]
      == answer(91, equal_cells(17, -31), "H".repeat(17))

    set_wind("b")
    note = "note clockwise first=0 last=16 from=18 to=-32 unsure\n"
    expect send_beams("b", 88, even_beams(17, [-16, 1, 18, 18]))[3]
      == answer(91, equal_cells(17, -32), "H".repeat(17), note)
  })
}

test "carriage returns and odd spellings of numbers are read, and aren't sent back" with scenarios {
  with_server(() => {
    expect send("a", "wind 0:0:0\r\n") == "ok\n"
    expect send("a", "beam az=360.0 el=-0 start=20000 step=250 limit=25 -0 1e1 5.50\r\n")
      == answer(360, "0 10 5.5", "LLL", el: 0)
  })
}

test "a line of 64 KiB is carried out, and nothing is after an unknown command" with scenarios {
  with_server(() => {
    set_wind("a")
    expect send("a", "{"sweep".pad_end(65_536)}\n") == "ok\n"
    reply = write_bytes("a", "reset now\nsweep\n", 1s)
    expect reply.bytes() == "error unknown command\n" and reply.is_closed()
  })
}
