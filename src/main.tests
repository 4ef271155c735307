// These tests run the real main on a simulated network and clock.
import tasks
import server/scenarios { checkpoint, send_sigterm, wait, write_bytes }

fn with_server(scenario: fn()) {
  scenarios.run(main, settings: ["--listen", "127.0.0.1:8090"], scenario)
}

// Sends text on the named connection, which stays open, and returns what arrives within a second.
fn send(connection: Str, text: Str) -> Text {
  write_bytes(connection, text, 1s).bytes().utf8_lossy()
}

// Gives the named connection a profile whose wind blows out along a beam that points east.
fn start(connection: Str, west_wind: Int = 0) {
  expect send(connection, "wind 0:270:{west_wind}\n") == "ok\n"
}

fn beam_line(azimuth: Int, cells: Str) -> Text {
  "beam az={azimuth} el=0 start=1000 step=250 limit=25 {cells}\n"
}

fn answer(azimuth: Int, speeds: Str, marks: Str, notes: Str = "") -> Text {
  "beam az={azimuth} el=0\nspeeds {speeds}\nmarks {marks}\n{notes}end\n"
}

test "a beam comes back, however its line was split" with scenarios {
  with_server(() => {
    start("a", west_wind: 25)
    line = beam_line(90, "21.50 . -23")
    expect send("a", line[..20]) == ""
    expect send("a", line[20..]) == answer(90, "21.5 . 27", "L.L")
  })
}

test "a beam needs a profile, and goes by the latest" with scenarios {
  with_server(() => {
    expect send("a", beam_line(90, "-10")) == "error send wind before the first beam\n"
    start("a")
    start("a", west_wind: 40)
    expect send("a", beam_line(90, "-10")) == answer(90, "40", "L")
  })
}

test "earlier beams correct a later one, through errors and profiles, until a reset"
    with scenarios {
  with_server(() => {
    start("a", west_wind: 40)
    expect send("a", beam_line(90, "-11 . -11")) == answer(90, "39 . 39", "L.L")
    start("a")
    for _ in 0..3 { expect send("a", beam_line(90, "0 x")).starts_with("error ") }

    // The 23 keeps the echo from being adrift, and is too far from 41 to back it.
    expect send("a", beam_line(91, "23 . -9")) == answer(91, "23 . 41", "H.H")
    expect send("a", "reset\n" + beam_line(92, "23 . -9")) == "ok\n" + answer(92, "23 . -9", "?.L")
  })
}

test "a wrapped rotation is restored and noted, where an ambiguous one is left alone"
    with scenarios {
  with_server(() => {
    start("a", west_wind: 10)
    _ = send("a", beam_line(90, "10 8 -2 -12 -2 8 10"))
    expect send("a", beam_line(91, "10 12 24 -14 24 12 10")) == answer(
      91,
      "10 12 24 36 24 12 10",
      "HHHLHHH",
      "note counterclockwise first=2 last=4 from=-12 to=36 sure\n",
    )

    start("b", west_wind: 4)
    _ = send("b", beam_line(90, ". 22 ."))
    expect send("b", beam_line(91, ". -22 ."))
      == answer(91, ". -22 .", ".?.", "note clockwise first=1 last=1 from=22 to=-22 unsure\n")
    expect send("b", "reset\n" + beam_line(92, ". 22 .")) == "ok\n" + answer(92, ". 22 .", ".?.")
  })
}

// Sends beams a degree apart on a new connection, and returns the reply to each.
fn sweep(connection: Str, beams: [Text], wind: Str = "0:0:0") -> List<Text> {
  expect send(connection, "wind {wind}\n") == "ok\n"
  var replies = List<Text>()
  for turn, cells in beams {
    line = "beam az={90 + turn} el=0 start=20000 step=250 limit=25 {cells}\n"
    replies.push(send(connection, line))
  }

  replies
}

fn equal_cells(size: Size, speed: Int) -> Text { List.filled(size, "{speed}").join(" ") }

const small_rotation: List<Text> = [
  "-12 -18 -20 -18 -12",
  "12 18 20 18 12",
  "6 9 10 9 6",
  "2 3 3 3 2",
  "0 0 0 0 0",
]

test "a rotation that fills a small echo is flagged and noted, and the calm after it is calm"
    with scenarios {
  with_server(() => {
    note = "note counterclockwise first=0 last=4 from=-20 to=20 unsure\n"
    expect sweep("a", small_rotation) == [
      answer(90, small_rotation[0], "LLLLL"),
      answer(91, small_rotation[1], "?????", note),
      answer(92, small_rotation[2], "LLLLL"),
      answer(93, small_rotation[3], "HHHHH"),
      answer(94, small_rotation[4], "HHHHH"),
    ]
  })
}

test "a calm echo elsewhere in the beam doesn't vouch for one that's adrift" with scenarios {
  with_server(() => {
    beams = small_rotation.map(cells => "0 0 0 {". ".repeat(100)}{cells}")
    gap = ".".repeat(100)
    note = "note counterclockwise first=103 last=107 from=-20 to=20 unsure\n"
    expect sweep("a", beams) == [
      answer(90, beams[0], "LLL{gap}LLLLL"),
      answer(91, beams[1], "HHH{gap}?????", note),
      answer(92, beams[2], "HHH{gap}LLLLL"),
      answer(93, beams[3], "HHH{gap}HHHHH"),
      answer(94, beams[4], "HHH{gap}HHHHH"),
    ]
  })
}

test "a wrong guess in a wide echo ends once it's adrift" with scenarios {
  with_server(() => {
    replies = sweep("a", [-15, 20, 9, 3, 0].map(speed => equal_cells(20, speed)))
    note = "note counterclockwise first=0 last=19 from=-30 to=9 unsure\n"
    expect replies[1..] == [
      answer(91, equal_cells(20, -30), "H".repeat(20)),
      answer(92, equal_cells(20, 9), "?".repeat(20), note),
      answer(93, equal_cells(20, 3), "L".repeat(20)),
      answer(94, equal_cells(20, 0), "H".repeat(20)),
    ]
  })
}

test "one speed that's just the limit from the profile keeps a small echo" with scenarios {
  with_server(() => {
    expect sweep("a", ["12 12 12", "22 22 22", "-25 -24 -23"])[2] == answer(92, "25 26 27", "HHH")
    expect sweep("b", ["12 12 12", "22 22 22", "-24 -24 -23"])[2]
      == answer(92, "-24 -24 -23", "???", "note clockwise first=0 last=2 from=22 to=-24 unsure\n")
  })
}

test "an echo of more than 16 cells may be up to 4/3 of the limit from the profile" with scenarios {
  (size, sent, restored) =
    each<(Size, Int, Int?)>((17, -20, 30), (16, -20, none), (17, -17, 33), (17, -16, none))
  expected = if restored is some(speed) {
    answer(92, equal_cells(size, speed), "H".repeat(size))
  } else {
    note = "note clockwise first=0 last={size - 1} from=22 to={sent} unsure\n"
    answer(92, equal_cells(size, sent), "?".repeat(size), note)
  }

  with_server(() => {
    expect sweep("a", [12, 22, sent].map(speed => equal_cells(size, speed)))[2] == expected
  })
}

test "nine empty cells part two echoes, and eight don't" with scenarios {
  with_server(() => {
    near = "0 6 12 18 24{" .".repeat(8)}"
    expect sweep("a", ["{near} -20 -20 -20"]) == [answer(90, "{near} 30 30 30", "LLLLL........LLL")]
    expect sweep("b", ["{near} . -20 -20 -20"])
      == [answer(90, "{near} . -20 -20 -20", "LLLLL.........???")]
  })
}

test "a small echo in a gale is restored if the profile has the gale too" with scenarios {
  with_server(() => {
    expect sweep("a", ["-10 -9 -8", "-9 -8 -7"], wind: "0:270:40")
      == [answer(90, "40 41 42", "LLL"), answer(91, "41 42 43", "HHH")]
  })
}

test "the README's example gets its answer" with scenarios {
  with_server(() => {
    lines = """
      wind 0:270:10 3000:250:30
      beam az=90 el=0.5 start=20000 step=250 limit=25 10 8 -2 -12 -2 8 10 . 11 12 11
      beam az=91 el=0.5 start=20000 step=250 limit=25 10 12 24 -14 24 12 10 . 11 -14 11
      quit
      """
    replies = """
      ok
      beam az=90 el=0.5
      speeds 10 8 -2 -12 -2 8 10 . 11 12 11
      marks LLLLLLL.LLL
      end
      beam az=91 el=0.5
      speeds 10 12 24 36 24 12 10 . 11 -14 11
      marks HHHLHHH.H?H
      note counterclockwise first=2 last=4 from=-12 to=36 sure
      note clockwise first=9 last=9 from=12 to=-14 unsure
      note converging first=8 last=9 from=11 to=-14 unsure
      note diverging first=9 last=10 from=-14 to=11 unsure
      end
      bye
      """
    expect send("a", "{lines}\n") == "{replies}\n"
  })
}

test "radars that stream at once don't affect each other" with scenarios {
  with_server(() => {
    replies = simulate(only: [], () => tasks.map_index(3, i => {
      start("radar-{i}", west_wind: 50 * i)
      send("radar-{i}", beam_line(90, "1")) + send("radar-{i}", beam_line(91, "2"))
    }))

    for i, reply in replies {
      expect reply == answer(90, "{50 * i + 1}", "L") + answer(91, "{50 * i + 2}", "H")
    }
  })
}

// Each of these is a line that would change later answers, but for one mistake.
table Mistake | line: Str {
  last_cell   | "beam az=91 el=0 start=1000 step=250 limit=25 -20 -20 x"
  past_limit  | "beam az=91 el=0 start=1000 step=250 limit=25 20 20 26.1"
  decimals    | "beam az=91 el=0 start=1000 step=250 limit=25 5 5 5.0000001"
  no_cells    | "beam az=91 el=0 start=1000 step=250 limit=25"
  no_limit    | "beam az=91 el=0 start=1000 step=250 limit=0 0 0 0"
  wrong_field | "beam az=91 el=0 begin=1000 step=250 limit=25 -9 -9 -9"
  no_levels   | "wind"
  last_level  | "wind 0:90:45 100:90:151"
  level_order | "wind 100:90:45 0:90:45"
}

type Measured = Int where -25 <= it <= 25
type Step = beam([Measured; 3]) | wind(Measured) | reset | mistake(Mistake)
type Steps = List<Step> where it.size <= 12

fn line_for(step: Step, azimuth: Int) -> Text {
  match step {
    :beam([a, b, c]) => beam_line(azimuth, "{a} {b} {c}")
    :wind(change) => "wind 0:270:{25 + change}\n"
    :reset => "reset\n"
    :mistake(mistake) => "{mistake.line}\n"
  }
}

// Sends each line after the reply to the last, and returns the replies.
fn replies_to(connection: Str, lines: [Text]) -> List<Text> {
  lines.map(line => send(connection, line))
}

test "neither refused lines nor other radars change a radar's answers" (steps: Steps, others: Steps)
    with scenarios {
  // The first beam is refused for want of a profile, and the last two show what's remembered.
  whole: List<Step> = [Step.beam([9, 9, 9]), :wind(15), :beam([-10, -9, -8])]
    + steps
    + [Step.beam([-10, 20, 5]), :beam([15, 15, -15])]
  lines = List.filled_by(whole.size, at => line_for(whole[at], 90 + at % 3))
  var proper = List<Text>()
  for at in 1..whole.size {
    if whole[at] is not :mistake(_) { proper.push(lines[at]) }
  }

  with_server(() => {
    expected = replies_to("alone", proper)
    expect not expected.any(reply => reply.is_empty() or reply.starts_with("error "))

    streams = [lines, others.map(step => line_for(step, 91))]
    replies = tasks.map_index(2, radar => replies_to("radar-{radar}", streams[radar]))
    expect replies[0].filter(reply => not reply.starts_with("error ")) == expected
  })
}

test "a wrong beam is refused, and the stream goes on" with scenarios {
  with_server(() => {
    start("a")
    expect send("a", beam_line(90, "99") + "\r\n" + beam_line(91, "."))
      == "error cell 0 is beyond the limit\n" + answer(91, ".", ".")
  })
}

test "a degree sign in Latin-1 gets its line refused, and the stream goes on" with scenarios {
  with_server(() => {
    start("a", west_wind: 40)
    expect send("a", beam_line(90, "-10")) == answer(90, "40", "L")
    reply = write_bytes("a", concat(["wind 0:270", [0xb0], ":5\n"]), 1s)
    expect reply.bytes().starts_with("error a level must be ")
    expect send("a", beam_line(91, "-9")) == answer(91, "41", "H")
  })
}

test "quit, an unknown command and an endless line close the connection" with scenarios {
  (line, last_words) = each(
    ("quit", "bye\n"),
    ("hello", "error unknown command\n"),
    ("1".repeat(65_537), "error the line is too long\n"),
  )
  with_server(() => {
    reply = write_bytes("a", "{line}\n{beam_line(90, "1")}", 1s)
    expect reply.bytes() == last_words
    expect reply.is_closed()
  })
}

test "a radar may pause for up to 15 minutes" with scenarios {
  with_server(() => {
    start("a")
    wait(14m)
    expect send("a", "") == ""
    wait(1m)
    expect send("a", "") == "error silent for too long\n"
  })
}

test "half a line is given a minute" with scenarios {
  with_server(() => {
    start("a")
    expect send("a", "beam az=90") == ""
    wait(55s)
    expect send("a", "") == ""
    wait(5s)
    expect send("a", "") == "error silent for too long\n"
  })
}

test "a shutdown doesn't wait for an idle client" with scenarios {
  with_server(() => {
    start("a")
    since = checkpoint()
    send_sigterm()
    expect since.exit_codes() == [0]
    expect checkpoint().at - since.at < 1000
  })
}
