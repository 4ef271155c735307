// Keeping a sweep, and listing its rotations.
import server/scenarios
import ../main { with_server }
import ./client { ask, beam_line, begin_sweep, equal_cells, listing, send, send_beams, set_wind }
import ./samples { small_rotation, storm, storm_core }

test "a storm has one rotation, which is sure once the beams beside it have come" with scenarios {
  with_server(() => {
    set_wind("a")
    begin_sweep("a")
    _ = send_beams("a", 88, storm[..4])
    expect ask("a", 30, 2000) == listing(4, [storm_core.replace("sure", "unsure")])

    _ = send_beams("a", 92, storm[4..])
    expect ask("a", 30, 2000) == listing(6, [storm_core])
    expect ask("a", 15, 2000) == listing(6, [storm_core])
    expect ask("a", 36, 362) == listing(6, [storm_core])
    expect ask("a", 36.1, 2000) == "rotations beams=6 skipped=0 found=0\nend\n"
    expect ask("a", 30, 361) == listing(6, [
      "counterclockwise az=90.5 range=20500 width=358 left=-16 right=20 delta=36 sure",
    ])
  })
}

test "a rotation is found whichever way the radar turns, and across north" with scenarios {
  with_server(() => {
    set_wind("a")
    begin_sweep("a")
    for turn, cells in reverse storm { _ = send("a", beam_line(F64(88 + turn), cells)) }
    expect ask("a", 30, 2000) == listing(6, [storm_core])

    set_wind("b")
    begin_sweep("b")
    _ = send_beams("b", 0.5, storm[3..])
    _ = send_beams("b", 357.5, storm[..3])
    expect ask("b", 30, 2000) == listing(6, [storm_core.replace("az=90.5", "az=0")])
  })
}

test "flagged values make no rotation, but one can span them" with scenarios {
  with_server(() => {
    set_wind("a")
    begin_sweep("a")
    _ = send_beams("a", 90, small_rotation[..3])
    expect ask("a", 30, 2000) == listing(3, [])
    expect ask("a", 25, 2000) == listing(3, [
      "counterclockwise az=91 range=20500 width=716 left=-20 right=10 delta=30 unsure",
    ])
  })
}

test "a broad rotation is found, though it gets no note" with scenarios {
  with_server(() => {
    set_wind("a")
    begin_sweep("a")
    for turn, speed in [10, 20, 20, 10, 0, -10, -20, -10] {
      expect not send("a", beam_line(F64(86 + turn), equal_cells(3, speed))).contains("note")
    }

    expect ask("a", 30, 2000)
      == listing(8, ["clockwise az=90 range=20000 width=1396 left=20 right=-20 delta=40 unsure"])
    expect ask("a", 30, 1100)
      == listing(8, ["clockwise az=89.5 range=20000 width=1047 left=20 right=-10 delta=30 unsure"])
  })
}

test "a stronger rival hides a rotation, whichever way it turns" with scenarios {
  with_server(() => {
    set_wind("a")
    begin_sweep("a")
    _ = send_beams("a", 89, [
      equal_cells(15, 0),
      "0 -10 -20 -20 -10 0 0 0 0 0 8 16 18 8 0",
      "0 10 20 20 10 0 0 0 0 0 -8 -16 -18 -8 0",
      equal_cells(15, 0),
    ])
    strong = "counterclockwise az=90.5 range=20500 width=358 left=-20 right=20 delta=40 sure"
    weak = "clockwise az=90.5 range=23000 width=401 left=18 right=-18 delta=36 sure"
    expect ask("a", 30, 2249) == listing(4, [strong, weak])
    expect ask("a", 30, 2250) == listing(4, [strong])
  })
}

test "all the rotations are counted, and the best 100 are listed" with scenarios {
  with_server(() => {
    set_wind("a")
    begin_sweep("a")
    _ = send("a", beam_line(90, "0 -10 -20 -20 -10 0 ".repeat(101), limit: 60))
    _ = send("a", beam_line(90.1, "0 10 20 20 10 0 ".repeat(101), limit: 60))
    reply = ask("a", 30, 500)
    lines = reply.lines()
    expect lines.size == 102 and lines[0] == "rotations beams=2 skipped=0 found=101"
    expect lines[100]
      == "rotation counterclockwise az=90.05 range=169000 width=295 left=-20 right=20 delta=40 unsure"
  })
}

test "a sweep lasts through errors and profiles, until another or a reset" with scenarios {
  with_server(() => {
    expect ask("a", 30, 2000) == "error send sweep before rotations\n"
    set_wind("a")
    begin_sweep("a")
    _ = send_beams("a", 88, storm)
    for line in [
      "rotations",
      "rotations delta=0.5 width=2000",
      "rotations delta=30 width=20001",
      "sweep now",
    ] {
      expect send("a", "{line}\n").starts_with("error ")
    }

    set_wind("a", "0:270:40")
    expect ask("a", 30, 2000) == listing(6, [storm_core])

    set_wind("a")
    begin_sweep("a")
    expect ask("a", 30, 2000) == listing(0, [])
    expect send("a", beam_line(94, storm[0])).contains("marks HHHHHHH\n")
    expect send("a", "reset\n") == "ok\n"
    expect ask("a", 30, 2000) == "error send sweep before rotations\n"
  })
}

test "a skipped beam is answered as usual, and a refused one isn't counted" with scenarios {
  with_server(() => {
    set_wind("a")
    begin_sweep("a")
    set_wind("no sweep")
    replies = ["a", "no sweep"].map(radar => {
      _ = send_beams(radar, 88, storm)
      send(radar, beam_line(90, storm[0]))
        + send(radar, beam_line(94, storm[0], el: 0.9))
        + send(radar, beam_line(95, storm[0], step: 500))
        + send(radar, beam_line(96, storm[0], el: 0.8))
    })

    expect replies[0] == replies[1] and replies[0].count("end\n") == 4
    expect send("a", beam_line(97, "999")).starts_with("error ")
    expect ask("a", 30, 2000) == listing(7, [storm_core], skipped: 3)

    begin_sweep("no wind")
    expect send("no wind", beam_line(90, "0")).starts_with("error ")
    expect ask("no wind", 30, 2000) == listing(0, [])
  })
}

test "the beam after the 1,500th is skipped" with scenarios {
  with_server(() => {
    set_wind("a")
    begin_sweep("a")
    for turn in 0..1501 { _ = send("a", beam_line(F64(turn) / 5.0, "0")) }
    expect ask("a", 30, 2000) == listing(1500, [], skipped: 1)
  })
}
