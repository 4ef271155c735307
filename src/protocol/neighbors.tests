// When the earlier beams have a say, and when the latest overrules the older ones.
import server/scenarios
import ../main { with_server }
import ./client {
  answer, ask, beam_line, begin_sweep, equal_cells, even_beams, listing, send, send_beams, set_wind,
}

test "earlier beams correct a later one, through errors and profiles, until a reset"
    with scenarios {
  with_server(() => {
    set_wind("a", "0:270:40")
    expect send("a", beam_line(90, "-11 . -11")) == answer(90, "39 . 39", "L.L")
    set_wind("a")
    for _ in 0..3 { expect send("a", beam_line(90, "0 x")).starts_with("error ") }

    // The 23 keeps the echo from being adrift, and is too far from 41 to back it.
    expect send("a", beam_line(91, "23 . -9")) == answer(91, "23 . 41", "H.H")
    expect send("a", "reset\n" + beam_line(92, "23 . -9")) == "ok\n" + answer(92, "23 . -9", "?.L")
  })
}

test "a beam that's sent twice confirms itself, as far as it reached" with scenarios {
  with_server(() => {
    set_wind("a")
    _ = send("a", beam_line(90, equal_cells(3, -10)))
    expect send("a", beam_line(90, equal_cells(5, -10))) == answer(90, equal_cells(5, -10), "HHHLL")
  })
}

test "a gentle rotation that never wrapped isn't turned around" with scenarios {
  with_server(() => {
    set_wind("a")
    begin_sweep("a")
    expect send_beams("a", 88, even_beams(17, [-10, -21, -7, 7, 21]))[4]
      == answer(92, equal_cells(17, 21), "H".repeat(17))
    expect ask("a", 30, 2000) == listing(5, [
      "counterclockwise az=90.5 range=20000 width=1047 left=-21 right=21 delta=42 unsure",
    ])
  })
}

test "an older beam doesn't fold a value far from the latest beam's speed" with scenarios {
  with_server(() => {
    set_wind("a")
    expect send_beams("a", 88, even_beams(17, [-16, 1, 18]))[2]
      == answer(90, equal_cells(17, 18), "?".repeat(17))

    set_wind("b", "0:90:5")
    expect send_beams("b", 88, even_beams(5, [-21, -7, 7, 21]))[3]
      == answer(91, equal_cells(5, 21), "?????")
  })
}

test "an older beam still backs a reading that the profile backs" with scenarios {
  with_server(() => {
    set_wind("a")
    note = "note clockwise first=0 last=16 from=14 to=-14 sure\n"
    expect send_beams("a", 88, even_beams(17, [-14, 0, 14, -14]))[3]
      == answer(91, equal_cells(17, -14), "H".repeat(17), note)
  })
}

test "a beam that points elsewhere doesn't take the latest neighbor's place" with scenarios {
  with_server(() => {
    set_wind("a")
    _ = send_beams("a", 88, even_beams(17, [-16, 1]))
    _ = send("a", beam_line(200, equal_cells(17, 0)))
    expect send("a", beam_line(90, equal_cells(17, 18)))
      == answer(90, equal_cells(17, 18), "?".repeat(17))
  })
}

test "the two wrong guesses that README.md gives are made" with scenarios {
  with_server(() => {
    set_wind("a")
    expect send_beams("a", 88, even_beams(17, [15, 0, -15, 19]))[3]
      == answer(91, equal_cells(17, -31), "H".repeat(17))

    set_wind("b")
    note = "note clockwise first=0 last=16 from=18 to=-32 unsure\n"
    expect send_beams("b", 88, even_beams(17, [-16, 1, 18, 18]))[3]
      == answer(91, equal_cells(17, -32), "H".repeat(17), note)
  })
}
