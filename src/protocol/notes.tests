// Notes on sharp opposing winds.
import server/scenarios
import ../main { with_server }
import ./client { answer, beam_line, send, set_wind }

test "a wrapped rotation is restored and noted, where an ambiguous one is left alone"
    with scenarios {
  with_server(() => {
    set_wind("a", "0:270:10")
    _ = send("a", beam_line(90, "10 8 -2 -12 -2 8 10"))
    expect send("a", beam_line(91, "10 12 24 -14 24 12 10")) == answer(
      91,
      "10 12 24 36 24 12 10",
      "HHHLHHH",
      "note counterclockwise first=2 last=4 from=-12 to=36 sure\n",
    )

    set_wind("b", "0:270:4")
    _ = send("b", beam_line(90, ". 22 ."))
    expect send("b", beam_line(91, ". -22 ."))
      == answer(91, ". -22 .", ".?.", "note clockwise first=1 last=1 from=22 to=-22 unsure\n")
    expect send("b", "reset\n" + beam_line(92, ". 22 .")) == "ok\n" + answer(92, ". 22 .", ".?.")
  })
}

test "a note needs the very last beam, and H needs one of the last three" with scenarios {
  (between, marks, notes) = each(
    (0, "HHH", "note counterclockwise first=1 last=1 from=-12 to=12 sure\n"),
    (1, "HHH", ""),
    (2, "HHH", ""),
    (3, "LLL", ""),
  )
  with_server(() => {
    set_wind("a")
    _ = send("a", beam_line(90, "0 -12 0"))
    for _ in 0..between { _ = send("a", beam_line(200, "0 0 0")) }
    expect send("a", beam_line(91, "0 12 0")) == answer(91, "0 12 0", marks, notes)
  })
}

test "a note takes no account of how far apart its cells are" with scenarios {
  (el, start, azimuth) = each<(F64, Int, F64)>((90, 20_000, 91), (0.5, 200_000, 95))
  with_server(() => {
    set_wind("a")
    note = "note counterclockwise first=1 last=1 from=-12 to=12 sure\n"
    _ = send("a", beam_line(90, "0 -12 0", el: el, start: start))
    expect send("a", beam_line(azimuth, "0 12 0", el: el, start: start))
      == answer(azimuth, "0 12 0", "HHH", note, el: el)
  })
}
