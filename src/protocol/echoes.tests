// Echoes that are adrift from the profile.
import server/scenarios
import ../main { with_server }
import ./client { answer, equal_cells, even_beams, send_beams, set_wind }
import ./samples { small_rotation }

test "a rotation that fills a small echo is flagged and noted, and the calm after it is calm"
    with scenarios {
  with_server(() => {
    note = "note counterclockwise first=0 last=4 from=-20 to=20 unsure\n"
    set_wind("a")
    expect send_beams("a", 90, small_rotation) == [
      answer(90, small_rotation[0], "LLLLL"),
      answer(91, small_rotation[1], "?????", note),
      answer(92, small_rotation[2], "LLLLL"),
      answer(93, small_rotation[3], "HHHHH"),
      answer(94, small_rotation[4], "HHHHH"),
    ]
  })
}

test "a calm echo elsewhere in the beam doesn't vouch for one that's adrift" with scenarios {
  with_server(() => {
    beams = small_rotation.map(cells => "0 0 0 {". ".repeat(100)}{cells}")
    gap = ".".repeat(100)
    note = "note counterclockwise first=103 last=107 from=-20 to=20 unsure\n"
    set_wind("a")
    expect send_beams("a", 90, beams) == [
      answer(90, beams[0], "LLL{gap}LLLLL"),
      answer(91, beams[1], "HHH{gap}?????", note),
      answer(92, beams[2], "HHH{gap}LLLLL"),
      answer(93, beams[3], "HHH{gap}HHHHH"),
      answer(94, beams[4], "HHH{gap}HHHHH"),
    ]
  })
}

test "a wrong guess in a wide echo ends once it's adrift" with scenarios {
  with_server(() => {
    set_wind("a")
    replies = send_beams("a", 90, even_beams(20, [-15, 20, 9, 3, 0]))
    note = "note counterclockwise first=0 last=19 from=-30 to=9 unsure\n"
    expect replies[1..] == [
      answer(91, equal_cells(20, -30), "H".repeat(20)),
      answer(92, equal_cells(20, 9), "?".repeat(20), note),
      answer(93, equal_cells(20, 3), "L".repeat(20)),
      answer(94, equal_cells(20, 0), "H".repeat(20)),
    ]
  })
}

test "one speed that's just the limit from the profile keeps a small echo" with scenarios {
  with_server(() => {
    set_wind("a")
    expect send_beams("a", 90, ["12 12 12", "22 22 22", "-25 -24 -23"])[2]
      == answer(92, "25 26 27", "HHH")
    set_wind("b")
    expect send_beams("b", 90, ["12 12 12", "22 22 22", "-24 -24 -23"])[2]
      == answer(92, "-24 -24 -23", "???", "note clockwise first=0 last=2 from=22 to=-24 unsure\n")
  })
}

test "an echo of more than 16 cells may be up to 4/3 of the limit from the profile" with scenarios {
  (size, sent, restored) =
    each<(Size, Int, Int?)>((17, -20, 30), (16, -20, none), (17, -17, 33), (17, -16, none))
  expected = if restored is some(speed) {
    answer(92, equal_cells(size, speed), "H".repeat(size))
  } else {
    note = "note clockwise first=0 last={size - 1} from=22 to={sent} unsure\n"
    answer(92, equal_cells(size, sent), "?".repeat(size), note)
  }

  with_server(() => {
    set_wind("a")
    expect send_beams("a", 90, even_beams(size, [12, 22, sent]))[2] == expected
  })
}

test "nine empty cells part two echoes, and eight don't" with scenarios {
  with_server(() => {
    near = "0 6 12 18 24{" .".repeat(8)}"
    set_wind("a")
    expect send_beams("a", 90, ["{near} -20 -20 -20"])
      == [answer(90, "{near} 30 30 30", "LLLLL........LLL")]
    set_wind("b")
    expect send_beams("b", 90, ["{near} . -20 -20 -20"])
      == [answer(90, "{near} . -20 -20 -20", "LLLLL.........???")]
  })
}

test "a small echo in a gale is restored if the profile has the gale too" with scenarios {
  with_server(() => {
    set_wind("a", "0:270:40")
    expect send_beams("a", 90, ["-10 -9 -8", "-9 -8 -7"])
      == [answer(90, "40 41 42", "LLL"), answer(91, "41 42 43", "HHH")]
  })
}
