// The ways to write an empty cell.
import server/scenarios
import ../main { with_server }
import ./client { answer, ask, beam_line, begin_sweep, listing, send, send_beams, set_wind }
import ./samples { Measured, storm }

test "the codes for an empty cell come back as dots" with scenarios {
  codes = each("-999 -9999 -32768 -64.5 -64", "-999.0 -64.500000 nan NaN .")
  with_server(() => {
    set_wind("a")
    expect send("a", beam_line(90, "5 6 7 {codes} 7 6 5"))
      == answer(90, "5 6 7 . . . . . 7 6 5", "LLL.....LLL")
  })
}

test "a code is empty to its own beam and to the next" with scenarios {
  with_server(() => {
    set_wind("a", "0:270:24")
    expect send("a", beam_line(90, "22 23 24 -64 -24 -23 -22"))
      == answer(90, "22 23 24 . 26 27 28", "LLL.LLL")
    expect send("a", beam_line(91, "22 23 24 25 -24 -9999 -22"))
      == answer(91, "22 23 24 25 26 . 28", "HHHHH.H")
  })
}

test "a code is empty in a sweep" with scenarios {
  with_server(() => {
    set_wind("a")
    begin_sweep("a")
    _ = send_beams("a", 88, storm.map(cells => cells.replace("-20", "-64")))
    expect ask("a", 30, 2000) == listing(6, [])
    expect ask("a", 18, 2000) == listing(6, [
      "counterclockwise az=90.5 range=20500 width=358 left=-16 right=20 delta=36 unsure",
    ])
  })
}

test "the longest beam may have nothing but the longest code" with scenarios {
  with_server(() => {
    set_wind("a")
    begin_sweep("a")
    expect send("a", beam_line(90, "-32768.000000 ".repeat(4096)))
      == answer(90, ". ".repeat(4096).trim(), ".".repeat(4096))
    expect ask("a", 30, 2000) == listing(1, [])
  })
}

test "a real wind of -64 or -64.5 isn't dropped, whether it's measured or restored" with scenarios {
  (limit, cells) = each((70, "-63 -64 -64.5 -65 -999"), (25, "-13 -14 -14.5 -15 -64"))
  with_server(() => {
    set_wind("a", "0:90:64")
    expect send("a", beam_line(90, cells, limit: limit))
      == answer(90, "-63 -64 -64.5 -65 .", "LLLL.")
  })
}

test "other wrong cells are refused by their place, and change nothing" with scenarios {
  with_server(() => {
    set_wind("a")
    for cell in ["999", "64.5", "-64.4", "-998"] {
      expect send("a", beam_line(90, "5 6 {cell}")) == "error cell 2 is beyond the limit\n"
    }

    for cell in ["-nan", "inf"] {
      expect send("a", beam_line(90, "5 6 {cell}"))
        == "error cell 2 must be . or a number with at most 6 decimals\n"
    }

    expect send("a", beam_line(90, "5 6 -999 27")) == "error cell 3 is beyond the limit\n"
    expect send("a", beam_line(91, "5 6 7")) == answer(91, "5 6 7", "LLL")
  })
}

test "an elevation is never a code" with scenarios {
  with_server(() => {
    set_wind("a")
    expect send("a", "beam az=90 el=nan start=20000 step=250 limit=25 5 6 7\n")
      == "error el must be a number with at most 6 decimals\n"
    expect send("a", beam_line(90, "5 6 7", el: -64)) == answer(90, "5 6 7", "LLL", el: -64)
  })
}

table Code | word: Str {
  dot      | "."
  whole    | "-64"
  half     | "-64.50"
  short    | "-999.0"
  long     | "-9999"
  smallest | "-32768"
  nan      | "NaN"
}

type Written = speed(Measured) | empty(Code)
type Rows = List<[Written; 8]> where it.size <= 6

fn cells_text(cells: [Written], with_codes: Bool) -> Text {
  words = cells.map(cell => match cell {
    :speed(speed) => "{speed}"
    :empty(code) => if with_codes { code.word } else { "." }
  })

  words.join(" ")
}

test "an empty cell gives the same results, however it's written" (rows: Rows) with scenarios {
  with_server(() => {
    set_wind("codes")
    begin_sweep("codes")
    set_wind("dots")
    begin_sweep("dots")
    for turn, cells in rows {
      // The storm gives the replies some notes and rotations to compare.
      codes = "{storm[turn]} {cells_text(cells, with_codes: true)}"
      dots = "{storm[turn]} {cells_text(cells, with_codes: false)}"
      expect send("codes", beam_line(F64(88 + turn), codes))
        == send("dots", beam_line(F64(88 + turn), dots))
    }

    rotations = ask("codes", 1, 500)
    expect rotations.starts_with("rotations beams={rows.size} skipped=0 ")
    expect rotations == ask("dots", 1, 500)
  })
}
