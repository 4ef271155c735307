// A beam and its reply, the profile that it needs, and the lines that are refused.
import server/scenarios { write_bytes }
import ../main { with_server }
import ./client { answer, beam_line, send, set_wind }

test "the README's example gets its answer" with scenarios {
  with_server(() => {
    lines = """
      wind 0:270:10 3000:250:30
      beam az=90 el=0.5 start=20000 step=250 limit=25 10 8 -2 -12 -2 8 10 . 11 12 11
      beam az=91 el=0.5 start=20000 step=250 limit=25 10 12 24 -14 24 12 10 . 11 -14 11
      quit
      """
    replies = """
      ok
      beam az=90 el=0.5
      speeds 10 8 -2 -12 -2 8 10 . 11 12 11
      marks LLLLLLL.LLL
      end
      beam az=91 el=0.5
      speeds 10 12 24 36 24 12 10 . 11 -14 11
      marks HHHLHHH.H?H
      note counterclockwise first=2 last=4 from=-12 to=36 sure
      note clockwise first=9 last=9 from=12 to=-14 unsure
      note converging first=8 last=9 from=11 to=-14 unsure
      note diverging first=9 last=10 from=-14 to=11 unsure
      end
      bye
      """
    expect send("a", "{lines}\n") == "{replies}\n"
  })
}

test "a beam needs a profile, and goes by the latest" with scenarios {
  with_server(() => {
    expect send("a", beam_line(90, "-10")) == "error send wind before the first beam\n"
    set_wind("a")
    set_wind("a", "0:270:40")
    expect send("a", beam_line(90, "-10")) == answer(90, "40", "L")
  })
}

test "a wrong beam is refused, and the stream goes on" with scenarios {
  with_server(() => {
    set_wind("a")
    expect send("a", beam_line(90, "99") + "\r\n" + beam_line(91, "."))
      == "error cell 0 is beyond the limit\n" + answer(91, ".", ".")
  })
}

test "a degree sign in Latin-1 gets its line refused, and the stream goes on" with scenarios {
  with_server(() => {
    set_wind("a", "0:270:40")
    expect send("a", beam_line(90, "-10")) == answer(90, "40", "L")
    reply = write_bytes("a", concat(["wind 0:270", [0xb0], ":5\n"]), 1s)
    expect reply.bytes().starts_with("error a level must be ")
    expect send("a", beam_line(91, "-9")) == answer(91, "41", "H")
  })
}

test "carriage returns and odd spellings of numbers are read, and aren't sent back" with scenarios {
  with_server(() => {
    expect send("a", "wind 0:0:0\r\n") == "ok\n"
    expect send("a", "beam az=360.0 el=-0 start=20000 step=250 limit=25 -0 1e1 5.50\r\n")
      == answer(360, "0 10 5.5", "LLL", el: 0)
  })
}
