// How a test talks to the server. Each connection has a name, and opens when it's first used.
import server/scenarios { write_bytes }

// Sends text on the named connection, which stays open, and returns what arrives within a second.
pub fn send(connection: Str, text: Str) -> Text {
  write_bytes(connection, text, 1s).bytes().utf8_lossy()
}

// The profile is calm unless it's given. "0:270:S" blows straight out along a beam at az=90.
pub fn set_wind(connection: Str, levels: Str = "0:0:0") {
  expect send(connection, "wind {levels}\n") == "ok\n"
}

pub fn begin_sweep(connection: Str) { expect send(connection, "sweep\n") == "ok\n" }

pub fn beam_line(
  azimuth: F64,
  cells: Str,
  el: F64 = 0.5,
  start: Int = 20_000,
  step: Int = 250,
  limit: Int = 25,
) -> Text {
  "beam az={azimuth} el={el} start={start} step={step} limit={limit} {cells}\n"
}

// The reply that's expected to a beam. Each of the notes ends with a newline.
pub fn answer(azimuth: F64, speeds: Str, marks: Str, notes: Str = "", el: F64 = 0.5) -> Text {
  "beam az={azimuth} el={el}\nspeeds {speeds}\nmarks {marks}\n{notes}end\n"
}

// Sends beams with the usual fields, a degree apart, and returns the reply to each.
pub fn send_beams(connection: Str, from: F64, beams: [Text]) -> List<Text> {
  var replies = List<Text>()
  for turn, cells in beams {
    replies.push(send(connection, beam_line(from + F64(turn), cells)))
  }

  expect replies.all(reply => reply.starts_with("beam "))
  replies
}

pub fn equal_cells(size: Size, speed: Int) -> Text { List.filled(size, "{speed}").join(" ") }

// The cells of one even beam for each speed.
pub fn even_beams(size: Size, speeds: [Int]) -> List<Text> {
  speeds.map(speed => equal_cells(size, speed))
}

pub fn ask(connection: Str, delta: F64, width: Int) -> Text {
  send(connection, "rotations delta={delta} width={width}\n")
}

pub fn listing(beams: Int, rotations: [Str], skipped: Int = 0) -> Text {
  lines = rotations.map(rotation => "rotation {rotation}\n").join("")
  "rotations beams={beams} skipped={skipped} found={rotations.size}\n{lines}end\n"
}
