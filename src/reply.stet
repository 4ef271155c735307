// Writes the lines that the server sends.
import ./beam { Aim, Cell, Number }
import ./rotations { Report, Rotation }
import ./shear { Note }

pub const ok = "ok\n"
pub const bye = "bye\n"

// Why a line was refused, or a connection is being closed.
pub type Problem =
  | invalid(Text)
  | unknown_command
  | no_profile
  | no_sweep
  | slow_beam
  | slow_search
  | no_newline
  | long_line
  | silence
  | full

pub fn error_text(problem: Problem) -> Text {
  claim result.starts_with("error ")

  reason: Str = match problem {
    :invalid(mistake) => mistake
    :unknown_command => "unknown command"
    :no_profile => "send wind before the first beam"
    :no_sweep => "send sweep before rotations"
    :slow_beam => "the beam took too long"
    :slow_search => "the search took too long"
    :no_newline => "the last line has no newline"
    :long_line => "the line is too long"
    :silence => "silent for too long"
    :full => "the server is full"
  }

  "error {reason}\n"
}

// The second and third lines of this reply have each cell's speed and mark, in order.
pub spec fn reports(reply: [u8], cells: [Cell]) -> Bool {
  lines = reply.parts('\n')
  lines.size > 3 and lists_speeds(lines[1], cells) and lists_marks(lines[2], cells)
}

spec fn lists_speeds(line: [u8], cells: [Cell]) -> Bool {
  words = line.parts(' ')
  words.size == 1 + cells.size
    and words[0] == "speeds"
    and every at in 0..cells.size { spells_cell(words[1 + at], cells[at]) }
}

spec fn spells_cell(word: [u8], cell: Cell) -> Bool {
  match cell {
    :empty => word == "."
    :flagged(speed) | :trusted(speed, _) => spells_number(word, speed)
  }
}

// The word is the number with all six decimals, less some zeros at the end, and perhaps the point.
spec fn spells_number(word: [u8], value: Number) -> Bool {
  full = fixed_point_text(value.units, 6)
  point = full.size - 7
  word.is_prefix_of(full)
    and word.size >= point
    and every at in word.size..full.size { at == point or full[at] == '0' }
}

spec fn lists_marks(line: [u8], cells: [Cell]) -> Bool {
  line.size == 6 + cells.size
    and line[..6] == "marks "
    and every at in 0..cells.size { is_mark(line[6 + at], cells[at]) }
}

spec fn is_mark(letter: u8, cell: Cell) -> Bool {
  (letter == '.') == (cell is :empty)
    and (letter == '?') == (cell is :flagged(_))
    and (letter == 'L') == (cell is :trusted(_, :low))
    and (letter == 'H') == (cell is :trusted(_, :high))
}

pub fn beam_text(aim: Aim, cells: [Cell], notes: [Note]) -> Text {
  claim reports(result, cells)
  claim result.starts_with("beam ")

  heading = "beam az={number(aim.azimuth)} el={number(aim.elevation)}"
  speeds = speeds_line(cells)
  marks = marks_line(cells)
  ending = notes.map(note => "{note_line(note)}\n").join("") + "end\n"
  proof parts_join(marks, '\n', ending)
  proof parts_join(speeds, '\n', marks + "\n" + ending)
  proof parts_join(heading, '\n', speeds + "\n" + marks + "\n" + ending)
  "{heading}\n{speeds}\n{marks}\n{ending}"
}

fn speeds_line(cells: [Cell]) -> Text {
  claim lists_speeds(result, cells) and not result.has('\n')

  var line = "speeds"
  for cell in cells {
    word: Text = if cell.speed() is some(speed) { number(speed) } else { "." }
    line.push(' ')
    line.add(word)
  }

  line
}

fn marks_line(cells: [Cell]) -> Text {
  claim lists_marks(result, cells) and not result.has('\n')

  var line = "marks "
  for cell in cells { line.add(mark(cell)) }

  line
}

fn note_line(note: Note) -> Text {
  speeds = "from={number(note.from)} to={number(note.to)}"
  "note {note.kind.name} first={note.first} last={note.last} {speeds} {certainty(note.is_sure)}"
}

pub fn rotations_text(report: Report) -> Text {
  claim result.starts_with("rotations ")

  heading = "rotations beams={report.beams} skipped={report.skipped} found={report.found}\n"
  heading + report.best.map(rotation => "{rotation_line(rotation)}\n").join("") + "end\n"
}

fn rotation_line(rotation: Rotation) -> Text {
  Rotation { azimuth, range, width, left, right, is_sure } = rotation
  turn = if right > left { "counterclockwise" } else { "clockwise" }
  place = "az={number(azimuth)} range={number(range)} width={width}"
  speeds = "left={number(left)} right={number(right)} delta={number((right - left).abs())}"
  "rotation {turn} {place} {speeds} {certainty(is_sure)}"
}

fn certainty(is_sure: Bool) -> Str {
  if is_sure { "sure" } else { "unsure" }
}

fn mark(cell: Cell) -> Str {
  match cell {
    :empty => "."
    :flagged(_) => "?"
    :trusted(_, :low) => "L"
    :trusted(_, :high) => "H"
  }
}

fn number(value: Number) -> Text {
  claim spells_number(result, value)
  claim not result.has(' ') and not result.has('\n')

  proof has_six_decimals(value.units)
  value.text().without_trailing_zeros()
}

proof fn has_six_decimals(units: Int) {
  spec full = fixed_point_text(units, 6)
  claim full.size >= 8 and full[full.size - 7] == '.'
  claim every at, c in full { at == full.size - 7 or c == '-' or '0' <= c <= '9' }
}

test "each cell has a speed and a mark" {
  aim = Aim { azimuth: 10, elevation: 0.5, start: 0, step: 250 }
  cells: List<Cell> = [:trusted(100, :high), :empty, :flagged(-0.000001), :trusted(0, :low)]
  expect beam_text(aim, cells, [])
    == "beam az=10 el=0.5\nspeeds 100 . -0.000001 0\nmarks H.?L\nend\n"
}

test "the angles and speeds that are written read back exactly" (aim: Aim, cells: List<Cell>) {
  lines = beam_text(aim, cells, []).lines()
  expect lines[0].words().filter_map(word => Number.read(try word.cut('=').1)?.units)
    == [aim.azimuth.units, aim.elevation.units]

  words = lines[1].words().list()
  expect words[1..].map(word => Number.read(word)?.units) == cells.map(cell => cell.speed()?.units)
}
