// Writes the lines that the server sends.
import ./beam { Aim, Cell, Number }
import ./shear { Note }

pub fn beam_text(aim: Aim, cells: [Cell], notes: [Note]) -> Text {
  var text = "beam az={number(aim.azimuth)} el={number(aim.elevation)}\nspeeds"
  for cell in cells {
    text.add(if cell.speed() is some(speed) { " {number(speed)}" } else { " ." })
  }

  text.add("\nmarks ")
  for cell in cells { text.add(mark(cell)) }
  for note in notes { text.add("\n{note_line(note)}") }
  text.add("\nend\n")
  text
}

fn note_line(note: Note) -> Text {
  certainty = if note.is_sure { "sure" } else { "unsure" }
  speeds = "from={number(note.from)} to={number(note.to)}"
  "note {note.kind.name} first={note.first} last={note.last} {speeds} {certainty}"
}

fn mark(cell: Cell) -> Str {
  match cell {
    :empty => "."
    :flagged(_) => "?"
    :trusted(_, :low) => "L"
    :trusted(_, :high) => "H"
  }
}

fn number(value: Number) -> Text { value.text().without_trailing_zeros() }

test "each cell has a speed and a mark" {
  aim = Aim { azimuth: 10, elevation: 0.5, start: 0, step: 250 }
  cells: List<Cell> = [:trusted(100, :high), :empty, :flagged(-0.000001), :trusted(0, :low)]
  expect beam_text(aim, cells, [])
    == "beam az=10 el=0.5\nspeeds 100 . -0.000001 0\nmarks H.?L\nend\n"
}
