import random
import ./beam { Bearing }
import ./helpers { beam_of, west_wind }

fn trusted(azimuth: Bearing, cells: Str) -> Unfolded {
  beam = beam_of(azimuth, cells)
  Unfolded {
    aim: beam.aim,
    cells: beam.speeds.map(cell => if cell is some(v) {
      Cell.trusted(v, :high)
    } else {
      Cell.empty
    }),
  }
}

fn kinds(beam: Unfolded, previous: Unfolded?) -> List<Kind> {
  notes(beam, previous, west_wind(0)).map(note => note.kind)
}

test "a couplet gets one note, with its sharpest pair" {
  expect notes(trusted(91, "0 11 18 12 0"), trusted(90, "0 -11 -19 -12 0"), west_wind(0))
    == [Note { kind: :counterclockwise, first: 1, last: 3, from: -19, to: 18, is_sure: true }]
}

test "a rotation has the same name whichever way the radar turns, even across north" {
  (left, right) = each<(Bearing, Bearing)>((90, 91), (359.5, 0.5))
  expect kinds(trusted(right, "15"), trusted(left, "-15")) == [:counterclockwise]
  expect kinds(trusted(left, "-15"), trusted(right, "15")) == [:counterclockwise]
  expect kinds(trusted(right, "-15"), trusted(left, "15")) == [:clockwise]
}

test "there is no rotation between beams that aren't side by side" {
  expect kinds(trusted(each(90, 96), "15"), trusted(90, "-15")).is_empty()
  var above = trusted(90.1, "15")
  above.aim.elevation = 1
  expect kinds(above, trusted(90, "-15")).is_empty()
}

test "beams with different spacings are compared by distance" {
  var coarse = trusted(90, "0 -15")
  coarse.aim.step = 1000
  expect notes(trusted(91, "8 8 8 8 8 8 8"), coarse, west_wind(0)).map(n => (n.first, n.last))
    == [(2, 5)]
}

test "opposing winds along the beam have to touch, and differ by 20 m/s" {
  expect kinds(trusted(90, "10 -10 -10 10"), none) == [:converging, :diverging]
  expect kinds(trusted(90, each("10 -9.9", "15 . -15", "5 40")), none).is_empty()
}

test "a rotation that a strong wind carries is noted" {
  expect notes(trusted(91, "55"), trusted(90, "5"), west_wind(30)).size == 1
}

test "a note on a flagged value isn't sure" {
  var beam = trusted(91, "15 15")
  beam.cells[1] = :flagged(15)
  expect notes(beam, trusted(90, "-15 -15"), west_wind(0)).map(n => n.is_sure) == [true, false]
}

fn draw_cells(edit rng: random.Rng) -> List<Cell> {
  List.filled_by(30, _ => {
    speed: Speed = Number(5 * rng.between(-5, 10))
    match rng.below(6) {
      0 => Cell.empty
      1 => Cell.flagged(speed)
      else => Cell.trusted(speed, :low)
    }
  })
}

test "each opposing pair is in one true note, and a note has no other pairs" (seed: u32) {
  var rng = random.new(seed)
  left = Unfolded { aim: beam_of(89, "").aim, cells: draw_cells(edit rng) }
  right = Unfolded { aim: beam_of(90, "").aim, cells: draw_cells(edit rng) }
  found = notes(right, left, west_wind(30))
  kind = each(Kind.all)
  back = if kind is :converging | :diverging { 1 } else { 0 }
  sign = if kind is :counterclockwise | :diverging { 1 } else { -1 }

  var shown_pairs = List<Note>()
  for at in back..right.cells.size {
    (other, cell) = (if back == 1 { right.cells[at - 1] } else { left.cells[at] }, right.cells[at])
    covering = found.filter(note => note.kind == kind and note.first + back <= at <= note.last)
    if other.speed() is some(from)
        and cell.speed() is some(to)
        and (to - from) * sign >= 20
        and [Number(0), Number(30)].any(wind => min(from, to) < wind < max(from, to)) {
      expect covering.size == 1
      note = covering[0]
      expect note.is_sure == not (other is :flagged(_) or cell is :flagged(_))
      expect (to - from).abs() <= (note.to - note.from).abs()
      if (note.from, note.to) == (from, to) { shown_pairs.push(note) }
    } else {
      expect covering.is_empty()
    }
  }

  expect found.all(note => note.kind != kind or shown_pairs.has(note))
}
