// Notes on sharp opposing winds. They only describe a finished beam, and never change one.
import ./beam { Aim, Cell, Number, Speed }
import ./profile { Profile }

const min_difference: Number = 20  // m/s

// A rotation is named as it would look from above.
pub type Kind = clockwise | counterclockwise | converging | diverging

// A note covers the cells `first` to `last`, and has the speeds of their sharpest pair. `from` is
// in the beam before for a rotation, and otherwise in the cell before. If the pairs have a flagged
// value then it isn't sure, since a wrap looks just like opposing winds.
pub data Note { kind: Kind, first: Size, last: Size, from: Speed, to: Speed, is_sure: Bool }

pub data Unfolded { aim: Aim, cells: List<Cell> }

pub fn notes(beam: Unfolded, previous: Unfolded?, profile: Profile) -> List<Note> {
  var found = List<Note>()
  if previous is some(before) and is_beside(beam.aim, before.aim) {
    // Seen from the radar, a wind that turns counterclockwise blows away on the right.
    is_to_the_right = beam.aim.turn_from(before.aim) > 0
    for at in 0..beam.cells.size {
      beside = before.aim.cell_at(beam.aim.range_of(at), before.cells.size) else continue
      opposition = opposing(before.cells[beside], beam, at, profile) else continue
      is_faster_here = opposition.to > opposition.from
      kind: Kind = if is_faster_here == is_to_the_right { :counterclockwise } else { :clockwise }
      add(edit found, kind, at, at, opposition)
    }
  }

  for at in 1..beam.cells.size {
    opposition = opposing(beam.cells[at - 1], beam, at, profile) else continue
    kind: Kind = if opposition.to > opposition.from { :diverging } else { :converging }
    add(edit found, kind, at - 1, at, opposition)
  }

  found
}

// If the radar tilted more than it turned, a difference is one of height and not a rotation.
fn is_beside(aim: Aim, other: Aim) -> Bool {
  aim.is_near(other) and aim.turn_from(other).abs() > (aim.elevation - other.elevation).abs()
}

// Two winds that oppose each other.
data Opposition { from: Speed, to: Speed, is_sure: Bool }

// Winds oppose each other if they lie on both sides of calm, or of the profile's wind. The second
// finds a rotation that a strong wind is carrying along.
fn opposing(other: Cell, beam: Unfolded, at: Size, profile: Profile) -> Opposition? {
  from = try other.speed()
  to = try beam.cells[at].speed()
  (low, high) = (min(from, to), max(from, to))
  if high - low < min_difference { return none }
  if not (low < 0 < high or low < profile.speed_at(beam.aim, at) < high) { return none }
  Opposition { from, to, is_sure: other is :trusted(_, _) and beam.cells[at] is :trusted(_, _) }
}

// A pair that continues the last note joins it.
fn add(edit found: List<Note>, kind: Kind, first: Size, last: Size, opposition: Opposition) {
  Opposition { from, to, is_sure } = opposition
  if edit found.last() is some(note)
      and note.kind == kind
      and note.is_sure == is_sure
      and note.last + 1 == last {
    note.last = last
    if (to - from).abs() > (note.to - note.from).abs() { note = Note { ..note, from, to } }
    return
  }

  found.push(Note { kind, first, last, from, to, is_sure })
}
