// Holds a short run of cells to the trusted wind at both its ends.
//
// The ballot gives a steep step no weight, so earlier beams can pull a tornado's core a whole fold
// away. But a step has at most one reading that is smaller than the limit. If such steps lead from
// one trusted speed to another close by, the cells between are only trusted with that reading.
import ./beam { Beam, Cell }

const max_run = 16

// Returns the fold that puts a stray back in its run, wherever a row of strays lies between two
// cells that are on one track and aren't strays themselves. So neither a flagged value nor an end
// that is in doubt corrects anything.
pub fn restored_folds(beam: Beam, cells: [Cell]) -> List<Int?> {
  require cells.size == beam.speeds.size

  line = line_of(beam)
  tracks = tracks_of(line, cells)
  var folds = List<Int?>.filled(cells.size, none), first = 0
  for last in 1..cells.size {
    if is_stray(tracks, last) { continue }
    if tracks[first] is some(track) and tracks[last] == some(track) {
      for at in first + 1..last {
        sent = beam.speeds[at] else panic("a stray was measured")
        folds[at] = (line[at].speed + track.offset - sent.units) / (2 * beam.limit.units)
      }
    }

    first = last
  }

  folds
}

// Flags each trusted cell that strays from a run. The run may have flagged values in it.
pub fn flag_strays(beam: Beam, cells: [Cell]) -> List<Cell> {
  require cells.size == beam.speeds.size

  tracks = tracks_of(line_of(beam), cells)
  List.filled_by(cells.size, at => {
    if is_stray(tracks, at) and beam.speeds[at] is some(sent) { :flagged(sent) } else { cells[at] }
  })
}

// A cell's speed, in a Number's units, if the beam is read on from the cell `start` as it was sent.
data Point { start: Int, speed: Int }

// Reads a beam in steps smaller than the limit, and starts afresh wherever it can't.
fn line_of(beam: Beam) -> List<Point> {
  var line = List<Point>()
  for at, sent in beam.speeds {
    if step_to(beam, at) is some(step) {
      line.push(Point { start: line[at - 1].start, speed: line[at - 1].speed + step })
    } else {
      line.push(Point { start: at, speed: sent?.units else 0 })
    }
  }

  line
}

// Returns none after a gap, and for a step of just the limit, which could go either way.
fn step_to(beam: Beam, at: Size) -> Int? {
  if at == 0 { return none }
  limit = beam.limit.units
  change = (try beam.speeds[at]).units - (try beam.speeds[at - 1]).units
  step = (change + limit).floor_mod(2 * limit) - limit
  if step > -limit { step } else { none }
}

// Two trusted cells are on the same track if steps smaller than the limit lead from one's speed to
// the other's. They're then on the same stretch of the line, and equally far from it.
data Track { start: Int, offset: Int }

fn tracks_of(line: [Point], cells: [Cell]) -> List<Track?> {
  List.filled_by(cells.size, at => {
    speed = try cells[at].trusted_speed()
    Track { start: line[at].start, offset: speed.units - line[at].speed }
  })
}

// A stray is in a short run whose two ends are on another track.
fn is_stray(tracks: [Track?], at: Size) -> Bool {
  own = tracks[at] else return false
  for first in max(at - max_run, 0)..at {
    track = tracks[first] else continue
    if track == own { continue }
    if tracks[at + 1..min(first + max_run + 2, tracks.size)].has(track) { return true }
  }

  false
}
