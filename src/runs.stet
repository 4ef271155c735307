// Holds a short run of cells to the trusted wind at both its ends.
//
// The ballot gives a steep step no weight, so earlier beams can pull a tornado's core a whole fold
// away. But a step has at most one reading that is smaller than the limit. If such steps lead from
// one trusted speed to another close by, the cells between are only trusted with that reading.
import ./beam { Beam, Cell }

const max_run = 16

// Between the trusted cells `first` and `last` is a run of 1 to 16 cells, none of them empty.
// `reading`, in a Number's units, leads through it from one's speed to the other's, in steps
// smaller than the limit.
spec fn joins_ends(reading: [Int], first: Int, last: Int, cells: [Cell], beam: Beam) -> Bool {
  reading.size == cells.size == beam.speeds.size
    and 0 <= first
    and last < cells.size
    and 1 <= last - first - 1 <= 16
    and cells[first] is :trusted(from, _)
    and reading[first] == from.units
    and cells[last] is :trusted(to, _)
    and reading[last] == to.units
    and every at in first..=last {
      beam.speeds[at] is some(raw) and (reading[at] - raw.units) % (2 * beam.limit.units) == 0
    }
    and every at in first..last { (reading[at + 1] - reading[at]).abs() < beam.limit.units }
}

// A short run that joins the trusted wind at both its ends is never trusted with another reading.
pub spec fn keeps_short_runs(cells: [Cell], beam: Beam) -> Bool {
  every reading: [Int], first: Int, last: Int {
    if joins_ends(reading, first, last, cells, beam) {
      every at in first..last {
        if cells[at] is :trusted(speed, _) { speed.units == reading[at] }
      }
    }
  }
}

// Returns the fold that puts a stray back in its run, wherever a row of strays lies between two
// cells that are on one track and aren't strays themselves. So neither a flagged value nor an end
// that is in doubt corrects anything.
pub fn restored_folds(beam: Beam, cells: [Cell]) -> List<Int?> {
  require cells.size == beam.speeds.size

  line = line_of(beam)
  tracks = tracks_of(line, cells)
  var folds = List<Int?>.filled(cells.size, none), first = 0
  for last in 1..cells.size {
    if is_stray(tracks, last) { continue }
    if tracks[first] is some(track) and tracks[last] == some(track) {
      for at in first + 1..last {
        sent = beam.speeds[at] else panic("a stray was measured")
        folds[at] = (line[at].speed + track.offset - sent.units) / (2 * beam.limit.units)
      }
    }

    first = last
  }

  folds
}

// Flags each trusted cell that strays from a run. The run may have flagged values in it.
pub fn flag_strays(beam: Beam, cells: [Cell]) -> List<Cell> {
  require cells.size == beam.speeds.size

  claim result.size == cells.size
  claim if result == cells { keeps_short_runs(cells, beam) }

  line = line_of(beam)
  tracks = tracks_of(line, cells)
  prove every reading: [Int], first: Int, last: Int {
    if joins_ends(reading, first, last, cells, beam) {
      every at in first..last {
        if cells[at] is :trusted(speed, _) and speed.units != reading[at] { is_stray(tracks, at) }
      }
    }
  } by {
    if joins_ends(reading, first, last, cells, beam) {
      follows_the_line(reading, first, last, cells, beam, line, last)
    }
  }

  List.filled_by(cells.size, at => {
    if is_stray(tracks, at) and beam.speeds[at] is some(sent) { :flagged(sent) } else { cells[at] }
  })
}

// A cell's speed, in a Number's units, if the beam is read on from the cell `start` as it was sent.
// An empty cell is a stretch by itself, whose speed is never used.
data Point { start: Int, speed: Int }

// Reads a beam in steps smaller than the limit, and starts afresh wherever it can't.
fn line_of(beam: Beam) -> List<Point> {
  claim result.size == beam.speeds.size and is_line(result, beam)

  var line = List<Point>()
  for at, sent in beam.speeds {
    if step_to(beam, at) is some(step) {
      line.push(Point { start: line[at - 1].start, speed: line[at - 1].speed + step })
    } else {
      line.push(Point { start: at, speed: sent?.units else 0 })
    }
  }

  line
}

spec fn is_line(line: [Point], beam: Beam) -> Bool {
  every at in 1..line.size {
    if step_to(beam, at) is some(step) {
      line[at].start == line[at - 1].start and line[at].speed == line[at - 1].speed + step
    }
  }
}

// Returns none after a gap, and for a step of just the limit, which could go either way.
fn step_to(beam: Beam, at: Size) -> Int? {
  require at < beam.speeds.size

  claim never panics

  if at == 0 { return none }
  limit = beam.limit.units
  change = (try beam.speeds[at]).units - (try beam.speeds[at - 1]).units
  step = (change + limit).floor_mod(2 * limit) - limit
  if step > -limit { step } else { none }
}

// Two trusted cells are on the same track if steps smaller than the limit lead from one's speed to
// the other's. They're then on the same stretch of the line, and equally far from it.
data Track { start: Int, offset: Int }

fn tracks_of(line: [Point], cells: [Cell]) -> List<Track?> {
  List.filled_by(cells.size, at => {
    speed = try cells[at].trusted_speed()
    Track { start: line[at].start, offset: speed.units - line[at].speed }
  })
}

// A stray is in a short run whose two ends are on another track.
fn is_stray(tracks: [Track?], at: Size) -> Bool {
  require at < tracks.size

  claim never panics
  claim every first in 0..at, last in at + 1..tracks.size {
    if last - first - 1 <= max_run and tracks[at] is not none and tracks[first] is not none {
      result or tracks[first] != tracks[last] or tracks[at] == tracks[first]
    }
  }

  own = tracks[at] else return false
  for first in max(at - max_run, 0)..at {
    track = tracks[first] else continue
    if track == own { continue }
    if tracks[at + 1..min(first + max_run + 2, tracks.size)].has(track) { return true }
  }

  false
}

// A step has only one reading that is smaller than the limit.
proof fn is_only_step(beam: Beam, at: Size, from: Int, to: Int) {
  require 0 < at < beam.speeds.size
  require beam.speeds[at - 1] is some(raw) and (from - raw.units) % (2 * beam.limit.units) == 0
  require beam.speeds[at] is some(raw) and (to - raw.units) % (2 * beam.limit.units) == 0
  require (to - from).abs() < beam.limit.units

  claim step_to(beam, at) is some(step) and step == to - from
}

// So a reading that joins a run's ends keeps the same distance from the line.
proof fn follows_the_line(
  reading: [Int],
  first: Int,
  last: Int,
  cells: [Cell],
  beam: Beam,
  line: [Point],
  end: Int,
) {
  require joins_ends(reading, first, last, cells, beam) and first <= end <= last
  require line.size == beam.speeds.size and is_line(line, beam)

  claim every at in first..=end {
    line[at].start == line[first].start
      and reading[at] - line[at].speed == reading[first] - line[first].speed
  }

  if end > first {
    follows_the_line(reading, first, last, cells, beam, line, end - 1)
    is_only_step(beam, end, reading[end - 1], reading[end])
  }
}
