// Holds a short run of cells to the trusted wind at both its ends.
//
// The ballot gives a steep step no weight, so earlier beams can pull a tornado's core a whole fold
// away. But a step has at most one reading that is smaller than the limit. If such steps lead from
// one trusted speed to another close by, the cells between are only trusted with that reading.
import ./ballot { Choice }
import ./beam { Beam, Cell, folded, is_restored }
import ./wrapping { shortest_step }

const max_run = 16

// Between the trusted cells `first` and `last` is a run of 1 to 16 cells, none of them empty.
// `reading`, in a Number's units, leads through it from one's speed to the other's, in steps
// smaller than the limit.
spec fn joins_ends(reading: [Int], first: Int, last: Int, cells: [Cell], beam: Beam) -> Bool {
  reading.size == cells.size == beam.speeds.size
    and 0 <= first
    and last < cells.size
    and 1 <= last - first - 1 <= 16
    and cells[first] is :trusted(from, _)
    and reading[first] == from.units
    and cells[last] is :trusted(to, _)
    and reading[last] == to.units
    and every at in first..=last {
      beam.speeds[at] is some(raw) and (reading[at] - raw.units) % (2 * beam.limit.units) == 0
    }
    and every at in first..last { (reading[at + 1] - reading[at]).abs() < beam.limit.units }
}

// A short run that joins the trusted wind at both its ends is never trusted with another reading.
pub spec fn keeps_short_runs(cells: [Cell], beam: Beam) -> Bool {
  every reading: [Int], first: Int, last: Int {
    if joins_ends(reading, first, last, cells, beam) {
      every at in first..last {
        if cells[at] is :trusted(speed, _) { speed.units == reading[at] }
      }
    }
  }
}

// The whole beam is trusted, and runs smoothly.
pub spec fn is_all_smooth(cells: [Cell], beam: Beam) -> Bool {
  opaque

  any choice: Choice {
    is_restored(cells, beam, choice.folds) and beam.is_smooth(choice.folds)
  }
}

// Returns the fold that puts a stray back in its run, wherever a row of strays lies between two
// cells that are on one track and aren't strays themselves. So neither a flagged value nor an end
// that is in doubt corrects anything.
pub fn restored_folds(beam: Beam, cells: [Cell]) -> List<Int?> {
  require cells.size == beam.speeds.size

  claim result.size == cells.size
  claim if is_all_smooth(cells, beam) {
    every fold in result { fold is none }
  }

  line = line_of(beam)
  tracks = tracks_of(line, cells)
  proof smooth_cells_keep_their_tracks(cells, beam, line, tracks)
  var folds = List<Int?>.filled(cells.size, none), first = 0
  for last in 1..cells.size {
    invariant if is_all_smooth(cells, beam) {
      first == last - 1 and every fold in folds { fold is none }
    }

    if is_stray(tracks, last) { continue }
    if tracks[first] is some(track) and tracks[last] == some(track) {
      for at in first + 1..last {
        sent = beam.speeds[at] else panic("a stray was measured")
        folds[at] = (line[at].speed + track.offset - sent.units) / (2 * beam.limit.units)
      }
    }

    first = last
  }

  folds
}

// Flags each trusted cell that strays from a run. The run may have flagged values in it.
pub fn flag_strays(beam: Beam, cells: [Cell]) -> List<Cell> {
  require cells.size == beam.speeds.size

  claim result.size == cells.size
  claim every at, cell in result {
    cell == cells[at] or cells[at] is :trusted(_, _) and cell is :flagged(_)
  }

  claim if result == cells { keeps_short_runs(cells, beam) }
  claim if is_all_smooth(cells, beam) { result == cells }

  line = line_of(beam)
  tracks = tracks_of(line, cells)
  proof smooth_cells_keep_their_tracks(cells, beam, line, tracks)
  prove every reading: [Int], first: Int, last: Int {
    if joins_ends(reading, first, last, cells, beam) {
      every at in first..last {
        if cells[at] is :trusted(speed, _) and speed.units != reading[at] { is_stray(tracks, at) }
      }
    }
  } by {
    if joins_ends(reading, first, last, cells, beam) {
      follows_the_line(reading, first, last, cells, beam, line, last)
    }
  }

  List.filled_by(cells.size, at => {
    if is_stray(tracks, at) and beam.speeds[at] is some(sent) { :flagged(sent) } else { cells[at] }
  })
}

// A cell's speed, in a Number's units, if the beam is read on from the cell `start` as it was sent.
// An empty cell is a stretch by itself, whose speed is never used.
data Point { start: Int, speed: Int }

// Reads a beam in steps smaller than the limit, and starts afresh wherever it can't.
fn line_of(beam: Beam) -> List<Point> {
  claim result.size == beam.speeds.size and is_line(result, beam) and starts_afresh(result, beam)

  var line = List<Point>()
  for at, sent in beam.speeds {
    if step_to(beam, at) is some(step) {
      line.push(Point { start: line[at - 1].start, speed: line[at - 1].speed + step })
    } else {
      line.push(Point { start: at, speed: sent?.units else 0 })
    }
  }

  line
}

spec fn is_line(line: [Point], beam: Beam) -> Bool {
  every at in 1..line.size {
    if step_to(beam, at) is some(step) {
      line[at].start == line[at - 1].start and line[at].speed == line[at - 1].speed + step
    }
  }
}

spec fn starts_afresh(line: [Point], beam: Beam) -> Bool {
  every at in 0..line.size { step_to(beam, at) is not none or line[at].start == at }
}

// Returns none after a gap, and for a step of just the limit, which could go either way.
fn step_to(beam: Beam, at: Size) -> Int? {
  require at < beam.speeds.size

  claim never panics

  if at == 0 { return none }
  step = shortest_step(try beam.speeds[at - 1], try beam.speeds[at], beam.limit)
  if step > -beam.limit.units { step } else { none }
}

// Two trusted cells are on the same track if steps smaller than the limit lead from one's speed to
// the other's. They're then on the same stretch of the line, and equally far from it.
data Track { start: Int, offset: Int }

fn tracks_of(line: [Point], cells: [Cell]) -> List<Track?> {
  claim are_tracks(result, line, cells)

  List.filled_by(cells.size, at => {
    speed = try cells[at].trusted_speed()
    Track { start: line[at].start, offset: speed.units - line[at].speed }
  })
}

spec fn are_tracks(tracks: [Track?], line: [Point], cells: [Cell]) -> Bool {
  tracks.size == cells.size and every at in 0..cells.size {
    if cells[at] is :trusted(speed, _) {
      at < line.size
        and tracks[at] is some(track)
        and track.start == line[at].start
        and track.offset == speed.units - line[at].speed
    } else {
      tracks[at] is none
    }
  }
}

// A stray is in a short run whose two ends are on another track.
fn is_stray(tracks: [Track?], at: Size) -> Bool {
  require at < tracks.size

  claim never panics
  claim if result { tracks[at] is not none and not is_on_every_track(tracks, at) }
  claim every first in 0..at, last in at + 1..tracks.size {
    if last - first - 1 <= max_run and tracks[at] is not none and tracks[first] is not none {
      result or tracks[first] != tracks[last] or tracks[at] == tracks[first]
    }
  }

  own = tracks[at] else return false
  for first in max(at - max_run, 0)..at {
    track = tracks[first] else continue
    if track == own { continue }
    if tracks[at + 1..min(first + max_run + 2, tracks.size)].has(track) { return true }
  }

  false
}

// Whenever cells on both sides of `at` share a track, it's on that track too.
spec fn is_on_every_track(tracks: [Track?], at: Int) -> Bool {
  0 <= at < tracks.size and every first in 0..at, last in at + 1..tracks.size {
    tracks[first] is none or tracks[first] != tracks[last] or tracks[at] == tracks[last]
  }
}

// In a smooth beam, a whole stretch of the line is on one track.
proof fn stretch_is_one_track(
  cells: [Cell],
  beam: Beam,
  folds: [Int],
  line: [Point],
  tracks: [Track?],
  last: Int,
) {
  require is_restored(cells, beam, folds), beam.is_smooth(folds), 0 <= last < cells.size
  require line.size == cells.size, is_line(line, beam), starts_afresh(line, beam)
  require are_tracks(tracks, line, cells)

  claim 0 <= line[last].start <= last
  claim every at in line[last].start..=last { tracks[at] == tracks[last] }

  if last > 0 and beam.speeds[last - 1] is some(from) and beam.speeds[last] is some(to) {
    stretch_is_one_track(cells, beam, folds, line, tracks, last - 1)
    is_only_step(
      beam,
      last,
      folded(from, folds[last - 1], beam.limit),
      folded(to, folds[last], beam.limit),
    )
  }
}

proof fn smooth_cells_keep_their_tracks(
  cells: [Cell],
  beam: Beam,
  line: [Point],
  tracks: [Track?],
) {
  require line.size == cells.size == beam.speeds.size,
    is_line(line, beam),
    starts_afresh(line, beam)
  require are_tracks(tracks, line, cells)

  claim if is_all_smooth(cells, beam) {
    every at in 0..tracks.size { is_on_every_track(tracks, at) }
  }

  prove every choice: Choice {
    if is_restored(cells, beam, choice.folds) and beam.is_smooth(choice.folds) {
      every last in 0..tracks.size {
        0 <= line[last].start <= last
          and every at in line[last].start..=last { tracks[at] == tracks[last] }
      }
    }
  } by {
    prove every last in 0..tracks.size {
      0 <= line[last].start <= last
        and every at in line[last].start..=last { tracks[at] == tracks[last] }
    } by {
      stretch_is_one_track(cells, beam, choice.folds, line, tracks, last)
    }
  }
}

// A step has only one reading that is smaller than the limit.
proof fn is_only_step(beam: Beam, at: Size, from: Int, to: Int) {
  require 0 < at < beam.speeds.size
  require beam.speeds[at - 1] is some(raw) and (from - raw.units) % (2 * beam.limit.units) == 0
  require beam.speeds[at] is some(raw) and (to - raw.units) % (2 * beam.limit.units) == 0
  require (to - from).abs() < beam.limit.units

  claim step_to(beam, at) is some(step) and step == to - from
}

// So a reading that joins a run's ends keeps the same distance from the line.
proof fn follows_the_line(
  reading: [Int],
  first: Int,
  last: Int,
  cells: [Cell],
  beam: Beam,
  line: [Point],
  end: Int,
) {
  require joins_ends(reading, first, last, cells, beam) and first <= end <= last
  require line.size == beam.speeds.size and is_line(line, beam)

  claim every at in first..=end {
    line[at].start == line[first].start
      and reading[at] - line[at].speed == reading[first] - line[first].speed
  }

  if end > first {
    follows_the_line(reading, first, last, cells, beam, line, end - 1)
    is_only_step(beam, end, reading[end - 1], reading[end])
  }
}
