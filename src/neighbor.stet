// Decides when an earlier beam has a say in a cell of a new one.
//
// The neighbors are the remembered beams that point near the new one. At each cell:
// 1. One counts as empty if it's at another elevation, where the profile has another wind.
// 2. Otherwise it speaks with its median, with its nearest speed, or not at all.
// 3. The latest one can then overrule what an older one backs.
part proofs/witnesses

import ./beam { Aim, Beam, Cell, Limit, Number, Speed, backs, folded }
import ./history { Trace, window }
import ./profile { Profile }
import ./scene { Neighbor, Scene }
import ./wrapping { is_close }

// Lines the neighbors up with the cells of a new beam, by distance. The profile is slow to ask, so
// that's only done after a tilt, and not in each round of weighing.
pub fn line_up(traces: [Trace], beam: Beam, profile: Profile) -> List<Neighbor> {
  claim result.size == traces.size
  claim every k, trace in traces { is_lined_up(result[k], trace, beam, profile) }

  var predicted = List<Speed>()
  if traces.any(trace => trace.aim.elevation != beam.aim.elevation) {
    predicted = List.filled_by(beam.speeds.size, at => profile.speed_at(beam.aim, at))
  }

  traces.map(trace => {
    var winds = List<Speed?>.filled(beam.speeds.size, none), speeds = copy winds
    for at, cell in beam.speeds {
      sent = cell else continue
      range = beam.aim.range_of(at)
      if trace.aim.elevation != beam.aim.elevation
          and (profile.speed_along(trace.aim, range) - predicted[at]).abs() * 3 > beam.limit {
        continue
      }

      winds[at] = wind_at(trace, range, sent, beam.limit)
      speeds[at] = trace.speed_at(range)
    }

    Neighbor { winds, speeds }
  })
}

// Returns the trusted wind around a distance from the radar, where a later beam measured `sent`.
fn wind_at(trace: Trace, range: Number, sent: Speed, limit: Limit) -> Speed? {
  at = try trace.aim.cell_at(range, trace.medians.size)
  median = try trace.medians[at]
  local = try nearest(trace.speeds, at)
  if is_close(median.units, local.units, limit) { return median }

  // Beside a front or another echo, the median is the wind of somewhere else. But the local speed
  // may be one side of a rotation, so it can only keep a value as it was sent, and never fold one.
  if is_close(local.units, sent.units, limit) { local } else { none }
}

// Of two speeds that are equally near, this returns the one toward the radar.
fn nearest(speeds: [Speed?], at: Size) -> Speed? {
  claim never panics
  claim if speeds.get(at) is some(some(own)) { result == some(own) }

  for distance in 0..window + 1 {
    if speeds.get(at - distance) is some(some(speed)) { return speed }
    if speeds.get(at + distance) is some(some(speed)) { return speed }
  }

  none
}

// Returns whether the latest neighbor keeps neighbor `k` from backing a reading. In a rotation, the
// wind can swing so far in three beams that the older ones take it for a wrap.
pub fn latest_overrules(scene: Scene, k: Size, at: Size, reading: Int) -> Bool {
  claim result
    == (k < scene.neighbors.size - 1
      and is_overruled(scene, scene.neighbors[scene.neighbors.size - 1], at, reading))

  latest = scene.neighbors.size - 1
  if k >= latest { return false }
  own = scene.neighbors[latest].speeds[at] else return false
  (reading - own.units).abs() > scene.beam.limit.units
    and not is_close(scene.predicted(at).units, reading, scene.beam.limit)
}

// The rest of this file defines the terms that the claims use.

// The earlier beam is at another elevation, and at this cell's distance the profile's winds for the
// two beams differ by over a third of the limit.
spec fn is_in_other_wind(earlier: Aim, beam: Beam, at: Size, profile: Profile) -> Bool {
  there = profile.speed_along(earlier, beam.aim.range_of(at))
  earlier.elevation != beam.aim.elevation
    and 3 * (there.units - profile.speed_at(beam.aim, at).units).abs() > beam.limit.units
}

// A beam counts as empty just where it's in another wind.
spec fn is_lined_up(neighbor: Neighbor, trace: Trace, beam: Beam, profile: Profile) -> Bool {
  neighbor.winds.size == neighbor.speeds.size == beam.speeds.size
    and every at, cell in beam.speeds {
      if cell is some(sent) and not is_in_other_wind(trace.aim, beam, at, profile) {
        neighbor.winds[at] == wind_at(trace, beam.aim.range_of(at), sent, beam.limit)
          and neighbor.speeds[at] == trace.speed_at(beam.aim.range_of(at))
      } else {
        neighbor.winds[at] is none and neighbor.speeds[at] is none
      }
    }
}

pub spec fn an_earlier_beam_backs(scene: Scene, at: Size, reading: Int) -> Bool {
  opaque

  any k in 0..scene.neighbors.size { has_a_say(scene, k, at, reading) }
}

// Neighbor `k` backs this reading of a cell.
pub spec fn has_a_say(scene: Scene, k: Int, at: Size, reading: Int) -> Bool {
  latest = scene.neighbors.size - 1
  0 <= k <= latest
    and scene.neighbors[k].winds.get(at) is some(some(wind))
    and backs(wind.units, reading, scene.beam.limit)
    and (k == latest or not is_overruled(scene, scene.neighbors[latest], at, reading))
}

// No older beam backs a reading that's more than the limit from the latest neighbor's trusted
// speed, unless the profile backs it too.
spec fn is_overruled(scene: Scene, latest: Neighbor, at: Size, reading: Int) -> Bool {
  latest.speeds.get(at) is some(some(own))
    and (reading - own.units).abs() > scene.beam.limit.units
    and not backs(scene.predicted(at).units, reading, scene.beam.limit)
}
