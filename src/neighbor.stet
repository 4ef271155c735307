// Lines the last few beams up with the cells of a new one.
import ./beam { Aim, Beam, Speed }
import ./history { Trace }
import ./profile { Profile }

// For each measured cell of the new beam, an earlier beam's wind around that distance, and the
// trusted speed of its one cell there.
pub data Neighbor { winds: List<Speed?>, speeds: List<Speed?> }

// The earlier beam is at another elevation, and at this cell's distance the profile's winds for the
// two beams differ by over a third of the limit.
pub spec fn is_in_other_wind(earlier: Aim, beam: Beam, at: Size, profile: Profile) -> Bool {
  there = profile.speed_along(earlier, beam.aim.range_of(at))
  earlier.elevation != beam.aim.elevation
    and 3 * (there.units - profile.speed_at(beam.aim, at).units).abs() > beam.limit.units
}

// A beam counts as empty just where it's in another wind.
spec fn is_lined_up(neighbor: Neighbor, trace: Trace, beam: Beam, profile: Profile) -> Bool {
  neighbor.winds.size == neighbor.speeds.size == beam.speeds.size
    and every at, cell in beam.speeds {
      if cell is some(sent) and not is_in_other_wind(trace.aim, beam, at, profile) {
        neighbor.winds[at] == trace.wind_at(beam.aim.range_of(at), sent, beam.limit)
          and neighbor.speeds[at] == trace.speed_at(beam.aim.range_of(at))
      } else {
        neighbor.winds[at] is none and neighbor.speeds[at] is none
      }
    }
}

// The profile is slow to ask, so that's only done after a tilt, and not in each round of weighing.
pub fn line_up(traces: [Trace], beam: Beam, profile: Profile) -> List<Neighbor> {
  claim result.size == traces.size
  claim every k, trace in traces { is_lined_up(result[k], trace, beam, profile) }

  var predicted = List<Speed>()
  if traces.any(trace => trace.aim.elevation != beam.aim.elevation) {
    predicted = List.filled_by(beam.speeds.size, at => profile.speed_at(beam.aim, at))
  }

  traces.map(trace => {
    var winds = List<Speed?>.filled(beam.speeds.size, none), speeds = copy winds
    for at, cell in beam.speeds {
      sent = cell else continue
      range = beam.aim.range_of(at)
      if trace.aim.elevation != beam.aim.elevation
          and (profile.speed_along(trace.aim, range) - predicted[at]).abs() * 3 > beam.limit {
        continue
      }

      winds[at] = trace.wind_at(range, sent, beam.limit)
      speeds[at] = trace.speed_at(range)
    }

    Neighbor { winds, speeds }
  })
}
