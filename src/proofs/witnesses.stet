// Three things that an earlier beam never does.
part of neighbor

// An earlier beam never backs a reading if its own trusted speed at that distance backs another.
pub proof fn no_beam_speaks_against_itself(
  aim: Aim,
  cells: [Cell],
  beside: Size,
  beam: Beam,
  at: Size,
  profile: Profile,
  speed: Speed,
  fold: Int,
) {
  require aim.cell_at(beam.aim.range_of(at), cells.size) == some(beside)
  require cells[beside] is :trusted(own, _) and backs(own.units, speed.units, beam.limit)
  require fold != 0

  spec neighbors = line_up([Trace.of(aim, cells)], beam, profile)
  claim not an_earlier_beam_backs(
    Scene { beam, profile, neighbors },
    at,
    folded(speed, fold, beam.limit),
  )
}

// A beam that's in another wind neither backs a reading nor overrules another beam.
pub proof fn no_beam_speaks_from_another_wind(
  traces: [Trace],
  k: Size,
  beam: Beam,
  at: Size,
  profile: Profile,
  reading: Int,
) {
  require at < beam.speeds.size and k < traces.size
  require is_in_other_wind(traces[k].aim, beam, at, profile)

  claim if line_up(traces, beam, profile) returns neighbors {
    scene = Scene { beam, profile, neighbors }
    not has_a_say(scene, k, at, reading) and not is_overruled(scene, neighbors[k], at, reading)
  }
}

// An older beam never backs a reading over the limit from the latest one's speed, unless the
// profile does.
pub proof fn no_older_beam_speaks_against_the_latest(
  traces: [Trace],
  beside: Size,
  beam: Beam,
  at: Size,
  profile: Profile,
  reading: Int,
) {
  require at < beam.speeds.size and traces.size > 0

  spec latest = traces[traces.size - 1]
  spec predicted = profile.speed_at(beam.aim, at)

  require latest.aim.cell_at(beam.aim.range_of(at), latest.speeds.size) == some(beside)
  require latest.speeds[beside] is some(own) and (reading - own.units).abs() > beam.limit.units
  require not is_in_other_wind(latest.aim, beam, at, profile)
  require not backs(predicted.units, reading, beam.limit)

  claim if line_up(traces, beam, profile) returns neighbors {
    every older in 0..traces.size - 1 {
      not has_a_say(Scene { beam, profile, neighbors }, older, at, reading)
    }
  }
}
