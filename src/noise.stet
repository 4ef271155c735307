// Finds the values that their neighbors along the beam contradict, whichever way they're read.
// Each fold of such a value is a guess, and a chain of guesses can lead a whole storm astray.
import math { pi }
import ./ballot { Choice }
import ./beam { Beam, Limit, Speed, backs, folded }
import ./profile { Profile }
import ./wrapping { is_close, shortest_step }

// A stretch is judged by this many steps on each side, which is more than a tornado disturbs.
const window = 8
const min_steps = 8

// A rotation may have a hole or two in it, and still not be speckle.
const min_gaps = 3

// Coherence is 1 if all the steps are alike, and about 0.3 if the speeds are random.
const min_coherence = 0.55

// Returns whether each cell is noise.
pub fn find(beam: Beam, profile: Profile) -> List<Bool> {
  claim result.size == beam.speeds.size

  // A smooth wind has no noise in it, however it was wrapped.
  claim every choice: Choice {
    if beam.is_smooth(choice.folds) and has_no_speckle(beam, profile) { not result.has(true) }
  } by {
    smooth_steps_are_gentle(beam, choice.folds)
  }

  is_random = random_stretches(beam)
  is_speckle = speckle(beam, profile)
  List.filled_by(beam.speeds.size, at => {
    beam.speeds[at] is not none and (is_speck(beam, at) or is_random[at] or is_speckle[at])
  })
}

// Clear air leaves random cells that are too scattered to have many steps between them. They show
// as a random stretch once the gaps are closed up. A real wind that's seen in few places can look
// the same, so the cells that the profile backs are spared, since they can't lead each other
// astray.
fn speckle(beam: Beam, profile: Profile) -> List<Bool> {
  claim result.size == beam.speeds.size
  claim if has_gentle_steps(beam) and has_no_speckle(beam, profile) { not result.has(true) }

  places = measured_places(beam)
  closed_up = Beam { ..beam, speeds: places.map(at => beam.speeds[at]) }
  var is_scattered = List.filled(beam.speeds.size, false)
  for middle, is_random in random_stretches(closed_up) {
    if not is_random { continue }
    stretch = places[max(middle - window, 0)..min(middle + window + 1, places.size)]
    if count_gaps(stretch) < min_gaps { continue }
    for at in stretch { is_scattered[at] = true }
  }

  List.filled_by(beam.speeds.size, at => {
    is_scattered[at]
      and beam.speeds[at] is some(speed)
      and not is_in_smooth_echo(beam, at)
      and not is_backed(speed, profile.speed_at(beam.aim, at), beam.limit)
  })
}

fn is_backed(speed: Speed, wind: Speed, limit: Limit) -> Bool {
  claim every fold: Int {
    if backs(wind.units, folded(speed, fold, limit), limit) { result }
  }

  is_close(wind.units, wind.units + shortest_step(wind, speed, limit), limit)
}

fn count_gaps(places: [Int]) -> Int {
  var gaps = 0
  for k in 1..places.size {
    if places[k] > places[k - 1] + 1 { gaps += 1 }
  }

  gaps
}

// The profile backs each echo of one or two cells, or else the steps across the gaps are gentle
// too.
pub spec fn has_no_speckle(beam: Beam, profile: Profile) -> Bool {
  opaque

  is_gentle_across_gaps(beam) or every at, speed in beam.speeds {
    if speed is some(sent) {
      is_inside(beam, at - 1) or is_inside(beam, at) or is_inside(beam, at + 1) or any fold: Int {
        backs(profile.speed_at(beam.aim, at).units, folded(sent, fold, beam.limit), beam.limit)
      }
    }
  }
}

spec fn is_gentle_across_gaps(beam: Beam) -> Bool {
  places = beam.measured()
  every k in 1..places.size {
    if beam.speeds[places[k - 1]] is some(from) and beam.speeds[places[k]] is some(to) {
      is_gentle(from, to, beam.limit)
    }
  }
}

// This cell and those on both its sides are measured.
spec fn is_inside(beam: Beam, at: Int) -> Bool {
  0 < at < beam.speeds.size - 1
    and beam.speeds[at - 1] is not none
    and beam.speeds[at] is not none
    and beam.speeds[at + 1] is not none
}

fn measured_places(beam: Beam) -> List<Int> {
  claim result == beam.measured()

  var places = List<Int>()
  for at, speed in beam.speeds {
    if speed is not none { places.push(at) }
  }

  places
}

// Returns whether the steps around each cell are incoherent.
fn random_stretches(beam: Beam) -> List<Bool> {
  claim result.size == beam.speeds.size
  claim if has_gentle_steps(beam) { not result.has(true) }

  phases = List.filled_by(beam.speeds.size, at => phase_at(beam, at))
  List.filled_by(beam.speeds.size, at => {
    is_incoherent(phases[max(at + 1 - window, 0)..min(at + 1 + window, phases.size)])
  })
}

// The cell is one of three that touch, with gentle steps between them.
fn is_in_smooth_echo(beam: Beam, at: Size) -> Bool {
  is_smooth_around(beam, at - 1) or is_smooth_around(beam, at) or is_smooth_around(beam, at + 1)
}

fn is_smooth_around(beam: Beam, at: Int) -> Bool {
  claim if has_gentle_steps(beam) and is_inside(beam, at) { result }

  if not 0 < at < beam.speeds.size - 1 { return false }
  [some(before), some(speed), some(after)] = beam.speeds[at - 1..at + 2] else return false
  is_gentle(before, speed, beam.limit) and is_gentle(speed, after, beam.limit)
}

// A speck is far from the cells on both its sides, which are close to each other.
fn is_speck(beam: Beam, at: Size) -> Bool {
  if at == 0 or at + 1 == beam.speeds.size { return false }
  [some(before), some(speed), some(after)] = beam.speeds[at - 1..at + 2] else return false
  limit = beam.limit
  3 * distance(before, after, limit) < limit.units
    and 3 * min(distance(speed, before, limit), distance(speed, after, limit)) >= 2 * limit.units
}

// Returns how close two speeds can be brought by folding one of them.
fn distance(a: Speed, b: Speed, limit: Limit) -> Int {
  claim never panics

  shortest_step(b, a, limit).abs()
}

// Steps this small are coherent whichever way they go. Testing for them changes no answer, but it
// lets the claim about smooth winds be proved without the trigonometry.
fn is_gentle(from: Speed, to: Speed, limit: Limit) -> Bool {
  10 * distance(to, from, limit) <= 3 * limit.units
}

expect (0.3 * pi).cos() > min_coherence

// The step from the cell before, as a point on a circle whose full turn is twice the limit. So a
// wrap makes no difference to it.
data Phase { x: F64, y: F64, is_gentle: Bool }

fn phase_at(beam: Beam, at: Size) -> Phase? {
  claim if result is some(phase) and has_gentle_steps(beam) { phase.is_gentle }

  // A speck says nothing about the stretch around it.
  if at == 0 or is_speck(beam, at - 1) or is_speck(beam, at) { return none }
  (from, to) = (try beam.speeds[at - 1], try beam.speeds[at])
  angle = pi * (F64(to) - F64(from)) / F64(beam.limit)
  Phase { x: angle.cos(), y: angle.sin(), is_gentle: is_gentle(from, to, beam.limit) }
}

fn is_incoherent(phases: [Phase?]) -> Bool {
  claim if result {
    any known in phases { known is some(phase) and not phase.is_gentle }
  }

  if phases.all(known => known?.is_gentle else true) { return false }
  var x = 0.0, y = 0.0, count = 0
  for known in phases {
    phase = known else continue
    x += phase.x
    y += phase.y
    count += 1
  }

  count >= min_steps and (x * x + y * y).sqrt() < min_coherence * F64(count)
}

spec fn has_gentle_steps(beam: Beam) -> Bool {
  every at in 1..beam.speeds.size {
    if beam.speeds[at - 1] is some(from) and beam.speeds[at] is some(to) {
      is_gentle(from, to, beam.limit)
    }
  }
}

proof fn smooth_steps_are_gentle(beam: Beam, folds: [Int]) {
  require beam.is_smooth(folds)

  claim has_gentle_steps(beam)

  prove every at in 1..beam.speeds.size {
    if beam.speeds[at - 1] is some(from) and beam.speeds[at] is some(to) {
      is_gentle(from, to, beam.limit)
    }
  } by {
    if beam.speeds[at - 1] is some(from) and beam.speeds[at] is some(to) {
      small_step_is_the_distance(from, to, folds[at] - folds[at - 1], beam.limit)
    }
  }
}

proof fn small_step_is_the_distance(from: Speed, to: Speed, fold: Int, limit: Limit) {
  spec step = folded(to, fold, limit) - from.units

  require step.abs() < limit.units

  claim distance(to, from, limit) == step.abs()
}
