// Finds the values that their neighbors along the beam contradict, whichever way they're read.
// Each fold of such a value is a guess, and a chain of guesses can lead a whole storm astray.
import math { pi }
import ./ballot { Choice }
import ./beam { Beam, Limit, Speed, folded }

// A stretch is judged by this many steps on each side, which is more than a tornado disturbs.
const window = 8
const min_steps = 8

// Coherence is 1 if all the steps are alike, and about 0.3 if the speeds are random.
const min_coherence = 0.55

// Returns whether each cell is noise.
pub fn find(beam: Beam) -> List<Bool> {
  claim result.size == beam.speeds.size

  // A smooth wind has no noise in it, however it was wrapped.
  claim every choice: Choice {
    if beam.is_smooth(choice.folds) { not result.has(true) }
  } by {
    smooth_steps_are_gentle(beam, choice.folds)
  }

  steps = List.filled_by(beam.speeds.size, at => step_to(beam, at))
  List.filled_by(beam.speeds.size, at => {
    around = steps[max(at + 1 - window, 0)..min(at + 1 + window, steps.size)]
    beam.speeds[at] is not none and (is_speck(beam, at) or is_incoherent(around))
  })
}

// A speck is far from the cells on both its sides, which are close to each other.
fn is_speck(beam: Beam, at: Size) -> Bool {
  if at == 0 or at + 1 == beam.speeds.size { return false }
  [some(before), some(speed), some(after)] = beam.speeds[at - 1..at + 2] else return false
  limit = beam.limit
  3 * distance(before, after, limit) < limit.units
    and 3 * min(distance(speed, before, limit), distance(speed, after, limit)) >= 2 * limit.units
}

// Returns how close two speeds can be brought by folding one of them.
fn distance(a: Speed, b: Speed, limit: Limit) -> Int {
  claim never panics

  ((a.units - b.units + limit.units).floor_mod(2 * limit.units) - limit.units).abs()
}

// Steps this small are coherent whichever way they go. Testing for them changes no answer, but it
// lets the claim about smooth winds be proved without the trigonometry.
fn is_gentle(from: Speed, to: Speed, limit: Limit) -> Bool {
  10 * distance(to, from, limit) <= 3 * limit.units
}

expect (0.3 * pi).cos() > min_coherence

// The change from the cell before, as a point on a circle whose full turn is twice the limit. So a
// wrap makes no difference to it.
data Step { x: F64, y: F64, is_gentle: Bool }

fn step_to(beam: Beam, at: Size) -> Step? {
  claim if result is some(step) and has_gentle_steps(beam) { step.is_gentle }

  // A speck says nothing about the stretch around it.
  if at == 0 or is_speck(beam, at - 1) or is_speck(beam, at) { return none }
  (from, to) = (try beam.speeds[at - 1], try beam.speeds[at])
  angle = pi * (F64(to) - F64(from)) / F64(beam.limit)
  Step { x: angle.cos(), y: angle.sin(), is_gentle: is_gentle(from, to, beam.limit) }
}

fn is_incoherent(steps: [Step?]) -> Bool {
  claim if result {
    any known in steps { known is some(step) and not step.is_gentle }
  }

  if steps.all(known => known?.is_gentle else true) { return false }
  var x = 0.0, y = 0.0, count = 0
  for known in steps {
    step = known else continue
    x += step.x
    y += step.y
    count += 1
  }

  count >= min_steps and (x * x + y * y).sqrt() < min_coherence * F64(count)
}

spec fn has_gentle_steps(beam: Beam) -> Bool {
  every at in 1..beam.speeds.size {
    if beam.speeds[at - 1] is some(from) and beam.speeds[at] is some(to) {
      is_gentle(from, to, beam.limit)
    }
  }
}

proof fn smooth_steps_are_gentle(beam: Beam, folds: [Int]) {
  require beam.is_smooth(folds)

  claim has_gentle_steps(beam)

  prove every at in 1..beam.speeds.size {
    if beam.speeds[at - 1] is some(from) and beam.speeds[at] is some(to) {
      is_gentle(from, to, beam.limit)
    }
  } by {
    if beam.speeds[at - 1] is some(from) and beam.speeds[at] is some(to) {
      small_step_is_the_distance(from, to, folds[at] - folds[at - 1], beam.limit)
    }
  }
}

proof fn small_step_is_the_distance(from: Speed, to: Speed, fold: Int, limit: Limit) {
  spec step = folded(to, fold, limit) - from.units

  require step.abs() < limit.units

  claim distance(to, from, limit) == step.abs()
}
