// Finds the values that their neighbors along the beam contradict, whichever way they're read.
// Each fold of such a value is a guess, and a chain of guesses can lead a whole storm astray.
import math { pi }
import ./beam { Beam, Limit, Speed }

// A stretch is judged by this many steps on each side, which is more than a tornado disturbs.
const window = 8
const min_steps = 8

// Coherence is 1 if all the steps are alike, and about 0.3 if the speeds are random.
const min_coherence = 0.55

// Returns whether each cell is noise.
pub fn find(beam: Beam) -> List<Bool> {
  steps = List.filled_by(beam.speeds.size, at => step_to(beam, at))
  List.filled_by(beam.speeds.size, at => {
    around = steps[max(at + 1 - window, 0)..min(at + 1 + window, steps.size)]
    beam.speeds[at] is not none and (is_speck(beam, at) or is_incoherent(around))
  })
}

// A speck is far from the cells on both its sides, which are close to each other.
fn is_speck(beam: Beam, at: Size) -> Bool {
  if at == 0 or at + 1 == beam.speeds.size { return false }
  [some(before), some(speed), some(after)] = beam.speeds[at - 1..at + 2] else return false
  limit = beam.limit
  3 * distance(before, after, limit) < limit.units
    and 3 * min(distance(speed, before, limit), distance(speed, after, limit)) >= 2 * limit.units
}

// Returns how close two speeds can be brought by folding one of them.
fn distance(a: Speed, b: Speed, limit: Limit) -> Int {
  ((a.units - b.units + limit.units).floor_mod(2 * limit.units) - limit.units).abs()
}

// The change from the cell before, as a point on a circle whose full turn is twice the limit. So a
// wrap makes no difference to it.
data Step { x: F64, y: F64 }

fn step_to(beam: Beam, at: Size) -> Step? {
  // A speck says nothing about the stretch around it.
  if at == 0 or is_speck(beam, at - 1) or is_speck(beam, at) { return none }
  angle = pi * (F64(try beam.speeds[at]) - F64(try beam.speeds[at - 1])) / F64(beam.limit)
  Step { x: angle.cos(), y: angle.sin() }
}

fn is_incoherent(steps: [Step?]) -> Bool {
  var x = 0.0, y = 0.0, count = 0
  for known in steps {
    step = known else continue
    x += step.x
    y += step.y
    count += 1
  }

  count >= min_steps and (x * x + y * y).sqrt() < min_coherence * F64(count)
}
