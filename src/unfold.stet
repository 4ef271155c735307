// Decides what each value of a beam really was.
import ./ballot
import ./beam { Beam, Cell, Limit, Number, Speed, max_speed }
import ./evidence
import ./history { History }
import ./profile { Profile }

pub fn unfold(beam: Beam, profile: Profile, history: History) -> List<Cell> {
  neighbors = history.near(beam.aim)
  measured = List.filled_by(beam.speeds.size, at => at).filter(at => beam.speeds[at] is not none)
  reach = max_speed.units / (2 * beam.limit.units) + 1
  folds = ballot.settle(evidence.gather(beam, profile, neighbors), reach)

  var cells = List.filled(beam.speeds.size, Cell.empty)
  for index, at in measured {
    speed = beam.speeds[at] else panic("it was measured")
    cells[at] = if folds[index] is some(fold) and restore(speed, beam.limit, fold) is some(real) {
      :trusted(real, evidence.confidence(beam, at, speed, fold, neighbors))
    } else {
      :flagged(speed)
    }
  }

  cells
}

// Returns none if no real wind is that fast.
fn restore(speed: Speed, limit: Limit, fold: Int) -> Speed? {
  Speed.of(Number.units(speed.units + fold * 2 * limit.units))
}
