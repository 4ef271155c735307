// Decides what each value of a beam really was.
import ./ballot
import ./beam { Beam, Cell, Limit, Number, Speed, max_speed }
import ./evidence
import ./profile { Profile }

pub fn unfold(beam: Beam, profile: Profile) -> List<Cell> {
  measured = List.filled_by(beam.speeds.size, at => at).filter(at => beam.speeds[at] is not none)
  reach = max_speed.units / (2 * beam.limit.units) + 1
  folds = ballot.settle(evidence.gather(beam, profile), reach)

  var cells = List.filled(beam.speeds.size, Cell.empty)
  for index, at in measured {
    speed = beam.speeds[at] else panic("it was measured")
    cells[at] = if folds[index] is some(fold) and restore(speed, beam.limit, fold) is some(real) {
      :trusted(real, :low)
    } else {
      :flagged(speed)
    }
  }

  cells
}

// Returns none if no real wind is that fast.
fn restore(speed: Speed, limit: Limit, fold: Int) -> Speed? {
  Speed.of(Number.units(speed.units + fold * 2 * limit.units))
}
