// Decides what each value of a beam really was.
import ./ballot
import ./beam { Beam, Cell, Limit, Number, Speed, max_speed }
import ./evidence
import ./history { History, Trace }
import ./profile { Profile }

pub fn unfold(beam: Beam, profile: Profile, history: History) -> List<Cell> {
  neighbors = history.near(beam.aim)

  // A value that ends up flagged has had a say in its round. So the rest are judged again without
  // it, until a round flags nothing. Only that round's corrections are used.
  var rest = beam
  loop {
    cells = judge(rest, profile, neighbors)
    if not cells.any(cell => cell is :flagged(_)) { return with_flags(beam, cells) }
    rest.speeds = List.filled_by(cells.size, at => {
      if cells[at] is :flagged(_) { none } else { rest.speeds[at] }
    })
  }
}

// Puts back the values that were set aside, as they were measured.
fn with_flags(beam: Beam, cells: [Cell]) -> List<Cell> {
  List.filled_by(cells.size, at => {
    if cells[at] is :empty and beam.speeds[at] is some(speed) { :flagged(speed) } else { cells[at] }
  })
}

fn judge(beam: Beam, profile: Profile, neighbors: [Trace]) -> List<Cell> {
  measured = List.filled_by(beam.speeds.size, at => at).filter(at => beam.speeds[at] is not none)
  reach = max_speed.units / (2 * beam.limit.units) + 1
  folds = ballot.settle(evidence.gather(beam, profile, neighbors), reach)

  var cells = List.filled(beam.speeds.size, Cell.empty)
  for index, at in measured {
    speed = beam.speeds[at] else panic("it was measured")
    cells[at] = if folds[index] is some(fold) and restore(speed, beam.limit, fold) is some(real) {
      :trusted(real, evidence.confidence(beam, at, speed, fold, neighbors))
    } else {
      :flagged(speed)
    }
  }

  cells
}

// Returns none if no real wind is that fast.
fn restore(speed: Speed, limit: Limit, fold: Int) -> Speed? {
  Speed.of(Number.units(speed.units + fold * 2 * limit.units))
}
