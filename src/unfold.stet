// Decides what each value of a beam really was.
import ./ballot
import ./beam { Beam, Cell, Limit, Number, Speed, max_speed }
import ./evidence
import ./history { History, Trace }
import ./noise
import ./profile { Profile }

pub fn unfold(beam: Beam, profile: Profile, history: History) -> List<Cell> {
  neighbors = history.near(beam.aim)

  // A value that ends up flagged has had a say in its round. So the rest are judged again without
  // it, until a round flags nothing. Only that round's corrections are used.
  var rest = beam
  loop {
    cells = judge(rest, profile, neighbors)
    if not cells.any(cell => cell is :flagged(_)) { return with_flags(beam, cells) }
    rest.speeds = List.filled_by(cells.size, at => {
      if cells[at] is :flagged(_) { none } else { rest.speeds[at] }
    })
  }
}

// Puts back the values that were set aside, as they were measured.
fn with_flags(beam: Beam, cells: [Cell]) -> List<Cell> {
  List.filled_by(cells.size, at => {
    if cells[at] is :empty and beam.speeds[at] is some(speed) { :flagged(speed) } else { cells[at] }
  })
}

// Noise takes no part in the ballot, so the cells on its two sides are linked across it.
fn judge(beam: Beam, profile: Profile, neighbors: [Trace]) -> List<Cell> {
  is_noise = noise.find(beam)
  speeds = List.filled_by(beam.speeds.size, at => if is_noise[at] { none } else { beam.speeds[at] })
  row = evidence.gather(Beam { ..beam, speeds }, profile, neighbors)
  reach = max_speed.units / (2 * beam.limit.units) + 1
  settled = ballot.settle(row, reach)

  var cells = List<Cell>(), next = 0
  for at, cell in beam.speeds {
    speed = cell else {
      cells.push(:empty)
      continue
    }

    fold = if is_noise[at] { none } else { settled[next] }
    if not is_noise[at] { next += 1 }
    cells.push(
      if fold is some(count) and restore(speed, beam.limit, count) is some(real) {
        :trusted(real, evidence.confidence(beam, at, speed, count, neighbors))
      } else {
        :flagged(speed)
      }
    )
  }

  cells
}

// Returns none if no real wind is that fast.
fn restore(speed: Speed, limit: Limit, fold: Int) -> Speed? {
  Speed.of(Number.units(speed.units + fold * 2 * limit.units))
}
