// These hold of any stream. The tests in storms/ try particular kinds of weather.
import ./beam { Limit, Number }
import ./helpers { aim_at, measure, shown, west_wind, wrap }
import ./profile { Level }
import ./storms/scan { answers_to }

test "the limit may change from beam to beam" {
  limits: List<Limit> = [25, 8.3, 30, 12]
  beams = List.filled_by(4, turn => measure(aim_at(Number(90 + turn)), limits[turn], [41, 43]))
  for answer in answers_to(west_wind(40), beams) { expect shown(answer.cells) == "41 43" }
}

// The generated aims, limits and speeds reach the ends of their ranges.
test "any stream is answered with whole folds" (level: Level, drawn: List<Beam>, is_steady: Bool) {
  beams = drawn.map(beam => if is_steady { Beam { ..beam, aim: drawn[0].aim } } else { beam })
  for turn, answer in answers_to(Profile { levels: [level] }, beams) {
    beam = beams[turn]
    expect answer.cells.map(cell => cell is :empty) == beam.speeds.map(speed => speed is none)
    for at, cell in answer.cells {
      sent = beam.speeds[at] else continue
      expect cell.speed().map(speed => wrap(speed, beam.limit)) == some(wrap(sent, beam.limit))
    }
  }
}
