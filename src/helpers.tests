// Short ways to write beams, profiles and results in tests.
import ./beam { Aim, Beam, Bearing, Cell, Limit, Number, Speed }
import ./profile { Level, Profile, Strength }

// Cells are written as they are on the wire, as in "1.5 . -3".
pub fn beam_of(azimuth: Bearing, cells: Str, limit: Limit = 25) -> Beam {
  Beam {
    aim: Aim { azimuth, elevation: 0, start: 1000, step: 250 },
    limit,
    speeds: cells.words().map(word => speed_of(word)),
  }
}

fn speed_of(word: Str) -> Speed? {
  if word == "." { return none }
  Number.read(word) else panic("{word} isn't a speed")
}

// This blows straight out along a beam that points east.
pub fn west_wind(strength: Strength) -> Profile {
  Profile { levels: [Level { height: 0, from: 270, strength }] }
}

// Writes a flagged value with a question mark after it.
pub fn shown(cells: [Cell]) -> Text {
  words = cells.map(cell => match cell {
    :empty => "."
    :flagged(speed) => "{speed.text().without_trailing_zeros()}?"
    :trusted(speed, _) => speed.text().without_trailing_zeros()
  })

  words.join(" ")
}

// Takes cells as `shown` writes them, and the beam that a radar with a limit of 25 sent for them.
pub fn judged(words: Str) -> (Beam, List<Cell>) {
  var beam = beam_of(90, words.replace("?", "")), cells = List<Cell>()
  for at, word in words.words().list() {
    speed: Speed = beam.speeds[at] else {
      cells.push(:empty)
      continue
    }

    cells.push(if word.ends_with("?") { :flagged(speed) } else { :trusted(speed, :low) })
    beam.speeds[at] = Number.units((speed + 25).units.floor_mod(50_000_000) - 25_000_000)
  }

  (beam, cells)
}
