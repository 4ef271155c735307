// Short ways to write beams, profiles and results in tests.
import ./beam { Aim, Beam, Bearing, Cell, Limit, Number, Speed }
import ./profile { Level, Profile, Strength }

pub fn aim_at(azimuth: Bearing) -> Aim { Aim { azimuth, elevation: 0, start: 1000, step: 250 } }

// Cells are written as they are on the wire, as in "1.5 . -3".
pub fn beam_of(azimuth: Bearing, cells: Str, limit: Limit = 25) -> Beam {
  Beam { aim: aim_at(azimuth), limit, speeds: cells.words().map(word => speed_of(word)) }
}

// Beams a degree apart.
pub fn beams_of(from: Int, lines: [Str], limit: Limit = 25) -> List<Beam> {
  List.filled_by(lines.size, turn => beam_of(Number(from + turn), lines[turn], limit))
}

fn speed_of(word: Str) -> Speed? {
  if word == "." { return none }
  Number.read(word) else panic("{word} isn't a speed")
}

// What a radar measures of a wind. This is kept apart from the arithmetic that it checks.
pub fn wrap(wind: Number, limit: Limit) -> Speed {
  Number.units((wind + limit).units.floor_mod(2 * limit.units) - limit.units)
}

// The beam that a radar would send for these winds.
pub fn measure(aim: Aim, limit: Limit, winds: [Speed?]) -> Beam {
  Beam { aim, limit, speeds: winds.map(cell => cell.map(wind => wrap(wind, limit))) }
}

// This blows straight out along a beam that points east.
pub fn west_wind(strength: Strength) -> Profile {
  Profile { levels: [Level { height: 0, from: 270, strength }] }
}

// Writes a flagged value with a question mark after it.
pub fn shown(cells: [Cell]) -> Text {
  words = cells.map(cell => match cell {
    :empty => "."
    :flagged(speed) => "{speed.text().without_trailing_zeros()}?"
    :trusted(speed, _) => speed.text().without_trailing_zeros()
  })

  words.join(" ")
}

// Takes cells as `shown` writes them, and the beam that a radar with a limit of 25 sent for them.
pub fn judged(words: Str) -> (Beam, List<Cell>) {
  var beam = beam_of(90, words.replace("?", "")), cells = List<Cell>()
  for at, word in words.words().list() {
    speed: Speed = beam.speeds[at] else {
      cells.push(:empty)
      continue
    }

    cells.push(if word.ends_with("?") { :flagged(speed) } else { :trusted(speed, :low) })
    beam.speeds[at] = wrap(speed, beam.limit)
  }

  (beam, cells)
}
