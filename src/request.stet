// Reads the lines that a client sends.
import ./arcs { Width }
import ./beam { Aim, Beam, Bearing, Elevation, Limit, Number, Speed, Start, Step, max_cells }
import ./pairs { Delta, Query }
import ./profile { Height, Level, Profile, Strength, is_rising }

pub type Request = wind(Profile) | beam(Beam) | sweep | rotations(Query) | reset | quit

// The line is a command, but something in it is wrong.
pub data Invalid { reason: Text }

// Radars round their speeds, which can put one slightly past the limit.
const rounding_allowance: Number = 1

// Radar files have these in place of a speed where there's no echo.
const empty_codes: List<Number> = [-64, -64.5, -999, -9999, -32_768]

// These are the words that follow `beam` in a line that sends this beam.
pub spec fn spells_beam(words: [Str], beam: Beam) -> Bool {
  words.size == 5 + beam.speeds.size
    and 1 <= beam.speeds.size <= 4096
    and spells_field(words[0], "az", beam.aim.azimuth)
    and spells_field(words[1], "el", beam.aim.elevation)
    and spells_field(words[2], "start", beam.aim.start)
    and spells_field(words[3], "step", beam.aim.step)
    and spells_field(words[4], "limit", beam.limit)
    and every at in 0..beam.speeds.size { spells_cell(words[5 + at], beam.speeds[at], beam.limit) }
}

spec fn spells_field(word: Str, name: Str, value: Number) -> Bool {
  word.strip_prefix(name) is some(rest)
    and rest.strip_prefix("=") is some(digits)
    and Number.read(digits) == some(value)
}

spec fn spells_cell(word: Str, cell: Speed?, limit: Limit) -> Bool {
  if cell is some(speed) {
    not spells_no_number(word)
      and Number.read(word) is some(sent)
      and sent == speed
      and speed.units.abs() <= limit.units + 1_000_000
  } else {
    spells_no_number(word) or spells_code(word, limit)
  }
}

spec fn spells_no_number(word: Str) -> Bool { word == "." or word.equals_no_case_ascii("nan") }

spec fn spells_code(word: Str, limit: Limit) -> Bool {
  Number.read(word) is some(code)
    and (code == -64 or code == -64.5 or code == -999 or code == -9999 or code == -32_768)
    and code.units.abs() > limit.units + 1_000_000
}

pub spec fn sends_beam(line: [u8], beam: Beam) -> Bool {
  text = line.utf8_lossy()
  words = text.words().list()
  words.size > 0 and words[0] == "beam" and spells_beam(words[1..], beam)
}

// Returns none if the line isn't a command at all.
pub fn parse(line: [u8]) -> Request? fails Invalid {
  // A beam is read as it was sent, and one that's written properly is never refused.
  claim if succeeds and result is some(:beam(beam)) { sends_beam(line, beam) }
  claim every beam: Beam {
    if sends_beam(line, beam) { succeeds and result is some(:beam(_)) }
  }

  text = line.utf8_lossy()
  words = text.words().list()
  match words {
    ["wind", ..] => :wind(parse_profile(words[1..]))
    ["beam", ..] => :beam(parse_beam(words[1..]))
    ["sweep"] => :sweep
    ["sweep", ..] => refuse("expected nothing after sweep")
    ["rotations", ..] => :rotations(parse_query(words[1..]))
    ["reset"] => :reset
    ["quit"] => :quit
    else => none
  }
}

fn parse_profile(words: [Str]) -> Profile {
  levels = words.map(word => parse_level(word))
  if levels.is_empty() { refuse("expected wind and at least one level") }
  if not is_rising(levels) { refuse("each level must be higher than the one before") }
  Profile { levels }
}

fn parse_level(word: Str) -> Level {
  [some(height), some(from), some(strength)] = word.split(':').map(part => Number.read(part))
    else refuse("a level must be HEIGHT:FROM:SPEED, in numbers with at most 6 decimals")
  Level {
    height: Height.of(height) else refuse("a level's height must be from -100000 to 100000"),
    from: Bearing.of(from) else refuse("a level's direction must be from 0 to 360"),
    strength: Strength.of(strength) else refuse("a level's speed must be from 0 to 150"),
  }
}

fn parse_beam(words: [Str]) -> Beam {
  claim if succeeds { spells_beam(words, result) }
  claim every beam: Beam {
    if spells_beam(words, beam) { succeeds }
  }

  [azimuth, elevation, start, step, limit_field, _, ..] =
    words else refuse("expected beam az=A el=E start=S step=D limit=L and at least one cell")
  aim = Aim {
    azimuth: Bearing.of(field(azimuth, "az")) else refuse("az must be from 0 to 360"),
    elevation: Elevation.of(field(elevation, "el")) else refuse("el must be from -90 to 90"),
    start: Start.of(field(start, "start")) else refuse("start must be from 0 to 1000000"),
    step: Step.of(field(step, "step")) else refuse("step must be above 0 and at most 10000"),
  }

  limit = Limit.of(field(limit_field, "limit")) else refuse("limit must be from 1 to 150")
  cells = words[5..]
  if cells.size > max_cells { refuse("a beam has at most {max_cells} cells") }
  Beam { aim, limit, speeds: List.filled_by(cells.size, at => parse_cell(cells[at], at, limit)) }
}

fn parse_cell(word: Str, at: Int, limit: Limit) -> Speed? {
  claim if succeeds { spells_cell(word, result, limit) }
  claim every cell: Speed? {
    if spells_cell(word, cell, limit) { succeeds }
  }

  // No speed that the radar could have measured is lost to a code.
  claim if Number.read(word) is some(sent) and sent.units.abs() <= limit.units + 1_000_000 {
    succeeds and result is some(kept) and kept == sent
  }

  if word == "." or word.equals_no_case_ascii("nan") { return none }
  speed = Number.read(word) else refuse("cell {at} must be . or a number with at most 6 decimals")
  fastest = limit + rounding_allowance
  if -fastest <= speed <= fastest { return speed }

  // The codes come second, since -64 and -64.5 are real winds to a radar with a high limit.
  if not empty_codes.has(speed) { refuse("cell {at} is beyond the limit") }
  none
}

fn parse_query(words: [Str]) -> Query {
  [delta, width] = words else refuse("expected rotations delta=D width=W")
  Query {
    min_delta: Delta.of(field(delta, "delta")) else refuse("delta must be from 1 to 400"),
    max_width: Width.of(field(width, "width")) else refuse("width must be from 1 to 20000"),
  }
}

// Reads a word such as `az=12.5`.
fn field(word: Str, name: Str) -> Number {
  claim if succeeds { spells_field(word, name, result) }
  claim every value: Number {
    if spells_field(word, name, value) { succeeds }
  }

  value = word.strip_prefix("{name}=") else refuse("expected {name}=")
  Number.read(value) else refuse("{name} must be a number with at most 6 decimals")
}

fn refuse(reason: Str) -> never { fail Invalid { reason } }
