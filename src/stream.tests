// Streams made-up storms through a radar that wraps them, and compares the result with the truth.
import random
import ./beam { Aim, Limit, Number, Speed }
import ./helpers { aim_at, beam_of, beams_of, measure, shown, west_wind, wrap }
import ./profile { Level, Strength }

// Sends the beams through a new stream, and returns the answer to each.
fn answers_to(profile: Profile, beams: [Beam]) -> List<Answer> {
  var stream = Stream(), answers = List<Answer>()
  stream.set_profile(profile)
  for beam in beams {
    answers.push(stream.add(beam) else panic("it has a profile"))
  }

  answers
}

// A made-up scan, with the true speeds along each beam. A cell that has none isn't scored.
data Scan { profile: Profile, beams: List<Beam> = [], truths: List<List<Speed?>> = [] }

fn Scan.add(edit self, take beam: Beam, take truth: List<Speed?>) {
  @beams.push(beam)
  @truths.push(truth)
}

data Score {
  right: Int = 0,
  flagged: Int = 0,
  wrong: Int = 0,
  notes: List<Note> = [],
  spoiled: List<Number> = [],  // how far from the radar each wrong speed lies
  steepest: Number = 0,        // the largest true step between touching cells of a beam
  real: Span = Span {},
  kept: Span = Span {},  // of the speeds that came back trusted and right
}

// The two sides of a rotation are the slowest and the fastest speed in a scan.
data Span { low: Speed = 200, high: Speed = -200 }

fn Span.add(edit self, speed: Speed) {
  self = Span { low: min(@low, speed), high: max(@high, speed) }
}

fn Scan.score(self) -> Score {
  var score = Score {}
  for turn, answer in answers_to(@profile, @beams) {
    truth = @truths[turn]
    score.notes += answer.notes
    for at, cell in answer.cells {
      expect (cell is :empty) == (@beams[turn].speeds[at] is none)
      real = truth[at] else continue
      score.real.add(real)
      if truth.get(at - 1) is some(some(before)) {
        score.steepest = max(score.steepest, (real - before).abs())
      }

      match cell {
        :empty => {}
        :flagged(_) => score.flagged += 1
        :trusted(speed, _) if speed == real => {
          score.right += 1
          score.kept.add(speed)
        }
        :trusted(_, _) => {
          score.wrong += 1
          score.spoiled.push(@beams[turn].aim.range_of(at))
        }
      }
    }
  }

  score
}

// A Rankine vortex `center` meters east of the radar and `north` meters north, in a west wind of
// 30 m/s. It's counterclockwise unless `peak` is negative. Behind a front at 50 km, the wind drops
// by `front`. `junk` is the share of cells that are random, and `seed` draws them and the jitter.
data Storm {
  radius: F64,
  peak: F64,
  center: F64 = 30_050.0,
  north: F64 = 130.0,
  front: F64 = 0.0,
  jitter: F64 = 0.0,
  junk: F64 = 0.0,
  seed: u32 = 7,
}

fn Storm.speed(self, azimuth: F64, range: F64) -> F64 {
  (east, north) = (azimuth.to_radians().sin(), azimuth.to_radians().cos())
  (x, y) = (range * east - @center, range * north - @north)
  distance = (x * x + y * y).sqrt()
  spin = @peak * if distance < @radius { distance / @radius } else { @radius / distance }
  wind = if range * east > 50_000.0 { 30.0 - @front } else { 30.0 }
  wind * east + spin * (x * north - y * east) / distance
}

// Scans 30° of the storm, with a profile that is 5 m/s too weak. Junk has no true speed.
fn Storm.scan(self, limit: Limit, is_empty: fn(Int, Int) -> Bool) -> Scan {
  var scan = Scan { profile: west_wind(25) }, rng = random.new(@seed)
  for turn in 0..60 {
    aim = aim_at(75 + Number.units(500_000 * turn))
    var winds = List<Speed?>(), truth = List<Speed?>()
    for at in 0..300 {
      is_junk = rng.chance(@junk)
      noise = if is_junk { 100.0 * rng.float() } else { @jitter * rng.normal() }
      exact = @speed(F64(aim.azimuth), F64(aim.range_of(at))) + noise
      speed: Speed = Number.from_float(exact, :half_even) else panic("it's a wind")
      winds.push(if is_empty(turn, at) { none } else { speed })
      truth.push(if is_junk { none } else { speed })
    }

    scan.add(measure(aim, limit, winds), truth)
  }

  scan
}

test "a clean storm is restored exactly, from a tornado to a mesocyclone" {
  (radius, peak, limit) = each<(F64, F64, Limit)>(
    (300.0, 35.0, 25),
    (500.0, 45.0, 25),
    (2500.0, 40.0, 25),
    (1000.0, 25.0, 12),
    (2500.0, 25.0, 8),
  )
  score = Storm { radius, peak }.scan(limit, (_, _) => false).score()
  expect (score.right, score.flagged, score.wrong) == (18_000, 0, 0)
}

test "a tornado is noted where it is, and an even wind has no notes" {
  peak = each(35.0, 0.0)
  notes = Storm { radius: 300.0, peak }.scan(25, (_, _) => false).score().notes
  rotations = notes.filter(note => note.is_sure and note.kind is :counterclockwise)
  expect rotations.is_empty() == (peak == 0.0)
  expect rotations.all(note => 113 <= note.first and note.last <= 119)
}

test "a violent tornado is never trusted with a wrong speed, wherever it is" {
  var flagged = 0
  for place in 0..30 {
    storm = Storm { radius: 300.0, peak: 60.0, center: 10_000.0 + 1030.0 * F64(place) }
    score = storm.scan(32, (_, _) => false).score()
    expect score.wrong == 0
    flagged += score.flagged
  }

  expect flagged < 30  // Most of the cores are restored.
}

// Draws a tornado of any size, strength, sense and place, with up to 2 m/s of noise, and a limit.
fn draw_tornado(seed: u32) -> (Storm, Limit) {
  var rng = random.new(seed)
  storm = Storm {
    radius: F64(rng.between(150, 1000)),
    peak: F64(rng.between(20, 70)) * if rng.chance(0.5) { 1.0 } else { -1.0 },
    center: F64(rng.between(10_000, 45_000)),
    north: F64(rng.between(-250, 250)) + 0.5,
    jitter: F64(rng.between(0, 2)),
    seed,
  }

  (storm, Number.units(rng.between(12_000_000, 35_000_000)))
}

// A true step of the limit or more can't be told from a wrap, so such a core may be a guess. The
// wind around it still has to be right.
test "tornadoes of all kinds survive, at any limit and in noise" {
  set_time_limit(120s)
  var readable = 0, whole = 0, flagged = 0
  for seed in 0..200 {
    (storm, limit) = draw_tornado(u32(seed))
    score = storm.scan(limit, (_, _) => false).score()
    expect score.spoiled.all(range => (F64(range) - storm.center).abs() < 1000.0)
    if score.steepest >= limit { continue }
    expect score.wrong == 0
    readable += 1
    flagged += score.flagged
    if score.kept == score.real { whole += 1 }
  }

  // Flagging a core hides it too. Today 130 keep both their peaks, and 739 cells are flagged.
  expect readable == 165
  expect whole >= 115
  expect flagged <= 900
}

test "a noisy, patchy storm is restored, with few flags" {
  storm = Storm { radius: 1500.0, peak: 30.0, front: 8.0, jitter: 1.5, junk: 0.03 }
  limit = each<Limit>(15, 25)
  score = storm.scan(limit, (turn, at) => (at + turn) % 50 < 12 or at * turn % 11 == 3).score()
  expect score.wrong == 0
  expect 100 * score.flagged < score.right
}

// Each beam comes back with the speeds that were sent, whether they're trusted or flagged.
fn expect_unchanged(beams: [Beam]) {
  for turn, answer in answers_to(west_wind(0), beams) {
    expect answer.cells.map(cell => cell.speed()) == beams[turn].speeds
  }
}

// This is the harm that a plain unfolder does: it makes one side of a couplet match the other.
test "a small couplet that was never wrapped is never changed" {
  (peak, length, width) = (each(10..=25), each(1, 2, 4, 8), each(1..=3))
  edge = each(0, peak / 2)
  var beams = List<Beam>()
  for turn, sign in [0, 0, 0] + List.filled(width, -1) + List.filled(width, 1) + [0] {
    couplet = "{sign * edge} {"{sign * peak} ".repeat(length)}{sign * edge}"
    beams.push(beam_of(Number(turn), "{"0 ".repeat(12)}{couplet}{" 0".repeat(12)}"))
  }

  expect_unchanged(beams)
}

// With no wind around it to hold it, such an echo may be flagged. But it mustn't be turned around.
test "a small echo that never wrapped is never changed, however its wind swings" (seed: u32) {
  var rng = random.new(seed), beams = List<Beam>()
  (limit, size) = (rng.between(8, 35), rng.between(1, 16))
  for turn in 0..8 {
    wind = rng.between(2 - limit, limit - 2)
    cells = List.filled_by(size, _ => "{wind + rng.between(-1, 1)}").join(" ")
    beams.push(beam_of(Number(90 + turn), cells, Number(limit)))
  }

  expect_unchanged(beams)
}

test "the limit may change from beam to beam" {
  limits: List<Limit> = [25, 8.3, 30, 12]
  beams = List.filled_by(4, turn => measure(aim_at(Number(90 + turn)), limits[turn], [41, 43]))
  for answer in answers_to(west_wind(40), beams) { expect shown(answer.cells) == "41 43" }
}

// The generated aims, limits and speeds reach the ends of their ranges.
test "any stream is answered with whole folds" (level: Level, drawn: List<Beam>, is_steady: Bool) {
  beams = drawn.map(beam => if is_steady { Beam { ..beam, aim: drawn[0].aim } } else { beam })
  for turn, answer in answers_to(Profile { levels: [level] }, beams) {
    beam = beams[turn]
    expect answer.cells.map(cell => cell is :empty) == beam.speeds.map(speed => speed is none)
    for at, cell in answer.cells {
      sent = beam.speeds[at] else continue
      expect cell.speed().map(speed => wrap(speed, beam.limit)) == some(wrap(sent, beam.limit))
    }
  }
}

// The claim about agreeing evidence is for calls that return, and this shows that they do.
test "a smooth wind near the profile is all trusted, at any limit and through gaps" (
  limit: Limit,
  wind: Strength,
  seed: u32,
) {
  var rng = random.new(seed), scan = Scan { profile: west_wind(wind) }
  leeway = min(limit.units * 6 / 10, (200 - wind).units)
  for _ in 0..4 {
    var truth = List<Speed?>(), departure = 0
    for _ in 0..30 {
      departure = (departure + rng.between(-leeway / 2, leeway / 2)).clamp(-leeway, leeway)
      speed: Speed = wind + Number.units(departure)
      truth.push(if rng.chance(0.1) { none } else { speed })
    }

    scan.add(measure(aim_at(90), limit, truth), truth)
  }

  score = scan.score()
  expect score.flagged == 0 and score.wrong == 0
}

// Three beams of a steady wind, and then the given ones, a degree apart.
fn steady_then(wind: Strength, limit: Limit, lines: [Str]) -> List<Beam> {
  steady = "{wind} ".repeat(lines[0].words().count())
  beams = beams_of(87, List<Str>.filled(3, steady) + lines, limit)
  beams.map(beam => Beam { ..beam, aim: Aim { ..beam.aim, start: 20_000 } })
}

// Each cell has its true speed or is flagged as it was sent, and both ends are trusted.
fn expect_right_or_flagged(cells: [Cell], sent: Str, truth: Str) {
  words = shown(cells)
  for at, word in words.words().list() {
    if word != "{sent.words().list()[at]}?" { expect word == truth.words().list()[at] }
  }

  expect cells.size == truth.words().count()
  expect cells[0] is :trusted(_, _) and cells[cells.size - 1] is :trusted(_, _)
}

test "a steep core isn't trusted a whole fold wrong" {
  (wind, limit, sent, truth) = each<(Strength, Limit, Str, Str)>(
    (0, 32, "0 2 5 10 16 22 -18 -12 -18 22 16 10 5 2 0", "0 2 5 10 16 22 46 52 46 22 16 10 5 2 0"),
    (
      10,
      16,
      "10 11 13 15 -15 -11 1 8 8 3 -10 -15 15 13 11 10",
      "10 11 13 15 17 21 33 40 40 35 22 17 15 13 11 10",
    ),
    (
      0,
      25,
      "0 1 2 4 8 14 18 -10 -9 -8 -7 -6 -5 -5 -6 -7 -8 -9 -10 18 14 8 4 2 1 0",
      "0 1 2 4 8 14 18 40 41 42 43 44 45 45 44 43 42 41 40 18 14 8 4 2 1 0",
    ),
  )
  answer = answers_to(west_wind(wind), steady_then(wind, limit, [sent]))[3]
  expect_right_or_flagged(answer.cells, sent, truth)
}

test "a steep core that never wrapped isn't turned around" {
  sent = "20 18 15 12 8 3 -18 -22 -18 3 8 12 15 18 20"
  answer = answers_to(west_wind(20), steady_then(20, 25, [sent]))[3]
  expect shown(answer.cells).replace("?", "") == sent
}

test "a counterclockwise tornado gets no sure clockwise note" {
  sent: List<Str> = [
    "10 9 8 6 2 -5 -26 -30 -26 -5 2 6 8 9 10",
    "10 10 10 10 10 12 15 16 15 12 10 10 10 10 10",
    "10 11 12 14 18 26 -14 -2 -14 26 18 14 12 11 10",
  ]
  answers = answers_to(west_wind(10), steady_then(10, 32, sent))
  expect shown(answers[3].cells) == sent[0]
  expect shown(answers[4].cells) == sent[1]
  truth = "10 11 12 14 18 26 50 62 50 26 18 14 12 11 10"
  expect_right_or_flagged(answers[5].cells, sent[2], truth)
  expect not answers[5].notes.any(note => note.is_sure and note.kind is :clockwise)
}

test "a gentle core is restored, with no flags and no notes" {
  sent = "0 0 0 0 8 16 24 -18 -12 -18 24 16 8 0 0 0 0"
  answer = answers_to(west_wind(0), steady_then(0, 25, [sent]))[3]
  expect shown(answer.cells) == "0 0 0 0 8 16 24 32 38 32 24 16 8 0 0 0 0"
  expect answer.notes.is_empty()
}

const margin = 12  // cells of steady wind on each side of a drawn core

// Returns a core of 1 to 16 cells in a steady wind. It wanders in steps of any size below the
// limit.
fn draw_core(edit rng: random.Rng, wind: Strength, limit: Limit) -> List<Speed> {
  loop {
    var speeds = List<Speed>.filled(margin, wind), speed: Number = wind
    for _ in 0..rng.between(1, 16) {
      speed += Number.units(rng.between(1 - limit.units, limit.units - 1))
      speeds.push(Speed.of(speed) else break)
    }

    if (speed - wind).abs() < limit { return speeds + List<Speed>.filled(margin, wind) }
  }
}

fn written(speeds: [Speed]) -> Text {
  speeds.map(speed => speed.text().without_trailing_zeros()).join(" ")
}

// A drawn core's true speeds, the line that the radar sent for them, and what came back.
data Trial { truth: List<Speed>, sent: Text, cells: List<Cell> }

fn try_core(seed: u32) -> Trial {
  var rng = random.new(seed)
  limit = Number.units(rng.between(8_000_000, 40_000_000))
  wind = Number(rng.between(0, 7))
  truth = draw_core(edit rng, wind, limit)
  sent = written(truth.map(speed => wrap(speed, limit)))
  answer = answers_to(west_wind(wind), steady_then(wind, limit, [sent]))[3]
  Trial { truth, sent, cells: answer.cells }
}

fn Trial.core_size(self) -> Int { @truth.size - 2 * margin }

// A wild core can get the wind beside it flagged as noise. If that makes the run between trusted
// cells longer than 16, the core may be a guess.
fn Trial.may_be_a_guess(self) -> Bool {
  before = @cells[..margin].reversed().find_where(cell => cell is :trusted(_, _)) else margin
  after = @cells.last_items(margin).find_where(cell => cell is :trusted(_, _)) else margin
  before + @core_size() + after > 16
}

test "any short core whose steps are below the limit is right or flagged" (seed: u32) {
  trial = try_core(seed)
  var truth = copy trial.truth
  if trial.may_be_a_guess() {
    for at in margin..truth.size - margin {
      truth[at] = trial.cells[at].trusted_speed() else continue
    }
  }

  expect_right_or_flagged(trial.cells, trial.sent, written(truth))
}

// The test above would pass if the program flagged its way out of every core.
test "few drawn cores may be a guess, fewer are wrong, and many are restored in full" {
  set_time_limit(120s)
  var guesses = 0, wrong = 0, restored = 0
  for seed in 0..3000 {
    trial = try_core(u32(seed))
    if trial.may_be_a_guess() {
      expect trial.core_size() >= 10
      guesses += 1
    }

    right = List.filled_by(trial.cells.size, at => {
      trial.cells[at].trusted_speed().map(speed => speed == trial.truth[at])
    })

    if right.has(some(false)) { wrong += 1 }
    if right.all(is_right => is_right == some(true)) { restored += 1 }
  }

  expect guesses <= 150    // 123 today
  expect wrong <= 3        // 2 today
  expect restored >= 1050  // 1132 today
}

test "a steep core is restored, and marked low since the earlier beams dissent" {
  sent = "0 2 5 10 16 22 -18 -12 -18 22 16 10 5 2 0"
  answer = answers_to(west_wind(0), steady_then(0, 32, [sent]))[3]
  expect shown(answer.cells) == "0 2 5 10 16 22 46 52 46 22 16 10 5 2 0"
  expect answer.cells[6..9].all(cell => cell is :trusted(_, :low))
  expect answer.notes.is_empty()
}

test "a small echo isn't folded to match a larger one in the beams before" {
  before = "-15 -15 -15 . . . 15 15 15 15 15 15"
  sent = each("-20 -20 -20 . . . 15 15 15 15 15 15", ". . -20 -20 . . 15 15 15 15 15 15")
  answer = answers_to(west_wind(0), beams_of(90, [before, before, before, sent]))[3]
  expect shown(answer.cells).replace("?", "") == sent
}

test "a wind behind a front isn't turned around when it's seen again" {
  sent = "0 0 0 0 0 0 0 0 5 10 15 15 15 15 15 15 15 15 -5 -12 -20"
  expect shown(answers_to(west_wind(0), beams_of(90, [sent, sent, sent]))[2].cells) == sent
}

test "a couplet beside a gap or the beam's end isn't folded to match its other side" {
  (peak, edge, rest) = (each(17..=25), each("0", "."), each("", " . 0 0 0"))
  sides = [-peak, peak].map(speed => "0 0 0 0 0 {edge} {speed} {speed}{rest}")
  answer = answers_to(west_wind(0), beams_of(90, [sides[0], sides[1]]))[1]
  expect shown(answer.cells).replace("?", "") == sides[1]
}

// A few small echoes, each with its own wind.
fn draw_echoes(edit rng: random.Rng, limit: Limit) -> Beam {
  var beam = beam_of(90, "", limit)
  for _ in 0..rng.between(2, 4) {
    wind = rng.between(-limit.units, limit.units)
    for _ in 0..rng.between(1, 9) {
      beam.speeds.push(wrap(Number.units(wind + rng.below(2_000_000)), limit))
    }

    beam.speeds.grow_by(rng.below(5), none)
  }

  beam
}

test "a beam that was all trusted keeps its speeds when it's seen again" {
  var rng = random.new(1), tried = 0
  for _ in 0..3000 {
    limit = Number(rng.between(10, 35))
    beam = draw_echoes(edit rng, limit)
    replies = answers_to(west_wind(0), List.filled(4, beam)).map(answer => shown(answer.cells))
    if replies[0].has('?') { continue }
    tried += 1
    expect replies.all(reply => reply == replies[0])
  }

  expect tried > 1500
}

test "scattered random cells don't lead a calm echo a fold away" {
  speckle = "2 . -12 . 3 . -10 . 4 . -9 . 1 . -12 . 0 . -11 . 1 . -13 . 1 . 15 . -20 . -5"
  answer = answers_to(west_wind(0), [beam_of(90, "{speckle} . 0 0 0")])[0]
  expect shown(answer.cells).replace("?", "") == "{speckle} . 0 0 0"
}

// Scans a round echo in a steady wind, with a profile that is 3 m/s too weak. Around the echo, the
// share `speckle` of the cells is random, and the rest are empty.
fn scan_in_clear_air(seed: u32, speckle: F64) -> Scan {
  var rng = random.new(seed)
  (limit, wind) = (Number(rng.between(12, 32)), Number(rng.between(3, 30)))
  var scan = Scan { profile: west_wind(wind - 3) }
  for turn in -20..10 {
    var winds = List<Speed?>(), truth = List<Speed?>()
    for out in -120..120 {
      is_echo = turn * turn + out * out < 100
      spread = if is_echo { 2_000_000 } else { limit.units }
      speed: Speed = wind + Number.units(rng.between(-spread, spread))
      winds.push(if is_echo or rng.chance(speckle) { speed } else { none })
      truth.push(if is_echo { speed } else { none })
    }

    scan.add(measure(aim_at(Number(90 + turn)), limit, winds), truth)
  }

  scan
}

// A handful of random cells may happen to run smoothly, so the thinnest speckle can still mislead.
test "speckle of any thickness seldom leads an echo astray, or gets it flagged" {
  set_time_limit(120s)
  scores = [0.05, 0.1, 0.15, 0.3, 0.5, 0.7].flat_map(speckle => {
    List.filled_by(50, seed => scan_in_clear_air(u32(seed), speckle).score())
  })

  expect scores.count(score => score.wrong > 0) <= 2  // 0 today
  expect 100 * scores.sum(score => score.flagged) < scores.sum(score => score.right)
}

test "a real wind near the profile is all trusted, however patchy and gusty it is" {
  cells = "2 . -12 . 3 . -10 . 4 . -9 . 1 . -12 . 0 . -11 . 1 . 15"
  expect shown(answers_to(west_wind(0), [beam_of(90, cells)])[0].cells) == cells
}

// Levels of any direction and strength, far enough apart that the wind changes smoothly.
fn draw_profile(edit rng: random.Rng) -> Profile {
  var levels = List<Level>(), height = 0
  for _ in 0..rng.between(2, 6) {
    height += rng.between(1000, 2500)
    (from, strength) = (Number(rng.below(360)), Number(rng.between(0, 50)))
    levels.push(Level { height: Number(height), from, strength })
  }

  Profile { levels }
}

test "a wind that the profile has exactly is all trusted, however the radar tilts" (seed: u32) {
  var rng = random.new(seed), tenths = rng.between(0, 80)
  (profile, azimuth) = (draw_profile(edit rng), rng.below(350))
  var scan = Scan { profile }
  for turn in 0..8 {
    if rng.chance(0.5) { tenths = (tenths + rng.between(-20, 20)).clamp(0, 80) }
    aim = Aim {
      azimuth: Number(azimuth + turn),
      elevation: Number.units(100_000 * tenths),
      start: Number(rng.between(50_000, 55_000)),
      step: Number(rng.between(50, 100)),
    }

    truth = List<Speed?>.filled_by(100, at => profile.speed_at(aim, at))
    scan.add(measure(aim, Number(rng.between(8, 35)), truth), truth)
  }

  expect scan.score().right == 800
}

// The echo is wide, and stays near enough to the profile that it's never adrift.
test "a wind that changes gently from beam to beam is all confirmed, however far it swings" (
  seed: u32,
) {
  var rng = random.new(seed), departure = 0
  (wind, limit, size) = (rng.between(0, 40), rng.between(8, 35), rng.between(17, 30))
  (max_step, leeway) = (666_000 * limit, 1_333_000 * limit)
  var speeds: List<Speed> = [Number(wind)]
  for _ in 0..40 {
    departure = (departure + rng.between(-max_step, max_step)).clamp(-leeway, leeway)
    speeds.push(Number(wind) + Number.units(departure))
  }

  beams = speeds.map(speed => measure(aim_at(90), Number(limit), List<Speed?>.filled(size, speed)))
  answers = answers_to(west_wind(Number(wind)), beams)
  for turn in 1..speeds.size {
    expect answers[turn].cells == List.filled(size, Cell.trusted(speeds[turn], :high))
  }
}

// Between any two cells, the profile may go from 1.3 of the limit too low to as much too high.
test "a steady wind is never trusted a fold wrong, whatever shears a rough profile has" (
  seed: u32,
) {
  var rng = random.new(seed), levels = List<Level>(), height = 0
  (wind, limit) = (rng.between(-40, 40), rng.between(8, 35))
  for _ in 0..rng.between(2, 8) {
    height += rng.between(1, 1000)
    outward = Number(wind) + Number.units(rng.between(-1_300_000 * limit, 1_300_000 * limit))
    levels.push(Level {
      height: Number(height),
      from: if outward < 0 { 90 } else { 270 },
      strength: outward.abs(),
    })
  }

  aim = Aim { azimuth: 90, elevation: 5, start: 250, step: 500 }
  speed: Speed = Number(wind)
  var scan = Scan { profile: Profile { levels } }
  for _ in 0..3 {
    var truth = List<Speed?>()
    while truth.size < 100 {
      truth.grow_by(rng.between(1, 20), speed)
      truth.grow_by(rng.below(20), none)
    }

    scan.add(measure(aim, Number(limit), truth), truth)
  }

  expect scan.score().wrong == 0
}
