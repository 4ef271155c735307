// A tornado's core along one beam, after three beams of steady wind.
import random
import ../beam { Aim, Beam, Cell, Limit, Number, Speed }
import ../helpers { beams_of, shown, west_wind, wrap }
import ../profile { Strength }
import ./scan { answers_to }

// Three beams of a steady wind, and then the given ones, a degree apart.
fn steady_then(wind: Strength, limit: Limit, lines: [Str]) -> List<Beam> {
  steady = "{wind} ".repeat(lines[0].words().count())
  beams = beams_of(87, List<Str>.filled(3, steady) + lines, limit)
  beams.map(beam => Beam { ..beam, aim: Aim { ..beam.aim, start: 20_000 } })
}

// Each cell has its true speed or is flagged as it was sent, and both ends are trusted.
fn expect_right_or_flagged(cells: [Cell], sent: Str, truth: Str) {
  words = shown(cells)
  for at, word in words.words().list() {
    if word != "{sent.words().list()[at]}?" { expect word == truth.words().list()[at] }
  }

  expect cells.size == truth.words().count()
  expect cells[0] is :trusted(_, _) and cells[cells.size - 1] is :trusted(_, _)
}

test "a gentle core is restored, with no flags and no notes" {
  sent = "0 0 0 0 8 16 24 -18 -12 -18 24 16 8 0 0 0 0"
  answer = answers_to(west_wind(0), steady_then(0, 25, [sent]))[3]
  expect shown(answer.cells) == "0 0 0 0 8 16 24 32 38 32 24 16 8 0 0 0 0"
  expect answer.notes.is_empty()
}

test "a steep core is restored, and marked low since the earlier beams dissent" {
  sent = "0 2 5 10 16 22 -18 -12 -18 22 16 10 5 2 0"
  answer = answers_to(west_wind(0), steady_then(0, 32, [sent]))[3]
  expect shown(answer.cells) == "0 2 5 10 16 22 46 52 46 22 16 10 5 2 0"
  expect answer.cells[6..9].all(cell => cell is :trusted(_, :low))
  expect answer.notes.is_empty()
}

test "a steep core isn't trusted a whole fold wrong" {
  (wind, limit, sent, truth) = each<(Strength, Limit, Str, Str)>(
    (0, 32, "0 2 5 10 16 22 -18 -12 -18 22 16 10 5 2 0", "0 2 5 10 16 22 46 52 46 22 16 10 5 2 0"),
    (
      10,
      16,
      "10 11 13 15 -15 -11 1 8 8 3 -10 -15 15 13 11 10",
      "10 11 13 15 17 21 33 40 40 35 22 17 15 13 11 10",
    ),
    (
      0,
      25,
      "0 1 2 4 8 14 18 -10 -9 -8 -7 -6 -5 -5 -6 -7 -8 -9 -10 18 14 8 4 2 1 0",
      "0 1 2 4 8 14 18 40 41 42 43 44 45 45 44 43 42 41 40 18 14 8 4 2 1 0",
    ),
  )
  answer = answers_to(west_wind(wind), steady_then(wind, limit, [sent]))[3]
  expect_right_or_flagged(answer.cells, sent, truth)
}

test "a steep core that never wrapped isn't turned around" {
  sent = "20 18 15 12 8 3 -18 -22 -18 3 8 12 15 18 20"
  answer = answers_to(west_wind(20), steady_then(20, 25, [sent]))[3]
  expect shown(answer.cells).replace("?", "") == sent
}

test "a counterclockwise tornado gets no sure clockwise note" {
  sent: List<Str> = [
    "10 9 8 6 2 -5 -26 -30 -26 -5 2 6 8 9 10",
    "10 10 10 10 10 12 15 16 15 12 10 10 10 10 10",
    "10 11 12 14 18 26 -14 -2 -14 26 18 14 12 11 10",
  ]
  answers = answers_to(west_wind(10), steady_then(10, 32, sent))
  expect shown(answers[3].cells) == sent[0]
  expect shown(answers[4].cells) == sent[1]
  truth = "10 11 12 14 18 26 50 62 50 26 18 14 12 11 10"
  expect_right_or_flagged(answers[5].cells, sent[2], truth)
  expect not answers[5].notes.any(note => note.is_sure and note.kind is :clockwise)
}

const margin = 12  // cells of steady wind on each side of a drawn core

// Returns a core of 1 to 16 cells in a steady wind. It wanders in steps of any size below the
// limit.
fn draw_core(edit rng: random.Rng, wind: Strength, limit: Limit) -> List<Speed> {
  loop {
    var speeds = List<Speed>.filled(margin, wind), speed: Number = wind
    for _ in 0..rng.between(1, 16) {
      speed += Number.units(rng.between(1 - limit.units, limit.units - 1))
      speeds.push(Speed.of(speed) else break)
    }

    if (speed - wind).abs() < limit { return speeds + List<Speed>.filled(margin, wind) }
  }
}

fn written(speeds: [Speed]) -> Text {
  speeds.map(speed => speed.text().without_trailing_zeros()).join(" ")
}

// A drawn core's true speeds, the line that the radar sent for them, and what came back.
data Trial { truth: List<Speed>, sent: Text, cells: List<Cell> }

fn try_core(seed: u32) -> Trial {
  var rng = random.new(seed)
  limit = Number.units(rng.between(8_000_000, 40_000_000))
  wind = Number(rng.between(0, 7))
  truth = draw_core(edit rng, wind, limit)
  sent = written(truth.map(speed => wrap(speed, limit)))
  answer = answers_to(west_wind(wind), steady_then(wind, limit, [sent]))[3]
  Trial { truth, sent, cells: answer.cells }
}

fn Trial.core_size(self) -> Int { @truth.size - 2 * margin }

// A wild core can get the wind beside it flagged as noise. If that makes the run between trusted
// cells longer than 16, the core may be a guess.
fn Trial.may_be_a_guess(self) -> Bool {
  before = @cells[..margin].reversed().find_where(cell => cell is :trusted(_, _)) else margin
  after = @cells.last_items(margin).find_where(cell => cell is :trusted(_, _)) else margin
  before + @core_size() + after > 16
}

test "any short core whose steps are below the limit is right or flagged" (seed: u32) {
  trial = try_core(seed)
  var truth = copy trial.truth
  if trial.may_be_a_guess() {
    for at in margin..truth.size - margin {
      truth[at] = trial.cells[at].trusted_speed() else continue
    }
  }

  expect_right_or_flagged(trial.cells, trial.sent, written(truth))
}

// The test above would pass if the program flagged its way out of every core.
test "few drawn cores may be a guess, fewer are wrong, and many are restored in full" {
  set_time_limit(120s)
  var guesses = 0, wrong = 0, restored = 0
  for seed in 0..3000 {
    trial = try_core(u32(seed))
    if trial.may_be_a_guess() {
      expect trial.core_size() >= 10
      guesses += 1
    }

    right = List.filled_by(trial.cells.size, at => {
      trial.cells[at].trusted_speed().map(speed => speed == trial.truth[at])
    })

    if right.has(some(false)) { wrong += 1 }
    if right.all(is_right => is_right == some(true)) { restored += 1 }
  }

  expect guesses <= 150    // 123 today
  expect wrong <= 3        // 2 today
  expect restored >= 1050  // 1132 today
}
