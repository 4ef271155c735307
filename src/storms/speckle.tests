// Scattered random cells, such as clear air leaves.
import random
import ../beam { Number, Speed }
import ../helpers { aim_at, beam_of, measure, shown, west_wind }
import ./scan { Scan, answers_to }

test "scattered random cells don't lead a calm echo a fold away" {
  speckle = "2 . -12 . 3 . -10 . 4 . -9 . 1 . -12 . 0 . -11 . 1 . -13 . 1 . 15 . -20 . -5"
  answer = answers_to(west_wind(0), [beam_of(90, "{speckle} . 0 0 0")])[0]
  expect shown(answer.cells).replace("?", "") == "{speckle} . 0 0 0"
}

// Scans a round echo in a steady wind, with a profile that is 3 m/s too weak. Around the echo, the
// share `speckle` of the cells is random, and the rest are empty.
fn scan_in_clear_air(seed: u32, speckle: F64) -> Scan {
  var rng = random.new(seed)
  (limit, wind) = (Number(rng.between(12, 32)), Number(rng.between(3, 30)))
  var scan = Scan { profile: west_wind(wind - 3) }
  for turn in -20..10 {
    var winds = List<Speed?>(), truth = List<Speed?>()
    for out in -120..120 {
      is_echo = turn * turn + out * out < 100
      spread = if is_echo { 2_000_000 } else { limit.units }
      speed: Speed = wind + Number.units(rng.between(-spread, spread))
      winds.push(if is_echo or rng.chance(speckle) { speed } else { none })
      truth.push(if is_echo { speed } else { none })
    }

    scan.add(measure(aim_at(Number(90 + turn)), limit, winds), truth)
  }

  scan
}

// A handful of random cells may happen to run smoothly, so the thinnest speckle can still mislead.
test "speckle of any thickness seldom leads an echo astray, or gets it flagged" {
  set_time_limit(120s)
  scores = [0.05, 0.1, 0.15, 0.3, 0.5, 0.7].flat_map(speckle => {
    List.filled_by(50, seed => scan_in_clear_air(u32(seed), speckle).score())
  })

  expect scores.count(score => score.wrong > 0) <= 2  // 0 today
  expect 100 * scores.sum(score => score.flagged) < scores.sum(score => score.right)
}

test "a real wind near the profile is all trusted, however patchy and gusty it is" {
  cells = "2 . -12 . 3 . -10 . 4 . -9 . 1 . -12 . 0 . -11 . 1 . 15"
  expect shown(answers_to(west_wind(0), [beam_of(90, cells)])[0].cells) == cells
}
