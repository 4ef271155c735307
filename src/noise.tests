import random
import ./beam { Limit, Number }
import ./helpers { beam_of, west_wind }

fn found(cells: Str, limit: Limit = 25) -> Text {
  find(beam_of(90, cells, limit), west_wind(0))
    .map(is_noise => if is_noise { "x" } else { "-" })
    .join("")
}

test "a speck is noise, but a wrap, a front and a small peak aren't" {
  expect found("22 0 -23") == "-x-"
  expect found("24 -24 24") == "---"
  expect found("0 0 20 20") == "----"
  expect found("0 15 0") == "---"
  expect found("0 . 20 . 0") == "-----"
}

test "a speck is two thirds of the limit from both sides, which are within a third" {
  expect found(each("0 20 0", "0 -20 9.999999"), limit: 30) == "-x-"
  expect found(each("0 19.999999 0", "0 -20 10", "-1 -20 8", "8 -20 -1"), limit: 30) == "---"
}

// A zigzag's coherence is the cosine of its step, which is 0.55 at 7.87 m/s.
test "a stretch is random if it has eight steps whose coherence is below 0.55" {
  expect found("0 7.9 ".repeat(4) + "0") == "xxxxxxxxx"
  expect found("0 7.8 ".repeat(4) + "0") == "---------"
  expect found("0 7.9 ".repeat(4)) == "--------"
}

test "a steep, steady rise isn't noise" { expect not found("0 10 20 -20 -10 ".repeat(5)).has('x') }

test "a tornado in a smooth wind isn't noise" {
  expect not found("{"0 ".repeat(10)}8 22 -12 22 8 {"0 ".repeat(10)}").has('x')
}

test "a speck doesn't make a rotation near it look like noise" {
  expect found("10 8 -2 -12 -2 8 10 . 11 -14 11") == "---------x-"
}

test "nearly all of a random stretch is noise" {
  var rng = random.new(1), beam = beam_of(90, "")
  for _ in 0..2000 { beam.speeds.push(Number(rng.between(-25, 24))) }
  expect find(beam, west_wind(0)).count(is_noise => is_noise) > 1900
}

test "nearly all speckle that the profile doesn't back is noise, however scattered it is" {
  share = each(0.05, 0.2, 0.5)
  var rng = random.new(1), beam = beam_of(90, ""), unbacked = List<Int>()
  for at in 0..4000 {
    beam.speeds.push(if rng.chance(share) { Number(rng.between(-25, 24)) } else { none })
    if beam.speeds[at] is some(speed) and speed.abs() >= 17 { unbacked.push(at) }
  }

  is_noise = find(beam, west_wind(0))
  expect 10 * unbacked.count(at => is_noise[at]) > 9 * unbacked.size
}

test "speckle has at least three gaps" {
  expect found("9 18 9 . 18 9 . 18 9 . 18 9") == "-x--x--x--x-"
  expect found("9 18 9 . 18 9 18 9 . 18 9") == "-----------"
}

test "a smooth echo and a cell that the profile backs aren't speckle" {
  expect found("5 . 16.65 . 5 . 16.650001 . 5 . 17 . 5 12.5 20") == "------x---x----"
  expect found("5 . 16.65 . 5 . 16.650001 . 5 . 17 . 5 12.5 20.1") == "------x---x---x"
}
