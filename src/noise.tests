import random
import ./beam { Limit, Number }
import ./helpers { beam_of }

fn found(cells: Str, limit: Limit = 25) -> Text {
  find(beam_of(90, cells, limit)).map(is_noise => if is_noise { "x" } else { "-" }).join("")
}

test "a speck is noise, but a wrap, a front and a small peak aren't" {
  expect found("22 0 -23") == "-x-"
  expect found("24 -24 24") == "---"
  expect found("0 0 20 20") == "----"
  expect found("0 15 0") == "---"
  expect found("0 . 20 . 0") == "-----"
}

test "a speck is two thirds of the limit from both sides, which are within a third" {
  expect found(each("0 20 0", "0 -20 9.999999"), limit: 30) == "-x-"
  expect found(each("0 19.999999 0", "0 -20 10", "-1 -20 8", "8 -20 -1"), limit: 30) == "---"
}

// A zigzag's coherence is the cosine of its step, which is 0.55 at 7.87 m/s.
test "a stretch is random if it has eight steps whose coherence is below 0.55" {
  expect found("0 7.9 ".repeat(4) + "0") == "xxxxxxxxx"
  expect found("0 7.8 ".repeat(4) + "0") == "---------"
  expect found("0 7.9 ".repeat(4)) == "--------"
}

test "a steep, steady rise isn't noise" { expect not found("0 10 20 -20 -10 ".repeat(5)).has('x') }

test "a tornado in a smooth wind isn't noise" {
  expect not found("{"0 ".repeat(10)}8 22 -12 22 8 {"0 ".repeat(10)}").has('x')
}

test "a speck doesn't make a rotation near it look like noise" {
  expect found("10 8 -2 -12 -2 8 10 . 11 -14 11") == "---------x-"
}

test "nearly all of a random stretch is noise" {
  var rng = random.new(1), beam = beam_of(90, "")
  for _ in 0..2000 { beam.speeds.push(Number(rng.between(-25, 24))) }
  expect find(beam).count(is_noise => is_noise) > 1900
}
