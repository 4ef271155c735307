// Couplets, fronts and small echoes, which mustn't be bent to match the beams before.
import random
import ../beam { Beam, Limit, Number }
import ../helpers { beam_of, beams_of, shown, west_wind, wrap }
import ./scan { answers_to }

// Each beam comes back with the speeds that were sent, whether they're trusted or flagged.
fn expect_unchanged(beams: [Beam]) {
  for turn, answer in answers_to(west_wind(0), beams) {
    expect answer.cells.map(cell => cell.speed()) == beams[turn].speeds
  }
}

// This is the harm that a plain unfolder does: it makes one side of a couplet match the other.
test "a small couplet that was never wrapped is never changed" {
  (peak, length, width) = (each(10..=25), each(1, 2, 4, 8), each(1..=3))
  edge = each(0, peak / 2)
  var beams = List<Beam>()
  for turn, sign in [0, 0, 0] + List.filled(width, -1) + List.filled(width, 1) + [0] {
    couplet = "{sign * edge} {"{sign * peak} ".repeat(length)}{sign * edge}"
    beams.push(beam_of(Number(turn), "{"0 ".repeat(12)}{couplet}{" 0".repeat(12)}"))
  }

  expect_unchanged(beams)
}

test "a couplet beside a gap or the beam's end isn't folded to match its other side" {
  (peak, edge, rest) = (each(17..=25), each("0", "."), each("", " . 0 0 0"))
  sides = [-peak, peak].map(speed => "0 0 0 0 0 {edge} {speed} {speed}{rest}")
  answer = answers_to(west_wind(0), beams_of(90, [sides[0], sides[1]]))[1]
  expect shown(answer.cells).replace("?", "") == sides[1]
}

// With no wind around it to hold it, such an echo may be flagged. But it mustn't be turned around.
test "a small echo that never wrapped is never changed, however its wind swings" (seed: u32) {
  var rng = random.new(seed), beams = List<Beam>()
  (limit, size) = (rng.between(8, 35), rng.between(1, 16))
  for turn in 0..8 {
    wind = rng.between(2 - limit, limit - 2)
    cells = List.filled_by(size, _ => "{wind + rng.between(-1, 1)}").join(" ")
    beams.push(beam_of(Number(90 + turn), cells, Number(limit)))
  }

  expect_unchanged(beams)
}

test "a small echo isn't folded to match a larger one in the beams before" {
  before = "-15 -15 -15 . . . 15 15 15 15 15 15"
  sent = each("-20 -20 -20 . . . 15 15 15 15 15 15", ". . -20 -20 . . 15 15 15 15 15 15")
  answer = answers_to(west_wind(0), beams_of(90, [before, before, before, sent]))[3]
  expect shown(answer.cells).replace("?", "") == sent
}

test "a wind behind a front isn't turned around when it's seen again" {
  sent = "0 0 0 0 0 0 0 0 5 10 15 15 15 15 15 15 15 15 -5 -12 -20"
  expect shown(answers_to(west_wind(0), beams_of(90, [sent, sent, sent]))[2].cells) == sent
}

// A few small echoes, each with its own wind.
fn draw_echoes(edit rng: random.Rng, limit: Limit) -> Beam {
  var beam = beam_of(90, "", limit)
  for _ in 0..rng.between(2, 4) {
    wind = rng.between(-limit.units, limit.units)
    for _ in 0..rng.between(1, 9) {
      beam.speeds.push(wrap(Number.units(wind + rng.below(2_000_000)), limit))
    }

    beam.speeds.grow_by(rng.below(5), none)
  }

  beam
}

test "a beam that was all trusted keeps its speeds when it's seen again" {
  var rng = random.new(1), tried = 0
  for _ in 0..3000 {
    limit = Number(rng.between(10, 35))
    beam = draw_echoes(edit rng, limit)
    replies = answers_to(west_wind(0), List.filled(4, beam)).map(answer => shown(answer.cells))
    if replies[0].has('?') { continue }
    tried += 1
    expect replies.all(reply => reply == replies[0])
  }

  expect tried > 1500
}
