import random
import ./beam { Limit, Number, Speed }
import ./helpers { beam_of, shown, west_wind, wrap }
import ./profile { Level, Strength }

fn alone(cells: Str, wind: Strength, limit: Limit = 25) -> Text {
  shown(unfold(beam_of(90, cells, limit), west_wind(wind), History()))
}

test "the profile places a lone value, however often it was wrapped" {
  expect alone("-20", 0) == "-20?"
  expect alone("-10", 0) == "-10"
  expect alone("-20", 28) == "30"
  expect alone("1.25", 52, limit: 8.3) == "51.05"
}

test "a wind that grows along the beam is followed far from the profile" {
  expect alone("0 1 0 2 5 9 -7 -3 1 . . 5 9 -7", 0, limit: 10)
    == "0 1 0 2 5 9 13 17 21 . . 25 29 33"
}

test "a link fades across a gap, until it's gone" {
  expect alone("15 24 {". ".repeat(each(8, 9, 799))}-24", 5).ends_with(" 26")
  expect alone("15 24 {". ".repeat(800)}-24", 5).ends_with(" -24?")
}

test "a link across a gap allows for the profile's change with height" {
  levels: List<Level> = [
    Level { height: 10, from: 270, strength: 0 },
    Level { height: 100, from: 270, strength: 45 },
  ]
  beam = beam_of(90, "1 2 1 {". ".repeat(200)}-4")
  expect shown(unfold(beam, Profile { levels }, History())).ends_with(" 46")

  // Neither the profile nor the 12 backs any reading of the last cell, but the two together do.
  stronger = beam_of(90, "12 12 12 {". ".repeat(200)}-18")
  weaker = [levels[0], Level { ..levels[1], strength: 15 }]
  expect shown(unfold(stronger, Profile { levels: weaker }, History())).ends_with(" 32")
}

test "a value that is far from everything, whichever way it's read, is flagged" {
  expect alone("1 2 -22 1 2", 0) == "1 2 -22? 1 2"
}

test "an empty beam stays empty" { expect alone(". . .", 30) == ". . ." }

test "an impossible wind is flagged" {
  expect alone("150 -120 -90", 150, limit: 150) == "150 180 -90?"
}

// Unfolds a beam in a calm profile, after beams that had these steady, trusted winds.
fn after(winds: [Speed], cells: Str) -> List<Cell> {
  beam = beam_of(90, cells)
  var history = History()
  for wind in winds {
    history.remember(beam.aim, List.filled(beam.speeds.size, Cell.trusted(wind, :low)))
  }

  unfold(beam, west_wind(0), history)
}

// In these three tests, the 22 keeps the echo from being adrift. It's too far from any reading of
// the next cell to have a say in it.
test "earlier beams outweigh the rough profile" {
  expect after([38], "22 . -10 . -9")[2..] == [:trusted(40, :high), :empty, :trusted(41, :high)]
}

test "earlier beams that disagree leave a value alone and flagged" {
  expect shown(after([-8, 38], "22 . -10 . -9")) == "22 . -10? . -9?"
  expect shown(after([-8, 38, 38], "22 . -10 . -9")) == "22 . -10? . -9?"
}

test "a faint dissent only lowers the confidence" {
  expect after([2, 38, 38], "22 . -10")[2..] == [:trusted(40, :low)]
}

test "a small dip that joins the wind around it isn't taken for a wrap" {
  calm = "10 ".repeat(20)
  cells = "{calm}0 -11 -22 -24 -22 -11 0 {calm}".trim()
  expect shown(after([10, 20, 24], cells)) == cells
}

test "the neighbors of a flagged value are linked across it" {
  expect alone("0 1 2 10 20 -20 -10 17 -9 -8", 0) == "0 1 2 10 20 30 40 17? 41 42"
  expect alone("0 8 16 22 0 -23 -21", 0) == "0 8 16 22 0? 27 29"
}

// Read through both specks, the wind between them is -48, and joins the calm at both ends.
test "flagged values in a run can get the rest of it flagged, but never corrected" {
  calm = "0 ".repeat(10)
  expect alone("{calm}-24 2 2 2 -24 {calm}", 0) == "{calm}-24? 2? 2? 2? -24? {calm}".trim()
  expect alone("{calm}-24 2 2 2 {calm}", 0) == "{calm}-24? 2 2 2 {calm}".trim()
}

const gap = ". . . . . . . . ."  // This is just enough to part two echoes.

// Only the 30s back the last echo, as 22 or as 25.
test "an echo that's adrift has no say in the next one" {
  last = each("22", "-25")
  expect alone("0 6 12 18 24 {gap} -20 -20 {". ".repeat(799)}{last}", 0)
    == "0 6 12 18 24 {gap} -20? -20? {". ".repeat(799)}{last}?"
}

// The last echo is 10 as long as the 26 leads it. Without that, the 45 makes it 60.
test "an echo that goes adrift once another is flagged is flagged too" {
  beam = beam_of(90, "0 0 0 3 10 17 24 -19 -12 -5 {gap} -10 -17 -24 {gap} 10")
  near = "0 0 0 3 10 17 24 31 38 45 {gap}"
  profile = west_wind(0)
  scene = Scene { beam, profile, neighbors: [] }
  expect shown(weigh(scene)) == "{near} 40 33 26 {gap} 10"
  expect shown(unfold(beam, profile, History())) == "{near} -10? -17? -24? {gap} 10?"
}

// A drifting wind, with gaps, noise and jumps, as the radar would wrap it.
fn rough_beam(edit rng: random.Rng, azimuth: Int, limit: Limit) -> Beam {
  var wind = rng.between(-20, 20), beam = beam_of(Number(azimuth), "", limit)
  for _ in 0..40 {
    wind += if rng.chance(0.15) { rng.between(-30, 30) } else { rng.between(-3, 3) }
    beam.speeds.push(if rng.chance(0.2) { none } else { wrap(Number(wind), limit) })
  }

  beam
}

test "a stream comes out the same if its flagged values were never sent" (seed: u32) {
  var rng = random.new(seed), full = History(), blanked = History()
  limit = Number.units(rng.between(4_000_000, 30_000_000))
  for azimuth in 90..95 {
    var beam = rough_beam(edit rng, azimuth, limit)
    var cells = unfold(beam, west_wind(5), full)
    full.remember(beam.aim, cells)

    for at, edit cell in cells {
      if cell is :flagged(speed) {
        expect beam.speeds[at] == some(speed)
        beam.speeds[at] = none
        cell = :empty
      }
    }

    expect unfold(beam, west_wind(5), blanked) == cells
    blanked.remember(beam.aim, cells)
  }
}
