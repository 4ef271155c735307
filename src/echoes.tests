import ./helpers { judged, shown, west_wind }
import ./profile { Level }

fn checked(words: Str, profile: Profile = west_wind(0)) -> Text {
  (beam, cells) = judged(words)
  shown(flag_adrift(beam, cells, profile))
}

test "flagged cells part echoes as empty ones do, and don't keep one" {
  hole = ". 0? ".repeat(4)
  expect checked("0 {hole}30") == "0 {hole}30"
  expect checked("0 {hole}0? 30") == "0 {hole}0? -20?"
  expect checked("30 0? 30") == "-20? 0? -20?"
}

test "an echo's span counts its holes, but not the flagged cells beside it" {
  hole = ". ".repeat(7)
  expect checked("30 {hole}30 {hole}30") == "30 {hole}30 {hole}30"
  expect checked("0? {"30 ".repeat(16)}0?") == "0? {"-20? ".repeat(16)}0?"
}

test "an echo is adrift even if its speeds lie on both sides of the profile's wind" {
  expect checked("30 -30") == "-20? 20?"
}

test "each speed is held to the profile's wind at its own cell" {
  levels: List<Level> = [
    Level { height: 0.06, from: 270, strength: 0 },
    Level { height: 0.09, from: 270, strength: 10 },
  ]
  expect checked("40 30", Profile { levels }) == "40 30"
  expect checked("30 40", Profile { levels }) == "-20? -10?"
}
