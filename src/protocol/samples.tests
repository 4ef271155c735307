// Beams and drawn commands that tests of several subjects send.
import ./client { beam_line }

// This fills a small echo in calm air, and never wrapped.
pub const small_rotation: List<Text> = [
  "-12 -18 -20 -18 -12",
  "12 18 20 18 12",
  "6 9 10 9 6",
  "2 3 3 3 2",
  "0 0 0 0 0",
]

// These are the beams of the example in README.md, where the -20 is a wrapped 30.
pub const storm: List<Text> = [
  "0 0 0 0 0 0 0",
  "0 -3 -6 -8 -6 -3 0",
  "0 -8 -16 -22 -16 -8 0",
  "0 10 20 -20 20 10 0",
  "0 3 6 8 6 3 0",
  "0 0 0 0 0 0 0",
]

pub const storm_core =
  "counterclockwise az=90.5 range=20750 width=362 left=-22 right=30 delta=52 sure"

// Each of these is a line that would change later answers, but for one mistake.
pub table Mistake | line: Str {
  last_cell       | "beam az=91 el=0.5 start=20000 step=250 limit=25 -20 -20 x"
  past_limit      | "beam az=91 el=0.5 start=20000 step=250 limit=25 20 20 26.1"
  decimals        | "beam az=91 el=0.5 start=20000 step=250 limit=25 5 5 5.0000001"
  no_cells        | "beam az=91 el=0.5 start=20000 step=250 limit=25"
  no_limit        | "beam az=91 el=0.5 start=20000 step=250 limit=0 0 0 0"
  wrong_field     | "beam az=91 el=0.5 begin=20000 step=250 limit=25 -9 -9 -9"
  no_levels       | "wind"
  last_level      | "wind 0:90:45 100:90:151"
  level_order     | "wind 100:90:45 0:90:45"
}

pub type Measured = Int where -25 <= it <= 25
pub type Action = beam([Measured; 3]) | wind(Measured) | reset | mistake(Mistake)
pub type Actions = List<Action> where it.size <= 12

pub fn line_for(action: Action, azimuth: F64) -> Text {
  match action {
    :beam([a, b, c]) => beam_line(azimuth, "{a} {b} {c}")
    :wind(change) => "wind 0:270:{25 + change}\n"
    :reset => "reset\n"
    :mistake(mistake) => "{mistake.line}\n"
  }
}
