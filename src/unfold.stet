// Decides what each value of a beam really was.
import ./beam { Beam, Cell }

// There is no evidence to go by yet, so every value is left alone and flagged.
pub fn unfold(beam: Beam) -> List<Cell> {
  beam.speeds.map(cell => if cell is some(speed) { Cell.flagged(speed) } else { Cell.empty })
}
