// All that the server knows about one client's radar.
import ./beam { Beam, Cell }
import ./history { History }
import ./profile { Profile }
import ./unfold { unfold }

pub type Stream { profile: Profile? = none, history: History = History() }

pub fn Stream.new() -> Stream { Stream {} }

pub fn Stream.set_profile(edit self, take profile: Profile) { @profile = profile }

pub fn Stream.forget_beams(edit self) { @history = History() }

// Returns none, and changes nothing, if there is no profile yet.
pub fn Stream.add(edit self, beam: Beam) -> List<Cell>? {
  cells = unfold(beam, try @profile, @history)
  @history.remember(beam.aim, cells)
  cells
}
