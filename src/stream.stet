// All that the server knows about one client's radar.
import ./beam { Beam, Cell }
import ./history { History, Trace }
import ./profile { Profile }
import ./round { is_faithful }
import ./shear { Note, Unfolded }
import ./unfold { unfold }

// `previous` has flagged values in it, so it's only for the notes.
pub type Stream {
  pub readonly profile: Profile? = none,
  pub readonly history: History = History(),
  previous: Unfolded? = none,
}

pub data Answer { cells: List<Cell>, notes: List<Note> }

pub fn Stream.new() -> Stream { Stream {} }

pub fn Stream.set_profile(edit self, take profile: Profile) { @profile = profile }

pub fn Stream.forget_beams(edit self) {
  claim identical(self, Stream { profile: old @profile })

  @history = History()
  @previous = none
}

// Returns none, and changes nothing, if there is no profile yet.
pub fn Stream.add(edit self, beam: Beam) -> Answer? {
  claim if result is some(answer) { is_faithful(answer.cells, beam) }

  // Earlier beams reach a correction only through the history, which gains only this beam's trace.
  claim if old @profile is some(wind) {
    result is some(answer)
      and answer.cells == unfold(beam, wind, old @history)
      and @history.traces
        == (old @history.traces).last_items(2) + [Trace.of(beam.aim, answer.cells)]
  } else {
    result is none and identical(self, old self)
  }

  profile = try @profile
  cells = unfold(beam, profile, @history)
  unfolded = Unfolded { aim: beam.aim, cells }
  notes = shear.notes(unfolded, @previous, profile)

  @history.remember(beam.aim, cells)
  @previous = unfolded
  Answer { cells, notes }
}
