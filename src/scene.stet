// A beam that's being unfolded, together with all that can speak about its cells.
import ./beam { Beam, Speed }
import ./profile { Profile }

// For each measured cell of the new beam, an earlier beam's wind around that distance, and the
// trusted speed of its one cell there. neighbor.stet works these out.
pub data Neighbor { winds: List<Speed?>, speeds: List<Speed?> }

// The neighbors are in the order that they came, so the latest is last.
pub data Scene { beam: Beam, profile: read Profile, neighbors: [Neighbor] }

// Returns the profile's wind at a cell.
pub fn Scene.predicted(self, at: Size) -> Speed { @profile.speed_at(@beam.aim, at) }

// Returns the scene as it would be if each cell that's `dropped` had been sent empty.
pub fn Scene.without(take self, dropped: [Bool]) -> Scene {
  from self
  require dropped.size <= @beam.speeds.size

  claim never panics
  claim result.is_part_of(old self)
  claim every at, speed in result.beam.speeds {
    speed == if at < dropped.size and dropped[at] { none } else { (old self).beam.speeds[at] }
  }

  claim dropped.has(true) or identical(result, old self)
  claim if any at in 0..dropped.size { dropped[at] and (old self).beam.speeds[at] is not none } {
    result.count_measured() < (old self).count_measured()
  }

  for at, is_dropped in dropped {
    if is_dropped { @beam.speeds[at] = none }
  }

  self
}

// The two differ only in that some values are empty in this one.
pub spec fn Scene.is_part_of(self, whole: Scene) -> Bool {
  identical(self, Scene { ..whole, beam: Beam { ..whole.beam, speeds: @beam.speeds } })
    and @beam.speeds.size == whole.beam.speeds.size
    and every at, speed in @beam.speeds { speed is none or speed == whole.beam.speeds[at] }
}

pub spec fn Scene.count_measured(self) -> Int { @beam.speeds.count(speed => speed is not none) }
