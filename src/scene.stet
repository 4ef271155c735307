// A beam that's being unfolded, together with all that can speak about its cells.
import ./beam { Beam, Speed }
import ./profile { Profile }

// For each measured cell of the new beam, an earlier beam's wind around that distance, and the
// trusted speed of its one cell there. neighbor.stet works these out.
pub data Neighbor { winds: List<Speed?>, speeds: List<Speed?> }

// The neighbors are in the order that they came, so the latest is last.
pub data Scene { beam: Beam, profile: read Profile, neighbors: [Neighbor] }

// Returns the profile's wind at a cell.
pub fn Scene.predicted(self, at: Size) -> Speed { @profile.speed_at(@beam.aim, at) }
