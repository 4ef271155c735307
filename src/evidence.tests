import ./beam { Aim, Cell }
import ./helpers { beam_of, west_wind }
import ./history { Trace }
import ./neighbor { line_up }
import ./profile { Level, Profile, Strength }

// The claims say which fold each witness backs, and these numbers say how strongly. A witness that
// is 5, 10, 15 or 20 m/s away keeps 700, 400, 100 or 0 thousandths of its say.
test "a link weighs 800, an earlier beam 16 and the profile 1, and less the further off they are" {
  (beam, profile) = (beam_of(90, "15 20 . -20"), west_wind(0))
  earlier = Trace.of(beam.aim, List.filled(4, Cell.trusted(25, :low)))
  row = gather(Scene { beam, profile, neighbors: line_up([earlier], beam, profile) })
  expect row.map(cell => cell.votes.map(cast => (cast.fold, cast.weight)))
    == [[(0, 16 * 400), (0, 100)], [(0, 16 * 700), (0, 0)], [(1, 16 * 700), (0, 0)]]
  expect row.map(cell => (cell.link.shift, cell.link.weight))
    == [(0, 0), (0, 800 * 700), (1, 800 / 2 * 400)]
}

// The confidence in the first cell's speed as it was sent.
fn mark(beam: Beam, profile: Profile, traces: [Trace]) -> Confidence {
  sent = beam.speeds[0] else panic("it's measured")
  confidence(Scene { beam, profile, neighbors: line_up(traces, beam, profile) }, 0, sent, 0)
}

test "H needs an earlier beam within 0.666 of the limit, and none that near another reading" {
  (winds, expected) = each<(List<Speed>, Confidence)>(
    ([], :low),
    ([16.65], :high),
    ([16.650001], :low),
    ([0, 33.349999], :high),
    ([0, 33.35], :low),
    ([0, 0, -100], :low),
  )
  beam = beam_of(90, "0")
  neighbors = winds.map(wind => Trace.of(beam.aim, [:trusted(wind, :low)]))
  expect mark(beam, west_wind(0), neighbors) == expected
}

// The earlier beam is below the shear at the cell's distance, and its own first cell isn't.
test "the profile can only silence a beam at another elevation, from over a third of the limit" {
  (aloft, expected) = each<(Strength, Confidence)>((8, :high), (8.000001, :low))
  levels = [
    Level { height: -2, from: 270, strength: 0 },
    Level { height: -1, from: 270, strength: aloft },
  ]
  beam = beam_of(90, "4", limit: 24)
  cells = List.filled(11, Cell.trusted(4, :low))
  below = Trace.of(Aim { azimuth: 90, elevation: -1, start: 0, step: 100 }, cells)
  expect mark(beam, Profile { levels }, [below]) == expected

  // Across the wind, these two beams' winds differ by 13 m/s.
  beside = Trace.of(Aim { ..beam_of(0, "").aim, azimuth: 5 }, cells)
  expect mark(beam_of(0, "4"), west_wind(150), [beside]) is :high
}

// Only the older beam backs the 20. The latest one's speeds are too far from any reading to back
// it.
test "an older beam is overruled from over the limit, by a trusted speed at just that distance" {
  (latest, wind, expected) = each<(List<Cell>, Strength, Confidence)>(
    ([:trusted(-5, :low)], 0, :high),
    ([:trusted(-5.000001, :low)], 0, :low),
    ([:trusted(-5.000001, :low)], 3.35, :high),
    ([:trusted(-5.000001, :low)], 3.349999, :low),
    ([:trusted(-5.000001, :low)], 70, :low),
    ([:flagged(-6)], 0, :high),
    ([:empty, :trusted(-6, :low)], 0, :high),
    ([:trusted(-6, :low), :trusted(0, :low), :trusted(0, :low)], 0, :low),
  )
  beam = beam_of(90, "20")
  neighbors = [Trace.of(beam.aim, [:trusted(20, :low)]), Trace.of(beam.aim, latest)]
  expect mark(beam, west_wind(wind), neighbors) == expected
}

test "where the latest beam counts as empty, no beam overrules an older one" {
  levels = [
    Level { height: 1, from: 270, strength: 0 },
    Level { height: 2, from: 270, strength: 9 },
  ]
  beam = beam_of(90, "20")
  neighbors = [
    Trace.of(beam.aim, [:trusted(20, :low)]),
    Trace.of(beam.aim, [:trusted(-6, :low)]),
    Trace.of(Aim { ..beam.aim, elevation: 1 }, [:trusted(-6, :low)]),
  ]
  expect mark(beam, Profile { levels }, neighbors) is :high
}

test "the cell before has no say if its own speed backs another reading" {
  expect link_to(0, 16.65, 35, 25, 1) == no_link
  expect link_to(0, 16.650001, 35, 25, 1) == Link { shift: 1, weight: 900 }
  expect link_to(0, 10, -5, 25, 1) == Link { shift: 0, weight: 700 }
}
